// The crew's ropes, and the tags above the roof that slide them.
import ../desk
import ../rules/ropes { Rope, can_slide, ropes_of, slide }
import ./geometry { column_width, middle_of, top_of }

const tag_level = 54
const tag_spacing = 26

// Ropes are grouped as they were before a drag, so the one that's held never merges with another.
live ropes = ropes_of(desk.settled_review.strips)

// After either of these, the tag may never hear that the pointer has let go.
task abandon_drag {
  run while desk.is_trying

  await Window.wait_for(["blur", "resize"])
  desk.drop_trial()
}

pub view RopeLines() {
  for strip in desk.review.strips key (strip.line_number, strip.id.noted_drop) {
    lowest = (strip.windows + strip.strays).map(spot => spot.floor).min() else continue
    <path
      class="rope"
      class.slid={strip.is_slid()}
      style.translate="{middle_of(strip.drop)}px"
      d="M0 {tag_level}V{top_of(lowest, desk.building) + 12}"
    />
  }
}

pub view RopeTags() {
  <path class="rail" d="M{middle_of(0)} {tag_level}H{middle_of(desk.building.column_count + 1)}"/>
  for rope in @ropes key (rope.strips[0].line_number, rope.noted_drop) { <Tag rope={rope}/> }
}

fn shown_drop(rope: Rope) -> Int {
  desk.review.strips.first_where(strip => strip.id == rope.strips[0].id)?.drop else rope.drop
}

// Tags over the same column are stacked, and closer together if there are many.
fn level_of(rope: Rope, drop: Int) -> Int {
  stack = @ropes.filter(other => other.drop == drop and other != rope)
  below = stack.count(other => rope.drop != drop or other.noted_drop < rope.noted_drop)
  tag_level - below * min(tag_spacing, 42 / max(stack.size, 1))
}

// Where the pointer took hold, and how wide a column is on the screen.
data Grip { x: F64, column: F64 }

view Tag(rope: Rope) {
  var grip: Grip? = none
  live drop = shown_drop(rope)

  fn take_hold(event: PointerEvent) {
    // The picture would otherwise take this for the start of a pan.
    event.stop_propagation()
    if event.button != 0 or desk.is_trying { return }
    @grip = Grip { x: event.client_x, column: event.width }
    desk.try_out(slide(rope.strips, 0))
  }

  fn pull(event: PointerEvent) {
    held = @grip else return
    if not desk.is_trying { return }
    columns = ((event.client_x - held.x) / held.column).round()
    distance = columns.to_int_clamped(-rope.drop, desk.building.column_count + 1 - rope.drop)
    desk.try_out(slide(rope.strips, distance))
  }

  fn let_go(keeps: Bool) {
    if @grip.take() is none { return }
    if keeps { desk.keep_trial() } else { desk.drop_trial() }
  }

  fn nudge(event: KeyEvent, distance: Int) {
    event.prevent_default()
    event.stop_propagation()
    if can_slide(rope.strips, distance, desk.building) { desk.adjust(slide(rope.strips, distance)) }
  }

  <g
    class="tag"
    class.slid={@drop != rope.noted_drop}
    style.translate="{middle_of(@drop)}px {level_of(rope, @drop)}px"
    role="slider"
    tabindex="0"
    aria-label="Drop noted as {rope.noted_drop}"
    aria-valuemin="0"
    aria-valuemax={desk.building.column_count + 1}
    aria-valuenow={@drop}
    // Browsers ignore touch-action inside an SVG, and would take the drag for a scroll.
    on.touchstart.prevent={}
    on.pointerdown={take_hold(event)}
    on.pointermove={pull(event)}
    on.pointerup={let_go(true)}
    on.pointercancel={let_go(false)}
    on.keydown.left={nudge(event, -1)}
    on.keydown.right={nudge(event, 1)}
  >
    <rect class="reach" x={-column_width / 2} y="-13" width={column_width} height={tag_spacing}/>
    <rect class="face" x="-21" y="-11" width="42" height="22" rx="11"/>
    <path d="M-13-3l-3 3 3 3M13-3l3 3-3 3"/>
    <text y="4.5">"{rope.noted_drop}"</text>
  </g>
}
