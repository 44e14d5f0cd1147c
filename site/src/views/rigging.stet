// The crew's ropes, and the tags above the roof that slide them.
import ../desk
import ../rules/building { Drop }
import ../rules/ropes { Rope, can_slide, ropes_of, slide }
import ./geometry { anchor_of, column_width, middle_of, top_of }

const tag_level = 54
const tag_spacing = 26

// This is past either end of the widest facade.
const farthest_pull = 10_000

// Ropes are grouped as they were before a drag, so the one that's held never merges with another.
live ropes = ropes_of(desk.settled_review.strips)
live numbers = desk.building.drops().map(drop => drop.number)

// After either of these, the tag may never hear that the pointer has let go.
task abandon_drag {
  run while desk.is_trying

  await Window.wait_for(["blur", "resize"])
  desk.drop_trial()
}

pub view RopeLines() {
  for strip in desk.review.strips key (strip.line_number, strip.id.noted_drop) {
    lowest = (strip.windows + strip.strays).map(spot => spot.floor).min() else continue
    <path
      class="rope"
      class.slid={strip.is_slid()}
      style.translate="{anchor_of(strip.drop)}px"
      d="M0 {tag_level}V{top_of(lowest, desk.building) + 12}"
    />
  }
}

pub view RopeTags() {
  <path class="rail" d="M{middle_of(0)} {tag_level}H{middle_of(desk.building.column_count + 1)}"/>
  for rope in @ropes key (rope.strips[0].line_number, rope.noted_drop) { <Tag rope={rope}/> }
}

fn shown_drop(rope: Rope) -> Drop {
  desk.review.strips.first_where(strip => strip.id == rope.strips[0].id)?.drop else rope.drop
}

// Tags over the same column are stacked, and closer together if there are many.
fn level_of(rope: Rope, drop: Drop) -> Int {
  stack = @ropes.filter(other => other.drop == drop and other != rope)
  below = stack.count(other => rope.drop != drop or other.noted_drop < rope.noted_drop)
  tag_level - below * min(tag_spacing, 42 / max(stack.size, 1))
}

// How many drops over a rope lands, if it's pulled this far to the right in the drawing's units.
fn distance_to_nearest(from: Drop, pulled: F64) -> Int {
  drops = desk.building.drops()
  start = drops.find(from) else panic("A rope hangs at one of the building's drops.")
  aim = anchor_of(from) + pulled.round().to_int_clamped(-farthest_pull, farthest_pull)
  distances = List.filled_by(drops.size, at => at - start)
  distances.min_by(it => ((anchor_of(drops[start + it]) - aim).abs(), it.abs())) else 0
}

// Where the pointer took hold, and how wide a column is on the screen.
data Grip { x: F64, column: F64 }

view Tag(rope: Rope) {
  var grip: Grip? = none
  live drop = shown_drop(rope)

  fn take_hold(event: PointerEvent) {
    // The picture would otherwise take this for the start of a pan.
    event.stop_propagation()
    if event.button != 0 or desk.is_trying { return }
    @grip = Grip { x: event.client_x, column: event.width }
    desk.try_out(slide(rope.strips, 0, desk.building))
  }

  fn pull(event: PointerEvent) {
    held = @grip else return
    if not desk.is_trying { return }
    pulled = (event.client_x - held.x) / held.column * F64(column_width)
    desk.try_out(slide(rope.strips, distance_to_nearest(rope.drop, pulled), desk.building))
  }

  fn let_go(keeps: Bool) {
    if @grip.take() is none { return }
    if keeps { desk.keep_trial() } else { desk.drop_trial() }
  }

  fn nudge(event: KeyEvent, distance: Int) {
    event.prevent_default()
    event.stop_propagation()
    if can_slide(rope.strips, distance, desk.building) {
      desk.adjust(slide(rope.strips, distance, desk.building))
    }
  }

  <g
    class="tag"
    class.slid={@drop.number != rope.noted_drop}
    style.translate="{anchor_of(@drop)}px {level_of(rope, @drop)}px"
    role="slider"
    tabindex="0"
    aria-label="Drop noted as {rope.noted_drop}"
    aria-valuemin={@numbers.min()}
    aria-valuemax={@numbers.max()}
    aria-valuenow={@drop.number}
    // Browsers ignore touch-action inside an SVG, and would take the drag for a scroll.
    on.touchstart.prevent={}
    on.pointerdown={take_hold(event)}
    on.pointermove={pull(event)}
    on.pointerup={let_go(true)}
    on.pointercancel={let_go(false)}
    on.keydown.left={nudge(event, -1)}
    on.keydown.right={nudge(event, 1)}
  >
    <rect class="reach" x={-column_width / 2} y="-13" width={column_width} height={tag_spacing}/>
    <rect class="face" x="-21" y="-11" width="42" height="22" rx="11"/>
    <path d="M-13-3l-3 3 3 3M13-3l3 3-3 3"/>
    <text y="4.5">"{rope.noted_drop}"</text>
  </g>
}
