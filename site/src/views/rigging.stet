// The crew's ropes, and the tags above the roof that slide them.
import ../desk
import ../rules/building { Drop }
import ../rules/ropes { Rope, can_slide, ropes_of, slide }
import ./geometry { anchor_of, middle_of, top_of }
import ./layout { Extent, Frame, extent_at, free_lane, lay_out, level_of, type_size }

// The least room that the drawing has on a screen of 1440 by 900, which is under a long prompt.
const frame = Frame { width: 780.0, height: 540.0 }

// This is past either end of the widest facade.
const farthest_pull = 10_000

// Ropes are grouped as they were before a drag, so the one that's held never merges with another.
live ropes = ropes_of(desk.settled_review.strips)
live stacked = @ropes.sorted_by(rope => (anchor_of(rope.drop), rope.noted_drop))
pub live fitted = lay_out(desk.building, @stacked, frame)
live rail_level = level_of(0, @fitted.size)
live numbers = desk.building.drops().map(drop => drop.number)

// After either of these, the tag may never hear that the pointer has let go.
task abandon_drag {
  run while desk.is_trying

  await Window.wait_for(["blur", "resize"])
  desk.drop_trial()
}

pub view RopeLines() {
  for strip in desk.review.strips key (strip.line_number, strip.id.noted_drop) {
    lowest = (strip.windows + strip.strays).map(spot => spot.floor).min() else continue
    <path
      class="rope"
      class.slid={strip.is_slid()}
      style.translate="{anchor_of(strip.drop)}px"
      d="M0 {@rail_level}V{top_of(lowest, desk.building) + 12}"
    />
  }
}

pub view RopeTags() {
  <path class="rail" d="M{middle_of(0)} {@rail_level}H{middle_of(desk.building.column_count + 1)}"/>
  for rope in @ropes key (rope.strips[0].line_number, rope.noted_drop) { <Tag rope={rope}/> }
}

fn shown_drop(rope: Rope) -> Drop {
  desk.review.strips.first_where(strip => strip.id == rope.strips[0].id)?.drop else rope.drop
}

// A tag that's being dragged goes wherever the others leave room.
fn lane_of(rope: Rope, drop: Drop) -> Int {
  var others = List<(Extent, Int)>()
  for at, other in @stacked {
    if other.noted_drop != rope.noted_drop or other.drop != rope.drop {
      others.push((extent_at(anchor_of(other.drop), @fitted.tag_width), @fitted.tag_lanes[at]))
    } else if drop == rope.drop {
      return @fitted.tag_lanes[at]
    }
  }

  free_lane(extent_at(anchor_of(drop), @fitted.tag_width), others)
}

// The bars that show this are hidden from a screen reader.
fn describe_reach(drop: Drop) -> Text? {
  if not desk.building.lists_drops() { return none }
  (first, last) = (drop.first_column, drop.last_column)
  "Drop {drop.number}, {if first == last { "column {first}" } else { "columns {first} to {last}" }}"
}

// How many drops over a rope lands, if it's pulled this far to the right in the drawing's units.
fn distance_to_nearest(from: Drop, pulled: F64) -> Int {
  drops = desk.building.drops()
  start = drops.find(from) else panic("A rope hangs at one of the building's drops.")
  aim = anchor_of(from) + pulled.round().to_int_clamped(-farthest_pull, farthest_pull)
  distances = List.filled_by(drops.size, at => at - start)
  distances.min_by(it => ((anchor_of(drops[start + it]) - aim).abs(), it.abs())) else 0
}

// Where the pointer took hold, and how many pixels each of the drawing's units takes.
data Grip { x: F64, scale: F64 }

view Tag(rope: Rope) {
  var grip: Grip? = none
  live drop = shown_drop(rope)

  fn take_hold(event: PointerEvent) {
    // The picture would otherwise take this for the start of a pan.
    event.stop_propagation()
    if event.button != 0 or desk.is_trying { return }
    @grip = Grip { x: event.client_x, scale: event.width / @fitted.tag_width }
    desk.try_out(slide(rope.strips, 0, desk.building))
  }

  fn pull(event: PointerEvent) {
    held = @grip else return
    if not desk.is_trying { return }
    pulled = (event.client_x - held.x) / held.scale
    desk.try_out(slide(rope.strips, distance_to_nearest(rope.drop, pulled), desk.building))
  }

  fn let_go(keeps: Bool) {
    if @grip.take() is none { return }
    if keeps { desk.keep_trial() } else { desk.drop_trial() }
  }

  fn nudge(event: KeyEvent, distance: Int) {
    event.prevent_default()
    event.stop_propagation()
    if can_slide(rope.strips, distance, desk.building) {
      desk.adjust(slide(rope.strips, distance, desk.building))
    }
  }

  <g
    class="tag"
    class.slid={@drop.number != rope.noted_drop}
    style.translate="{anchor_of(@drop)}px {level_of(lane_of(rope, @drop), @fitted.size)}px"
    style.font-size="{type_size * @fitted.size}px"
    role="slider"
    tabindex="0"
    aria-label="Drop noted as {rope.noted_drop}"
    aria-valuemin={@numbers.min()}
    aria-valuemax={@numbers.max()}
    aria-valuenow={@drop.number}
    aria-valuetext={describe_reach(@drop)}
    // Browsers ignore touch-action inside an SVG, and would take the drag for a scroll.
    on.touchstart.prevent={}
    on.pointerdown={take_hold(event)}
    on.pointermove={pull(event)}
    on.pointerup={let_go(true)}
    on.pointercancel={let_go(false)}
    on.keydown.left={nudge(event, -1)}
    on.keydown.right={nudge(event, 1)}
  >
    <g transform="scale({@fitted.size})">
      width = @fitted.tag_width / @fitted.size
      <rect class="reach" x={-width / 2.0} y="-12.5" width={width} height="25"/>
      if @fitted.has_arrows {
        <rect class="face" x="-21" y="-11" width="42" height="22" rx="11"/>
        <path d="M-13-3l-3 3 3 3M13-3l3 3-3 3"/>
      } else {
        <rect class="face" x={0.5 - width / 2.0} y="-10" width={width - 1.0} height="20" rx="5"/>
      }
    </g>
    <text y="0.35em">"{rope.noted_drop}"</text>
  </g>
}
