// The drawing of the building, with both lists laid over it.
import extra/zoomable { Zoom, Zoomable }
import ../desk
import ../rules/building { Spot }
import ../selection
import ./geometry { place_of }
import ./glass { Glass }
import ./rigging { RopeLines, RopeTags }
import ./scenery { Scenery }

// The windows are one stop for the Tab key, and the arrow keys move among them.
live tab_stop: Spot? = if selection.window is some(spot) {
  spot
} else {
  desk.building.windows().first()
}

pub view Facade() {
  var zoom = Zoom.new()
  live scale = @zoom.scale

  <div class="facade">
    <Zoomable label="Facade" fills={true} zoom={edit @zoom}>
      <svg viewBox={rigging.fitted.view_box()} role="group" aria-label="Windows">
        <Scenery building={desk.building} layout={rigging.fitted} zoom={@scale}>
          <RopeLines/>
        </Scenery>
        for spot in desk.building.windows() key (spot.floor, spot.column) {
          <FacadeWindow spot={spot}/>
        }
        for i, spot in desk.review.strips.flat_map(strip => strip.strays) key i {
          <rect
            class="stray"
            transform={place_of(spot, desk.building)}
            width="34"
            height="24"
            rx="3"
          />
        }
        <RopeTags/>
      </svg>
    </Zoomable>
  </div>
}

view FacadeWindow(spot: Spot) {
  live status = desk.tally.status(spot)
  live times = desk.times_logged.get(spot) else 0
  live repeats = if @times > 1 { ", logged {@times} times" } else { "" }

  <g
    id="window-{spot.floor}-{spot.column}"
    class="window"
    class.lit={selection.lit_windows.has(spot)}
    role="button"
    tabindex={if spot == @tab_stop { 0 } else { -1 }}
    aria-pressed={spot == selection.window}
    aria-label="{desk.building.label(spot)}: {@status.label}{@repeats}"
    transform={place_of(spot, desk.building)}
    on.click={selection.select_window(spot)}
    on.keydown={move_selection(spot, event)}
  >
    <rect class="halo" x="-5" y="-5" width="44" height="34" rx="7"/>
    <Glass status={@status} times_logged={@times}/>
  </g>
}

fn move_selection(from: Spot, event: KeyEvent) {
  (up, right) = match event.key {
    "ArrowUp" => (1, 0)
    "ArrowDown" => (-1, 0)
    "ArrowLeft" => (0, -1)
    "ArrowRight" => (0, 1)
    "Enter" | " " => (0, 0)
    else => return
  }

  event.prevent_default()
  event.stop_propagation()
  next = desk.building.next_window(from, up, right) else return
  selection.select_window(next)
  Window.focus("window-{next.floor}-{next.column}")
}
