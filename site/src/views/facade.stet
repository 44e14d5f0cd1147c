// The drawing of the building, with both lists laid over it.
import extra/zoomable { Zoomable }
import ../desk
import ../rules/building { Spot }
import ./geometry { height_of, left_of, top_of, width_of }
import ./glass { Glass }
import ./scenery { Scenery }

pub view Facade() {
  (width, height) = (width_of(desk.building), height_of(desk.building))

  <div class="facade">
    <Zoomable label="Facade" fills={true}>
      <svg viewBox="0 0 {width} {height}" role="group" aria-label="Windows">
        <Scenery building={desk.building}/>
        for spot in desk.building.windows() key (spot.floor, spot.drop) {
          <FacadeWindow spot={spot}/>
        }
        for i, spot in desk.review.strips.flat_map(strip => strip.strays) key i {
          <rect
            class="stray"
            x={left_of(spot.drop) + 7}
            y={top_of(spot.floor, desk.building) + 6}
            width="34"
            height="24"
            rx="3"
          />
        }
      </svg>
    </Zoomable>
  </div>
}

view FacadeWindow(spot: Spot) {
  live status = desk.tally.status(spot)
  live times = desk.times_logged.get(spot) else 0
  live repeats = if @times > 1 { ", logged {@times} times" } else { "" }

  <g
    id="window-{spot.floor}-{spot.drop}"
    class="window"
    role="img"
    aria-label="{spot.label()}: {@status.label}{@repeats}"
    transform="translate({left_of(spot.drop) + 7} {top_of(spot.floor, desk.building) + 6})"
  >
    <Glass status={@status} times_logged={@times}/>
  </g>
}
