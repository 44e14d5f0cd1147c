// The parts of the drawing that only the building's plan changes.
import unicode
import ../rules/building { Building, Office, floor_label }
import ./geometry {
  anchor_of, column_width, left_of, middle_of, row_height, street_level, top_of, width_of,
}
import ./layout { Layout, bar_of, bar_top, numbered_columns, numbered_floors, type_size }

// The children are drawn over the walls, but under the offices' names.
pub view Scenery(building: Building, layout: Layout, zoom: F64 = 1.0, children: view()) {
  live tenants = Set.of(building.offices.map(office => office.name))

  <g aria-hidden="true">
    <Sky width={width_of(building)}/>
    <g transform="translate(0 {street_level(building)})"><Street building={building}/></g>
    for floor in building.floors { <Storey building={building} floor={floor}/> }
    <Numbers building={building} size={max(layout.size / zoom, 1.0)}/>
    if building.lists_drops() { <Reaches building={building} layout={layout}/> }
    for i, office in building.offices key i {
      <rect
        class="paint-{(@tenants.position(office.name) else 0) % 5}"
        x={left_of(office.first_column) + 2}
        y={top_of(office.floor, building) + 1}
        width={frontage(office) - 4}
        height={row_height - 4}
        rx="3"
      />
    }
    children()
    for i, office in building.offices key i {
      <text
        class="office paint-{(@tenants.position(office.name) else 0) % 5}"
        x={left_of(office.first_column) + frontage(office) / 2}
        y={top_of(office.floor, building) + 42}
      >
        {unicode.truncate(office.name, frontage(office) / 6)}
      </text>
    }
  </g>
}

fn frontage(office: Office) -> Int {
  (office.last_column - office.first_column + 1) * column_width
}

view Numbers(building: Building, size: F64) {
  baseline = F64(street_level(building)) + 14.0 + 15.0 * size
  kind: Literal = if building.lists_drops() { "column-number" } else { "drop-number" }

  <g style.font-size="{type_size * size}px">
    for floor in numbered_floors(building, size) {
      <text
        class="floor-number"
        x={51.0 - 25.0 * size}
        y={top_of(floor, building) + 20}
        dy="0.36em"
      >
        {floor_label(floor)}
      </text>
    }
    <text class={kind} x={caption_middle(size)} y={baseline}>
      if building.lists_drops() { "Column" } else { "Drop" }
    </text>
    for column in numbered_columns(building, size) {
      <text class={kind} x={middle_of(column)} y={baseline}>"{column}"</text>
    }
  </g>
}

fn caption_middle(size: F64) -> F64 { F64(middle_of(1)) - 54.0 * size }

view Reaches(building: Building, layout: Layout) {
  size = layout.size

  <g style.font-size="{type_size * size}px">
    <text class="drop-number" x={caption_middle(size)} y={bar_top(0, size, building)} dy="1em">
      "Drop"
    </text>
    for at, drop in building.listed_drops key drop.number {
      (bar, top) = (bar_of(drop), bar_top(layout.bar_lanes[at], size, building))
      <rect
        class="bar"
        x={bar.left}
        y={top}
        width={bar.right - bar.left}
        height={17.0 * size}
        rx={4.0 * size}
      />
      <text class="drop-number" x={anchor_of(drop)} y={top} dy="1em">"{drop.number}"</text>
    }
  </g>
}

view Sky(width: Int) {
  <circle class="sun" cx={width - 84} cy="132" r="30"/>
  for i, (x, y) in [(64, 128), (width - 170, 166), (-130, 70), (width + 60, 80)] key i {
    <path
      class="cloud"
      transform="translate({x} {y})"
      d="M0 0a13 13 0 0 1 6-25a21 21 0 0 1 40-6a16 16 0 1 1 12 31z"
    />
  }
}

// The street and the skyline run past the drawing's edges, to fill a frame of any shape.
view Street(building: Building) {
  for block in -12..building.column_count + 14 {
    height = building.floors.size * (13 + (block * block * 7 + block * 3).floor_mod(17))
    <rect class="skyline" x={block * 62} y={-height} width="56" height={height}/>
  }
  <rect class="road" x="-9000" y="0" width="26000" height="9000"/>
  <rect class="pavement" x="-9000" y="0" width="26000" height="8"/>
  <g transform="translate({middle_of(building.column_count + 1) + 6} 0)">
    <rect class="trunk" x="-2.5" y="-30" width="5" height="30"/>
    <path class="leaves" d="M-10-22a13 13 0 0 1-5-24a15 15 0 0 1 30 0a13 13 0 0 1-5 24z"/>
  </g>
}

view Storey(building: Building, floor: Int) {
  offices = building.offices.filter(office => office.floor == floor)
  left = left_of(offices.first()?.first_column else return)
  right = left_of((offices.last()?.last_column else return) + 1)

  <g transform="translate(0 {top_of(floor, building)})">
    <rect class="wall" x={left - 5} y="0" width={right - left + 10} height={row_height}/>
    <rect class="cornice" x={left - 9} y="-4" width={right - left + 18} height="5" rx="2"/>
    if floor == building.floors.last() {
      // A gap between offices at street level is taken for the way in.
      for i in 1..offices.size {
        (from, to) = (left_of(offices[i - 1].last_column + 1), left_of(offices[i].first_column))
        if from < to { <Entrance middle={(from + to) / 2}/> }
      }
    }
  </g>
}

view Entrance(middle: Int) {
  <path
    class="door"
    transform="translate({middle} {row_height})"
    d="M-19 0v-22a19 19 0 0 1 38 0v22zM0 0v-22M-19-22h38"
  />
}
