// The yard and the countries, drawn as platforms over the gap.
import ../rules/floor { Floor }
import ../rules/grid { Cell, Heading }
import ../rules/paper { Paper }
import ./geometry

const lands: List<Paper?> = [none, Paper.red, Paper.green, Paper.blue, Paper.gold]

// It's drawn a coat at a time, so that a land's edge doesn't cover one that it touches.
pub view Ground(floor: Floor) {
  live cells = floor.tiles.keys().filter(cell => is_platform(floor, cell))
  live shapes =
    lands.map(land => geometry.outline(@cells.filter(cell => floor.country_at(cell) == land)))

  for i, land in lands key i {
    <path class="side land-{land?.name else "yard"}" d={@shapes[i]}/>
  }
  for i, land in lands key i {
    <path class="rim land-{land?.name else "yard"}" d={@shapes[i]}/>
  }
  for i, land in lands key i {
    <path class="top land-{land?.name else "yard"}" d={@shapes[i]}/>
  }
  <path class="squares" d={@shapes.join("")}/>
  for cell in @cells key cell {
    for heading in [Heading.right, Heading.down] {
      (near, far) = (floor.country_at(cell), floor.country_at(cell.toward(heading)))
      if near != far and is_platform(floor, cell.toward(heading)) {
        <g class="border" transform="{geometry.translate(cell)} {geometry.rotate(heading)}">
          <path class="verge land-{near?.name else "yard"}" d="M27 -31v62"/>
          <path class="verge land-{far?.name else "yard"}" d="M33 -31v62"/>
          <path class="fence" d="M30 -27v54"/>
        </g>
      }
    }
  }
}

// Marks every square faintly, so that a designer can see the gaps.
pub view Gaps(floor: Floor) {
  <rect
    class="squares gaps"
    x="-30"
    y="-30"
    width={floor.width * geometry.square}
    height={floor.height * geometry.square}
  />
}

// One square of a land, drawn around the origin.
pub view Swatch(country: Paper?) {
  <rect
    class="swatch land-{country?.name else "yard"}"
    x="-20"
    y="-20"
    width="40"
    height="40"
    rx="5"
  />
}

// A crossing belongs to a land, but it's drawn as a bridge.
fn is_platform(floor: Floor, cell: Cell) -> Bool {
  floor.tiles.has(cell) and floor.fixture_at(cell) is not some(:crossing(_))
}
