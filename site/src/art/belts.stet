// Every belt on the floor. They're drawn together, a coat at a time, so that merges have no seams.
import ../rules/grid { Cell, Heading }
import ../rules/layout { Layout }
import ./geometry

pub view Belts(layout: Layout) {
  live path = layout.floor.tiles.keys().flat_map(cell => tracks(layout, cell)).join("")

  <Track path={@path}/>
  for cell, piece in layout.pieces {
    if piece is :belt(heading) {
      <g class="belt" transform="{geometry.translate(cell)} {geometry.rotate(heading)}">
        <Chevron/>
      </g>
    }
  }
}

// One that's off the floor, and joins nothing. It's drawn around the origin.
pub view LooseBelt(heading: Heading) {
  <g transform={geometry.rotate(heading)}>
    <Track path="M-26 0h52"/>
    <Chevron/>
  </g>
}

view Track(path: Str) {
  <path class="rails" d={path}/>
  <path class="rubber" d={path}/>
  <path class="slats" d={path}/>
}

view Chevron() { <path class="chevron" d="M14 -7l7 7l-7 7"/> }

// A track for each way through the square.
fn tracks(layout: Layout, cell: Cell) -> List<Text> {
  arrivals = layout.arrivals(cell)
  if layout.floor.fixture_at(cell) is some(:door(_)) {
    return arrivals.map(arrival => geometry.track(cell, arrival, none))
  }

  layout.exits(cell).flat_map(exit => {
    ways_in = arrivals.filter(arrival => arrival != exit.opposite())
    if ways_in.is_empty() {
      [geometry.track(cell, exit, exit)]
    } else {
      ways_in.map(arrival => geometry.track(cell, arrival, exit))
    }
  })
}
