// The yard and the countries, drawn as platforms over the gap.
import ../rules/floor { Floor }
import ../rules/paper { Paper }
import ./geometry

pub view Ground(floor: Floor) {
  <Platform floor={floor} country={none}/>
  for country in Paper.all { <Platform floor={floor} country={country}/> }
}

view Platform(floor: Floor, country: Paper?) {
  live shape = outline(floor, country)

  <g class="land-{country?.name else "yard"}">
    <path class="side" d={@shape}/>
    <path class="rim" d={@shape}/>
    <path class="top" d={@shape}/>
    <path class="squares" d={@shape}/>
  </g>
}

// A crossing belongs to the land that it leads into, but it's drawn as a bridge.
fn outline(floor: Floor, country: Paper?) -> Text {
  geometry.outline(floor.tiles.keys().filter(cell => {
    floor.country_at(cell) == country and floor.fixture_at(cell) is not some(:crossing(_))
  }))
}
