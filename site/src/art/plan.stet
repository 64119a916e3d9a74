// A whole floor with a layout on it, to go in an <svg> that has geometry's view box.
import ../rules/layout { Layout }
import ../rules/level { Level }
import ./belts { Belts }
import ./fixtures { Bridge, Chute, Customs, Door }
import ./geometry
import ./ground { Ground }
import ./machines { Machine }

pub view Plan(level: Level, layout: Layout) {
  live tiles = level.floor().tiles

  for cell, tile in @tiles {
    if tile.fixture is some(:crossing(heading)) {
      <g transform={geometry.translate(cell)}><Bridge heading={heading}/></g>
    }
  }
  <Ground floor={level.floor()}/>
  <Belts layout={layout}/>
  for cell, tile in @tiles {
    fixture = tile.fixture else continue
    <g transform={geometry.translate(cell)}>
      match fixture {
        :chute(number) => <Chute number={number} addresses={level.addresses_from(cell)}/>
        :crossing(heading) => <Customs heading={heading} country={tile.country}/>
        :door(address) => <Door address={address} country={tile.country}/>
      }
    </g>
  }
  for cell, piece in layout.pieces {
    if piece is not :belt(_) {
      <g class="machine" transform={geometry.translate(cell)}><Machine piece={piece}/></g>
    }
  }
}
