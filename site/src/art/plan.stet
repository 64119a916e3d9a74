// A whole floor with a layout on it, to go in an <svg> that has geometry's view box.
import ../rules/batch { Batch }
import ../rules/floor { Address }
import ../rules/grid { Cell }
import ../rules/layout { Layout }
import ../rules/puzzle { Puzzle }
import ../rules/signs { signed_for }
import ../rules/timetable
import ./belts { Belts }
import ./fixtures { Bridge, Chute, Customs, Door }
import ./geometry
import ./ground { Gaps, Ground }
import ./machines { Machine }

// What the fixtures react to: a barrier lifts for a parcel, and a door lights up for its gift.
pub data Activity { busy: Set<Cell> = Set(), gifts: List<Address> = [] }

pub fn Activity.at(batch: Batch, tick: Int) -> Activity {
  // No barrier is up where a parcel is refused, as it comes, while it's there or as it's sent back.
  claim every shipment in batch.shipments {
    if shipment.trip.fate is :refused(_)
        and tick - 1 <= timetable.tick_of_last_stop(shipment) <= tick + 1 {
      not result.busy.has(shipment.trip.last_stop().cell)
    }
  }

  var activity = Activity {}
  for shipment in batch.shipments {
    if shipment.fate_at(tick) is none {
      activity.busy.add(shipment.stop_at(tick).cell)
      activity.busy.add(shipment.stop_at(tick + 1).cell)
    } else if shipment.trip.fate == :delivered {
      activity.gifts.push(shipment.trip.parcel.address)
    }
  }

  // A barrier stays down until a parcel that it stops has gone, even if the next is close behind.
  for shipment in batch.shipments {
    if shipment.trip.fate is :refused(_) and tick <= shipment.end() <= tick + 2 {
      _ = activity.busy.swap_remove(shipment.trip.last_stop().cell)
    }
  }

  activity
}

// The children are drawn on the belts, under the machines.
pub view Plan(
  puzzle: Puzzle,
  layout: Layout,
  activity: Activity = Activity {},
  shows_gaps: Bool = false,
  children: view(),
) {
  live tiles = puzzle.floor.tiles

  if shows_gaps { <Gaps floor={puzzle.floor}/> }
  for cell, tile in @tiles {
    if tile.fixture is some(:crossing(heading)) {
      <g transform={geometry.translate(cell)}><Bridge heading={heading}/></g>
    }
  }
  <Ground floor={puzzle.floor}/>
  <Belts layout={layout}/>
  children()
  for cell, tile in @tiles {
    fixture = tile.fixture else continue
    <g transform={geometry.translate(cell)}>
      match fixture {
        :chute(number) => <Chute number={number} addresses={puzzle.addresses_from(cell)}/>
        :crossing(heading) => <Customs
          heading={heading}
          country={signed_for(puzzle.floor, cell, heading)}
          checks_on_leaving={signed_for(puzzle.floor, cell, heading) != tile.country}
          is_open={activity.busy.has(cell)}
          is_in_top_row={cell.y == 0}
        />
        :door(address) => <Door
          address={address}
          country={tile.country}
          gifts={activity.gifts.count(it => it == address)}
        />
      }
    </g>
  }
  for cell, piece in layout.pieces {
    if piece is not :belt(_) {
      <g class="machine" transform={geometry.translate(cell)}><Machine piece={piece}/></g>
    }
  }
}
