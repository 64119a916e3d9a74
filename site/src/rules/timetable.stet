// The rules of the timetable, which `dispatch` is proved to keep. A parcel that sets out at some
// tick makes its nth stop n ticks later, counting its chute as stop 0.
import ./batch { Shipment, dispatch }
import ./layout { Layout }
import ./trip { Parcel, Trip }

pub spec fn tick_of_last_stop(shipment: Shipment) -> Int {
  shipment.departure + shipment.trip.stops.size - 1
}

// A parcel's fate shows from the tick after it reaches its last stop, and no sooner.
pub spec fn is_over(shipment: Shipment, tick: Int) -> Bool { tick > tick_of_last_stop(shipment) }

// A parcel sets out at the first tick, from its turn on, at which its whole way is clear.
pub spec fn is_on_time(shipment: Shipment, ahead: [Shipment]) -> Bool {
  turn = turn_after(ahead)
  shipment.departure >= turn
    and is_clear(shipment.trip, shipment.departure, ahead)
    and every sooner in turn..shipment.departure { not is_clear(shipment.trip, sooner, ahead) }
}

// The first parcel's turn is at once, and each other's is two ticks after the one before it left.
pub spec fn turn_after(ahead: [Shipment]) -> Int {
  if ahead.last() is some(previous) { previous.departure + 2 } else { 0 }
}

pub spec fn is_clear(trip: Trip, departure: Int, ahead: [Shipment]) -> Bool {
  every other in ahead { keeps_away(trip, departure, other) }
}

// Two parcels that use the same square do so at least two ticks apart.
pub spec fn keeps_away(trip: Trip, departure: Int, other: Shipment) -> Bool {
  every i, mine in trip.stops {
    every j, theirs in other.trip.stops {
      mine.cell != theirs.cell
        or departure + i >= other.departure + j + 2
        or other.departure + j >= departure + i + 2
    }
  }
}

// A tick from which none of these parcels is in anyone's way.
pub spec fn empty_from(shipments: [Shipment]) -> Int {
  claim every shipment in shipments { result > shipment.departure + shipment.trip.stops.size }

  last = shipments.last() else return 0
  max(empty_from(shipments[..shipments.size - 1]), last.departure + last.trip.stops.size + 1)
}

// What the timetable is for, in terms of where the page shows each parcel. No two are ever on one
// square, and none moves onto a square as another leaves it, so they can't pass through each other.
pub proof fn parcels_never_collide(layout: Layout, parcels: [Parcel], a: Int, b: Int, tick: Int) {
  require 0 <= a < parcels.size and 0 <= b < parcels.size and a != b
  claim if dispatch(layout, parcels) returns sent {
    (one, other) = (sent.shipments[a], sent.shipments[b])
    every then: Int {
      if tick <= then <= tick + 1 and is_under_way(one, tick) and is_under_way(other, then) {
        one.stop_at(tick).cell != other.stop_at(then).cell
      }
    }
  }
}

spec fn is_under_way(shipment: Shipment, tick: Int) -> Bool {
  shipment.departure <= tick and not is_over(shipment, tick)
}
