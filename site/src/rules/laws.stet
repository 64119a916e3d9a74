// The rules of the game, said of a finished trip. `travel` is proved to keep them on every layout.
// They read the tiles, the pieces and the layers for themselves, and have their own limits, so that
// a slip in something that `travel` uses can't hide here too.
import ./floor { Address }
import ./grid { Cell, Heading }
import ./layout { Layout }
import ./paper { Paper }
import ./trip { Fate, Parcel, Stop, Trip }

pub spec fn is_lawful(layout: Layout, parcel: Parcel, trip: Trip) -> Bool {
  last = trip.stops[trip.stops.size - 1]
  trip.parcel == parcel
    and trip.stops[0] == Stop { cell: parcel.origin, wrapping: parcel.wrapping }
    and (every i in 1..trip.stops.size { is_lawful_move(layout, trip.stops[i - 1], trip.stops[i]) })
    and trip.stops.size <= 300
    and never_repeats(trip.stops)
    and (trip.fate == :delivered) == is_home_and_bare(layout, parcel.address, last)
    and if trip.fate == :circling {
      is_circling(layout, trip.stops)
    } else {
      is_true_ending(layout, parcel.address, last, trip.fate)
    }
}

// A parcel is never on one square twice in the same paper.
pub spec fn never_repeats(stops: [Stop]) -> Bool {
  every later in 0..stops.size {
    every earlier in 0..later { stops[earlier] != stops[later] }
  }
}

pub spec fn is_lawful_move(layout: Layout, from: Stop, to: Stop) -> Bool {
  next_cell(layout, from) == to.cell
    and can_be_entered(layout, to.cell)
    and is_admitted(layout, from, to.cell)
    and changes_only_the_outside(layout, from, to)
}

// A parcel goes where its square sends it, and a switch goes by the outermost layer alone.
spec fn next_cell(layout: Layout, stop: Stop) -> Cell? {
  stop.cell.toward(try heading_from(layout, stop.cell, stop.wrapping.layers.last()))
}

spec fn heading_from(layout: Layout, cell: Cell, outermost: Paper?) -> Heading? {
  match layout.pieces.get(cell) {
    some(:switch(switch)) => if outermost == switch.looks_for { switch.turn } else { switch.onward }
    some(:belt(heading)) | some(:wrapper(_, heading)) | some(:unwrapper(heading)) => heading
    none => match (try layout.floor.tiles.get(cell)).fixture {
      some(:chute(_)) => Heading.right
      some(:crossing(heading)) => heading
      else => none
    }
  }
}

// No parcel goes over a gap, or into a chute.
spec fn can_be_entered(layout: Layout, cell: Cell) -> Bool {
  tile = layout.floor.tiles.get(cell) else return false
  tile.fixture is not some(:chute(_))
}

// A country admits only parcels that are wrapped in its own color.
spec fn is_admitted(layout: Layout, from: Stop, cell: Cell) -> Bool {
  country = layout.floor.tiles.get(cell)?.country else return true
  layout.floor.tiles.get(from.cell)?.country == country or from.wrapping.layers.last() == country
}

// A wrapper adds one layer on the outside, an unwrapper takes that one off, and nothing else
// touches the paper. So layers come off in exactly the reverse of the order they went on.
spec fn changes_only_the_outside(layout: Layout, from: Stop, to: Stop) -> Bool {
  (before, after) = (from.wrapping.layers, to.wrapping.layers)
  match layout.pieces.get(to.cell) {
    some(:wrapper(paper, _)) => before.size < 5 and after == before + [paper]
    some(:unwrapper(_)) => before.size > 0 and after == before[..before.size - 1]
    else => after == before
  }
}

// Delivery counts only when a parcel is at its own address with no wrapping left.
spec fn is_home_and_bare(layout: Layout, address: Address, last: Stop) -> Bool {
  layout.floor.tiles.get(last.cell)?.fixture == some(:door(address))
    and last.wrapping.layers.is_empty()
}

// No parcel is sent back without cause, and the cause that the player is told is true.
pub spec fn is_true_ending(layout: Layout, address: Address, last: Stop, fate: Fate) -> Bool {
  layers = last.wrapping.layers
  fixture = layout.floor.tiles.get(last.cell)?.fixture
  ahead = next_cell(layout, last) else return match fate {
    :delivered => is_home_and_bare(layout, address, last)
    :wrong_door(door) => fixture == some(:door(door)) and door != address
    :still_wrapped => fixture == some(:door(address)) and layers.size > 0
    :stranded => fixture is none
    else => false
  }

  // A parcel that's stopped at the border never meets what's on the other side.
  if not is_admitted(layout, last, ahead) {
    return fate is :refused(country) and layout.floor.tiles.get(ahead)?.country == country
  }

  match fate {
    :fell => not layout.floor.tiles.has(ahead)
    :back_at_chute => layout.floor.tiles.get(ahead)?.fixture is some(:chute(_))
    :too_thick => layout.pieces.get(ahead) is some(:wrapper(_, _)) and layers.size == 5
    :nothing_to_unwrap => layout.pieces.get(ahead) is some(:unwrapper(_)) and layers.is_empty()
    else => false
  }
}

// Nothing is in the parcel's way, but its next move would repeat a stop, or pass its 300th square.
spec fn is_circling(layout: Layout, stops: [Stop]) -> Bool {
  any next: Stop {
    is_lawful_move(layout, stops[stops.size - 1], next) and (stops.has(next) or stops.size == 300)
  }
}

// The laws leave nothing to choose. So a parcel has to go on while they let it, and has to be
// returned as soon as they say so, for that very cause.
pub proof fn only_one_trip_is_lawful(layout: Layout, parcel: Parcel, one: Trip, other: Trip) {
  require is_lawful(layout, parcel, one) and is_lawful(layout, parcel, other)
  claim one == other

  trips_agree_up_to(layout, parcel, one, other, min(one.stops.size, other.stops.size))
}

proof fn trips_agree_up_to(layout: Layout, parcel: Parcel, one: Trip, other: Trip, count: Int) {
  require is_lawful(layout, parcel, one) and is_lawful(layout, parcel, other)
  require 1 <= count <= min(one.stops.size, other.stops.size)
  claim every i in 0..count { one.stops[i] == other.stops[i] }

  if count > 1 { trips_agree_up_to(layout, parcel, one, other, count - 1) }
}
