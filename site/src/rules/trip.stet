// What happens to one parcel, from its chute to its fate. Parcels don't affect one another, so the
// whole trip is worked out at once, and the page only plays it back.
import json { Json }
import ./floor { Address }
import ./grid { Cell }
import ./laws
import ./layout { Layout }
import ./paper { Paper }
import ./wrapping { Wrapping }

// A loop of belts can shuffle layers for a very long time without repeating itself.
pub const max_stops = 300

pub data Parcel { origin: Cell, address: Address, wrapping: Wrapping }

pub Parcel is Json

// A square that a parcel is on, and how it's wrapped once any machine there has done its work.
pub data Stop { cell: Cell, wrapping: Wrapping }

pub type Fate =
  | delivered
  | wrong_door(Address)
  | still_wrapped
  | refused(country: Paper)
  | stranded  // It's on a square with no belt.
  | fell      // Its belt leads into a gap.
  | back_at_chute
  | too_thick  // A wrapper had no room for another layer.
  | nothing_to_unwrap
  | circling

pub data Trip { parcel: Parcel, stops: List<Stop>, fate: Fate } where stops.size > 0

pub fn Trip.last_stop(self) -> Stop { @stops[@stops.size - 1] }

pub fn travel(layout: Layout, parcel: Parcel) -> Trip {
  claim laws.is_lawful(layout, parcel, result)
  claim terminates
  claim never panics

  var here = Stop { cell: parcel.origin, wrapping: parcel.wrapping }
  var stops: List<Stop> = [here]
  loop {
    invariant stops.size > 0 and stops[stops.size - 1] == here
    invariant stops[0] == Stop { cell: parcel.origin, wrapping: parcel.wrapping }
    invariant every i in 1..stops.size { laws.is_lawful_move(layout, stops[i - 1], stops[i]) }
    invariant stops.size <= max_stops and laws.never_repeats(stops)
    decreases max_stops - stops.size

    next = match advance(layout, parcel.address, here) {
      :moves(stop) => stop
      :ends(fate) => return Trip { parcel, stops, fate }
    }

    if stops.has(next) or stops.size >= max_stops { return Trip { parcel, stops, fate: :circling } }
    stops.push(next)
    here = next
  }
}

type Outcome = moves(Stop) | ends(Fate)

fn advance(layout: Layout, address: Address, here: Stop) -> Outcome {
  claim match result {
    :moves(next) => laws.is_lawful_move(layout, here, next)
    :ends(fate) => laws.is_true_ending(layout, address, here, fate)
  }

  if layout.floor.fixture_at(here.cell) is some(:door(door)) {
    return :ends(answer_door(door, address, here.wrapping))
  }

  heading = layout.exit(here.cell, here.wrapping.outermost()) else return :ends(:stranded)
  cell = here.cell.toward(heading)
  tile = layout.floor.tiles.get(cell) else return :ends(:fell)
  if tile.country is some(country) and layout.floor.country_at(here.cell) != country {
    if here.wrapping.outermost() != country { return :ends(:refused(country)) }
  }

  if tile.fixture is some(:chute(_)) { return :ends(:back_at_chute) }
  wrapping = match layout.pieces.get(cell) {
    some(:wrapper(paper, _)) => here.wrapping.wrapped(paper) else return :ends(:too_thick)
    some(:unwrapper(_)) => here.wrapping.unwrapped() else return :ends(:nothing_to_unwrap)
    else => here.wrapping
  }

  :moves(Stop { cell, wrapping })
}

fn answer_door(door: Address, address: Address, wrapping: Wrapping) -> Fate {
  if door != address { return :wrong_door(door) }
  if wrapping.is_bare() { :delivered } else { :still_wrapped }
}
