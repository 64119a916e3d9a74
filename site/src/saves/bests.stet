// The lowest bill that the player has had on each floor, for a batch that was all delivered.
import json { Json }
import ../rules/batch { dispatch }
import ../rules/bill
import ../rules/layout { Layout }
import ../rules/puzzle { Puzzle }
import ../rules/tariff
import ./lenient

pub type Bests {
  by_floor: Map<Text, Int> = Map(),
  pub readonly is_damaged: Bool = false,  // Whether some of the saved text had to be left out.
}
  claim every _, best in @by_floor { best >= 0 }
  // No best is ever lost, and none ever goes up.
  claim every method {
    every id, was in old @by_floor { @by_floor.get(id) is some(now) and now <= was }
  }

pub Bests is Json { skip is_damaged }

pub fn Bests.new() -> Bests {
  claim result.by_floor.is_empty()

  Bests {}
}

// Keeps every best that can be read. The result is only an optional since a slot asks for one.
pub fn Bests.salvage(text: Str) -> Bests? {
  save = lenient.parse(text)
  entries = save.at("by_floor").as_object() else return Bests { is_damaged: true }
  if json.try_decode<Bests>(text) is some(whole) { return whole }
  var by_floor = Map<Text, Int>(), is_damaged = false
  for entry in entries {
    if lenient.value<Int>(entry.value) is some(best) and best >= 0 {
      by_floor[entry.name] = min(best, by_floor.get(entry.name) else best)
    } else {
      is_damaged = true
    }
  }

  Bests { by_floor, is_damaged }
}

pub fn Bests.is_empty(self) -> Bool { @by_floor.is_empty() }

pub fn Bests.on(self, puzzle: Puzzle) -> Int? { @by_floor.get(puzzle.id) }

// Takes the lower of the two bests for each floor.
pub fn Bests.merge(edit self, other: Bests) {
  claim every id, theirs in other.by_floor { @by_floor.get(id) is some(now) and now <= theirs }
  claim every id, now in @by_floor {
    (old @by_floor).get(id) == now or other.by_floor.get(id) == now
  }

  for id, theirs in other.by_floor { @by_floor[id] = min(theirs, @by_floor.get(id) else theirs) }
}

// This runs the puzzle's batch for itself, so that no caller can hand in a total that wasn't
// earned.
pub fn Bests.record(edit self, puzzle: Puzzle, layout: Layout) {
  require layout.floor == puzzle.floor
  spec sent = dispatch(layout, puzzle.parcels)
  spec total = tariff.for_clean_run(layout, sent)
  spec is_clean = every shipment in sent.shipments { shipment.trip.fate == :delivered }
  spec before = (old @by_floor).get(puzzle.id)
  spec is_lower = before is not some(was) or total < was
  claim @by_floor.get(puzzle.id) == if is_clean and is_lower { some(total) } else { before }
  claim every id: Text {
    id == puzzle.id or @by_floor.get(id) == (old @by_floor).get(id)
  }

  score = bill.score(layout, dispatch(layout, puzzle.parcels)) else return
  @by_floor[puzzle.id] = min(score, @on(puzzle) else score)
}
