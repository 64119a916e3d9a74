// The lowest bill that the player has had on each floor, for a batch that was all delivered.
import json { Json }
import ./batch { dispatch }
import ./bill
import ./layout { Layout }
import ./level { Level }
import ./tariff

pub type Bests { by_floor: Map<Text, Int> = Map() }
  // No best is ever lost, and none ever goes up.
  claim every method {
    every id, was in old @by_floor { @by_floor.get(id) is some(now) and now <= was }
  }

pub Bests is Json

pub fn Bests.new() -> Bests {
  claim result.by_floor.is_empty()

  Bests {}
}

pub fn Bests.on(self, level: Level) -> Int? { @by_floor.get(level.id) }

// Takes the lower of the two bests for each floor.
pub fn Bests.merge(edit self, other: Bests) {
  claim every id, theirs in other.by_floor { @by_floor.get(id) is some(now) and now <= theirs }
  claim every id, now in @by_floor {
    (old @by_floor).get(id) == now or other.by_floor.get(id) == now
  }

  for id, theirs in other.by_floor { @by_floor[id] = min(theirs, @by_floor.get(id) else theirs) }
}

// This runs the level's batch for itself, so that no caller can hand in a total that wasn't earned.
pub fn Bests.record(edit self, level: Level, layout: Layout) {
  require layout.floor == level.floor()
  spec sent = dispatch(layout, level.parcels)
  spec total = tariff.for_clean_run(layout, sent)
  spec is_clean = every shipment in sent.shipments { shipment.trip.fate == :delivered }
  spec before = (old @by_floor).get(level.id)
  spec is_lower = before is not some(was) or total < was
  claim @by_floor.get(level.id) == if is_clean and is_lower { some(total) } else { before }
  claim every id: Text {
    id == level.id or @by_floor.get(id) == (old @by_floor).get(id)
  }

  score = bill.score(layout, dispatch(layout, level.parcels)) else return
  @by_floor[level.id] = min(score, @on(level) else score)
}
