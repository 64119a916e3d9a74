// The lowest bill that the player has had on each floor, for a batch that was all delivered.
import json { Json }
import storage
import ../rules/bill
import ../rules/level { Level }

data Bests { by_floor: Map<Text, Int> = Map() }
Bests is Json

live bests = storage.slot("wrapped.bests", Bests {})

pub fn best(level: Level) -> Int? { @bests.value.by_floor.get(level.id) }

pub fn stars(level: Level) -> Int { bill.stars(best(level), level.par) }

pub fn record(level: Level, total: Int) {
  @bests.change(it => it.by_floor[level.id] = min(total, it.by_floor.get(level.id) else total))
}
