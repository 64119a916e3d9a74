// The player's best bills, as they're kept in the browser.
import storage
import ../rules/bests { Bests }
import ../rules/bill
import ../rules/layout { Layout }
import ../rules/level { Level }

live bests = storage.slot("wrapped.bests", Bests())

pub fn best(level: Level) -> Int? { @bests.value.on(level) }

pub fn stars(level: Level) -> Int { bill.stars(best(level), level.par) }

pub fn record(level: Level, layout: Layout) { @bests.change(it => it.record(level, layout)) }
