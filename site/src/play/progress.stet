// The player's best bills, as they're kept in the browser.
import storage
import ../rules/bests { Bests }
import ../rules/bill
import ../rules/layout { Layout }
import ../rules/level { Level }

// Only `:unsent` outlasts a crash. An earlier version saved in `:local`, and a tab of it that's
// still open may go on doing so.
live earlier = storage.slot("wrapped.bests", Bests())
live slot = storage.slot("wrapped.bests", Bests(), area: :unsent)
live bests = merged(@slot.value, @earlier.value)

pub fn best(level: Level) -> Int? { @bests.on(level) }

pub fn stars(level: Level) -> Int { bill.stars(best(level), level.par) }

pub fn record(level: Level, layout: Layout) {
  inherited = copy @earlier.value
  @slot.change(it => {
    it.merge(inherited)
    it.record(level, layout)
  })
}

fn merged(take ours: Bests, theirs: Bests) -> Bests {
  ours.merge(theirs)
  ours
}
