// The player's best bills, as they're kept in the browser.
import page { Storage }
import storage
import ../rules/bill
import ../rules/layout { Layout }
import ../rules/level { Level }
import ../rules/link
import ../rules/puzzle { Puzzle }
import ./bests { Bests }
import ./damage

const key = "wrapped.bests"

// Only `:unsent` outlasts a crash. An earlier version saved in `:local`, and a tab of it that's
// still open may go on doing so.
live earlier = storage.slot(key, Bests(), from_text: Bests.salvage)
live slot = storage.slot(key, Bests(), from_text: Bests.salvage, area: :unsent)
var held = Bests()     // Wins that couldn't be saved.
var carried = Bests()  // Those on the ten floors, which go with the next save.
live bests = merged(merged(@slot.value, @earlier.value), @held)

// A save here takes in the earlier version's good bests, so its damage matters only until then.
live is_damaged = (@slot.found else @earlier.value).is_damaged

live loss = if @bests.is_empty() {
  "you start with no bests"
} else {
  "some of your bests are missing"
}

live notice = damage.notice(if @is_damaged { @loss } else { none })

pub fn best(puzzle: Puzzle) -> Int? { @bests.on(puzzle) }

pub fn stars(level: Level) -> Int { bill.stars(best(level.puzzle()), level.par) }

// What the best would be with this run counted, and any save that this tab has missed.
pub fn best_after(puzzle: Puzzle, layout: Layout) -> Int? {
  var all = merged(@bests, newest() else Bests())
  all.record(puzzle, layout)
  all.on(puzzle)
}

// Counts a run in this tab, without saving it.
pub fn hold(puzzle: Puzzle, layout: Layout) { @held.record(puzzle, layout) }

fn newest() -> Bests? { Bests.salvage(try Storage.get(:unsent, key)) }

// Returns false if the bests couldn't be saved.
pub fn record(puzzle: Puzzle, layout: Layout) -> Bool {
  // Once a save has failed, a slot won't save over another tab's. But bests can always be merged.
  if @slot.has_failed and newest() is some(saved) { @slot.set(merged(@carried, saved)) }

  inherited = copy @earlier.value
  @slot.change(it => {
    it = merged(it, inherited)
    it.record(puzzle, layout)
  })

  // A design's best is saved only with its layout, or it couldn't be shared.
  if @slot.has_failed and not link.is_designed(puzzle) { @carried.record(puzzle, layout) }
  not @slot.has_failed
}

// The result is a new value, so it's saved in place of a damaged one even if no best has changed.
fn merged(ours: Bests, theirs: Bests) -> Bests {
  var all = Bests()
  all.merge(ours)
  all.merge(theirs)
  all
}
