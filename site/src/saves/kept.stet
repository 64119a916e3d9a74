// The layout that earned a floor's best.
import page { Storage }
import storage
import ../rules/batch { dispatch }
import ../rules/bill
import ../rules/layout { Layout }
import ../rules/link
import ../rules/puzzle { Puzzle }
import ../rules/tariff
import ./damage
import ./progress
import ./saved_layout { SavedLayout }

// The layouts of wins that couldn't be saved, by puzzle. Like their bests, they last until a
// reload.
var unsaved = Map<Text, SavedLayout>()

// It's saved apart from the best, so that no damage to it can reach that.
pub helper kept(puzzle: Puzzle, tells_of_damage: Bool = true) {
  live key = "wrapped.best-layout.{puzzle.id}"

  live slot =
    storage.slot<SavedLayout>(@key, SavedLayout {}, from_text: SavedLayout.salvage, area: :unsent)

  live waiting = @unsaved.get(puzzle.id) else SavedLayout {}

  pub live layout = offer(@slot.value, puzzle, progress.best(puzzle))
    else offer(@waiting, puzzle, progress.best(puzzle))

  // This is the best, but only while there's a layout to show for it.
  pub live total = if @layout is none { none } else { progress.best(puzzle) }
  live is_damaged = @slot.found is some(saved) and score(saved, puzzle) is none

  live notice = damage.notice(
    if tells_of_damage and @is_damaged { "the layout for your best is missing" } else { none }
  )

  pub fn record(played: Layout) {
    best = progress.best_after(puzzle, played)
    var win = copy @waiting
    keep(edit win, puzzle, played, best)
    winner = offer(win, puzzle, best) else played
    if save(winner, best) {
      _ = @unsaved.swap_remove(puzzle.id)
    } else {
      progress.hold(puzzle, winner)
      @unsaved[puzzle.id] = win
    }
  }

  // Returns false unless both the layout and the best were saved.
  fn save(winner: Layout, best: Int?) -> Bool {
    (this_puzzle, before) = (copy puzzle, Storage.get(:unsent, @key))
    @slot.change(it => keep(edit it, this_puzzle, winner, best))

    // A design is shared by its kept layout, so a new best mustn't be saved beside an old layout.
    if @slot.has_failed and before is not none and link.is_designed(puzzle) { return false }
    if progress.record(puzzle, winner) { return not @slot.has_failed }

    // If the best couldn't be saved, the layout that goes with the one that is saved has to stay.
    if not @slot.has_failed { _ = Storage.set(:unsent, @key, before) }
    false
  }
}

// A best can change without its layout, in an earlier version's tab or when storage is full. So the
// layout is run again, and not taken on trust.
pub fn offer(saved: SavedLayout, puzzle: Puzzle, best: Int?) -> Layout? {
  spec restored = saved.restore(puzzle.floor)
  claim (result is not none) == (saved.is_whole(puzzle.floor) and earns(restored, puzzle, best))
  claim if result is some(layout) { identical(layout, restored) and earns(layout, puzzle, best) }

  if best is none or score(saved, puzzle) != best { return none }
  saved.restore(puzzle.floor)
}

// `best` is the floor's best once this run has been counted.
pub fn keep(edit saved: SavedLayout, puzzle: Puzzle, played: Layout, best: Int?) {
  spec is_wanted = earns(played, puzzle, best) and offer(old saved, puzzle, best) is none
  claim identical(saved, if is_wanted { SavedLayout.of(played) } else { old saved })

  is_best = best is not none and bill.score(played, dispatch(played, puzzle.parcels)) == best
  if is_best and offer(saved, puzzle, best) is none { saved = SavedLayout.of(played) }
}

// Whether a run of this layout delivers every parcel, for exactly this much.
spec fn earns(layout: Layout, puzzle: Puzzle, best: Int?) -> Bool {
  sent = dispatch(layout, puzzle.parcels)
  (every shipment in sent.shipments { shipment.trip.fate == :delivered })
    and best == tariff.for_clean_run(layout, sent)
}

// It's none if the save is damaged, or doesn't deliver the batch.
fn score(saved: SavedLayout, puzzle: Puzzle) -> Int? {
  if not saved.is_whole(puzzle.floor) { return none }
  layout = saved.restore(puzzle.floor)
  bill.score(layout, dispatch(layout, puzzle.parcels))
}
