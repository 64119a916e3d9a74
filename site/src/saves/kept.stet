// When the layout that earned a floor's best is offered, and when it's replaced.
import ../rules/batch { dispatch }
import ../rules/bill
import ../rules/layout { Layout }
import ../rules/puzzle { Puzzle }
import ../rules/tariff
import ./saved_layout { SavedLayout }

// A best can change without its layout, in an earlier version's tab or when storage is full. So the
// layout is run again, and not taken on trust.
pub fn offer(saved: SavedLayout, puzzle: Puzzle, best: Int?) -> Layout? {
  spec restored = saved.restore(puzzle.floor)
  claim (result is not none) == (saved.is_whole(puzzle.floor) and earns(restored, puzzle, best))
  claim if result is some(layout) { identical(layout, restored) and earns(layout, puzzle, best) }

  if best is none or score(saved, puzzle) != best { return none }
  saved.restore(puzzle.floor)
}

// `best` is the floor's best once this run has been counted.
pub fn keep(edit saved: SavedLayout, puzzle: Puzzle, played: Layout, best: Int?) {
  spec is_wanted = earns(played, puzzle, best) and offer(old saved, puzzle, best) is none
  claim identical(saved, if is_wanted { SavedLayout.of(played) } else { old saved })

  is_best = best is not none and bill.score(played, dispatch(played, puzzle.parcels)) == best
  if is_best and offer(saved, puzzle, best) is none { saved = SavedLayout.of(played) }
}

// Whether a run of this layout delivers every parcel, for exactly this much.
spec fn earns(layout: Layout, puzzle: Puzzle, best: Int?) -> Bool {
  sent = dispatch(layout, puzzle.parcels)
  (every shipment in sent.shipments { shipment.trip.fate == :delivered })
    and best == tariff.for_clean_run(layout, sent)
}

// It's none if the save is damaged, or doesn't deliver the batch.
pub fn score(saved: SavedLayout, puzzle: Puzzle) -> Int? {
  if not saved.is_whole(puzzle.floor) { return none }
  layout = saved.restore(puzzle.floor)
  bill.score(layout, dispatch(layout, puzzle.parcels))
}
