// The layout that earned a floor's best.
import storage
import ../rules/batch { dispatch }
import ../rules/bill
import ../rules/layout { Layout }
import ../rules/level { Level }
import ../rules/tariff
import ./damage
import ./progress
import ./saved { SavedLayout }

// It's saved apart from the best, so that no damage to it can reach that.
pub helper kept(level: Level) {
  live slot = storage.slot<SavedLayout>(
    "wrapped.best-layout.{level.id}",
    SavedLayout {},
    from_text: SavedLayout.salvage,
    area: :unsent,
  )

  pub live layout = offer(@slot.value, level, progress.best(level))
  live is_damaged = @slot.found is some(saved) and score(saved, level) is none

  live notice =
    damage.notice(if @is_damaged { "the layout for your best is missing" } else { none })

  // If the best couldn't be saved, the layout that goes with the one that is saved has to stay.
  pub fn record(played: Layout) {
    if not progress.record(level, played) { return }
    (this_level, best) = (copy level, progress.best(level))
    @slot.change(it => keep(edit it, this_level, played, best))
  }
}

// A best can change without its layout, in an earlier version's tab or when storage is full. So the
// layout is run again, and not taken on trust.
pub fn offer(saved: SavedLayout, level: Level, best: Int?) -> Layout? {
  spec restored = saved.restore(level.floor())
  claim (result is not none) == (saved.is_whole(level.floor()) and earns(restored, level, best))
  claim if result is some(layout) { identical(layout, restored) and earns(layout, level, best) }

  if best is none or score(saved, level) != best { return none }
  saved.restore(level.floor())
}

// `best` is the floor's best once this run has been counted.
pub fn keep(edit saved: SavedLayout, level: Level, played: Layout, best: Int?) {
  spec is_wanted = earns(played, level, best) and offer(old saved, level, best) is none
  claim identical(saved, if is_wanted { SavedLayout.of(played) } else { old saved })

  is_best = best is not none and bill.score(played, dispatch(played, level.parcels)) == best
  if is_best and offer(saved, level, best) is none { saved = SavedLayout.of(played) }
}

// Whether a run of this layout delivers every parcel, for exactly this much.
spec fn earns(layout: Layout, level: Level, best: Int?) -> Bool {
  sent = dispatch(layout, level.parcels)
  (every shipment in sent.shipments { shipment.trip.fate == :delivered })
    and best == tariff.for_clean_run(layout, sent)
}

// It's none if the save is damaged, or doesn't deliver the batch.
fn score(saved: SavedLayout, level: Level) -> Int? {
  if not saved.is_whole(level.floor()) { return none }
  layout = saved.restore(level.floor())
  bill.score(layout, dispatch(layout, level.parcels))
}
