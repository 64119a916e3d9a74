// The player's wins. Each has two parts, the best bill and the layout that earned it, which are
// saved apart so that no damage to the layout can reach the best. `record` does all of the saving.
import page { Storage }
import storage
import ../rules/bill
import ../rules/layout { Layout }
import ../rules/level { Level }
import ../rules/link
import ../rules/puzzle { Puzzle }
import ./bests { Bests }
import ./damage
import ./kept
import ./keys
import ./saved_layout { SavedLayout }

// What this tab has of the wins that it couldn't save whole. A reload loses it.
type Unsaved {
  bests: Bests = Bests(),                   // These count here as if they had been saved.
  layouts: Map<Text, SavedLayout> = Map(),  // Each waits for the next win of its own puzzle.
  bests_to_retry: Bests = Bests(),          // Each goes with the next win of any puzzle.
}

// Only `:unsent` outlasts a crash. An earlier version saved in `:local`, and a tab of it that's
// still open may go on doing so.
live earlier = storage.slot(keys.bests, Bests(), from_text: Bests.salvage)
live bests_slot = storage.slot(keys.bests, Bests(), from_text: Bests.salvage, area: :unsent)
var unsaved = Unsaved {}
live bests = merged(merged(@bests_slot.value, @earlier.value), @unsaved.bests)

// A save here takes in the earlier version's good bests, so its damage matters only until then.
live are_bests_damaged = (@bests_slot.found else @earlier.value).is_damaged

live loss = if @bests.is_empty() {
  "you start with no bests"
} else {
  "some of your bests are missing"
}

live bests_notice = damage.notice(if @are_bests_damaged { @loss } else { none })

pub fn best(puzzle: Puzzle) -> Int? { @bests.on(puzzle) }

pub fn stars(level: Level) -> Int { bill.stars(best(level.puzzle()), level.par) }

pub helper best_win(puzzle: Puzzle, tells_of_damage: Bool = true) {
  live key = keys.kept_layout(puzzle.id)

  live slot =
    storage.slot<SavedLayout>(@key, SavedLayout {}, from_text: SavedLayout.salvage, area: :unsent)

  live waiting = @unsaved.layouts.get(puzzle.id) else SavedLayout {}

  pub live layout =
    kept.offer(@slot.value, puzzle, best(puzzle)) else kept.offer(@waiting, puzzle, best(puzzle))

  // This is the best, but only while there's a layout to show for it.
  pub live total = if @layout is none { none } else { best(puzzle) }
  live is_damaged = @slot.found is some(saved) and kept.score(saved, puzzle) is none

  live notice = damage.notice(
    if tells_of_damage and @is_damaged { "the layout for your best is missing" } else { none }
  )

  // Writes the layout, and then the best. Either write can fail, which leaves this in storage:
  //
  //   Layout    Best         What's left
  //   written   written      The new win.
  //   written   failed       The old win, since its layout is put back.
  //   failed    written      The new best, which has no layout to offer after a reload.
  //   failed    failed       The old win.
  //   failed    not tried    The old win. This is for a design or a friend's floor that has one.
  //
  // In every row but the first, the win goes in `unsaved`. A best that failed is tried again at any
  // floor's next win, unless it needs its layout.
  pub fn record(played: Layout) {
    // A win that's still waiting is saved in place of this one, unless this one beats it.
    lowest = best_after(puzzle, played)
    var to_keep = copy @waiting
    kept.keep(edit to_keep, puzzle, played, lowest)
    winner = kept.offer(to_keep, puzzle, lowest) else played

    // A design is shared by its kept layout, so a new best mustn't be saved beside an old layout.
    needs_layout = link.is_designed(puzzle)
    old_text = Storage.get(:unsent, @key)
    wrote_layout = write_layout(winner, lowest)
    may_write_best = wrote_layout or not needs_layout or old_text is none
    wrote_best = may_write_best and write_best(puzzle, winner)
    if wrote_layout and not wrote_best { put_layout_back(old_text) }

    if wrote_layout and wrote_best {
      _ = @unsaved.layouts.swap_remove(puzzle.id)
    } else {
      @unsaved.bests.record(puzzle, winner)
      @unsaved.layouts[puzzle.id] = to_keep
      if not (wrote_best or needs_layout) { @unsaved.bests_to_retry.record(puzzle, winner) }
    }
  }

  fn write_layout(winner: Layout, lowest: Int?) -> Bool {
    this_puzzle = copy puzzle
    @slot.change(it => kept.keep(edit it, this_puzzle, winner, lowest))
    not @slot.has_failed
  }

  // A slot can't remove its key or write damaged text, and either may be what was there. It hears
  // this write as it would another tab's.
  fn put_layout_back(text: Str?) { _ = Storage.set(:unsent, @key, text) }
}

fn write_best(puzzle: Puzzle, winner: Layout) -> Bool {
  // Once a save has failed, a slot won't save over another tab's. But bests can always be merged.
  if @bests_slot.has_failed and newest_bests() is some(saved) {
    @bests_slot.set(merged(@unsaved.bests_to_retry, saved))
  }

  inherited = copy @earlier.value
  @bests_slot.change(it => {
    it = merged(it, inherited)
    it.record(puzzle, winner)
  })

  not @bests_slot.has_failed
}

// What the best would be with this run counted, and any save that this tab has missed.
fn best_after(puzzle: Puzzle, played: Layout) -> Int? {
  var all = merged(@bests, newest_bests() else Bests())
  all.record(puzzle, played)
  all.on(puzzle)
}

fn newest_bests() -> Bests? { Bests.salvage(try Storage.get(:unsent, keys.bests)) }

// The result is a new value, so it's saved in place of a damaged one even if no best has changed.
fn merged(ours: Bests, theirs: Bests) -> Bests {
  var all = Bests()
  all.merge(ours)
  all.merge(theirs)
  all
}
