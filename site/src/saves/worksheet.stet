// The layout on a floor that can't be redesigned, as it's kept in the browser, and its history.
import storage
import ../rules/layout { Layout }
import ../rules/level { Level }
import ./damage
import ./keys
import ./saved_layout { SavedLayout }
import ./undoable { undoable }

pub helper worksheet(level: Level) {
  live key = keys.layout(level.id)

  // What an earlier version left in `:local` stands in until this one has saved the floor. It's
  // never copied as the floor opens, since after a crash that would replace newer work that's still
  // on its way back.
  live earlier = storage.slot<SavedLayout>(
    @key,
    SavedLayout {},
    from_text: SavedLayout.salvage,
    on.outside_change: if not @sheet.exists { @sheet.forget() },
  )

  live sheet = undoable<Layout, SavedLayout>(
    @key,
    stand_in: () => @earlier.value,
    salvage: SavedLayout.salvage,
    restore: saved => saved.restore(level.floor()),
    to_saved: SavedLayout.of,
    on.refresh: @earlier.read_again(),
  )

  live notice = damage.notice(loss(@sheet.saved, @sheet.work))

  pub live layout = @sheet.work
  pub live can_undo = @sheet.can_undo
  pub live can_redo = @sheet.can_redo

  pub fn commit(next: Layout) { @sheet.commit(next) }

  pub fn undo() { @sheet.undo() }

  pub fn redo() { @sheet.redo() }
}

fn loss(saved: SavedLayout, restored: Layout) -> Str? {
  if saved.is_all_in(restored) { return none }
  if restored.pieces.is_empty() { return "this floor starts empty" }
  "this floor is missing some pieces"
}
