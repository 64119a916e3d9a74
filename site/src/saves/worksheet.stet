// The layout on a floor that can't be redesigned, as it's kept in the browser, and its history.
import page { Storage }
import storage
import extra/undo
import widgets/toasts
import ../rules/floor { Floor }
import ../rules/layout { Layout }
import ../rules/level { Level }
import ./damage
import ./keys
import ./saved_layout { SavedLayout }

pub helper worksheet(level: Level) {
  // Only `:unsent` outlasts a crash. What an earlier version left in `:local` stands in until
  // something is saved there. It's never copied as the floor opens, since after a crash that would
  // replace newer work that's still on its way back.
  live key = keys.layout(level.id)

  live earlier = storage.slot<SavedLayout>(
    @key,
    SavedLayout {},
    from_text: SavedLayout.salvage,
    on.outside_change: if @slot.found is none { reload() },
  )

  live slot = storage.slot<SavedLayout>(
    @key,
    @earlier.value,
    from_text: SavedLayout.salvage,
    area: :unsent,
    on.outside_change: reload(),
  )

  live notice = damage.notice(loss(@slot.value, level.floor()))
  pub var layout = @slot.value.restore(level.floor())
  var history = undo.History<Layout>.new(max_steps: 200)

  pub live can_undo = @history.can_undo()
  pub live can_redo = @history.can_redo()

  pub fn commit(next: Layout) {
    @history.record(replace(edit @layout, next))
    save()
  }

  pub fn undo() {
    if @history.undo(edit @layout) { save() }
  }

  pub fn redo() {
    if @history.redo(edit @layout) { save() }
  }

  // A tab can miss another's save, so this never replaces a layout that the player wasn't shown.
  fn save() {
    (shown, next) = (copy @slot.value, SavedLayout.of(@layout))

    // A save that has gone, as when the browser's data is erased, isn't another tab's work.
    if @slot.found is not none and Storage.get(:unsent, @key) is none { return @slot.set(next) }

    @earlier.read_again()
    is_behind = @slot.change(newest => {
      if newest != shown { return true }
      newest = copy next
      false
    })

    if is_behind {
      reload()
      toasts.show("Another tab had changed this floor, so your move wasn't made.")
    }
  }

  // Another tab has changed this floor. The history goes, or Undo would erase that tab's work.
  fn reload() {
    @layout = @slot.value.restore(level.floor())
    @history.clear()
  }
}

fn loss(saved: SavedLayout, floor: Floor) -> Str? {
  if saved.is_whole(floor) { return none }
  if saved.restore(floor).pieces.is_empty() { return "this floor starts empty" }
  "this floor is missing some pieces"
}
