// Work that's saved at every change, and its history. It's a floor's layout, or a design.
import json { Json }
import page { Storage }
import storage
import extra/undo
import widgets/toasts

// `stand_in` shows while nothing is saved, and `on.refresh` asks for it to be brought up to date.
// It's a function because a plain argument would keep its old value until the save had ended.
// `on.change` runs at each change, whichever tab made it.
pub helper undoable<Work: Copy + Owned, Saved: Json + Copy + Equal + Owned>(
  key: Str,
  stand_in: fn() -> Saved,
  salvage: fn(Str) -> Saved?,
  restore: fn(Saved) -> Work,
  to_saved: fn(Work) -> Saved,
  on.refresh,
  on.change,
) {
  // Only `:unsent` outlasts a crash.
  live slot = storage.slot<Saved>(
    key,
    stand_in(),
    from_text: salvage,
    area: :unsent,
    on.outside_change: forget(),
  )

  var history = undo.History<Work>.new(max_steps: 200)

  pub live saved = @slot.value
  pub live exists = @slot.found is not none
  pub live work = restore(@saved)
  pub live can_undo = @history.can_undo()
  pub live can_redo = @history.can_redo()

  // Saves work that's new, with nothing to undo.
  pub fn create(first: Work) { @slot.set(to_saved(first)) }

  pub fn commit(next: Work, joins_last_step: Bool = false) {
    if not joins_last_step { @history.record(@work) }
    save(next)
  }

  pub fn undo() {
    var next = copy @work
    if @history.undo(edit next) { save(next) }
  }

  pub fn redo() {
    var next = copy @work
    if @history.redo(edit next) { save(next) }
  }

  // A tab can miss another's save, so this never replaces work that the player wasn't shown.
  fn save(changed: Work) {
    on.change()
    (shown, next) = (copy @saved, to_saved(changed))

    // A save that has gone, as when the browser's data is erased, isn't another tab's work.
    if @exists and Storage.get(:unsent, key) is none { return @slot.set(next) }

    // If nothing has been saved yet, it's the stand-in that was shown, and that can change too.
    on.refresh()
    is_behind = @slot.change(newest => {
      if newest != shown { return true }
      newest = copy next
      false
    })

    if is_behind {
      forget()
      toasts.show("Another tab had changed this floor, so your move wasn't made.")
    }
  }

  // For when another tab has changed the work. The history goes, or Undo would erase that change.
  pub fn forget() {
    @history.clear()
    on.change()
  }
}
