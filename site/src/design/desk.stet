// One design, as it's kept in the browser, and its history. The floor, the batch and the layout are
// one save and one step of Undo, so an edit can't be half made.
import page { Storage }
import router
import storage
import extra/undo
import widgets/toasts
import ../rules/design { Design }
import ../rules/editing { Edit, Loss, edited }
import ../saves/damage
import ../saves/keys
import ../saves/saved_design { SavedDesign }
import ./design_words

// A new design waits here for its desk to save it, so that it opens even if storage is full.
var started: (Text, Design)? = none

pub fn start(design: Design) {
  // The front page lists designs in the order of their ids.
  id = "{Clock.now().ms()}-{page.uuid()[..8]}"
  @started = (id, design)
  router.push("?design={id}")
}

pub helper desk(id: Str) {
  live key = keys.floor(:design, id)

  live slot = storage.slot<SavedDesign>(
    @key,
    SavedDesign.of(Design.blank()),
    from_text: SavedDesign.salvage,
    area: :unsent,
    on.outside_change: forget(),
  )

  pub live exists = @slot.found is not none
  pub live design = @slot.value.restore()

  live notice =
    damage.notice(if @slot.value.is_whole() { none } else { "some of this design is missing" })

  var history = undo.History<Design>.new(max_steps: 200)
  var is_renaming = false  // A spell of typing is one step.
  var news: Text? = none   // What the latest edit removed.

  pub live can_undo = @history.can_undo()
  pub live can_redo = @history.can_redo()

  task save_new_design {
    if @started.take() is some((new_id, design)) and new_id == id {
      @slot.set(SavedDesign.of(design))
    }
  }

  pub fn apply(change: Edit) {
    (before, next) = (copy @design, edited(@design, change))
    if next == before { return }
    if not (@is_renaming and change is :rename(_)) { @history.record(before) }
    save(next)
    @is_renaming = change is :rename(_) and @design == next

    // Clearing a layout or removing a parcel takes nothing that wasn't asked for.
    lost = Loss.between(before, next)
    if @design == next and lost != Loss {} and change is not (:build(_) | :batch(_)) {
      @news = design_words.loss(lost)
    }
  }

  pub fn finish_renaming() { @is_renaming = false }

  // The notice goes at the next change, so its button can't undo any other.
  task tell_what_went {
    restart on @news, @design

    if await toasts.show_with_button(copy (@news else return), "Put back") { undo() }
  }

  pub fn undo() {
    var next = copy @design
    if @history.undo(edit next) { save(next) }
  }

  pub fn redo() {
    var next = copy @design
    if @history.redo(edit next) { save(next) }
  }

  // A tab can miss another's save, so this never replaces a design that the player wasn't shown.
  fn save(design: Design) {
    (@news, @is_renaming) = (none, false)
    (shown, next) = (copy @slot.value, SavedDesign.of(design))
    if Storage.get(:unsent, @key) is none { return @slot.set(next) }
    is_behind = @slot.change(newest => {
      if newest != shown { return true }
      newest = copy next
      false
    })

    if is_behind {
      forget()
      toasts.show("Another tab had changed this floor, so your move wasn't made.")
    }
  }

  // Another tab has changed this design. The history goes, or Undo would erase that tab's work.
  fn forget() {
    @history.clear()
    (@news, @is_renaming) = (none, false)
  }
}
