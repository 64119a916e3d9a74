// One design, as it's kept in the browser, and its history. The floor, the batch and the layout are
// one save and one step of Undo, so an edit can't be half made.
import page
import router
import widgets/toasts
import ../rules/design { Design }
import ../rules/editing { Edit, Loss, edited }
import ../saves/damage
import ../saves/keys
import ../saves/saved_design { SavedDesign }
import ../saves/undoable { undoable }
import ./design_words

// A new design waits here for its desk to save it, so that it opens even if storage is full.
var started: (Text, Design)? = none

pub fn start(design: Design) {
  // The front page lists designs in the order of their ids.
  id = "{Clock.now().ms()}-{page.uuid()[..8]}"
  @started = (id, design)
  router.push("?design={id}")
}

pub helper desk(id: Str) {
  live file = undoable<Design, SavedDesign>(
    keys.floor(:design, id),
    stand_in: () => SavedDesign.of(Design.blank()),
    salvage: SavedDesign.salvage,
    restore: SavedDesign.restore,
    to_saved: SavedDesign.of,
    on.change: close_last_edit(),
  )

  live notice = damage.notice(
    if @file.saved.is_all_in(@file.work) { none } else { "some of this design is missing" }
  )

  var is_renaming = false  // A spell of typing is one step.
  var news: Text? = none   // What the latest edit removed.

  pub live exists = @file.exists
  pub live design = @file.work
  pub live can_undo = @file.can_undo
  pub live can_redo = @file.can_redo

  task save_new_design {
    if @started.take() is some((new_id, design)) and new_id == id { @file.create(design) }
  }

  pub fn apply(change: Edit) {
    (before, next) = (copy @design, edited(@design, change))
    if next == before { return }
    @file.commit(next, joins_last_step: @is_renaming and change is :rename(_))
    @is_renaming = change is :rename(_) and @design == next

    // Clearing a layout or removing a parcel takes nothing that wasn't asked for.
    lost = Loss.between(before, next)
    if @design == next and lost != Loss {} and change is not (:build(_) | :batch(_)) {
      @news = design_words.loss(lost)
    }
  }

  pub fn finish_renaming() { @is_renaming = false }

  pub fn undo() { @file.undo() }

  pub fn redo() { @file.redo() }

  fn close_last_edit() { (@news, @is_renaming) = (none, false) }

  // The notice goes at the next change, so its button can't undo any other.
  task tell_what_went {
    restart on @news, @design

    if await toasts.show_with_button(copy (@news else return), "Put back") { undo() }
  }
}
