// The layout that the player is building on one floor, and the gesture that's under way.
import page { Storage }
import storage
import extra/undo
import widgets/toasts
import ../rules/building { LastDrags, Stroke, Tool }
import ../rules/floor { Floor }
import ../rules/grid { Cell }
import ../rules/layout { Layout }
import ../rules/level { Level }
import ./damage
import ./saved { SavedLayout }
import ./stage { Gesture }
import ./words

// A press that never leaves its square is a click.
type Press { stroke: Stroke, has_moved: Bool = false }

pub helper workshop(level: Level, on.change) {
  // Only `:unsent` outlasts a crash. What an earlier version left in `:local` stands in until
  // something is saved there. It's never copied as the floor opens, since after a crash that would
  // replace newer work that's still on its way back.
  live key = "wrapped.floor.{level.id}"

  live earlier = storage.slot<SavedLayout>(
    @key,
    SavedLayout {},
    from_text: SavedLayout.salvage,
    on.outside_change: if @slot.found is none { reload() },
  )

  live slot = storage.slot<SavedLayout>(
    @key,
    @earlier.value,
    from_text: SavedLayout.salvage,
    area: :unsent,
    on.outside_change: reload(),
  )

  live notice = damage.notice(loss(@slot.value, level.floor()))
  pub var layout = @slot.value.restore(level.floor())
  pub var tool = Tool.belt
  var history = undo.History<Layout>.new(max_steps: 200)
  var press: Press? = none
  var last_drags = LastDrags()

  pub live can_undo = @history.can_undo()
  pub live can_redo = @history.can_redo()
  pub live is_pressed = @press is not none

  // A drag shows at once, but it isn't part of the layout until it's let go.
  pub live preview = if @press is some(press) {
    drawn(@layout, copy @last_drags, press.stroke)
  } else {
    @layout
  }

  pub fn pick(chosen: Tool) { @tool = chosen }

  pub fn follow(gesture: Gesture) {
    match gesture {
      :press(cell, is_erasing) => press_on(cell, is_erasing)
      :drag(cell) => drag_to(cell)
      :let_go => let_go()
      :call_off => cancel_press()
      :click(cell) => click(cell)
      :draw(stroke) => draw(stroke)
    }
  }

  fn press_on(cell: Cell, is_erasing: Bool) {
    @press = Press { stroke: Stroke(cell, is_erasing: is_erasing or @tool == :eraser) }
  }

  fn drag_to(cell: Cell) {
    if edit @press is some(press) and press.stroke.tip() != cell {
      press.stroke.reach(cell)
      press.has_moved = true
    }
  }

  fn let_go() {
    some(Press { stroke, has_moved }) = @press.take() else return
    if has_moved or stroke.is_erasing { draw(stroke) } else { click(stroke.tip()) }
  }

  pub fn cancel_press() { @press = none }

  fn click(cell: Cell) {
    var next = copy @layout
    if building.apply(edit next, cell, @tool) is some(refusal) {
      toasts.show(words.refusal(refusal))
    }

    commit(next)
  }

  fn draw(stroke: Stroke) {
    var next = copy @layout
    building.draw(edit next, edit @last_drags, stroke)
    commit(next)
  }

  pub fn replace_layout(next: Layout) {
    @last_drags.clear()
    commit(next)
  }

  pub fn clear() { replace_layout(Layout(level.floor())) }

  pub fn undo() {
    cancel_press()
    if not @history.undo(edit @layout) { return }
    @last_drags.clear()
    save()
  }

  pub fn redo() {
    cancel_press()
    if not @history.redo(edit @layout) { return }
    @last_drags.clear()
    save()
  }

  fn commit(next: Layout) {
    if next == @layout { return }
    @last_drags.retain((cell, _) => next.pieces.get(cell) is some(:switch(_)))
    @history.record(replace(edit @layout, next))
    save()
  }

  // A tab can miss another's save, so this never replaces a layout that the player wasn't shown.
  fn save() {
    (shown, next) = (copy @slot.value, SavedLayout.of(@layout))

    // A save that has gone, as when the browser's data is erased, isn't another tab's work.
    if @slot.found is not none and Storage.get(:unsent, @key) is none {
      @slot.set(next)
      return on.change()
    }

    @earlier.read_again()
    is_behind = @slot.change(newest => {
      if newest != shown { return true }
      newest = copy next
      false
    })

    if is_behind {
      reload()
      toasts.show("Another tab had changed this floor, so your move wasn't made.")
    } else {
      on.change()
    }
  }

  // Another tab has changed this floor. The history goes, or Undo would erase that tab's work.
  fn reload() {
    cancel_press()
    @layout = @slot.value.restore(level.floor())
    @history.clear()
    @last_drags.clear()
    on.change()
  }
}

fn loss(saved: SavedLayout, floor: Floor) -> Str? {
  if saved.is_whole(floor) { return none }
  if saved.restore(floor).pieces.is_empty() { return "this floor starts empty" }
  "this floor is missing some pieces"
}

fn drawn(take layout: Layout, take last_drags: LastDrags, stroke: Stroke) -> Layout {
  building.draw(edit layout, edit last_drags, stroke)
  layout
}
