// The tool in hand, and the gesture that's under way. Whoever owns the layout saves what's built.
import widgets/toasts
import ../parts/words
import ../rules/building { LastDrags, Stroke, Tool }
import ../rules/grid { Cell }
import ../rules/layout { Layout }
import ../rules/moving
import ../workbench/stage { Gesture }

// A press that never leaves its square is a click.
type Press { stroke: Stroke, has_moved: Bool = false }

// A piece that the Move tool has picked up, and the square that it's over.
pub data Carry { from: Cell, to: Cell, is_by_keys: Bool }

pub helper workshop(standing: Layout, on.build: Layout, on.undo, on.redo, on.change) {
  pub live layout = standing
  pub var tool = Tool.belt
  var press: Press? = none
  pub var carry: Carry? = none
  var last_drags = LastDrags()
  var last_built = standing

  pub live is_pressed = @press is not none or (@carry is some(carry) and not carry.is_by_keys)

  // A drag shows at once, but it isn't part of the layout until it's let go.
  pub live preview = if @press is some(press) {
    drawn(@layout, copy @last_drags, press.stroke)
  } else if @carry is some(carry) {
    moving.moved(@layout, carry.from, carry.to)
  } else {
    @layout
  }

  pub fn pick(chosen: Tool) {
    if chosen != @tool { @carry = none }
    @tool = chosen
  }

  pub fn follow(gesture: Gesture) {
    match gesture {
      :press(cell, is_erasing) => press_on(cell, is_erasing)
      :drag(cell) => drag_to(cell)
      :let_go => let_go()
      :call_off => cancel_press()
      :click(_) if @carry is not none => put_down()
      :click(cell) if @tool == :mover => pick_up(cell, is_by_keys: true)
      :click(cell) => click(cell)
      :draw(stroke) => if @carry is none { draw(stroke) }
    }
  }

  fn press_on(cell: Cell, is_erasing: Bool) {
    @carry = none
    if @tool == :mover and not is_erasing { return pick_up(cell) }
    @press = Press { stroke: Stroke(cell, is_erasing: is_erasing or @tool == :eraser) }
  }

  fn drag_to(cell: Cell) {
    if edit @carry is some(carry) and carry.to != cell { carry.to = cell }
    if edit @press is some(press) and press.stroke.tip() != cell {
      press.stroke.reach(cell)
      press.has_moved = true
    }
  }

  fn let_go() {
    if @carry is some(carry) and not carry.is_by_keys { return put_down() }
    some(Press { stroke, has_moved }) = @press.take() else return
    if has_moved or stroke.is_erasing { draw(stroke) } else { click(stroke.tip()) }
  }

  pub fn cancel_press() { (@press, @carry) = (none, none) }

  fn pick_up(cell: Cell, is_by_keys: Bool = false) {
    if @layout.pieces.has(cell) { @carry = Carry { from: cell, to: cell, is_by_keys } }
  }

  fn put_down() {
    some(Carry { from, to, is_by_keys: _ }) = @carry.take() else return
    if moving.refusal(@layout, from, to) is some(refusal) {
      toasts.show(words.move_refusal(refusal))
    } else if from != to {
      // A switch that has moved counts as newly placed, whichever of the two it was.
      @last_drags.retain((cell, _) => cell != from and cell != to)
      commit(moving.moved(@layout, from, to))
    }
  }

  fn click(cell: Cell) {
    var next = copy @layout
    if building.apply(edit next, cell, @tool) is some(refusal) {
      toasts.show(words.refusal(refusal))
    }

    commit(next)
  }

  fn draw(stroke: Stroke) {
    var next = copy @layout
    building.draw(edit next, edit @last_drags, stroke)
    commit(next)
  }

  pub fn replace_layout(next: Layout) {
    @last_drags.clear()
    commit(next)
  }

  pub fn clear() { replace_layout(Layout(@layout.floor)) }

  pub fn undo() {
    cancel_press()
    on.undo()
  }

  pub fn redo() {
    cancel_press()
    on.redo()
  }

  fn commit(next: Layout) {
    if next == @layout { return }
    @last_drags.retain((cell, _) => next.pieces.get(cell) is some(:switch(_)))
    @last_built = next
    on.build(next)
  }

  // An Undo, a Redo or another tab can change the layout too.
  task keep_up {
    restart on standing

    if standing != @last_built {
      cancel_press()
      @last_drags.clear()
      @last_built = standing
    }

    on.change()
  }
}

fn drawn(take layout: Layout, take last_drags: LastDrags, stroke: Stroke) -> Layout {
  building.draw(edit layout, edit last_drags, stroke)
  layout
}
