// The brush in hand, and the drag that's under way.
import widgets/toasts
import ../rules/brush { Brush }
import ../rules/building { Stroke }
import ../rules/design { Design }
import ../rules/editing { Edit, edited }
import ../rules/grid { Cell }
import ../workbench/stage { Gesture }
import ./design_words

type Drag { brush: Brush, cells: List<Cell> }

pub helper easel(design: Design, on.change: Edit) {
  pub var brush = Brush.land(some(:red))
  var drag: Drag? = none

  pub live is_pressed = @drag is not none

  // A drag shows at once, but it isn't part of the design until it's let go.
  pub live preview = if @drag is some(drag) {
    edited(design, drag.brush.dragged(design.floor(), drag.cells))
  } else {
    design
  }

  pub fn pick(chosen: Brush) { @brush = chosen }

  pub fn call_off() { @drag = none }

  pub fn follow(gesture: Gesture) {
    match gesture {
      :press(cell, is_erasing) => @drag = begin([cell], is_erasing)
      :drag(cell) => drag_to(cell)
      :let_go => finish(@drag.take() else return)
      :call_off => call_off()
      :click(cell) => finish(begin([cell], false))
      :draw(stroke) => finish(begin(stroke.cells, stroke.is_erasing))
    }
  }

  fn begin(cells: List<Cell>, is_erasing: Bool) -> Drag {
    Drag { brush: if is_erasing { :eraser } else { @brush }, cells }
  }

  // Each move is a stroke of its own, since going back over paint doesn't take it off.
  fn drag_to(cell: Cell) {
    if edit @drag is some(drag) and drag.cells.last() is some(tip) and tip != cell {
      var stroke = Stroke(tip)
      stroke.reach(cell)
      drag.cells.extend(stroke.cells[1..])
    }
  }

  fn finish(done: Drag) {
    change = done.brush.dragged(design.floor(), done.cells)
    if change is :fix(cell, fixture)
        and editing.refusal(design.floor(), cell, fixture) is some(why) {
      toasts.show(design_words.refusal(why))
    }

    on.change(change)
  }

  // An Undo or another tab can change the floor under a drag.
  task keep_up {
    restart on design

    call_off()
  }
}
