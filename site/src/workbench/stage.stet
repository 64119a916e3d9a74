// The frame that a floor is worked on in. It zooms and pans, and turns the pointer, the fingers and
// the keys into gestures on squares.
import page
import extra/gestures
import extra/zoomable/buttons
import ../art/geometry
import ../parts/words
import ../rules/building { Stroke }
import ../rules/grid { Cell, Heading }
import ../rules/layout { Layout }
import ../rules/piece { Piece }
import ./grip { grip, middle_button, right_button }
import ./viewport { Viewport, ZoomStep }

pub type Gesture =
  | press(Cell, is_erasing: Bool)
  | drag(Cell)  // The cursor has moved, whether or not anything is pressed.
  | let_go
  | call_off
  | click(Cell)  // This and the next are the keys', which have no press to wait out.
  | draw(Stroke)

// `drawing` is given the cursor's square.
pub view Stage(
  layout: Layout,
  start: Cell,
  caption: Str,
  hand: grip,
  is_rolling: Bool = false,
  carried: Piece? = none,
  drawing: view(Cell),
  on.gesture: Gesture,
) {
  var cursor = start
  var viewport = Viewport(layout.floor)
  var is_hovered = false
  var is_keyed = false  // Whether it was a key that last moved the cursor.

  // This outlasts the focus, so that the zoom's buttons keep the keyboard's cursor in view too.
  var follows_cursor = false

  live floor = layout.floor

  // A floor that's been resized shows whole, with the cursor still on it.
  task fit_floor {
    restart on @floor.width, @floor.height

    @viewport = Viewport(@floor)
    @cursor = Cell { x: min(@cursor.x, @floor.width - 1), y: min(@cursor.y, @floor.height - 1) }
  }

  fn press(event: PointerEvent) {
    if hand.press_floor(event) {
      on.gesture(:press(@viewport.cell_under(event), event.button == right_button))
    }
  }

  fn move(event: PointerEvent) {
    if hand.move(event) is some(motion) { @viewport.follow(motion, event.width, event.height) }
    if hand.may_point(event) { point(event) }
  }

  fn point(event: PointerEvent) {
    move_cursor(@viewport.cell_under(event))
    (@is_hovered, @is_keyed, @follows_cursor) = (not event.touch, false, false)
  }

  fn move_cursor(cell: Cell) {
    @cursor = cell
    on.gesture(:drag(cell))
  }

  // While the whole floor shows there's nothing to pan, so the wheel scrolls the page. The floor
  // stays still under a press, which would otherwise build where the pointer no longer is.
  fn turn_wheel(event: PointerEvent) {
    if not (event.ctrl or event.meta or @viewport.is_zoomed()) { return }
    event.prevent_default()
    if hand.is_building { return }
    var motion = gestures.wheel(event)
    if event.shift and motion.dx == 0.0 { (motion.dx, motion.dy) = (motion.dy, 0.0) }
    @viewport.follow(motion, event.width, event.height)
    point(event)
  }

  fn zoom(asked: ZoomStep) {
    if hand.is_building { return }
    @viewport.zoom_step(asked)
    if @follows_cursor { follow_cursor() }
  }

  fn follow_cursor() {
    @follows_cursor = true
    @viewport.bring_into_view(@cursor)
  }

  // A click gives the focus too, and the floor mustn't move under that.
  fn take_focus() {
    if not @is_hovered and page.exists("#board:focus-visible") { follow_cursor() }
  }

  // Once a dialog or another window has the focus, the end of a drag may never be reported.
  fn look_away() {
    @is_keyed = false
    hand.forget_mouse()
    call_off()
  }

  fn call_off() {
    hand.stop_panning()
    on.gesture(:call_off)
  }

  fn step(heading: Heading, draws: Bool) {
    next = @cursor.toward(heading)
    if not @floor.contains(next) { return }
    if draws {
      var stroke = Stroke(@cursor)
      stroke.reach(next)
      on.gesture(:draw(stroke))
    }

    move_cursor(next)
  }

  fn press_key(event: KeyEvent) {
    if hand.is_busy or event.ctrl or event.alt or event.meta { return }
    match event.key {
      "ArrowUp" => step(:up, event.shift)
      "ArrowRight" => step(:right, event.shift)
      "ArrowDown" => step(:down, event.shift)
      "ArrowLeft" => step(:left, event.shift)
      "Enter" | " " => on.gesture(:click(@cursor))
      "Delete" | "Backspace" => on.gesture(:draw(Stroke(@cursor, is_erasing: true)))
      "+" | "=" => zoom(:zoom_in)
      "-" => zoom(:zoom_out)
      "0" => zoom(:show_all)
      else => return
    }

    @is_keyed = true
    follow_cursor()
    event.prevent_default()
  }

  <div class="frame">
    <svg
      id="board"
      class.rolling={is_rolling}
      viewBox={@viewport.view_box()}
      role="application"
      tabindex="0"
      class.pointed={@is_hovered or @is_keyed}
      aria-label="Sorting floor"
      style.--width={geometry.width(@floor)}
      style.--height={geometry.height(@floor)}
      on.pointerdown={press(event)}
      on.pointermove={move(event)}
      on.pointerup={if hand.lift_from_floor(event) { on.gesture(:let_go) }}
      on.pointercancel={call_off()}
      on.pointerleave={@is_hovered = false}
      on.mousedown={if event.button == middle_button { event.prevent_default() }}
      on.wheel={turn_wheel(event)}
      on.keydown={press_key(event)}
      on.focus={take_focus()}
      on.blur={look_away()}
      on.contextmenu.prevent={}
    >
      drawing(@cursor)
    </svg>
  </div>
  <div class="footer">
    <p class="caption">{caption}</p>
    <buttons.Buttons
      can_zoom_in={@viewport.can_zoom_in()}
      can_zoom_out={@viewport.is_zoomed()}
      on.zoom={zoom(step_for(value))}
    />
  </div>
  <p class="sr-only" aria-live="polite">
    if @is_keyed {
      if carried is some(piece) { "Carrying {words.piece(piece)}. " }
      {words.square(layout, @cursor)}
    }
  </p>
}

// Stet's buttons ask for 2, a half or 0 times the scale, but a viewport has its own step.
fn step_for(factor: F64) -> ZoomStep {
  if factor > 1.0 { :zoom_in } else if factor > 0.0 { :zoom_out } else { :show_all }
}

// Outlines a square. The children are drawn faintly on it.
pub view Cursor(cell: Cell, is_refused: Bool, children: view()) {
  <g class="cursor" class.refused={is_refused} transform={geometry.translate(cell)}>
    <rect x="-29" y="-29" width="58" height="58" rx="8"/>
    <g class="ghost-piece">children()</g>
  </g>
}
