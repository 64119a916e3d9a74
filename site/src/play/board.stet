// The floor as something to build on.
import page
import extra/gestures
import extra/zoomable/buttons
import ../art/geometry
import ../art/machines { Machine }
import ../art/plan { Activity, Plan }
import ../art/traffic { Traffic, Trail }
import ../rules/building { Stroke }
import ../rules/grid { Cell, Heading }
import ../rules/level { Level }
import ../rules/trip { travel }
import ./fingers { fingers }
import ./playback { playback }
import ./viewport { Viewport }
import ./words
import ./workshop { workshop }

const main_button = 0
const middle_button = 1
const right_button = 2

pub view Board(level: Level, shop: workshop, run: playback, hand: fingers, shows_the_way: Bool) {
  var cursor = level.parcels[0].origin
  var viewport = Viewport(level.floor())
  var is_hovered = false
  var is_keyed = false                // Whether it was a key that last moved the cursor.
  var pointer_id = 0                  // Whose press it is.
  var grab = gestures.Pointers.new()  // The middle button, while it's panning.

  // This outlasts the focus, so that the zoom's buttons keep the keyboard's cursor in view too.
  var follows_cursor = false

  live floor = level.floor()
  live is_busy = shop.is_pressed or hand.is_pinching

  fn press(event: PointerEvent) {
    // A hand that rests on the screen doesn't interrupt a pen or a mouse.
    if event.touch and (hand.is_touching or not shop.is_pressed) { hand.land_on_floor(event) }
    if event.button == middle_button and not @is_busy { @grab.press(event) }
    if @is_busy or not [main_button, right_button].has(event.button) { return }
    @pointer_id = event.id
    shop.press_on(@viewport.cell_under(event), event.button == right_button)
  }

  fn move(event: PointerEvent) {
    if (hand.move(event) else @grab.move(event)) is some(motion) {
      @viewport.follow(motion, event.width, event.height)
    }

    if shop.is_pressed and event.id != @pointer_id { return }
    point(event)
    shop.drag_to(@cursor)
  }

  fn point(event: PointerEvent) {
    @cursor = @viewport.cell_under(event)
    (@is_hovered, @is_keyed, @follows_cursor) = (not event.touch, false, false)
  }

  fn lift(event: PointerEvent) {
    @grab.cancel(event)
    if event.id == @pointer_id { shop.let_go() }
  }

  // While the whole floor shows there's nothing to pan, so the wheel scrolls the page. The floor
  // stays still under a press, which would otherwise build where the pointer no longer is.
  fn turn_wheel(event: PointerEvent) {
    if not (event.ctrl or event.meta or @viewport.is_zoomed()) { return }
    event.prevent_default()
    if shop.is_pressed { return }
    var motion = gestures.wheel(event)
    if event.shift and motion.dx == 0.0 { (motion.dx, motion.dy) = (motion.dy, 0.0) }
    @viewport.follow(motion, event.width, event.height)
    point(event)
  }

  fn zoom(asked: F64) {
    if shop.is_pressed { return }
    @viewport.zoom_step(asked)
    if @follows_cursor { follow_cursor() }
  }

  fn follow_cursor() {
    @follows_cursor = true
    @viewport.bring_into_view(@cursor)
  }

  // A click gives the focus too, and the floor mustn't move under that.
  fn take_focus() {
    if not @is_hovered and page.exists("#board:focus-visible") { follow_cursor() }
  }

  // Once a dialog or another window has the focus, the end of a drag may never be reported.
  fn look_away() {
    @is_keyed = false
    call_off()
  }

  fn call_off() {
    @grab = gestures.Pointers.new()
    shop.cancel_press()
  }

  fn step(heading: Heading, lays_belt: Bool) {
    next = @cursor.toward(heading)
    if not @floor.contains(next) { return }
    if lays_belt {
      var stroke = Stroke(@cursor)
      stroke.reach(next)
      shop.draw(stroke)
    }

    @cursor = next
  }

  fn press_key(event: KeyEvent) {
    if @is_busy or event.ctrl or event.alt or event.meta { return }
    match event.key {
      "ArrowUp" => step(:up, event.shift)
      "ArrowRight" => step(:right, event.shift)
      "ArrowDown" => step(:down, event.shift)
      "ArrowLeft" => step(:left, event.shift)
      "Enter" | " " => shop.click(@cursor)
      "Delete" | "Backspace" => shop.draw(Stroke(@cursor, is_erasing: true))
      "+" | "=" => zoom(2.0)
      "-" => zoom(0.5)
      "0" => zoom(0.0)
      else => return
    }

    @is_keyed = true
    follow_cursor()
    event.prevent_default()
  }

  <div class="frame">
    <svg
      id="board"
      class.rolling={run.is_playing}
      viewBox={@viewport.view_box()}
      role="application"
      tabindex="0"
      class.pointed={@is_hovered or @is_keyed}
      aria-label="Sorting floor"
      style.--width={geometry.width(@floor)}
      style.--height={geometry.height(@floor)}
      on.pointerdown={press(event)}
      on.pointermove={move(event)}
      on.pointerup={lift(event)}
      on.pointercancel={call_off()}
      on.pointerleave={@is_hovered = false}
      on.mousedown={if event.button == middle_button { event.prevent_default() }}
      on.wheel={turn_wheel(event)}
      on.keydown={press_key(event)}
      on.focus={take_focus()}
      on.blur={look_away()}
      on.contextmenu.prevent={}
    >
      <Plan puzzle={level.puzzle()} layout={shop.preview} activity={Activity.at(run.batch, run.tick)}>
        if run.has_started {
          <Trail shipment={run.batch.shipments[run.followed]} tick={run.tick}/>
        }
        if shows_the_way and shop.layout.pieces.is_empty() { <Guide level={level}/> }
      </Plan>
      <Cursor cell={@cursor} shop={shop}/>
      <Traffic layout={shop.layout} batch={run.batch} time={run.time}/>
    </svg>
  </div>
  <div class="footer">
    <p class="caption">{words.tool_help(shop.tool)}</p>
    <buttons.Buttons
      can_zoom_in={@viewport.can_zoom_in()}
      can_zoom_out={@viewport.is_zoomed()}
      on.zoom={zoom(value)}
    />
  </div>
  <p class="sr-only" aria-live="polite">
    if @is_keyed { {words.square(shop.layout, @cursor)} }
  </p>
}

// A dashed line for a new player to trace, along the postmaster's route.
view Guide(level: Level) {
  live cells = travel(level.model, level.parcels[0]).stops.map(stop => stop.cell)

  <path class="guide" d={geometry.route(@cells)}/>
}

// Outlines a square, and shows faintly the machine that a click would put in place of a belt or
// of nothing.
view Cursor(cell: Cell, shop: workshop) {
  live piece = building.piece_for(shop.layout, cell, shop.tool)
  live has_machine = shop.layout.pieces.get(cell) is some(there) and there is not :belt(_)
  live is_refused = @piece is some(piece) and shop.layout.refusal(cell, piece) is not none

  <g class="cursor" class.refused={@is_refused} transform={geometry.translate(cell)}>
    <rect x="-29" y="-29" width="58" height="58" rx="8"/>
    if @piece is some(piece) and not (@has_machine or @is_refused or shop.is_pressed) {
      <g class="ghost-piece"><Machine piece={piece}/></g>
    }
  </g>
}
