// Who is holding the floor, and what for. One pointer builds, two or more fingers pinch and pan,
// and a mouse's middle button pans.
import extra/gestures { Motion }

const main_button = 0
pub const middle_button = 1
pub const right_button = 2

// `tool_is_down` is the tool's own word on whether it's in the middle of a press. It can drop one
// while the floor is still held, as it does for Escape.
pub helper grip(tool_is_down: Bool, on.pinch) {
  var fingers = Set<Int>()  // Those of a touch that began on the floor, even any that missed it.
  var mouse: Int? = none    // The mouse or pen that was pressed on the floor, until it's let go.
  var builder = 0           // The pointer whose press the tool was last given.

  var pinch = gestures.Pointers.new()  // The fingers that are on the floor itself.
  var pan = gestures.Pointers.new()    // The middle button.
  var is_pinching = false              // From when a second finger lands until all have lifted.

  live is_touching = not @fingers.is_empty()
  pub live is_holding = @is_touching or @mouse is not none
  pub live is_building = tool_is_down
  pub live is_busy = @is_building or @is_pinching

  // Returns whether the press is one for the tool.
  pub fn press_floor(event: PointerEvent) -> Bool {
    if not event.touch {
      @mouse = event.id
    } else if @is_touching or not @is_building {
      // A hand that rests on the screen doesn't interrupt a pen or a mouse.
      @pinch.press(event)
      add_finger(event)
    }

    if @is_busy { return false }
    if event.button == middle_button { @pan.press(event) }
    if not [main_button, right_button].has(event.button) { return false }
    @builder = event.id
    true
  }

  // The floor is small on a phone, so a second finger counts even if it misses.
  pub fn press_anywhere(event: PointerEvent) {
    if event.touch and @is_touching { add_finger(event) }
  }

  fn add_finger(event: PointerEvent) {
    @fingers.add(event.id)
    if @fingers.size > 1 {
      @is_pinching = true
      on.pinch()
    }
  }

  // Returns how the view should pan and zoom, if it should.
  pub fn move(event: PointerEvent) -> Motion? {
    if @pinch.move(event) is some(motion) and @is_pinching { return motion }
    @pan.move(event)
  }

  // While one pointer builds, no other moves the cursor.
  pub fn may_point(event: PointerEvent) -> Bool { not @is_building or event.id == @builder }

  // Returns whether this ends the tool's press.
  pub fn lift_from_floor(event: PointerEvent) -> Bool {
    @pan.cancel(event)
    event.id == @builder
  }

  pub fn lift_anywhere(event: PointerEvent) {
    if @mouse == event.id { @mouse = none }
    @pinch.cancel(event)
    _ = @fingers.swap_remove(event.id)
    if not @is_touching { @is_pinching = false }
  }

  pub fn stop_panning() { @pan = gestures.Pointers.new() }

  // For when the mouse may be let go without the page hearing of it.
  pub fn forget_mouse() { @mouse = none }
}
