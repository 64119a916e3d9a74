// The fingers of a touch that began on the floor. One builds, and any more pinch and pan. A mouse
// or a pen counts here only as holding the floor.
import extra/gestures { Motion }

pub helper fingers(on.pinch) {
  var on_floor = gestures.Pointers.new()
  var down = Set<Int>()   // This also has those that missed the floor, which is small on a phone.
  var mouse: Int? = none  // The mouse or pen that was pressed on the floor, until it's let go.

  // From when a second finger lands until they've all lifted.
  pub var is_pinching = false
  pub live is_touching = not @down.is_empty()
  pub live is_holding = @is_touching or @mouse is not none

  pub fn press_mouse(event: PointerEvent) { @mouse = event.id }

  pub fn forget_mouse() { @mouse = none }

  pub fn land_on_floor(event: PointerEvent) {
    @on_floor.press(event)
    count(event)
  }

  pub fn land_anywhere(event: PointerEvent) {
    if event.touch and @is_touching { count(event) }
  }

  pub fn move(event: PointerEvent) -> Motion? {
    motion = @on_floor.move(event)
    if @is_pinching { motion } else { none }
  }

  pub fn lift(event: PointerEvent) {
    if @mouse == event.id { forget_mouse() }
    @on_floor.cancel(event)
    _ = @down.swap_remove(event.id)
    if @down.is_empty() { @is_pinching = false }
  }

  fn count(event: PointerEvent) {
    @down.add(event.id)
    if @down.size > 1 {
      @is_pinching = true
      on.pinch()
    }
  }
}
