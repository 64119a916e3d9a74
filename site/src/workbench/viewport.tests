import test_tabs { css }
import ../levels/levels
import ../testing/player {
  drag, open_floor, open_on_phone, pieces, shows, solve_first_floor, square_size, start_drag,
  view_box,
}
import ../testing/stored { saved_cells }

with test_tabs

type Change = zoom(x: u8, y: u8, tenths: u8) | pan(dx: i8, dy: i8) | step(is_in: Bool)

fn after(floor: Floor, changes: [Change]) -> Viewport {
  var viewport = Viewport(floor)
  for change in changes {
    match change {
      :zoom(x, y, tenths) =>
        viewport.follow(Motion { x: F64(x), y: F64(y), scale: F64(tenths) / 10.0 }, 255.0, 255.0)
      :pan(dx, dy) =>
        viewport.follow(Motion { x: 0.0, y: 0.0, dx: F64(dx), dy: F64(dy) }, 255.0, 255.0)
      :step(is_in) => viewport.zoom_step(if is_in { :zoom_in } else { :zoom_out })
    }
  }

  viewport
}

test "the frame never leaves the floor, and one step shows all of it again" (
  changes: List<Change>,
) {
  floor = levels.all[9].floor()
  var viewport = after(floor, changes)
  (box, whole) = (viewport.shown(), geometry.bounds(floor))
  expect whole.x - 0.001 <= box.x and box.x + box.width <= whole.x + whole.width + 0.001
  expect whole.y - 0.001 <= box.y and box.y + box.height <= whole.y + whole.height + 0.001
  viewport.zoom_step(:show_all)
  expect viewport.shown() == whole and not viewport.is_zoomed()
}

test "any square can be brought into view, at the same zoom" (changes: List<Change>, x: u8, y: u8) {
  var viewport = after(levels.all[9].floor(), changes)
  (cell, before) = (Cell { x: x % 15, y: y % 9 }, viewport.shown())
  viewport.bring_into_view(cell)
  box = viewport.shown()
  expect box.x <= F64(60 * cell.x - 30) and F64(60 * cell.x + 30) <= box.x + box.width
  expect box.y <= F64(60 * cell.y - 30) and F64(60 * cell.y + 30) <= box.y + box.height
  expect box.width == before.width
}

test "the steps in and out end where they should" {
  floor = levels.all[9].floor()
  (zoom_in, zoom_out) = (Change.step(true), Change.step(false))
  expect not after(floor, [zoom_in, zoom_in, zoom_in, zoom_out, zoom_in]).can_zoom_in()
  expect not after(floor, List.filled(3, zoom_in) + List.filled(3, zoom_out)).is_zoomed()
}

test "on a phone, every floor opens whole, and zooms until a square is 44 pixels" {
  set_time_limit(5m)
  tab = open_on_phone(each(1..=10))
  expect tab.is_disabled("Zoom out") and tab.is_disabled("Show all")
  frame = tab.bounding_box(css("#board"))
  expect not tab.bounding_box(css(".zoomable-buttons")).overlaps(frame)
  for _ in 0..2 { tab.click("Zoom in") }
  expect square_size(tab) >= 44.0 and tab.bounding_box(css("#board")) == frame
}

test "the buttons cover no square, and the floor doesn't move when the caption changes" {
  tab = open_floor(10)
  tab.resize(each(600, 930, 1024, 1160, 1350), 640)
  frame = tab.bounding_box(css("#board"))
  expect not tab.bounding_box(css(".zoomable-buttons")).overlaps(frame)
  tab.click("Switch for green")
  expect tab.bounding_box(css("#board")) == frame
}

test "at each zoom, a click and a drag build on the squares under the pointer" {
  tab = open_floor(10)
  for _ in 0..each(0..=3) { tab.click("Zoom in") }

  // These are just inside the corners of the square at 7, 4.
  for (x, y) in [(392.0, 212.0), (448.0, 268.0)] {
    tab.point_at(css("#board"), x, y)
    tab.pointer_down()
    tab.pointer_up()
    expect saved_cells(tab, 10) == [(7, 4)]
  }

  drag(tab, [(6, 3), (8, 3)])
  expect saved_cells(tab, 10) == [(6, 3), (7, 3), (7, 4), (8, 3)]
}

test "a drag that leaves the frame builds nothing out of sight" {
  tab = open_on_phone(10)
  for _ in 0..3 { tab.click("Zoom in") }
  expect shows(tab, 7, 4) and not shows(tab, 7, 6)
  drag(tab, [(7, 4), (7, 7)])
  expect saved_cells(tab, 10) == [(7, 4), (7, 5)]
}

test "zooming leaves the layout, the run and Undo alone, and the next floor opens whole" {
  tab = open_floor(1)
  solve_first_floor(tab)
  tab.click("Skip to the end")
  built = saved_cells(tab, 1)
  for button in ["Zoom in", "Zoom in", "Zoom out", "Show all", "Zoom in"] { tab.click(button) }
  expect saved_cells(tab, 1) == built and tab.is_visible("All 3 delivered, for $22.")
  tab.click("Undo")
  expect pieces(tab) == [8, 1, 0, 0] and tab.is_enabled("Show all")
  tab.click("Redo")
  tab.click("Skip to the end")
  tab.click("Next floor")
  expect tab.is_disabled("Show all")
}

test "the wheel pans as far as the floor's edge, and a click then builds under the pointer" {
  tab = open_floor(10)
  for _ in 0..2 { tab.click("Zoom in") }
  tab.scroll_by(css("#board"), 5000.0, 5000.0)
  expect shows(tab, 14, 8) and not shows(tab, 7, 4) and tab.is_disabled("Undo")
  drag(tab, [(13, 6)])
  expect saved_cells(tab, 10) == [(13, 6)]
  tab.scroll_by(css("#board"), -5000.0, -5000.0)
  expect shows(tab, 0, 0)
}

test "the wheel scrolls the page while the whole floor shows" {
  tab = open_on_phone(10)
  (frame, size) = (tab.bounding_box(css("#board")), square_size(tab))
  tab.scroll_by(css("#board"), 0.0, 100.0)
  expect tab.bounding_box(css("#board")).y < frame.y and square_size(tab) == size
}

test "the wheel doesn't move the floor under a press" {
  tab = open_floor(10)
  tab.click("Zoom in")
  before = view_box(tab)
  start_drag(tab, [(7, 4)])
  tab.scroll_by(css("#board"), 0.0, 100.0)
  tab.pointer_up()
  expect view_box(tab) == before and saved_cells(tab, 10) == [(7, 4)]
}

test "the keyboard's cursor stays in view as it moves, and as the floor is zoomed" {
  tab = open_on_phone(10)
  for key in ["+", "+", "+"] { tab.press_in(css("#board"), key) }
  expect shows(tab, 0, 1) and tab.is_disabled("Zoom in")
  for x in 1..=14 {
    tab.press("right")
    expect shows(tab, x, 1)
  }

  for _ in 0..7 { tab.press("down") }
  tab.press("-")
  expect shows(tab, 14, 8) and tab.is_enabled("Zoom in")
  tab.press("0")
  expect tab.is_disabled("Show all")
  tab.press_in("Zoom in", "enter")
  expect shows(tab, 14, 8) and not shows(tab, 0, 0) and tab.is_disabled("Undo")
}

test "tabbing to a zoomed floor shows the cursor, but a tap at its edge doesn't move it" {
  tab = open_floor(10)
  for _ in 0..3 { tab.click("Zoom in") }
  before = view_box(tab)
  if each(true, false) {
    tab.press("shift+tab")
    expect tab.is_focused(css("#board")) and shows(tab, 0, 1)
  } else {
    tab.finger_down(css("#board"), 420.0, 165.0)
    tab.finger_up()
    expect view_box(tab) == before and saved_cells(tab, 10) == [(7, 3)]
  }
}

test "how to play explains zooming and panning" {
  tab = open_floor(1)
  tab.click("How to play")
  expect tab.is_visible("Zooming and panning")
}
