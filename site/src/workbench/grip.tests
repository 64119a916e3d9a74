import test_tabs { BrowserTab, css }
import ../testing/player { open_on_phone, pieces, shows, square_size, view_box }
import ../testing/stored { saved_cells }

with test_tabs

fn land(tab: BrowserTab, finger: Int, x: Int, y: Int) {
  tab.finger_down(css("#board"), F64(60 * x), F64(60 * y), finger: finger)
}

fn slide(tab: BrowserTab, finger: Int, x: Int, y: Int) {
  tab.finger_move(css("#board"), F64(60 * x), F64(60 * y), finger: finger)
}

fn lift_both(tab: BrowserTab) {
  for finger in [1, 2] { tab.finger_up(finger: finger) }
}

// Once there have been two fingers, the one that's left goes on panning.
fn pan_to_door_d(tab: BrowserTab) {
  land(tab, 1, 10, 6)
  land(tab, 2, 8, 4)
  tab.finger_up(finger: 2)
  slide(tab, 1, 4, 4)
  tab.finger_up()
}

test "on a phone, a tap builds on a zoomed floor, and a pinch builds nothing" {
  tab = open_on_phone(10)
  for _ in 0..2 { tab.click("Zoom in") }
  pan_to_door_d(tab)
  size = square_size(tab)
  expect size >= 44.0 and shows(tab, 14, 5) and tab.is_disabled("Undo")
  land(tab, 1, 13, 6)
  tab.finger_up()
  expect saved_cells(tab, 10) == [(13, 6)]

  land(tab, 1, 13, 5)
  slide(tab, 1, 13, 7)
  expect pieces(tab) == [3, 0, 0, 0]
  land(tab, 2, 11, 6)
  slide(tab, 2, 10, 6)
  lift_both(tab)
  expect square_size(tab) > size and pieces(tab) == [1, 0, 0, 0]
  tab.click("Show all")
  tab.click("Undo")
  expect shows(tab, 0, 0) and shows(tab, 14, 8) and pieces(tab) == [0, 0, 0, 0]
}

test "fingers that spread to twice as far apart double the zoom, about the one that stays" {
  tab = open_on_phone(10)
  (size, whole) = (square_size(tab), view_box(tab))
  land(tab, 1, 3, 4)
  land(tab, 2, 7, 4)
  slide(tab, 2, 11, 4)
  box = view_box(tab)
  expect (square_size(tab) / size - 2.0).abs() < 0.05
  expect ((180.0 - box[0]) / box[2] - (180.0 - whole[0]) / whole[2]).abs() < 0.01
}

test "two fingers that move together pan, and one alone doesn't" {
  tab = open_on_phone(10)
  for _ in 0..2 { tab.click("Zoom in") }
  before = view_box(tab)
  land(tab, 1, 6, 3)
  slide(tab, 1, 8, 3)
  tab.finger_up()
  expect view_box(tab) == before and pieces(tab) == [3, 0, 0, 0]

  land(tab, 1, 7, 3)
  land(tab, 2, 7, 5)
  slide(tab, 1, 6, 3)
  slide(tab, 2, 6, 5)
  lift_both(tab)
  expect view_box(tab)[0] > before[0] + 50.0 and pieces(tab) == [3, 0, 0, 0]
}

test "nothing is built until every finger has lifted, even one that missed the floor" {
  tab = open_on_phone(10)
  land(tab, 1, 1, 1)
  slide(tab, 1, 3, 1)
  if each(true, false) {
    land(tab, 2, 2, 1)  // This is on a belt, which goes from under it.
  } else {
    tab.finger_down(css(".brief"), 9.0, 9.0, finger: 2)
  }

  expect pieces(tab) == [0, 0, 0, 0]
  tab.finger_up()
  land(tab, 1, 2, 2)
  tab.finger_up()
  tab.press_in(css("#board"), "shift+right")
  tab.finger_up(finger: 2)
  expect pieces(tab) == [0, 0, 0, 0] and tab.is_disabled("Undo")

  land(tab, 1, 2, 2)
  tab.finger_up()
  expect saved_cells(tab, 10) == [(2, 2)]
}

test "a finger builds again after a pinch that was interrupted" {
  tab = open_on_phone(10)
  land(tab, 1, 1, 1)
  land(tab, 2, 7, 4)
  tab.cancel_touch()
  land(tab, 1, 2, 2)
  tab.finger_up()
  expect saved_cells(tab, 10) == [(2, 2)]
}
