import test_tabs { css }
import ../testing/player { lay_first_belt, open_floor, pieces, place, point, start_drag }

with test_tabs

test "belts are dragged out, and machines are put on them" {
  tab = open_floor(1)
  expect pieces(tab) == [0, 0, 0, 0] and tab.is_disabled("Undo")
  lay_first_belt(tab)
  expect pieces(tab) == [9, 0, 0, 0]
  place(tab, "Wrapper with red", 2, 1)
  place(tab, "Unwrapper", 6, 2)
  expect pieces(tab) == [7, 1, 1, 0]
  expect tab.attribute(css("#board .machine:has(.wrapper)"), "transform") == "translate(120 60)"
  place(tab, "Eraser", 2, 1)
  expect pieces(tab) == [7, 0, 1, 0]
}

test "a drag is one step to undo, and so is clearing the floor" {
  tab = open_floor(1)
  lay_first_belt(tab)
  tab.click("Clear the floor")
  expect pieces(tab) == [0, 0, 0, 0]
  tab.click("Undo")
  expect pieces(tab) == [9, 0, 0, 0]
  tab.click("Undo")
  expect pieces(tab) == [0, 0, 0, 0] and tab.is_disabled("Undo")
  tab.click("Redo")
  expect pieces(tab) == [9, 0, 0, 0]
}

test "a wrapper abroad is refused with the reason, and leaves nothing to undo" {
  tab = open_floor(1)
  place(tab, "Wrapper with red", 7, 2)
  expect tab.is_visible("Wrappers can stand only in the yard, where the paper is kept.")
  expect pieces(tab) == [0, 0, 0, 0] and tab.is_disabled("Undo")
}

test "a drag that goes out and comes back builds nothing" {
  tab = open_floor(1)
  tab.click("Unwrapper")
  start_drag(tab, [(1, 1), (3, 1)])
  expect pieces(tab) == [3, 0, 0, 0]
  point(tab, 1, 1)
  tab.pointer_up()
  expect pieces(tab) == [0, 0, 0, 0]
}

test "a touch that's interrupted builds nothing" {
  tab = open_floor(1)
  board = css("#board")
  tab.finger_down(board, 60.0, 60.0)
  tab.finger_move(board, 120.0, 60.0)
  expect pieces(tab) == [2, 0, 0, 0]
  tab.cancel_touch()
  expect pieces(tab) == [0, 0, 0, 0] and tab.is_disabled("Undo")
}

test "only the papers that are in stock are offered" {
  tab = open_floor(2)
  expect tab.count(css(".tool .wrapper")) == 2 and tab.count(css(".tool .switch")) == 3
}

test "the first floor shows a line to trace until something is built" {
  tab = open_floor(1)
  expect tab.count(css(".guide")) == 1
  lay_first_belt(tab)
  expect tab.count(css(".guide")) == 0 and open_floor(2).count(css(".guide")) == 0
}

test "the right button erases, whatever tool is in hand" {
  tab = open_floor(1)
  place(tab, "Unwrapper", 6, 2)
  tab.right_click(css("#board .machine"))
  expect pieces(tab) == [0, 0, 0, 0]
}
