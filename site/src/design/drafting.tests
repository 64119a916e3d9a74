import test_tabs { css, role }
import ../rules/samples { drawn, for_15, largest, next_door }
import ../testing/player { drag, open_design, pieces, place, square_size, start_drag }
import ../testing/stored { on_file }

with test_tabs

test "ground is painted by dragging, and a border is drawn where two lands touch" {
  tab = open_design(drawn("T", ". . . / . . . / . . .", [], "", "."))
  drag(tab, [(2, 0), (2, 2), (2, 1)])
  expect tab.count(css("#board .border")) == 3
  for (brush, x, y) in [
    ("Gap", 1, 0), ("Chute 2", 0, 0), ("Chute 2", 0, 1), ("Door E", 2, 2), ("Crossing", 2, 0),
    ("Crossing", 2, 0), ("Chute 2", 2, 1),
  ] {
    place(tab, brush, x, y)
  }

  expect tab.is_visible("Chutes can stand only in a yard.")
  start_drag(tab, [(0, 2), (1, 2)])
  tab.press("escape")
  tab.pointer_up()
  expect on_file(tab) == drawn("T", ". ~ rv / .2 . r / . . rE", [], "", ".")
}

test "a floor can be designed with the keys alone" {
  tab = open_design(drawn("T", ". . . / . . . / . . .", [], "", "."))
  tab.press("c")
  tab.focus(css("#board"))
  for key in "enter right l l shift+right d d enter down x enter delete g enter ctrl+z".words() {
    tab.press(key)
  }

  expect on_file(tab) == drawn("T", ".1 g gB / . . . / . . .", [], "", ".")
}

test "painting under a wrapper removes it and the best, says so, and is one step to undo" {
  tab = open_design(next_door(for_15))
  for button in ["Play", "Skip to the end", "Design"] { tab.click(button) }
  expect tab.is_focused("Design")
  place(tab, "Rubria", 2, 1)
  expect pieces(tab) == [2, 0, 1, 0] and tab.is_visible("That removed 1 wrapper.")
  expect not tab.has_text(css(".brief"), "$15")
  tab.click(each("Undo", "Put back"))
  expect on_file(tab) == next_door(for_15) and tab.has_text(css(".brief"), "$15")
  tab.click("Redo")
  expect pieces(tab) == [2, 0, 1, 0]
}

test "on a phone, the largest design fits and zooms, and a second finger calls off painting" {
  tab = open_design(largest("雪".repeat(40)))
  tab.resize(360, 740)
  for finger in [1, 2] {
    tab.finger_down(css("#board"), F64(120 * finger), 120.0, finger: finger)
  }

  for finger in [1, 2] { tab.finger_up(finger: finger) }
  expect tab.is_disabled("Undo") and not tab.overflows_horizontally(css("html"))
  for _ in 0..2 { tab.click("Zoom in") }
  tab.finger_down(css("#board"), 420.0, 240.0)
  tab.finger_up()
  expect square_size(tab) >= 44.0
    and on_file(tab).floor().country_at(Cell { x: 7, y: 4 }) is some(:red)
}

test "a drag of gaps names each kind of thing that went, and all of it can be put back" {
  tab = open_design(next_door(for_15))
  place(tab, "Crossing", 4, 0)
  tab.click("Gap")
  drag(tab, [(0, 1), (4, 1), (4, 0)])
  expect tab.is_visible(
    "That removed chute 1, 1 crossing, 2 belts, 1 wrapper, 1 unwrapper and 2 parcels."
  )
  tab.click("Put back")
  ground = ". . . r r> r / .1 . . r r rA / . . . r r r"
  expect on_file(tab) == drawn("Next Door", ground, [:red], "1A 1A", for_15)
}

test "how to design explains zooming, and keys don't reach the floor behind it" {
  tab = open_design(next_door(for_15))
  tab.press("?")
  expect tab.has_text(role(:dialog, "How to design"), "Zooming and panning")
  for key in ["g", "escape"] { tab.press(key) }
  expect tab.count(role(:dialog)) == 0
  expect tab.name_of(css(`.tool[aria-pressed="true"]`)) == "Rubria"
}
