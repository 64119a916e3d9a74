import test_tabs { css }
import ../play/player { drag, nearly_solve_third_floor, open_floor, pieces, place }

with test_tabs

test "each chute and crossing is labeled for what it is" {
  tab = open_floor(10)
  expect tab.texts(css("#board .bound-for")) == ["to B", "to A", "to D E", "to C"]
  expect tab.texts(css("#board .country")) == ["Azuria", "Rubria", "Verdania", "Aurelia"]
  expect tab.count(css("#board .barrier.paper-gold")) == 1
}

test "a switch's large arrow shows where its own paper goes" {
  tab = open_floor(3)
  nearly_solve_third_floor(tab)
  (large, small) = (css("#board .machine .turn.paper-green"), css("#board .machine .switch .spout"))
  expect tab.bounding_box(large).y > tab.bounding_box(small).y
  drag(tab, [(11, 3)])
  expect tab.bounding_box(large).y < tab.bounding_box(small).y
}

test "each door counts only its own gifts" {
  tab = open_floor(3)
  nearly_solve_third_floor(tab)
  tab.click("Skip to the end")
  expect tab.texts(css("#board .door.lit .address")) == ["A"]
  place(tab, "Unwrapper", 11, 4)
  tab.click("Skip to the end")
  expect tab.texts(css("#board .tally")) == ["3", "2"]
}
