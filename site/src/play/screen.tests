import test_tabs { css, role, wait }
import ../testing/player { nearly_solve_third_floor, open_floor, pieces, place, solve_first_floor }

with test_tabs

test "a run that delivers everything earns stars, and leads to a fresh floor" {
  tab = open_floor(1)
  tab.set_frame_rate(5)
  expect tab.texts(css(".targets li")) == ["deliver all", "$26", "$22"]
  solve_first_floor(tab)
  tab.click("Run the batch")
  wait(4s)
  expect tab.count(css(".verdict")) == 0 and tab.count(css(".met")) == 0
  wait(3s)
  expect tab.texts(css(".verdict p"))
    == ["All 3 delivered, for $22. That's as good as the postmaster."]
  expect tab.count(css(".verdict .earned")) == 3 and tab.is_visible("Your best: $22")

  tab.click("Next floor")
  expect tab.texts(role(:heading, "Floor 2 Last On, First Off")).size == 1
  expect pieces(tab) == [0, 0, 0, 0] and tab.is_disabled("Undo") and tab.is_visible("Run the batch")
}

test "a run with returns earns nothing until it's mended" {
  tab = open_floor(3)
  nearly_solve_third_floor(tab)
  tab.click("Skip to the end")
  expect tab.texts(css(".verdict b")) == ["2 of 5 came back."] and tab.count(css(".met")) == 0
  place(tab, "Unwrapper", 11, 4)
  expect tab.count(css(".verdict")) == 0 and tab.count(css(".met")) == 0
  tab.click("Skip to the end")
  expect tab.texts(css(".verdict b")) == ["All 5 delivered, for $51."]
}
