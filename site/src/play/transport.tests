import test_tabs { css, wait }
import ../testing/player { lay_first_belt, open_floor, place, solve_first_floor }

with test_tabs

test "a run plays to its end, and the door counts its gifts" {
  tab = open_floor(1)
  tab.set_frame_rate(10)
  solve_first_floor(tab)
  tab.click("Run the batch")
  wait(2s)
  expect tab.count(css("#board .parcel")) == 3
  tab.click("Pause")
  paused_at = tab.value("Time")
  wait(2s)
  expect tab.value("Time") == paused_at
  tab.click("Speed 1×")
  tab.click("Resume")
  wait(2200ms)
  expect tab.is_visible("Run again") and tab.count(css("#board .parcel")) == 0
  expect tab.texts(css("#board .tally")) == ["3"] and tab.count(css(".mishap")) == 0
}

test "the floor shows each parcel where it is at that moment, in its layers" {
  tab = open_floor(1)
  solve_first_floor(tab)
  tab.type("Time", "5")
  expect tab.count(css("#board .parcel")) == 3 and tab.count(css("#board .layer.paper-red")) == 2
  expect tab.attribute(css("#board .parcel:not(:has(.layer))"), "transform")
    == "translate(60.0 60.0) scale(1.00)"
  expect tab.count(css(".customs.open")) == 1
}

test "the barrier stays down for a bare parcel, and changing the layout calls the run off" {
  tab = open_floor(1)
  lay_first_belt(tab)
  tab.type("Time", "4")
  expect tab.count(css(".customs.open")) == 0
  tab.click("Skip to the end")
  expect tab.count(css(`.mishap[transform^="translate(204.0 120.0)"]`)) == 3
  tab.click("Run again")
  place(tab, "Wrapper with red", 2, 1)
  expect tab.is_visible("Run the batch") and tab.value("Time") == "0"
  tab.click("Skip to the end")
  tab.click("Undo")
  expect tab.is_visible("Run the batch") and tab.count(css(".mishap")) == 0
}
