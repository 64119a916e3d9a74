import test_tabs { css }
import ../testing/player { nearly_solve_third_floor, open_floor }

with test_tabs

test "the bill charges for machines at once, and for paper and returns as they happen" {
  tab = open_floor(3)
  expect tab.texts(css(".receipt dd")) == ["$0", "$0", "$0", "$0"]
  nearly_solve_third_floor(tab)
  expect tab.texts(css(".receipt dd")) == ["$34", "$0", "$0", "$34"]
  tab.type("Time", "7")
  expect tab.texts(css(".receipt dd")) == ["$34", "$8", "$0", "$42"]
  tab.click("Skip to the end")
  expect tab.texts(css(".receipt dd")) == ["$34", "$14", "$50", "$98"]
  expect tab.texts(css(".receipt dt small"))
    == ["12 belts, 2 wrappers, 1 unwrapper, 1 switch", "7 sheets at $2", "2 parcels at $25"]
}

test "the toolbox quotes the prices that the bill charges" {
  expect open_floor(1).texts(css(".drawer p"))
    == ["Belt $1", "Wrap $5", "Unwrap $4", "Switch $8", "Erase", "Move"]
}
