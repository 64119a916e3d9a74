import test_tabs { css, open_tab }

with test_tabs

test "a floor is drawn with its fixtures and machines" {
  tab = open_tab("/")
  floor = `svg[aria-label="Last On, First Off"]`
  expect tab.texts(css("{floor} .customs")) == ["Azuria", "Rubria"]
  expect tab.count(css("{floor} .wrapper")) == 2 and tab.count(css("{floor} .belt")) == 9
}
