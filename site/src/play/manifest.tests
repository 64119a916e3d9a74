import test_tabs { css }
import ./player { nearly_solve_third_floor, open_floor }

with test_tabs

test "before a run, every parcel is listed as its sender wrapped it" {
  tab = open_floor(5)
  expect tab.texts(css(".manifest .route"))
    == ["1 → A", "1 → B", "1 → C", "1 → B", "1 → A", "1 → C"]
  expect tab.texts(css(".manifest .layers"))
    == ["blue over gold", "blue", "red", "blue", "blue over gold", "red"]
  expect tab.texts(css(".manifest .fate")) == List.filled(6, "Waiting")

  // In a cutaway, the outer layer is the larger square.
  first = ".manifest tbody tr:has(.number):first-of-type"
  expect tab.attribute(css("{first} .layer.paper-blue"), "width") == "38"
  expect tab.attribute(css("{first} .layer.paper-gold"), "width") == "30"
}

test "the manifest follows a run, and ends with every parcel's fate" {
  tab = open_floor(3)
  nearly_solve_third_floor(tab)
  tab.type("Time", "7")
  expect tab.texts(css(".manifest .fate"))
    == ["In Rubria", "In the yard", "In the yard", "In the yard", "Waiting"]
  expect tab.texts(css(".manifest .layers")) == ["red", "red over green", "bare", "green", "bare"]

  tab.click("Skip to the end")
  wrapped = "Arrived still wrapped"
  expect tab.texts(css(".manifest .fate"))
    == ["Delivered", wrapped, "Delivered", wrapped, "Delivered"]
  expect tab.count(css(".manifest .returned")) == 2 and tab.count(css(".manifest .delivered")) == 3
}
