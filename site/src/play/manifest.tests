import test_tabs { css }
import ../testing/player { nearly_solve_third_floor, open_built_floor, open_floor }

with test_tabs

test "before a run, every parcel is listed as its sender wrapped it" {
  tab = open_floor(5)
  expect tab.texts(css(".manifest .route"))
    == ["1 → A", "1 → B", "1 → C", "1 → B", "1 → A", "1 → C"]
  expect tab.texts(css(".manifest .layers"))
    == ["blue over gold", "blue", "red", "blue", "blue over gold", "red"]
  expect tab.texts(css(".manifest .fate")) == List.filled(6, "Waiting")

  // In a cutaway, the outer layer is the larger square.
  first = ".manifest tbody tr:has(.number):first-of-type"
  expect tab.attribute(css("{first} .layer.paper-blue"), "width") == "38"
  expect tab.attribute(css("{first} .layer.paper-gold"), "width") == "30"
}

test "the manifest follows a run, and ends with every parcel's fate" {
  tab = open_floor(3)
  nearly_solve_third_floor(tab)
  tab.type("Time", "7")
  expect tab.texts(css(".manifest .fate"))
    == ["In Rubria", "In the yard", "In the yard", "In the yard", "Waiting"]
  expect tab.texts(css(".manifest .layers")) == ["red", "red over green", "bare", "green", "bare"]

  tab.click("Skip to the end")
  wrapped = "Arrived still wrapped"
  expect tab.texts(css(".manifest .fate"))
    == ["Delivered", wrapped, "Delivered", wrapped, "Delivered"]
  expect tab.count(css(".manifest .returned")) == 2 and tab.count(css(".manifest .delivered")) == 3
}

// The first parcel on the seventh floor is in red, and the fourth has five layers.
test "each mishap is listed by its name, and explained" {
  (rows, number, fate, reason) = each(
    ("", 1, "Ran out of belt", "It stopped on a square that has no belt."),
    ("~ ^ / . ^ / 1 ^", 1, "Fell off the floor", "Its belt led over the edge of the floor."),
    ("/ / 1 <", 1, "Sent back to a chute", "Its belt led back into a chute."),
    ("/ / 1 > <", 1, "Went round in circles", "It was going round and round, and getting nowhere."),
    ("/ / 1 -> ->", 1, "Nothing to unwrap", "It met an unwrapper when it was already bare."),
    ("/ / 1 +b>", 4, "Too thick to wrap", "It met a wrapper when it already had all 5 layers."),
    ("/ / 1 > > > >", 4, "Refused by Azuria", "Azuria admits only blue, and it was green."),
  )

  tab = open_built_floor(7, rows)
  tab.click("Skip to the end")
  tab.click("Follow parcel {number}")
  expect tab.texts(css(".manifest .fate"))[number - 1] == fate
  expect tab.texts(css(".inspector p")) == [reason]
  expect tab.count(css(".manifest .returned")) == 5
}

test "a bare gift at another's door is returned and paid for, and rows keep their fates when sorted" {
  tab = open_built_floor(5, "/ / / 1 > +g> > = -> -> > > > > B")
  tab.click("Skip to the end")
  (astray, home) = ("Went to door B", "Delivered")
  expect tab.texts(css(".manifest .fate")) == [astray, home, astray, home, astray, astray]
  expect tab.texts(css(".receipt dd")) == ["$19", "$12", "$100", "$131"]

  tab.click("Route")
  expect tab.texts(css(".manifest .number")) == ["1", "5", "2", "4", "3", "6"]
  expect tab.texts(css(".manifest .fate")) == [astray, astray, home, home, astray, astray]
  expect tab.texts(css(".manifest .layers")) == ["gold", "gold", "bare", "bare", "bare", "bare"]
  tab.click("Follow parcel 3")
  expect tab.texts(css(".inspector p")) == ["It was meant for door C, but it went to door B."]
}

test "the largest batch is listed in full" {
  tab = open_floor(10)
  tab.click("Skip to the end")
  expect tab.texts(css(".manifest .fate")) == List.filled(10, "Ran out of belt")
}

test "a number of two digits has room, and keeps its parcel in line with the others" {
  tab = open_floor(10)
  tab.resize(each(360, 1400), 1000)
  (edge, ten) = (tab.bounding_box(css(".manifest")).x, css(".manifest span.number", text: "10"))
  expect tab.bounding_box(ten).x >= edge + 6.0 and not tab.overflows_horizontally(ten)
  pictures = tab.bounding_boxes(css(".manifest .parcel svg"))
  expect pictures[9].x == pictures[0].x
}
