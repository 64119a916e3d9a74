import test_tabs { BrowserTab, css, open_tab, wait }
import ../levels/levels
import ../rules/design { Design }
import ../rules/editing { edited }
import ../rules/floor { Floor }
import ../rules/samples { drawn, for_15, largest, next_door }
import ../testing/player { open_design, pieces, press_all, shows }
import ../testing/stored { on_file }

with test_tabs

test "what a smaller stock or floor removes comes back with one Undo, and so does the best" {
  tab = open_design(next_door(for_15))
  for button in ["Play", "Skip to the end", "Design", "Stock red"] { tab.click(button) }
  expect pieces(tab) == [2, 0, 1, 0] and tab.is_visible("That removed 1 wrapper.")
  tab.click("Undo")
  tab.type("Columns", "5")
  tab.press("enter")
  expect tab.is_visible("That removed door A and 2 parcels.") and not shows(tab, 5, 1)
  expect tab.is_visible("This floor can't be run or shared until it has a door and a parcel.")
  tab.click("Undo")
  expect on_file(tab) == next_door(for_15) and shows(tab, 5, 1)
  expect tab.is_visible("Ready to share. Your best of $15 is its par.")
}

test "a title is saved as it's typed, as one step, unless it's empty or too long" {
  tab = open_design(next_door("."))
  for text in ["a", "ab ", "🎁".repeat(40)] {
    tab.type("Title", text)
    expect on_file(tab).title == text
  }

  tab.click("Undo")
  expect tab.value("Title") == "Next Door" and tab.is_disabled("Undo")
  tab.type("Title", each("", "a".repeat(41)))
  expect tab.is_visible("A title needs 1 to 40 characters.") and on_file(tab).title == "Next Door"
  tab.press("tab")
  expect tab.value("Title") == "Next Door" and on_file(tab).title == "Next Door"
}

test "parcels are added, routed, wrapped, put in order and removed" {
  ground = ".1 . .A / .3 . .C / ."
  tab = open_design(drawn("T", ground, [], "", "."))
  for _ in 0..3 { tab.click("Add a parcel") }
  tab.type("Chute of parcel 2", "From 3")
  tab.type("Door of parcel 3", "to C")
  for paper in ["gold", "red", "blue"] { tab.click("Wrap parcel 1 in {paper}") }
  tab.click("Unwrap parcel 1")
  expect on_file(tab) == drawn("T", ground, [], "1A/yr 3A 1C", ".")
  tab.focus(css(".rows > li:first-child > button"))
  for key in ["space", "down", "down", "space"] { tab.press(key) }
  tab.click("Remove parcel 2")
  expect on_file(tab) == drawn("T", ground, [], "3A 1A/yr", ".")
}

test "there's no 17th column, 11th row, 13th parcel or sixth layer" {
  tab = open_design(largest("雪".repeat(40)))
  expect tab.value("Columns") == "16" and tab.value("Rows") == "10"
  expect tab.is_disabled("Add a parcel") and tab.is_disabled("Wrap parcel 12 in red")
  for field in ["Columns", "Rows"] { tab.press_in(field, "up") }
  expect tab.value("Columns") == "16" and tab.value("Rows") == "10" and tab.is_disabled("Undo")
  tab.type("Rows", "11")
  tab.press("enter")
  expect tab.is_visible("A floor has 3 to 10 rows.") and tab.value("Rows") == "10"
}

fn tenth_floor() -> Design {
  level = levels.all[9]
  Design.copied(level.title, level.floor(), level.parcels)
}

// Comes to the field with the keys, and types a key at a time.
fn type_size(tab: BrowserTab, field: Str, digits: Str, pause: Duration = 100ms) {
  tab.press_in(if field == "Rows" { "Columns" } else { "Title" }, "tab")
  for digit in digits.chars {
    tab.press("{digit}")
    wait(pause)
  }
}

fn widened_copy() -> BrowserTab {
  tab = open_design(tenth_floor())
  tab.type("Columns", "16")
  tab.press("tab")
  tab
}

test "typing 15 in place of 16 takes only the empty 16th column" {
  tab = widened_copy()
  type_size(tab, "Columns", "15")
  tab.press("tab")
  expect on_file(tab) == tenth_floor() and tab.count(css(".toast")) == 0
}

test "typing 13 says what went with the last columns, and is one step of Undo" {
  tab = widened_copy()
  wide = on_file(tab)
  type_size(tab, "Columns", "13")
  tab.press("tab")
  expect tab.value("Columns") == "13"
  expect tab.is_visible("That removed door A, door B, door D and 7 parcels.")
  expect tab.texts(css("#board .door .address")).sorted() == ["C", "E"]
  expect tab.count(css("#board .customs")) == 4
  tab.click("Undo")
  expect on_file(tab) == wide and tab.value("Columns") == "16"
}

fn resized(design: Design, field: Str, size: Int) -> Design {
  Floor { width, height, .. } = design.floor()
  edited(design, if field == "Rows" { :resize(width, size) } else { :resize(size, height) })
}

// Some of these can't be a size, and a list's own search would take 11 as "the next 1, twice".
const typed_sizes = [1, 3, 9, 10, 11, 16, 17, 33, 110]

test "from any size, a typed one makes just that edit, or none if it's out of range" {
  set_time_limit(5m)
  (field, most, start) = each(
    ("Columns", 16, 9),
    ("Columns", 16, 12),
    ("Columns", 16, 15),
    ("Rows", 10, 4),
    ("Rows", 10, 10),
  )

  (pause, ending) = each((50ms, "enter"), (2s, "tab"))
  before = resized(tenth_floor(), field, start)
  tab = open_design(before)
  for size in typed_sizes {
    type_size(tab, field, "{size}", pause: pause)
    tab.press(ending)
    expected = resized(before, field, if 3 <= size <= most { size } else { start })
    expect on_file(tab) == expected and tab.is_enabled("Undo") == (expected != before)
    if expected != before { tab.click("Undo") }
    expect on_file(tab) == before and tab.is_disabled("Undo") and tab.value(field) == "{start}"
  }
}

test "a typed size can be mended or called off, and the keys step it and undo it" {
  set_time_limit(3m)
  (keys, width) = each(
    ("backspace 4 enter", 14),
    ("shift+tab", 13),
    ("escape tab", 15),
    ("escape up", 16),
    ("ctrl+z tab", 15),
    ("enter ctrl+z", 15),
    ("tab ctrl+z", 15),
    ("tab ctrl+z ctrl+shift+z", 13),
  )

  tab = open_design(tenth_floor())
  type_size(tab, "Columns", "13")
  expect tab.value("Columns") == "13" and tab.is_disabled("Undo")
  press_all(tab, keys)
  expect on_file(tab) == resized(tenth_floor(), "Columns", width)
  expect tab.value("Columns") == "{width}"
}

test "another tab's title takes the place of one that's being typed" {
  tab = open_design(next_door(for_15))
  tab.type("Title", "Mine")
  open_tab("/?design=1").type("Title", "Theirs")
  expect tab.value("Title") == "Theirs" and tab.is_disabled("Undo")
  expect on_file(tab).title == "Theirs"
}
