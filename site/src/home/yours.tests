import test_tabs { BrowserTab, css, open_tab }
import ../rules/samples { drawn, for_15, next_door }
import ../testing/player {
  cheapest, drag, open_built_floor, open_design, pieces, solve_first_floor,
}
import ../testing/stored { design_key, design_text, on_file }

with test_tabs

fn records(tab: BrowserTab) -> List<Text> { tab.texts(css(`[aria-label="Your floors"] .record`)) }

test "a copy of a floor shares nothing with it, and is deleted only after asking" {
  tab = open_built_floor(1, cheapest)
  for button in [
    "Skip to the end",
    "Back to the floors",
    "Copy a floor",
    "Floor 1: The First Border",
    "Play",
  ] {
    tab.click(button)
  }

  expect pieces(tab) == [0, 0, 0, 0] and tab.count(css(".targets")) == 0
  solve_first_floor(tab)
  tab.click("Belt")
  drag(tab, [(1, 0)])
  tab.click("Skip to the end")
  expect tab.texts(css(".met")) == ["deliver all", "$27", "$23", "Your best: $23"]

  for button in ["Back to the floors", "Delete The First Border", "Cancel"] { tab.click(button) }
  expect records(tab) == ["Best $23, par $23"] and tab.is_visible("3 of 30 stars")
  for button in ["Delete The First Border", "Delete"] { tab.click(button) }
  expect records(tab).is_empty() and tab.is_visible("3 of 30 stars")
  tab.visit("/?floor=1")
  expect pieces(tab) == [7, 1, 1, 0] and tab.is_visible("Your best: $22")
}

test "a blank floor is saved at once, and is listed in other tabs" {
  (tab, other) = (open_tab("/"), open_tab("/"))
  tab.click("Start a blank floor")
  expect tab.is_visible(
    "This floor can't be run or shared until it has a chute, a door and a parcel."
  )
  expect on_file(tab) == Design.blank() and records(other) == ["It has no parcels yet"]
}

test "two designs of one puzzle share its best, which outlasts deleting either" {
  tab = open_design(next_door(for_15), is_playing: true)
  for button in [
    "Skip to the end",
    "Back to the floors",
    "Copy a floor",
    "Your floor: Next Door",
    "Play",
  ] {
    tab.click(button)
  }

  expect on_file(tab) == next_door(".") and tab.is_visible("Your best: $15")
  tab.click("Back to the floors")
  tab.store(:unsent, design_key("1"), design_text(next_door(for_15, title: "First")))
  for button in ["Delete First", "Delete"] { tab.click(button) }
  expect records(tab) == ["Best $15, par $15"]
}

test "a tab whose design is deleted in another says so, and doesn't bring it back" {
  (tab, other) = (open_design(next_door(for_15)), open_tab("/"))
  for button in ["Delete Next Door", "Delete"] { other.click(button) }
  tab.press("ctrl+z")
  expect tab.is_visible("No such floor") and tab.stored(:unsent, design_key("1")) is none
}

test "a design with no parcels and no stock can be built on, but not run" {
  tab = open_design(drawn("Bare", ".1 . .A / . / .", [], "", "."), is_playing: true)
  for key in ["w", "shift+right", "r"] { tab.press_in(css("#board"), key) }
  expect pieces(tab) == [1, 0, 0, 0]
    and tab.stored_keys(:unsent).all(key => key.starts_with(design_key("1")))
  expect ["Run the batch", "Skip to the end", "Time"].all(control => tab.is_disabled(control))
}

test "a design whose title can't be read is listed as untitled, and the front page says so" {
  tab = open_design(next_door(for_15))
  tab.store(:unsent, design_key("1"), design_text(next_door(for_15)).replace(`"Next Door"`, "7"))
  tab.visit("/")
  expect tab.is_visible("Part of a save couldn't be read, so some of a design is missing.")
  expect tab.texts(css(`[aria-label="Your floors"] b`)) == ["Untitled floor"]
  expect records(tab) == ["Win it to share it"]
}
