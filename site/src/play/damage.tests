// Saves that have been damaged, by this version's area or an earlier one's.
import json
import test_tabs { BrowserTab, TabStorageArea, css, open_blank_tab, wait }
import ../levels/levels
import ./player { bests_key, cheapest, layout_key, pieces, saved_text }
import ./saved { SavedLayout }

with test_tabs

const areas = [TabStorageArea.local, TabStorageArea.unsent]

const some_bests_lost = "Part of a save couldn't be read, so some of your bests are missing."
const all_bests_lost = "Part of a save couldn't be read, so you start with no bests."
const some_pieces_lost = "Part of a save couldn't be read, so this floor is missing some pieces."
const all_pieces_lost = "Part of a save couldn't be read, so this floor starts empty."

fn open_with(address: Str, area: TabStorageArea, key: Str, text: Str) -> BrowserTab {
  tab = open_blank_tab()
  tab.store(area, key, text)
  tab.visit(address)
  tab
}

test "bests that are damaged are left out, and the good one outlasts the next win" {
  saved = `{"by_floor":{"first-border":22,"last-on":"x","two-doors":-5}}`
  tab = open_with("/", each(areas), bests_key, saved)
  expect tab.texts(css(".record"))[..3] == ["Best $22, par $22", "Par $39", "Par $51"]
  expect tab.is_visible("3 of 30 stars") and tab.is_visible(some_bests_lost)

  tab.store(:unsent, "wrapped.floor.last-on", json.encode(SavedLayout.of(levels.all[1].model)))
  tab.visit("/?floor=2")
  tab.click("Skip to the end")
  tab.visit("/")
  expect tab.texts(css(".record"))[..3] == ["Best $22, par $22", "Best $39, par $39", "Par $51"]
  expect not tab.is_visible(some_bests_lost)
}

test "a switch with both exits up is left out, and the rest of the layout opens" {
  switch = `{"cell":{"x":1,"y":0},"piece":{"switch":{"turn":"up","onward":"up"}}}`
  saved = saved_text(1, cheapest).replace(`"pieces":[`, `"pieces":[` + switch + ",")
  tab = open_with("/?floor=1", each(areas), layout_key, saved)
  expect pieces(tab) == [7, 1, 1, 0] and tab.is_visible(some_pieces_lost)
  expect tab.texts(css(".receipt dd"))[0] == "$16"
}
