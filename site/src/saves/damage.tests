// Saves that are damaged, whether this version wrote them or an earlier one did.
import json
import test_tabs { BrowserTab, TabStorageArea, css, open_blank_tab, open_tab, wait }
import ../levels/levels
import ../testing/player { cheapest, open_floor, pieces, solve_first_floor }
import ../testing/stored { bests_key, hint_text, layout_key, saved_text }

with test_tabs

const areas = [TabStorageArea.local, TabStorageArea.unsent]

const some_bests_lost = "Part of a save couldn't be read, so some of your bests are missing."
const all_bests_lost = "Part of a save couldn't be read, so you start with no bests."
const some_pieces_lost = "Part of a save couldn't be read, so this floor is missing some pieces."
const all_pieces_lost = "Part of a save couldn't be read, so this floor starts empty."

// The page has to be open once before a test can write to `:unsent`.
fn open_with(address: Str, area: TabStorageArea, saves: [(Str, Str)]) -> BrowserTab {
  tab = if area == :unsent { open_tab(address) } else { open_blank_tab() }
  for (key, text) in saves { tab.store(area, key, text, is_heard: false) }
  tab.visit(address)
  tab
}

test "bests that are damaged are left out, and the good one outlasts the next win" {
  saved = `{"by_floor":{"first-border":22,"last-on":"x","two-doors":-5}}`
  tab = open_with("/", each(areas), [(bests_key, saved)])
  expect tab.texts(css(".record"))[..3] == ["Best $22, par $22", "Par $39", "Par $51"]
  expect tab.is_visible("3 of 30 stars") and tab.is_visible(some_bests_lost)

  tab.store(:unsent, layout_key(2), hint_text(2))
  tab.visit("/?floor=2")
  tab.click("Skip to the end")
  tab.visit("/")
  expect tab.texts(css(".record"))[..3] == ["Best $22, par $22", "Best $39, par $39", "Par $51"]
  expect not tab.is_visible(some_bests_lost)
}

test "a switch with both exits up is left out, and the rest of the layout opens" {
  switch = `{"cell":{"x":1,"y":0},"piece":{"switch":{"turn":"up","onward":"up"}}}`
  saved = saved_text(1, cheapest).replace(`"pieces":[`, `"pieces":[` + switch + ",")
  tab = open_with("/?floor=1", each(areas), [(layout_key(1), saved)])
  expect pieces(tab) == [7, 1, 1, 0] and tab.is_visible(some_pieces_lost)
  expect tab.texts(css(".receipt dd"))[0] == "$16"
}

test "a save of which nothing can be read starts empty, and says so until it's replaced" {
  text = each("nonsense", "", "null", `{}`, `{"pieces":[{"cell"`, `{"pieces":7,"by_floor":[22]}`)
  tab = open_with("/?floor=1", each(areas), [(bests_key, text), (layout_key(1), text)])
  expect pieces(tab) == [0, 0, 0, 0] and tab.count(css(".met")) == 0
  expect tab.is_visible(all_pieces_lost) and tab.is_visible(all_bests_lost)
  tab.press_in(css("#board"), "shift+right")
  wait(1s)
  expect pieces(tab) == [1, 0, 0, 0] and not tab.is_visible(all_pieces_lost)
}

test "saved pieces that break the rules are left out" {
  tab = open_floor(1)
  saved = `
    {"pieces":[
    {"cell":{"x":7,"y":2},"piece":{"wrapper":["red","right"]}},
    {"cell":{"x":999,"y":2},"piece":{"belt":"up"}},
    {"cell":{"x":2,"y":2},"piece":{"wrapper":["red","right"]}}]}
    `
  tab.store(:unsent, layout_key(1), saved)
  tab.reload()
  expect pieces(tab) == [0, 1, 0, 0]
  tab.store(:unsent, layout_key(1), "nonsense")
  tab.reload()
  expect pieces(tab) == [0, 0, 0, 0]
}

test "bests that can't be read count for nothing, and the next is saved" {
  tab = open_floor(1)
  tab.store(:unsent, bests_key, "nonsense")
  tab.reload()
  expect tab.count(css(".met")) == 0
  solve_first_floor(tab)
  tab.click("Skip to the end")
  tab.reload()
  expect tab.is_visible("Your best: $22")
}

test "an earlier version's layout doesn't come back in place of a damaged one" {
  tab = open_with("/?floor=1", :unsent, [(layout_key(1), "nonsense")])
  tab.store(:local, layout_key(1), saved_text(1, cheapest))
  tab.reload()
  expect pieces(tab) == [0, 0, 0, 0] and tab.is_visible(all_pieces_lost)
}

test "damaged text is still on the device after it's been replaced" {
  tab = open_with("/?floor=1", :unsent, [(layout_key(1), "nonsense")])
  tab.press_in(css("#board"), "shift+right")
  expect tab.stored_keys(:unsent).any(key => tab.stored(:unsent, key) == "nonsense")
}

// Each is a way to spoil one entry of the bests, and one entry of a layout.
table Damage | best: Str              | placed: Str {
  null       | "null"                 | "null"
  text       | `"22"`                 | `"belt"`
  empty      | `{}`                   | `{}`
  list       | "[22]"                 | `[{"x":1,"y":0},{"belt":"up"}]`
  fraction   | "22.5"                 | `{"cell":{"x":1.5,"y":0},"piece":{"belt":"up"}}`
  huge       | "1e99"                 | `{"cell":{"x":1e99,"y":0},"piece":{"belt":"up"}}`
  negative   | "-1"                   | `{"cell":{"x":-1,"y":0},"piece":{"belt":"up"}}`
  unknown    | "true"                 | `{"cell":{"x":1,"y":0},"piece":{"catapult":"up"}}`
  repeated   | `{"a":1,"a":1}`        | `{"cell":{"x":1,"x":2,"y":0},"piece":{"belt":"up"}}`
  forbidden  | "-9223372036854775808" | `{"cell":{"x":7,"y":0},"piece":{"wrapper":["red","up"]}}`
}

type Entry = good(best: u8) | bad(Damage)
type Entries = List<Entry> where it.size <= 5

// Each entry stands for one floor's best, and for one belt on the first floor.
test "every good entry is kept, and damage is told of if there is any" (
  entries: Entries,
  is_earlier: Bool,
) {
  set_time_limit(5m)
  var bests = List<Text>(), placed = List<Text>(), records = List<Text>()
  for i, entry in entries {
    level = levels.all[i]
    (best, piece, record) = match entry {
      :good(best) => (
        "{best}",
        json.fill(`{"cell":{"x":?,"y":2},"piece":{"belt":"up"}}`, 5 + i),
        "Best ${best}, par ${level.par}",
      )
      :bad(damage) => ("{damage.best}", "{damage.placed}", "Par ${level.par}")
    }

    bests.push("\"{level.id}\":{best}")
    placed.push(piece)
    records.push(record)
  }

  saved_bests = `{"by_floor":{` + bests.join(",") + `}}`
  saved_layout = `{"pieces":[` + placed.join(",") + `]}`
  area: TabStorageArea = if is_earlier { :local } else { :unsent }
  tab = open_with("/?floor=1", area, [(bests_key, saved_bests), (layout_key(1), saved_layout)])
  good = entries.count(entry => entry is :good(_))
  expect pieces(tab) == [good, 0, 0, 0]
  expect tab.is_visible(some_pieces_lost) == (0 < good < entries.size)
  expect tab.is_visible(all_pieces_lost) == (0 == good < entries.size)

  tab.click("Back to the floors")
  expect tab.texts(css(".record"))[..entries.size] == records
  expect tab.is_visible(some_bests_lost) == (0 < good < entries.size)
  expect tab.is_visible(all_bests_lost) == (0 == good < entries.size)
}
