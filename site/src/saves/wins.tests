// Saving a best and its kept layout: through a reload, between tabs, with storage full, and over an
// earlier version's.
import test_tabs { BrowserTab, css, open_blank_tab }
import ../testing/player {
  cheapest, drag, nearly_solve_third_floor, open_built_floor, open_floor, pieces, place,
  solve_first_floor, spare_belt,
}
import ../testing/stored { bests_key, hint_text, kept_key, layout_key, saved_text }

with test_tabs

const back = "Back to my best"
const first_kept_key = kept_key("first-border")
const layout_lost = "Part of a save couldn't be read, so the layout for your best is missing."

// Another way to pay $22, which turns down a square sooner.
const tie = ". / 1 > +r> v / . . . > = > -> v / . . . . . . . > >"

// Runs the batch to its end.
fn verdict_of(tab: BrowserTab) -> Text {
  tab.click("Skip to the end")
  tab.texts(css(".verdict b"))[0]
}

// Puts a layout on the first floor, as another tab would.
fn build(tab: BrowserTab, rows: Str) { tab.store(:unsent, layout_key(1), saved_text(1, rows)) }

fn win(rows: Str) -> BrowserTab {
  tab = open_built_floor(1, rows)
  expect verdict_of(tab).starts_with("All 3 delivered")
  tab
}

test "the best bill is kept, whichever order the runs come in" {
  tab = open_floor(1)
  solve_first_floor(tab)
  drag(tab, [(6, 0), (7, 0)])
  tab.click("Skip to the end")
  expect tab.texts(css(".met")) == ["deliver all", "$26", "Your best: $24"]
  expect tab.count(css(".verdict .earned")) == 2
  tab.click("Undo")
  tab.click("Skip to the end")
  tab.click("Redo")
  tab.click("Skip to the end")
  tab.reload()
  expect tab.is_visible("Your best: $22")
}

test "a cheaper run with returns leaves the best alone" {
  tab = open_floor(1)
  solve_first_floor(tab)
  tab.click("Skip to the end")
  tab.click("Clear the floor")
  tab.click("Skip to the end")
  tab.reload()
  expect tab.is_visible("Your best: $22")
}

test "a best isn't recorded until the run has finished" {
  tab = open_floor(1)
  solve_first_floor(tab)
  tab.type("Time", "16")
  expect tab.texts(css(".manifest .fate")) == List.filled(3, "Delivered")
  expect tab.stored(:unsent, bests_key) is none
  tab.type("Time", "17")
  expect tab.stored(:unsent, bests_key) == `{"by_floor":{"first-border":22}}`
}

test "a tab that finishes later keeps the bests that other tabs have saved" {
  (first, third) = (open_floor(1), open_floor(3))
  solve_first_floor(first)
  nearly_solve_third_floor(third)
  place(third, "Unwrapper", 11, 4)
  first.store(:unsent, bests_key, `{"by_floor":{"first-border":21,"last-on":46}}`)
  third.click("Skip to the end")
  first.click("Skip to the end")
  expect first.stored(:unsent, bests_key)
    == `{"by_floor":{"first-border":21,"last-on":46,"two-doors":51}}`

  first.click("Back to the floors")
  expect first.is_visible("8 of 30 stars")
  expect first.texts(css(".record"))[..4]
    == ["Best $21, par $22", "Best $46, par $39", "Best $51, par $51", "Par $78"]
}

test "an earlier version's tab can lower a best, but can't raise or drop one" {
  tab = open_built_floor(1, spare_belt)
  tab.store(:local, bests_key, `{"by_floor":{"last-on":46,"two-doors":60}}`)
  tab.click("Skip to the end")
  tab.store(:local, bests_key, `{"by_floor":{"first-border":30,"last-on":40}}`)
  tab.click("Back to the floors")
  expect tab.texts(css(".record"))[..3]
    == ["Best $23, par $22", "Best $40, par $39", "Best $60, par $51"]
}

test "the layout that won comes back after a clear and a reload, as one move" {
  tab = open_floor(1)
  expect tab.is_disabled(back)
  drag(tab, [(0, 1), (3, 1), (3, 2), (8, 2), (8, 3), (9, 3)])
  place(tab, "Wrapper with red", 2, 1)
  place(tab, "Unwrapper", 6, 2)
  expect verdict_of(tab) == "All 3 delivered, for $22." and tab.is_disabled(back)
  tab.click("Clear the floor")
  tab.reload()
  tab.click(back)
  expect pieces(tab) == [7, 1, 1, 0] and tab.is_disabled(back)
  expect verdict_of(tab) == "All 3 delivered, for $22."
  tab.click("Undo")
  expect pieces(tab) == [0, 0, 0, 0] and tab.is_enabled(back)
}

test "a tie, a higher bill and a failed run leave the kept layout alone" {
  (rows, verdict) = each(
    (tie, "All 3 delivered, for $22."),
    (spare_belt, "All 3 delivered, for $23."),
    (". / 1 >", "3 of 3 came back."),
  )

  tab = win(cheapest)
  build(tab, rows)
  expect verdict_of(tab) == verdict and tab.is_visible("Your best: $22")
  tab.click(back)
  expect pieces(tab) == [7, 1, 1, 0] and tab.is_visible("Run the batch")
  expect tab.stored(:unsent, layout_key(1)) == saved_text(1, cheapest)
}

test "there's nothing to go back to once the same layout has been built again by hand" {
  tab = win(cheapest)
  for key in ["right", "delete"] { tab.press_in(css("#board"), key) }
  expect tab.is_enabled(back)
  tab.press("enter")
  expect pieces(tab) == [7, 1, 1, 0] and tab.is_disabled(back)
}

test "a lower bill replaces the kept layout, in this tab and in another" {
  (tab, other) = (win(spare_belt), open_floor(1))
  build(tab, cheapest)
  expect verdict_of(tab) == "All 3 delivered, for $22."
  other.click("Clear the floor")
  other.click(back)
  expect pieces(other) == [7, 1, 1, 0] and other.is_visible("Your best: $22")
}

test "a tab that missed a lower bill doesn't replace its layout" {
  tab = open_built_floor(1, spare_belt)
  tab.store(:unsent, bests_key, `{"by_floor":{"first-border":22}}`, is_heard: false)
  tab.store(:unsent, first_kept_key, saved_text(1, cheapest), is_heard: false)
  expect verdict_of(tab) == "All 3 delivered, for $23." and tab.is_visible("Your best: $22")
  tab.click(back)
  expect pieces(tab) == [7, 1, 1, 0]
}

test "an earlier version's best gains a layout from the first run that equals it" {
  tab = open_blank_tab()
  tab.store(:local, layout_key(1), saved_text(1, spare_belt))
  tab.store(:local, bests_key, `{"by_floor":{"first-border":22}}`)
  tab.visit("/?floor=1")
  expect pieces(tab) == [8, 1, 1, 0] and tab.is_disabled(back)
  expect tab.texts(css(".met")) == ["deliver all", "$26", "$22", "Your best: $22"]
  expect verdict_of(tab) == "All 3 delivered, for $23." and tab.is_disabled(back)
  for key in ["right", "up", "delete"] { tab.press_in(css("#board"), key) }
  expect pieces(tab) == [7, 1, 1, 0] and tab.is_disabled(back)
  expect verdict_of(tab) == "All 3 delivered, for $22."
  tab.click("Clear the floor")
  expect tab.is_enabled(back)
  tab.reload()
  expect pieces(tab) == [0, 0, 0, 0] and tab.is_enabled(back)
}

test "a layout isn't offered once an earlier version's tab has beaten it" {
  tab = win(spare_belt)
  tab.click("Clear the floor")
  expect tab.is_enabled(back)
  tab.store(:local, bests_key, `{"by_floor":{"first-border":22}}`)
  expect tab.is_visible("Your best: $22") and tab.is_disabled(back)
  expect not tab.is_visible(layout_lost)
}

test "a kept layout that's damaged isn't offered, and its best stays to gain another" {
  whole = saved_text(1, cheapest)
  text = each("nonsense", whole.replace("[\{", "[7,\{"), whole.replace("down", "up"))
  tab = win(cheapest)
  tab.click("Clear the floor")
  tab.store(:unsent, first_kept_key, text)
  tab.reload()
  expect tab.is_disabled(back) and tab.is_visible("Your best: $22") and tab.is_visible(layout_lost)
  build(tab, tie)
  expect verdict_of(tab) == "All 3 delivered, for $22."
  expect tab.stored(:unsent, first_kept_key) == saved_text(1, tie)
}

test "the game can still be played when nothing can be saved" {
  tab = open_floor(1)
  tab.set_storage_full(true)
  solve_first_floor(tab)
  tab.click("Skip to the end")
  expect tab.texts(css(".verdict b")) == ["All 3 delivered, for $22."]
}

test "a win that storage was too full for is saved at the next run, beside another tab's" {
  tab = win(spare_belt)
  build(tab, cheapest)
  tab.set_storage_full(true)
  expect verdict_of(tab) == "All 3 delivered, for $22."
  expect tab.is_visible("Your changes couldn't be saved on this device.")
  tab.set_storage_full(false)
  tab.store(:unsent, bests_key, `{"by_floor":{"first-border":23,"last-on":46}}`)
  tab.click("Back to the start")
  expect verdict_of(tab) == "All 3 delivered, for $22."
  expect tab.stored(:unsent, bests_key) == `{"by_floor":{"first-border":22,"last-on":46}}`
  expect tab.stored(:unsent, first_kept_key) == saved_text(1, cheapest)
}

test "a layout that there was no room to keep is kept at the next run" {
  tab = open_built_floor(1, cheapest)
  tab.store(:unsent, bests_key, `{"by_floor":{"first-border":22}}`)
  tab.set_storage_full(true)
  expect verdict_of(tab) == "All 3 delivered, for $22."
    and tab.stored(:unsent, first_kept_key) is none
  tab.set_storage_full(false)
  tab.click("Back to the start")
  expect verdict_of(tab) == "All 3 delivered, for $22."
  expect tab.stored(:unsent, first_kept_key) == saved_text(1, cheapest)
}

test "a best that storage was too full for is saved with another floor's" {
  tab = open_built_floor(1, cheapest)
  tab.store(:unsent, bests_key, `{"by_floor":{"first-border":23}}`)
  tab.store(:unsent, layout_key(2), hint_text(2))
  tab.set_storage_full(true)
  expect verdict_of(tab) == "All 3 delivered, for $22."
  tab.set_storage_full(false)
  for button in ["Next floor", "Skip to the end"] { tab.click(button) }
  expect tab.stored(:unsent, bests_key) == `{"by_floor":{"first-border":22,"last-on":39}}`
}

test "a win that couldn't be saved is offered until a reload, and then the saved one is again" {
  tab = win(spare_belt)
  tab.set_storage_full(true)
  place(tab, "Eraser", 1, 0)
  expect verdict_of(tab) == "All 3 delivered, for $22."
  for button in ["Clear the floor", back] { tab.click(button) }
  expect pieces(tab) == [7, 1, 1, 0]

  tab.set_storage_full(false)
  tab.reload()
  for button in ["Clear the floor", back] { tab.click(button) }
  expect tab.is_visible("Your best: $23") and pieces(tab) == [8, 1, 1, 0]
}
