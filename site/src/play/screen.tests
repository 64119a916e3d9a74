import test_tabs { TabStorageArea, css, role, wait }
import ../testing/player {
  drag, nearly_solve_third_floor, open_floor, pieces, place, solve_first_floor,
}
import ../testing/stored { bests_key, layout_key }

with test_tabs

test "a run that delivers everything earns stars, and leads to a fresh floor" {
  tab = open_floor(1)
  tab.set_frame_rate(5)
  expect tab.texts(css(".targets li")) == ["deliver all", "$26", "$22"]
  solve_first_floor(tab)
  tab.click("Run the batch")
  wait(4s)
  expect tab.count(css(".verdict")) == 0 and tab.count(css(".met")) == 0
  wait(3s)
  expect tab.texts(css(".verdict p"))
    == ["All 3 delivered, for $22. That's as good as the postmaster."]
  expect tab.count(css(".verdict .earned")) == 3 and tab.is_visible("Your best: $22")

  tab.click("Next floor")
  expect tab.texts(role(:heading, "Floor 2 Last On, First Off")).size == 1
  expect pieces(tab) == [0, 0, 0, 0] and tab.is_disabled("Undo") and tab.is_visible("Run the batch")
}

test "a run with returns earns nothing until it's mended" {
  tab = open_floor(3)
  nearly_solve_third_floor(tab)
  tab.click("Skip to the end")
  expect tab.texts(css(".verdict b")) == ["2 of 5 came back."] and tab.count(css(".met")) == 0
  place(tab, "Unwrapper", 11, 4)
  expect tab.count(css(".verdict")) == 0 and tab.count(css(".met")) == 0
  tab.click("Skip to the end")
  expect tab.texts(css(".verdict b")) == ["All 5 delivered, for $51."]
}

test "the best bill is kept, whichever order the runs come in" {
  tab = open_floor(1)
  solve_first_floor(tab)
  drag(tab, [(6, 0), (7, 0)])
  tab.click("Skip to the end")
  expect tab.texts(css(".met")) == ["deliver all", "$26", "Your best: $24"]
  expect tab.count(css(".verdict .earned")) == 2
  tab.click("Undo")
  tab.click("Skip to the end")
  tab.click("Redo")
  tab.click("Skip to the end")
  tab.reload()
  expect tab.is_visible("Your best: $22")
}

test "a layout lasts through a reload, and so does an undo" {
  tab = open_floor(1)
  solve_first_floor(tab)
  tab.click("Undo")
  tab.reload()
  expect pieces(tab) == [8, 1, 0, 0]
}

test "two tabs share a layout, and neither can undo the other's work" {
  (first, second) = (open_floor(1), open_floor(1))
  drag(first, [(6, 0), (7, 0)])
  first.click("Skip to the end")
  place(second, "Unwrapper", 6, 2)
  wait(1s)
  expect pieces(first) == [2, 0, 1, 0] and first.is_disabled("Undo")
  expect first.is_visible("Run the batch")
}

test "a tab that couldn't save doesn't later erase what another tab has built" {
  first = open_floor(1)
  first.set_storage_full(true)
  drag(first, [(6, 0), (7, 0)])
  first.set_storage_full(false)
  second = open_floor(1)
  solve_first_floor(second)
  drag(first, [(6, 4), (7, 4)])
  second.reload()
  expect pieces(second) == [7, 1, 1, 0]
  expect first.is_visible("Your changes couldn't be saved on this device.")
}

test "a tab that missed another's save catches up, and says why its move wasn't made" {
  tab = open_floor(1)
  saved = `{"pieces":[{"cell":{"x":6,"y":2},"piece":{"unwrapper":"right"}}]}`
  area = each(TabStorageArea.unsent, TabStorageArea.local)  // An earlier version's tab uses :local.
  tab.store(area, layout_key(1), saved, is_heard: false)
  drag(tab, [(6, 0), (7, 0)])
  expect tab.stored(area, layout_key(1)) == saved
  expect pieces(tab) == [0, 0, 1, 0] and tab.is_disabled("Undo")
  expect tab.is_visible("Another tab had changed this floor, so your move wasn't made.")

  drag(tab, [(6, 0), (7, 0)])
  tab.reload()
  expect pieces(tab) == [2, 0, 1, 0]
}

test "a layout that has gone from storage is saved again at the next move" {
  tab = open_floor(1)
  solve_first_floor(tab)
  tab.store(:unsent, layout_key(1), none, is_heard: false)
  drag(tab, [(6, 0), (7, 0)])
  expect pieces(tab) == [9, 1, 1, 0] and tab.is_enabled("Undo")
  tab.reload()
  expect pieces(tab) == [9, 1, 1, 0]
}

test "saved pieces that break the rules are left out" {
  tab = open_floor(1)
  saved = `
    {"pieces":[
    {"cell":{"x":7,"y":2},"piece":{"wrapper":["red","right"]}},
    {"cell":{"x":999,"y":2},"piece":{"belt":"up"}},
    {"cell":{"x":2,"y":2},"piece":{"wrapper":["red","right"]}}]}
    `
  tab.store(:unsent, layout_key(1), saved)
  tab.reload()
  expect pieces(tab) == [0, 1, 0, 0]
  tab.store(:unsent, layout_key(1), "nonsense")
  tab.reload()
  expect pieces(tab) == [0, 0, 0, 0]
}

test "the game can still be played when nothing can be saved" {
  tab = open_floor(1)
  tab.set_storage_full(true)
  solve_first_floor(tab)
  tab.click("Skip to the end")
  expect tab.texts(css(".verdict b")) == ["All 3 delivered, for $22."]
}

test "a cheaper run with returns leaves the best alone" {
  tab = open_floor(1)
  solve_first_floor(tab)
  tab.click("Skip to the end")
  tab.click("Clear the floor")
  tab.click("Skip to the end")
  tab.reload()
  expect tab.is_visible("Your best: $22")
}

test "a best isn't recorded until the run has finished" {
  tab = open_floor(1)
  solve_first_floor(tab)
  tab.type("Time", "16")
  expect tab.texts(css(".manifest .fate")) == List.filled(3, "Delivered")
  expect tab.stored(:unsent, bests_key) is none
  tab.type("Time", "17")
  expect tab.stored(:unsent, bests_key) == `{"by_floor":{"first-border":22}}`
}

test "a tab that finishes later keeps the bests that other tabs have saved" {
  (first, third) = (open_floor(1), open_floor(3))
  solve_first_floor(first)
  nearly_solve_third_floor(third)
  place(third, "Unwrapper", 11, 4)
  first.store(:unsent, bests_key, `{"by_floor":{"first-border":21,"last-on":46}}`)
  third.click("Skip to the end")
  first.click("Skip to the end")
  expect first.stored(:unsent, bests_key)
    == `{"by_floor":{"first-border":21,"last-on":46,"two-doors":51}}`

  first.click("Back to the floors")
  expect first.is_visible("8 of 30 stars")
  expect first.texts(css(".record"))[..4]
    == ["Best $21, par $22", "Best $46, par $39", "Best $51, par $51", "Par $78"]
}

test "bests that can't be read count for nothing, and the next is saved" {
  tab = open_floor(1)
  tab.store(:unsent, bests_key, "nonsense")
  tab.reload()
  expect tab.count(css(".met")) == 0
  solve_first_floor(tab)
  tab.click("Skip to the end")
  tab.reload()
  expect tab.is_visible("Your best: $22")
}
