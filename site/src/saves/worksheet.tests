// Saving a floor's layout: through a reload, between tabs, with storage full, and over an earlier
// version's.
import json
import test_tabs { BrowserTab, TabStorageArea, css, wait }
import ../rules/grid { Cell }
import ../testing/player { drag, open_floor, pieces, place, solve_first_floor, spare_belt }
import ../testing/stored { layout_key, saved_pieces, saved_text }
import ./saved_layout { Placed }

with test_tabs

test "a layout lasts through a reload, and so does an undo" {
  tab = open_floor(1)
  solve_first_floor(tab)
  tab.click("Undo")
  tab.reload()
  expect pieces(tab) == [8, 1, 0, 0]
}

test "Undo goes back 200 moves, and no further" {
  set_time_limit(5m)
  tab = open_floor(1)
  tab.press_in(css("#board"), "right")
  for _ in 0..201 { tab.press("enter") }
  for _ in 0..200 { tab.click("Undo") }
  expect tab.is_disabled("Undo") and pieces(tab) == [1, 0, 0, 0]
  expect tab.stored(:unsent, layout_key(1)) == saved_text(1, ". / 1 >")
}

test "two tabs share a layout, and neither can undo the other's work" {
  (first, second) = (open_floor(1), open_floor(1))
  drag(first, [(6, 0), (7, 0)])
  first.click("Skip to the end")
  place(second, "Unwrapper", 6, 2)
  wait(1s)
  expect pieces(first) == [2, 0, 1, 0] and first.is_disabled("Undo")
  expect first.is_visible("Run the batch")
}

test "a tab that couldn't save doesn't later erase what another tab has built" {
  first = open_floor(1)
  first.set_storage_full(true)
  drag(first, [(6, 0), (7, 0)])
  first.set_storage_full(false)
  second = open_floor(1)
  solve_first_floor(second)
  drag(first, [(6, 4), (7, 4)])
  second.reload()
  expect pieces(second) == [7, 1, 1, 0]
  expect first.is_visible("Your changes couldn't be saved on this device.")
}

test "a tab that missed another's save catches up, and says why its move wasn't made" {
  tab = open_floor(1)
  saved = `{"pieces":[{"cell":{"x":6,"y":2},"piece":{"unwrapper":"right"}}]}`
  area = each(TabStorageArea.unsent, TabStorageArea.local)  // An earlier version's tab uses :local.
  tab.store(area, layout_key(1), saved, is_heard: false)
  drag(tab, [(6, 0), (7, 0)])
  expect tab.stored(area, layout_key(1)) == saved
  expect pieces(tab) == [0, 0, 1, 0] and tab.is_disabled("Undo")
  expect tab.is_visible("Another tab had changed this floor, so your move wasn't made.")

  drag(tab, [(6, 0), (7, 0)])
  tab.reload()
  expect pieces(tab) == [2, 0, 1, 0]
}

test "a layout that has gone from storage is saved again at the next move" {
  tab = open_floor(1)
  solve_first_floor(tab)
  tab.store(:unsent, layout_key(1), none, is_heard: false)
  drag(tab, [(6, 0), (7, 0)])
  expect pieces(tab) == [9, 1, 1, 0] and tab.is_enabled("Undo")
  tab.reload()
  expect pieces(tab) == [9, 1, 1, 0]
}

test "an earlier version's tab is followed until this one has saved that floor" {
  tab = open_floor(1)
  tab.store(:local, layout_key(1), saved_text(1, spare_belt))
  expect pieces(tab) == [8, 1, 1, 0]
  tab.click("Clear the floor")
  tab.store(:local, layout_key(1), saved_text(1, ". > >"))
  expect pieces(tab) == [0, 0, 0, 0] and tab.is_enabled("Undo")
  tab.reload()
  expect pieces(tab) == [0, 0, 0, 0]
}

test "a tab that missed a floor being cleared doesn't bring an earlier version's layout back" {
  tab = open_floor(1)
  tab.store(:local, layout_key(1), saved_text(1, spare_belt))
  tab.store(:unsent, layout_key(1), saved_text(1, "."), is_heard: false)
  tab.press_in(css("#board"), "shift+down")
  expect pieces(tab) == [0, 0, 0, 0] and tab.stored(:unsent, layout_key(1)) == saved_text(1, ".")
  expect tab.is_visible("Another tab had changed this floor, so your move wasn't made.")
}

type Move = lay_belt | undo | redo | clear
type Step = move(Move, is_storage_full: Bool) | other_tab_saves(is_heard: Bool) | reload
type Steps = List<Step> where it.size <= 12

// This tab lays only belts, and the other saves one more unwrapper each time. So the numbers of
// pieces tell whose layout it is.
test "a move is saved, but never over a layout that this tab hasn't shown" (steps: Steps) {
  set_time_limit(5m)
  tab = open_floor(1)
  var other_saves = 0, is_behind = false
  for step in steps {
    (shown, saved) = (pieces(tab), saved_pieces(tab, 1))
    match step {
      :move(move, is_storage_full) => {
        tab.set_storage_full(is_storage_full)
        change_layout(tab, move)
        tab.set_storage_full(false)
        if is_behind { expect saved_pieces(tab, 1) == saved }
        if pieces(tab) != shown and pieces(tab) != saved_pieces(tab, 1) {
          expect is_behind or is_storage_full
          expect tab.is_visible("Your changes couldn't be saved on this device.")
        }
      }
      :other_tab_saves(is_heard) => {
        other_saves += 1
        tab.store(:unsent, layout_key(1), unwrappers(other_saves), is_heard: is_heard)
        is_behind = true
      }
      :reload => {
        tab.reload()
        expect pieces(tab) == saved
      }
    }

    if pieces(tab) == saved_pieces(tab, 1) { is_behind = false }
  }
}

test "after any move in a tab that missed a change, the floor shows what's saved" {
  set_time_limit(5m)
  tab = open_floor(1)
  for move in [Move.lay_belt, Move.lay_belt, Move.lay_belt, Move.undo] { change_layout(tab, move) }
  missed = each(some(unwrappers(1)), some(unwrappers(0)), none)
  tab.store(:unsent, layout_key(1), missed, is_heard: false)
  change_layout(tab, each(Move.all))
  expect pieces(tab) == saved_pieces(tab, 1)
  if missed is not none { expect tab.stored(:unsent, layout_key(1)) == missed }
}

fn change_layout(tab: BrowserTab, move: Move) {
  match move {
    :lay_belt => tab.press_in(css("#board"), "shift+right")
    :undo => tab.press("ctrl+z")
    :redo => tab.press("ctrl+shift+z")
    :clear => if tab.is_enabled("Clear the floor") { tab.click("Clear the floor") }
  }
}

// They stand in Rubria, clear of the row that the belts are laid along.
fn unwrappers(count: Int) -> Text {
  pieces = List.filled_by(count, i => Placed {
    cell: Cell { x: 6 + i % 3, y: [0, 2, 3, 4][i / 3] },
    piece: :unwrapper(:right),
  })

  json.encode(SavedLayout { pieces })
}
