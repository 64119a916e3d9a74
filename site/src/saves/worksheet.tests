import json
import test_tabs { BrowserTab, css }
import ../rules/grid { Cell }
import ../testing/player { open_floor, pieces }
import ../testing/stored { layout_key, saved_pieces, saved_text }

with test_tabs

type Move = lay_belt | undo | redo | clear
type Step = move(Move, is_storage_full: Bool) | other_tab_saves(is_heard: Bool) | reload
type Steps = List<Step> where it.size <= 12

// This tab lays only belts, and the other saves one more unwrapper each time. So the numbers of
// pieces tell whose layout it is.
test "a move is saved, but never over a layout that this tab hasn't shown" (steps: Steps) {
  set_time_limit(5m)
  tab = open_floor(1)
  var other_saves = 0, is_behind = false
  for step in steps {
    (shown, saved) = (pieces(tab), saved_pieces(tab, 1))
    match step {
      :move(move, is_storage_full) => {
        tab.set_storage_full(is_storage_full)
        change_layout(tab, move)
        tab.set_storage_full(false)
        if is_behind { expect saved_pieces(tab, 1) == saved }
        if pieces(tab) != shown and pieces(tab) != saved_pieces(tab, 1) {
          expect is_behind or is_storage_full
          expect tab.is_visible("Your changes couldn't be saved on this device.")
        }
      }
      :other_tab_saves(is_heard) => {
        other_saves += 1
        tab.store(:unsent, layout_key(1), unwrappers(other_saves), is_heard: is_heard)
        is_behind = true
      }
      :reload => {
        tab.reload()
        expect pieces(tab) == saved
      }
    }

    if pieces(tab) == saved_pieces(tab, 1) { is_behind = false }
  }
}

test "after any move in a tab that missed a change, the floor shows what's saved" {
  set_time_limit(5m)
  tab = open_floor(1)
  for move in [Move.lay_belt, Move.lay_belt, Move.lay_belt, Move.undo] { change_layout(tab, move) }
  missed = each(some(unwrappers(1)), some(unwrappers(0)), none)
  tab.store(:unsent, layout_key(1), missed, is_heard: false)
  change_layout(tab, each(Move.all))
  expect pieces(tab) == saved_pieces(tab, 1)
  if missed is not none { expect tab.stored(:unsent, layout_key(1)) == missed }
}

fn change_layout(tab: BrowserTab, move: Move) {
  match move {
    :lay_belt => tab.press_in(css("#board"), "shift+right")
    :undo => tab.press("ctrl+z")
    :redo => tab.press("ctrl+shift+z")
    :clear => if tab.is_enabled("Clear the floor") { tab.click("Clear the floor") }
  }
}

// They stand in Rubria, clear of the row that the belts are laid along.
fn unwrappers(count: Int) -> Text {
  pieces = List.filled_by(count, i => saved_layout.Placed {
    cell: Cell { x: 6 + i % 3, y: [0, 2, 3, 4][i / 3] },
    piece: :unwrapper(:right),
  })

  json.encode(SavedLayout { pieces })
}

test "Undo goes back 200 moves, and no further" {
  set_time_limit(5m)
  tab = open_floor(1)
  tab.press_in(css("#board"), "right")
  for _ in 0..201 { tab.press("enter") }
  for _ in 0..200 { tab.click("Undo") }
  expect tab.is_disabled("Undo") and pieces(tab) == [1, 0, 0, 0]
  expect tab.stored(:unsent, layout_key(1)) == saved_text(1, ". / 1 >")
}
