import json
import test_tabs { BrowserTab, css }
import ../play/player { open_floor, pieces }
import ../rules/grid { Cell }

with test_tabs

const key = "wrapped.floor.first-border"

type Move = lay_belt | undo | redo | clear
type Step = move(Move, is_storage_full: Bool) | other_tab_saves(is_heard: Bool) | reload
type Steps = List<Step> where it.size <= 12

// This tab lays only belts, and the other saves one more unwrapper each time. So the numbers of
// pieces tell whose layout it is.
test "a move is saved, but never over a layout that this tab hasn't shown" (steps: Steps) {
  set_time_limit(5m)
  tab = open_floor(1)
  var other_saves = 0, is_behind = false
  for step in steps {
    (shown, saved) = (pieces(tab), saved_pieces(tab))
    match step {
      :move(move, is_storage_full) => {
        tab.set_storage_full(is_storage_full)
        make(tab, move)
        tab.set_storage_full(false)
        if is_behind { expect saved_pieces(tab) == saved }
        if pieces(tab) != shown and pieces(tab) != saved_pieces(tab) {
          expect is_behind or is_storage_full
          expect tab.is_visible("Your changes couldn't be saved on this device.")
        }
      }
      :other_tab_saves(is_heard) => {
        other_saves += 1
        tab.store(:unsent, key, unwrappers(other_saves), is_heard: is_heard)
        is_behind = true
      }
      :reload => {
        tab.reload()
        expect pieces(tab) == saved
      }
    }

    if pieces(tab) == saved_pieces(tab) { is_behind = false }
  }
}

test "after any move in a tab that missed a change, the floor shows what's saved" {
  set_time_limit(5m)
  tab = open_floor(1)
  for move in [Move.lay_belt, Move.lay_belt, Move.lay_belt, Move.undo] { make(tab, move) }
  missed = each(some(unwrappers(1)), some(unwrappers(0)), none)
  tab.store(:unsent, key, missed, is_heard: false)
  make(tab, each(Move.all))
  expect pieces(tab) == saved_pieces(tab)
  if missed is not none { expect tab.stored(:unsent, key) == missed }
}

fn make(tab: BrowserTab, move: Move) {
  match move {
    :lay_belt => tab.press_in(css("#board"), "shift+right")
    :undo => tab.press("ctrl+z")
    :redo => tab.press("ctrl+shift+z")
    :clear => if tab.is_enabled("Clear the floor") { tab.click("Clear the floor") }
  }
}

// They stand in Rubria, clear of the row that the belts are laid along.
fn unwrappers(count: Int) -> Text {
  pieces = List.filled_by(count, i => saved_layout.Placed {
    cell: Cell { x: 6 + i % 3, y: [0, 2, 3, 4][i / 3] },
    piece: :unwrapper(:right),
  })

  json.encode(SavedLayout { pieces })
}

// This counts as `pieces` does.
fn saved_pieces(tab: BrowserTab) -> List<Int> {
  text = tab.stored(:unsent, key) else ""
  ["belt", "wrapper", "unwrapper", "switch"].map(
    kind => text.split_text("\"{kind}\"").list().size - 1
  )
}

test "Undo goes back 200 moves, and no further" {
  set_time_limit(5m)
  tab = open_floor(1)
  tab.press_in(css("#board"), "right")
  for _ in 0..201 { tab.press("enter") }
  for _ in 0..200 { tab.click("Undo") }
  expect tab.is_disabled("Undo") and pieces(tab) == [1, 0, 0, 0]
  expect tab.stored(:unsent, key) == player.saved_text(1, ". / 1 >")
}
