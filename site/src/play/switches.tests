// Aiming a switch by dragging out of it.
import test_tabs { BrowserTab }
import ../rules/grid { Cell }
import ../rules/paper { Paper }
import ../testing/player { drag, open_floor, place, start_drag }
import ../testing/stored { saved_layout }

with test_tabs

// Where the switch at 9, 3 sends green parcels, and where it sends the rest.
fn exits(tab: BrowserTab) -> Text {
  piece = saved_layout(tab, 3).pieces.get(Cell { x: 9, y: 3 }) else panic("no piece")
  "{piece.exit(Paper.green).name} {piece.exit(none).name}"
}

// The switch is on a belt that goes right, and has been dragged out of upward.
fn open_with_switch() -> BrowserTab {
  tab = open_floor(3)
  drag(tab, [(6, 3), (11, 3)])
  place(tab, "Switch for green", 9, 3)
  drag(tab, [(9, 3), (9, 1)])
  expect exits(tab) == "up right"
  tab
}

test "a drag out of a switch keeps the exit that the last one set" {
  tab = open_with_switch()
  drag(tab, [(9, 3), (9, 5)])
  expect exits(tab) == "up down"
  drag(tab, [(9, 3), (10, 3)])
  expect exits(tab) == "right down"
}

test "so does one that's made with the keys" {
  tab = open_with_switch()
  for key in ["down", "down", "shift+down"] { tab.press(key) }
  expect exits(tab) == "up down"
  for key in ["up", "shift+right"] { tab.press(key) }
  expect exits(tab) == "right down"
}

test "a drag along an exit counts though it changes nothing, and one that's called off doesn't" {
  tab = open_with_switch()
  drag(tab, [(9, 3), (9, 5)])
  drag(tab, [(9, 3), (9, 2)])
  start_drag(tab, [(9, 3), (9, 5)])
  tab.press("escape")
  tab.pointer_up()
  drag(tab, [(9, 3), (10, 3)])
  expect exits(tab) == "up right"
}

test "the last drag's side is kept through a swap, a change of paper and a Redo of nothing" {
  tab = open_with_switch()
  place(tab, "Switch for red", 9, 3)
  place(tab, "Switch for green", 9, 3)
  drag(tab, [(9, 3)])
  expect exits(tab) == "right up"
  tab.press("ctrl+shift+z")
  drag(tab, [(9, 3), (9, 5)])
  expect exits(tab) == "down up"
}

type Forgetting = undo | undo_and_redo | clear_and_undo | reload | other_tab | erase | replace

test "once the last drag is forgotten, a switch gives up the exit that's of less use" {
  set_time_limit(5m)
  tab = open_with_switch()
  match each(Forgetting.all) {
    :undo => {
      drag(tab, [(1, 1), (2, 1)])
      tab.click("Undo")
    }
    :undo_and_redo => for button in ["Undo", "Redo"] { tab.click(button) }
    :clear_and_undo => for button in ["Clear the floor", "Undo"] { tab.click(button) }
    :reload => tab.reload()
    :other_tab => drag(open_floor(3), [(1, 1), (2, 1)])
    :erase => for tool in ["Eraser", "Switch for green"] { place(tab, tool, 9, 3) }
    :replace => for tool in ["Unwrapper", "Switch for green"] { place(tab, tool, 9, 3) }
  }

  expect exits(tab) == "up right"
  drag(tab, [(9, 3), (9, 5)])
  expect exits(tab) == "down right"
}

test "a switch that has moved counts as newly placed, and one that went back doesn't" {
  (moves, expected) = each(
    ([(9, 3), (7, 5), (7, 5), (9, 3)].list(), "down right"),
    ([(8, 3), (9, 3), (9, 3), (8, 3)].list(), "down right"),
    ([(9, 3), (5, 3), (9, 3), (9, 3)].list(), "up down"),
    ([(8, 3), (7, 5), (7, 5), (8, 3)].list(), "up down"),
  )

  tab = open_with_switch()
  tab.click("Move")
  for move in moves.chunks(2) { drag(tab, move) }
  expect exits(tab) == "up right"
  tab.click("Belt")
  drag(tab, [(9, 3), (9, 5)])
  expect exits(tab) == expected
}

test "so do two switches that trade places, even if they're alike" {
  tab = open_with_switch()
  place(tab, "Switch for green", 7, 5)
  drag(tab, [(7, 5), (7, 4)])
  tab.click("Move")
  drag(tab, each([(7, 5), (9, 3)], [(9, 3), (7, 5)]))
  expect exits(tab) == "up right"
  tab.click("Belt")
  drag(tab, [(9, 3), (9, 5)])
  expect exits(tab) == "down right"
}
