// The end of a run doesn't move the floor under a finger or a held button.
import test_tabs { BrowserTab, css, wait }
import ../design/author { on_file, open_design }
import ../rules/samples { for_15, next_door }
import ./player { square_size }

with test_tabs

test "a finger that's held through a design's first win, and slid right, lays belts to the right" {
  set_time_limit(3m)
  tab = open_design(next_door(for_15), is_playing: true)
  tab.resize(360, 740)
  tab.set_frame_rate(4)
  tab.click("Run the batch")
  (board, side) = (tab.bounding_box(css("#board")), square_size(tab))

  // This is the middle of 1, 2 on the glass, wherever the floor goes.
  page = tab.bounding_box(css("html"))
  x = board.x + board.width / 2.0 - 1.5 * side - page.x
  y = board.y + board.height / 2.0 + side - page.y
  tab.finger_down(css("html"), x, y)
  wait(6s)
  tab.finger_move(css("html"), x + side, y)
  tab.finger_up()
  expect on_file(tab) == next_door(for_15 + " / . > >")
  expect tab.is_visible("Your best: $15")
}
