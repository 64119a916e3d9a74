// The end of a run doesn't move the floor under a finger or a held button.
import test_tabs { BrowserTab, css, wait }
import ../rules/samples { for_15, next_door }
import ../testing/player { cheapest, open_built_floor, open_design, square_size, start_drag }
import ../testing/stored { on_file }

with test_tabs

test "a finger that's held through a design's first win, and slid right, lays belts to the right" {
  set_time_limit(3m)
  tab = open_design(next_door(for_15), is_playing: true)
  tab.resize(360, 740)
  tab.set_frame_rate(4)
  tab.click("Run the batch")
  (board, side) = (tab.bounding_box(css("#board")), square_size(tab))

  // This is the middle of 1, 2 on the glass, wherever the floor goes.
  page = tab.bounding_box(css("html"))
  x = board.x + board.width / 2.0 - 1.5 * side - page.x
  y = board.y + board.height / 2.0 + side - page.y
  tab.finger_down(css("html"), x, y)
  wait(6s)
  tab.finger_move(css("html"), x + side, y)
  tab.finger_up()
  expect on_file(tab) == next_door(for_15 + " / . > >")
  expect tab.is_visible("Your best: $15")
}

type Ending = design_won | floor_won | floor_lost
type Hold = finger | two_fingers | mouse | mouse_with_move

fn open_for(ending: Ending) -> BrowserTab {
  match ending {
    :design_won =>
      open_design(next_door(for_15, title: "Next door, and over the border"), is_playing: true)
    :floor_won => open_built_floor(1, cheapest)
    :floor_lost => open_built_floor(1, ". / 1 > > v / . . . >")
  }
}

// Each is on the chute, where a click builds nothing.
fn expect_still_floor(tab: BrowserTab, hold: Hold) {
  tab.set_frame_rate(4)
  if hold == :mouse_with_move { tab.press("m") }
  for _ in 0..2 { tab.click(css(".speed")) }
  tab.press("r")
  if hold is :finger | :two_fingers {
    tab.finger_down(css("#board"), 0.0, 60.0)
  } else {
    start_drag(tab, [(0, 1)])
  }

  if hold == :two_fingers { tab.finger_down(css("#board"), 180.0, 60.0, finger: 2) }
  place = tab.bounding_box(css("#board"))
  wait(2s)
  expect tab.is_visible("Run again") and tab.bounding_box(css("#board")) == place
  if hold == :two_fingers {
    tab.finger_up(finger: 2)
    expect tab.bounding_box(css("#board")) == place
  }

  if hold is :finger | :two_fingers { tab.finger_up() } else { tab.pointer_up() }
  expect tab.count(css(".verdict")) == 1
}

test "however a run ends, in any window, the floor stays put until it's let go" {
  set_time_limit(5m)
  (width, height) = each((320, 568), (360, 740), (700, 1100), (940, 600), (1366, 800))
  tab = open_for(each(Ending.all))
  tab.resize(width, height)
  expect_still_floor(tab, :finger)
}

test "it stays put for two fingers or a held button too, whatever the tool" {
  set_time_limit(5m)
  tab = open_for(:design_won)
  tab.resize(360, 740)
  expect_still_floor(tab, each(Hold.all))
  expect tab.is_visible("Your best: $15")
}
