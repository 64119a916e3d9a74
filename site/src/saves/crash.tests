// What a crash leaves of the layouts and the bests.
import test_tabs { BrowserTab, css, open_blank_tab }
import ../testing/player { pieces, spare_belt }
import ../testing/stored { bests_key, layout_key, saved_text }

with test_tabs

type Move = erase_spare | lay_belt | clear | undo | run

// A crash can take all that was lately written to `:local`. This takes it back to how it began.
test "after any two moves, a crash loses nothing, and an earlier version's save doesn't come back" {
  set_time_limit(5m)
  tab = open_blank_tab()
  earlier = [
    (layout_key(1), saved_text(1, spare_belt)),
    (bests_key, `{"by_floor":{"first-border":24,"last-on":46}}`),
  ]

  for (key, text) in earlier { tab.store(:local, key, text) }
  tab.visit("/?floor=1")
  expect pieces(tab) == [8, 1, 1, 0] and tab.is_visible("Your best: $24")
  for move in [each(Move.all), each(Move.all)] { take_turn(tab, move) }
  shown = (pieces(tab), tab.texts(css(".met")))

  for key in tab.stored_keys(:local) { tab.store(:local, key, none, is_heard: false) }
  for (key, text) in earlier { tab.store(:local, key, text, is_heard: false) }
  tab.reload()
  expect (pieces(tab), tab.texts(css(".met"))) == shown
  tab.visit("/?floor=2")
  expect tab.is_visible("Your best: $46")
}

test "nothing is saved by opening the game, which could replace what a crash has yet to give back" {
  tab = open_blank_tab()
  tab.store(:local, layout_key(1), saved_text(1, spare_belt))
  tab.store(:local, bests_key, `{"by_floor":{"first-border":24}}`)
  tab.visit("/?floor=1")
  expect tab.stored_keys(:unsent).is_empty()
  tab.store(:unsent, layout_key(1), saved_text(1, "."))
  tab.store(:unsent, bests_key, `{"by_floor":{"first-border":22}}`)
  expect pieces(tab) == [0, 0, 0, 0] and tab.is_visible("Your best: $22")
}

fn take_turn(tab: BrowserTab, move: Move) {
  match move {
    :erase_spare => for key in ["right", "up", "delete"] { tab.press_in(css("#board"), key) }
    :lay_belt => tab.press_in(css("#board"), "shift+down")
    :clear => if tab.is_enabled("Clear the floor") { tab.click("Clear the floor") }
    :undo => tab.press("ctrl+z")
    :run => if tab.is_enabled("Skip to the end") { tab.click("Skip to the end") }
  }
}
