// Opening a floor never changes it.
import test_tabs { BrowserTab, css, open_tab, wait }
import ../rules/design { Design }
import ../rules/samples { for_15, next_door }
import ../testing/player { cheapest, drag, open_built_floor, pieces, place }
import ../testing/stored { design_key, design_text, layout_key, on_file, saved_text }

with test_tabs

// Presses at a point of the window, whatever is there.
fn press_at(tab: BrowserTab, x: F64, y: F64, is_finger: Bool = false) {
  page = tab.bounding_box(css("html"))
  if is_finger {
    tab.finger_down(css("html"), x - page.x, y - page.y)
    tab.finger_up()
  } else {
    tab.point_at(css("html"), x - page.x, y - page.y)
    tab.pointer_down()
    tab.pointer_up()
  }
}

fn middle(tab: BrowserTab, target: Str) -> (F64, F64) {
  box = tab.bounding_box(target)
  (box.x + box.width / 2.0, box.y + box.height / 2.0)
}

fn press_twice(tab: BrowserTab, x: F64, y: F64, is_finger: Bool = false) {
  press_at(tab, x, y, is_finger: is_finger)
  wait(150ms)
  press_at(tab, x, y, is_finger: is_finger)
}

fn scroll_page(tab: BrowserTab, pixels: F64) {
  tab.scroll_by(css("h1"), 0.0, pixels)
  wait(1s)
}

test "a double click or tap on a card opens its floor as it was left" {
  set_time_limit(3m)
  tab = open_built_floor(1, cheapest)
  tab.resize(1366, 800)
  (x, y) = middle(tab, css("#board .machine .wrapper"))
  for button in ["Back to the floors", "Stop the belts"] { tab.click(button) }
  scroll_page(tab, middle(tab, css("a.floor", showing: "The First Border")).1 - y)
  press_twice(tab, x, y, is_finger: each(false, true))
  expect pieces(tab) == [7, 1, 1, 0] and tab.is_disabled("Undo")

  wait(2s)
  for _ in 0..2 { drag(tab, [(1, 1)]) }
  expect tab.stored(:unsent, layout_key(1)) == saved_text(1, cheapest.replace("1 >", "1 <"))
  for _ in 0..2 { tab.click("Undo") }
  tab.reload()
  tab.click("Skip to the end")
  expect tab.texts(css(".verdict b")) == ["All 3 delivered, for $22."]
}

test "a double click starts one blank floor, and opens it again with its best" {
  set_time_limit(3m)
  tab = open_tab("/")
  tab.resize(1366, 800)
  tab.click("Stop the belts")
  scroll_page(tab, 9000.0)
  (start_x, start_y) = middle(tab, "Start a blank floor")
  press_twice(tab, start_x, start_y)
  expect on_file(tab) == Design.blank()

  wait(2s)
  place(tab, "Chute 1", 0, 1)
  place(tab, "Door A", 5, 1)
  for button in ["Add a parcel", "Play"] { tab.click(button) }
  drag(tab, [(0, 1), (5, 1)])
  won = on_file(tab)
  for button in ["Skip to the end", "Back to the floors", "Stop the belts"] { tab.click(button) }
  scroll_page(tab, 9000.0)
  (x, y) = middle(tab, css(`[aria-label="Your floors"] a.floor`))
  press_twice(tab, x, y)
  expect on_file(tab) == won and tab.is_enabled("Share")
  expect tab.is_visible("Ready to share. Your best of $4 is its par.")
}

// The front page's showcase doesn't run in it, so waiting is quick.
fn still_tab() -> BrowserTab {
  tab = open_tab("/?design=1")
  tab.set_reduced_motion(true)
  tab
}

// All that a press could change.
fn state(tab: BrowserTab) -> (Text, Int, List<Text?>) {
  saves = tab.stored_keys(:unsent).map(key => tab.stored(:unsent, key))
  (tab.screen(), tab.count(css(":is(#board, input, select, button):focus")), saves)
}

// The second press is a little off the first, as a hand's is.
fn expect_no_second_press(tab: BrowserTab, x: F64, y: F64, is_finger: Bool, gap: Duration) {
  opened = state(tab)
  expect tab.count(css("#board")) == 1
  wait(gap)
  press_at(tab, x + 3.0, y - 3.0, is_finger: is_finger)
  expect state(tab) == opened
}

test "whatever opens a floor, a second press there does nothing" {
  set_time_limit(5m)
  (address, way, opener) = each(
    ("/", "", "Start sorting"),
    ("/", "", css("a.floor", showing: "Christmas Eve")),
    ("/", "", css(`[aria-label="Your floors"] a.floor`)),
    ("/", "", "Start a blank floor"),
    ("/", "Copy a floor", "Floor 2: Last On, First Off"),
    ("/?shared#{samples.by_hand()}", "Back to the floors", css(`[aria-label="From friends"] a`)),
    ("/?floor=1", "Skip to the end", "Next floor"),
    ("/?design=1", "", "Play"),
    ("/?design=1&play", "Skip to the end", "Design"),
  )

  is_phone = each(false, true)
  tab = still_tab()
  if is_phone { tab.resize(360, 740) }
  tab.store(:unsent, layout_key(1), saved_text(1, cheapest))
  tab.store(:unsent, design_key("1"), design_text(next_door(for_15)))
  tab.visit(address)
  if way != "" { tab.click(way) }
  wait(1s)
  tab.hover(opener)
  (x, y) = middle(tab, opener)
  before = tab.address()
  if is_phone { tab.tap(opener) } else { tab.click(opener) }
  expect tab.address() != before
  expect_no_second_press(tab, x, y, is_phone, 150ms)
}

// The front page has enough designs for a card to be scrolled to any point of the window.
test "a second press does nothing to whichever part of the new screen it lands on" {
  set_time_limit(5m)
  (address, section, parts) = each(
    ("/?floor=1", "The floors", [css("#board"), "Time", "Run the batch", "Eraser", "Hint"]),
    ("/?design=1", "Your floors", [css("#board"), "Title", "Rows", "Stock red", "Remove parcel 1"]),
  )

  (is_finger, gap) = each((false, 450ms), (true, 100ms))
  tab = still_tab()
  for id in 1..=20 {
    tab.store(:unsent, design_key("{id}"), design_text(next_door(for_15)))
  }

  tab.visit(address)
  for (x, y) in parts.map(part => middle(tab, part)) {
    tab.visit("/")
    cards = tab.bounding_boxes(css(`[aria-label="` + section + `"] a.floor`))
    card = cards.min_by(box => (box.x + box.width / 2.0 - x).abs().to_int_clamped(0, 9999))
      else panic("there are no cards")
    scroll_page(tab, card.y + card.height / 2.0 - y)
    on_card = x.clamp(card.x + 9.0, card.x + card.width - 9.0)
    press_at(tab, on_card, y, is_finger: is_finger)
    expect_no_second_press(tab, on_card, y, is_finger, gap)
  }
}

test "a press counts once half a second has gone by, or at once if it's somewhere else" {
  set_time_limit(3m)
  (gap, distance) = each((550ms, 0.0), (0ms, 60.0))
  tab = still_tab()
  tab.visit("/")
  scroll_page(tab, 9000.0)
  (x, y) = middle(tab, "Start a blank floor")
  press_at(tab, x, y)
  wait(gap)
  press_at(tab, x + distance, y)
  expect on_file(tab) != Design.blank()
}
