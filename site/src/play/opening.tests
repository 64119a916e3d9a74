// Opening a floor never changes it.
import test_tabs { BrowserTab, css, open_tab, wait }
import ../design/author { on_file }
import ../rules/design { Design }
import ./player { cheapest, drag, layout_key, open_built_floor, pieces, place, saved_text }

with test_tabs

// Presses at a point of the window, whatever is there.
fn press_at(tab: BrowserTab, x: F64, y: F64, is_finger: Bool = false) {
  page = tab.bounding_box(css("html"))
  if is_finger {
    tab.finger_down(css("html"), x - page.x, y - page.y)
    tab.finger_up()
  } else {
    tab.point_at(css("html"), x - page.x, y - page.y)
    tab.pointer_down()
    tab.pointer_up()
  }
}

fn middle(tab: BrowserTab, target: Str) -> (F64, F64) {
  box = tab.bounding_box(target)
  (box.x + box.width / 2.0, box.y + box.height / 2.0)
}

fn press_twice(tab: BrowserTab, x: F64, y: F64, is_finger: Bool = false) {
  press_at(tab, x, y, is_finger: is_finger)
  wait(150ms)
  press_at(tab, x, y, is_finger: is_finger)
}

fn scroll_page(tab: BrowserTab, pixels: F64) {
  tab.scroll_by(css("h1"), 0.0, pixels)
  wait(1s)
}

test "a double click or tap on a card opens its floor as it was left" {
  set_time_limit(3m)
  tab = open_built_floor(1, cheapest)
  tab.resize(1366, 800)
  (x, y) = middle(tab, css("#board .machine .wrapper"))
  for button in ["Back to the floors", "Stop the belts"] { tab.click(button) }
  scroll_page(tab, middle(tab, css("a.floor", showing: "The First Border")).1 - y)
  press_twice(tab, x, y, is_finger: each(false, true))
  expect pieces(tab) == [7, 1, 1, 0] and tab.is_disabled("Undo")

  wait(2s)
  for _ in 0..2 { drag(tab, [(1, 1)]) }
  expect tab.stored(:unsent, layout_key) == saved_text(1, cheapest.replace("1 >", "1 <"))
  for _ in 0..2 { tab.click("Undo") }
  tab.reload()
  tab.click("Skip to the end")
  expect tab.texts(css(".verdict b")) == ["All 3 delivered, for $22."]
}

test "a double click starts one blank floor, and opens it again with its best" {
  set_time_limit(3m)
  tab = open_tab("/")
  tab.resize(1366, 800)
  tab.click("Stop the belts")
  scroll_page(tab, 9000.0)
  (start_x, start_y) = middle(tab, "Start a blank floor")
  press_twice(tab, start_x, start_y)
  expect on_file(tab) == Design.blank()

  wait(2s)
  place(tab, "Chute 1", 0, 1)
  place(tab, "Door A", 5, 1)
  for button in ["Add a parcel", "Play"] { tab.click(button) }
  drag(tab, [(0, 1), (5, 1)])
  won = on_file(tab)
  for button in ["Skip to the end", "Back to the floors", "Stop the belts"] { tab.click(button) }
  scroll_page(tab, 9000.0)
  (x, y) = middle(tab, css(`[aria-label="Your floors"] a.floor`))
  press_twice(tab, x, y)
  expect on_file(tab) == won and tab.is_enabled("Share")
  expect tab.is_visible("Ready to share. Your best of $4 is its par.")
}
