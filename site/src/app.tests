import test_tabs { css, open_tab, wait }
import ./testing/player { drag, open_floor, place, solve_first_floor }

with test_tabs

test "the front page leads to the first floor, and then keeps count" {
  tab = open_tab("/")
  expect tab.count(css("a.floor")) == 10 and tab.is_visible("0 of 30 stars")
  tab.click("Start sorting")
  solve_first_floor(tab)
  tab.click("Skip to the end")
  tab.click("Back to the floors")
  expect tab.is_visible("3 of 30 stars") and tab.count(css(".earned")) == 3
  expect tab.texts(css(".record"))[..2] == ["Best $22, par $22", "Par $39"]
  tab.click("Go on to floor 2")
  expect tab.title() == "Last On, First Off · Wrapped at Every Border"
}

test "the README's steps win the first floor" {
  tab = open_tab("/")
  tab.click("Start sorting")
  drag(tab, [(0, 1), (3, 1), (3, 2), (8, 2), (8, 3), (9, 3)])
  place(tab, "Wrapper with red", 2, 1)
  place(tab, "Unwrapper", 6, 2)
  tab.set_frame_rate(4)
  tab.click("Run the batch")
  wait(7s)
  expect tab.is_visible("All 3 delivered, for $22.") and tab.count(css(".verdict .earned")) == 3
}

test "the README's steps design a floor and share it" {
  tab = open_tab("/")
  tab.click("Start a blank floor")
  wait(1s)
  place(tab, "Chute 1", 0, 2)
  place(tab, "Door A", 5, 2)
  for button in ["Add a parcel", "Play"] { tab.click(button) }
  wait(1s)
  drag(tab, [(0, 2), (5, 2)])
  tab.set_frame_rate(4)
  tab.click("Run the batch")
  wait(4s)
  expect tab.is_visible("All 1 delivered, for $4.")
  for button in ["Share", "Copy the link"] { tab.click(button) }
  friend = open_tab("/?{(tab.copied() else "").cut('?').1 else ""}", browser: "friend")
  expect friend.texts(css(".targets li"))[2] == "$4"
}

test "an address with no such floor shows the front page" {
  tab = open_tab("/?floor={each("0", "11", "-9223372036854775808", "two")}")
  expect tab.is_visible("Start sorting")
}

test "the showcase runs round again, and can be stopped" {
  tab = open_tab("/")
  tab.set_frame_rate(5)
  wait(8s)
  expect tab.count(css(".showcase .parcel")) > 0 and tab.count(css(".showcase .tally")) == 0
  tab.click("Stop the belts")
  shown = tab.count(css(".showcase .parcel"))
  wait(3s)
  expect tab.count(css(".showcase .parcel")) == shown
}

test "a floor that's opened from the foot of the front page starts at its top" {
  tab = open_tab("/")
  tab.resize(390, 600)
  tab.click(css("a.floor:last-child"))
  expect tab.bounding_box(css("h1")).y >= 0.0
}

test "the front page and the fullest floors fit a phone" {
  tab = open_tab(each("/", "/?floor=7", "/?floor=10"))
  tab.resize(360, 740)
  expect not tab.overflows_horizontally(css("html"))
}

test "Move is beside the eraser, and adds no row on a small laptop, or a third on a phone" {
  set_time_limit(3m)
  tab = open_floor(each(1, 3, 10))
  for (width, most_rows) in [(360, 2.0), (1024, 1.0)] {
    tab.resize(width, 640)
    (eraser, mover) = (tab.bounding_box("Eraser"), tab.bounding_box("Move"))
    expect mover.y == eraser.y and 0.0 < mover.x - (eraser.x + eraser.width) < 10.0
    expect mover.x + mover.width <= F64(width) and not tab.overflows_horizontally(css("html"))
    expect tab.bounding_box(css(".toolbox")).height < 70.0 * most_rows
  }
}

test "on a small laptop, the floor and all of its controls are in view at once" {
  tab = open_floor(10)
  tab.resize(1024, 640)
  parts = ["header", "#board", ".toolbox", ".transport", ".receipt"]
  boxes = parts.map(part => tab.bounding_box(css(part)))
  for i, box in boxes {
    expect box.x + box.width <= 1024.0 and box.y + box.height <= 640.0
    expect not boxes[..i].any(other => other.overlaps(box))
  }
}

test "clicking about at random breaks nothing" {
  set_time_limit(120s)
  tab = open_floor(5)
  tab.set_frame_rate(4)
  tab.run_random_steps(80)
}
