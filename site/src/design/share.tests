import test_tabs { BrowserTab, css, open_tab }
import ../rules/samples { for_15, for_19, largest, next_door }
import ../testing/player { cheapest, drag, open_design, pieces, place }
import ../testing/stored { kept_key, layout_key, on_file, saved_text }

with test_tabs

// What comes after the site's address.
fn share(tab: BrowserTab) -> Text {
  for button in ["Share", "Copy the link"] { tab.click(button) }
  whole = tab.value("Link")
  expect tab.copied() == whole
  tab.click("Close")
  "/?{whole.cut('?').1 else ""}"
}

fn par(tab: BrowserTab) -> Text { tab.texts(css(".targets li"))[2] }

test "a floor that's designed from blank can be shared once it has been won" {
  set_time_limit(3m)
  tab = open_tab("/")
  tab.click("Start a blank floor")
  for (field, text) in [("Title", "Next Door"), ("Columns", "6"), ("Rows", "3")] {
    tab.type(field, text)
    tab.press("enter")
  }

  drag(tab, [(3, 0), (5, 0), (5, 1), (3, 1), (3, 2), (5, 2)])
  place(tab, "Chute 1", 0, 1)
  place(tab, "Door A", 5, 1)
  for button in ["Stock green", "Stock blue", "Stock gold", "Play"] { tab.click(button) }
  expect tab.is_disabled("Run the batch")
    and tab.is_visible("This floor can't be run or shared until it has a parcel.")
  for button in ["Design", "Add a parcel", "Add a parcel", "Play"] { tab.click(button) }
  expect on_file(tab) == next_door(".")

  drag(tab, [(0, 1), (5, 1)])
  tab.click("Skip to the end")
  expect tab.texts(css(".manifest .fate")) == ["Refused by Rubria", "Refused by Rubria"]
  expect tab.texts(css(".total dd")) == ["$54"] and tab.is_disabled("Share")
  place(tab, "Wrapper with red", 2, 1)
  place(tab, "Unwrapper", 3, 1)
  expect tab.is_disabled("Share") and tab.count(css(".targets")) == 0
  tab.click("Skip to the end")
  expect tab.is_enabled("Share")
  tab.reload()
  expect tab.is_visible("Your best: $15") and par(tab) == "$15"
  expect share(tab) == "/?shared#{samples.by_hand()}"
}

test "a best stays through a renaming, and comes back with its puzzle" {
  tab = open_design(next_door(for_15), is_playing: true)
  for button in ["Skip to the end", "Design"] { tab.click(button) }
  tab.type("Title", "Renamed")
  expect tab.is_enabled("Share")
  tab.click("Add a parcel")
  expect tab.is_disabled("Share")
  for button in ["Play", "Clear the floor"] { tab.click(button) }
  expect tab.is_disabled("Back to my best") and tab.count(css(".targets")) == 0
  for button in ["Undo", "Skip to the end"] { tab.click(button) }
  expect tab.is_visible("Your best: $17")
  for button in ["Design", "Remove parcel 3", "Play"] { tab.click(button) }
  expect tab.is_visible("Your best: $15") and tab.is_enabled("Share")
}

test "a link has the best layout and the title of its time, whatever happens to the design" {
  tab = open_design(next_door(for_19), is_playing: true)
  tab.click("Skip to the end")
  erase_spare_belts(tab)
  first = share(tab)
  for button in ["Skip to the end", "Design"] { tab.click(button) }
  title = "<b>Zoë & 雪 #1? 100%"
  tab.type("Title", title)
  second = share(tab)
  for button in ["Add a parcel", "Back to the floors", "Delete {title}", "Delete"] {
    tab.click(button)
  }

  friend = open_tab(first, browser: "friend")
  expect par(friend) == "$19" and friend.texts(css("h1 bdi")) == ["Next Door"]
  friend.visit(second)
  expect par(friend) == "$15" and friend.texts(css("h1 bdi")) == [title]
}

test "the largest design runs for $1181, and its link keeps within the limit" {
  set_time_limit(3m)
  tab = open_design(largest("雪".repeat(40)), is_playing: true)
  tab.click("Skip to the end")
  expect pieces(tab) == [9, 0, 5, 144] and tab.is_visible("Your best: $1181")
  address = share(tab)
  expect address.size <= 2000 and par(open_tab(address, browser: "friend")) == "$1181"
}

test "a best whose kept layout is damaged is no par, until it's won again" {
  tab = open_design(next_door(for_15), is_playing: true)
  for button in ["Skip to the end", "Design"] { tab.click(button) }
  tab.store(:unsent, kept_key(link.puzzle_of(next_door(".")).id), "nonsense")
  expect tab.is_disabled("Share") and tab.has_text(css(".brief"), "best of $15 is missing")
  expect tab.count(css(".toast")) == 1
  tab.click("Play")
  expect tab.count(css(".targets")) == 0
  tab.click("Skip to the end")
  expect tab.is_enabled("Share") and par(tab) == "$15"
}

test "moving a piece leaves a design's best and its link alone, and a friend can move one too" {
  set_time_limit(3m)
  tab = open_design(next_door("."), is_playing: true)
  drag(tab, [(0, 1), (5, 1)])
  place(tab, "Wrapper with red", 2, 1)
  place(tab, "Unwrapper", 3, 1)
  for button in ["Skip to the end", "Move"] { tab.click(button) }
  drag(tab, [(3, 1), (4, 1)])
  expect on_file(tab) == next_door(". / 1 > +r> > ->")
  expect tab.is_visible("Your best: $15") and share(tab) == "/?shared#{samples.by_hand()}"
  tab.click("Skip to the end")
  expect tab.texts(css(".verdict b")) == ["All 2 delivered, for $15."]
  tab.click("Back to my best")
  expect on_file(tab) == next_door(for_15)

  friend = open_tab(share(tab), browser: "friend")
  place(friend, "Unwrapper", 3, 1)
  friend.click("Move")
  drag(friend, [(3, 1), (4, 2)])
  expect friend.attribute(css("#board .machine"), "transform") == "translate(240 120)"
}

const unsaved = "Your changes couldn't be saved on this device."

// The par of the tab's link, and how many belts its hint has.
fn as_received(tab: BrowserTab) -> (Text, Int) {
  level = link.open(share(tab).cut('#').1 else "")
  ("${level.par}", Int(level.model.pieces.count((_, piece) => piece is :belt(_))))
}

fn erase_spare_belts(tab: BrowserTab) {
  for key in "up delete right delete right delete right delete".words() {
    tab.press_in(css("#board"), key)
  }
}

test "with storage full, a first win can be shared, in Play and in Design" {
  tab = open_design(next_door(for_15), is_playing: true)
  tab.set_storage_full(true)
  tab.click("Skip to the end")
  for mode in ["Play", "Design"] {
    tab.click(mode)
    expect tab.is_visible(unsaved) and tab.is_enabled("Share")
    expect not tab.screen().contains("win it again")
  }

  expect par(open_tab(share(tab), browser: "friend")) == "$15"
}

test "with storage full, a win that beats a saved best can be shared, and leaves that unharmed" {
  tab = open_design(next_door(for_19), is_playing: true)
  tab.click("Skip to the end")
  tab.set_storage_full(true)
  erase_spare_belts(tab)
  tab.click("Skip to the end")
  expect tab.is_enabled("Share") and as_received(tab) == ("$15", 2)
  tab.reload()
  expect tab.is_visible("Your best: $19") and as_received(tab) == ("$19", 6)
}

type Sequel = switch_modes | edit_and_undo | leave_and_return | run_dearer | win_another_floor

test "whatever follows an unsaved win, it can be shared, and so can the best that's saved" {
  set_time_limit(3m)
  (has_saved_best, has_room_after, sequel) =
    (each(false, true), each(false, true), each(Sequel.all))
  tab = open_design(next_door(for_19), is_playing: true)
  tab.store(:unsent, layout_key(1), saved_text(1, cheapest))
  if has_saved_best { tab.click("Skip to the end") }
  tab.set_storage_full(true)
  erase_spare_belts(tab)
  tab.click("Skip to the end")
  tab.set_storage_full(not has_room_after)
  card = css(`[aria-label="Your floors"] a.floor`)
  for button in buttons_for(sequel, card) { tab.click(button) }
  expect as_received(tab) == ("$15", 2)

  // The win is saved by the next one on its own floor, if there's room.
  tab.reload()
  if has_room_after and sequel == :run_dearer {
    expect as_received(tab) == ("$15", 2)
  } else if has_saved_best {
    expect as_received(tab) == ("$19", 6)
  } else {
    expect tab.is_disabled("Share")
  }
}

fn buttons_for(sequel: Sequel, card: Text) -> List<Text> {
  match sequel {
    :switch_modes => ["Design", "Play"]
    :edit_and_undo => ["Design", "Stock gold", "Undo"]
    :leave_and_return => ["Back to the floors", card]
    :run_dearer => ["Undo", "Skip to the end"]
    :win_another_floor => [
      "All floors",
      "Start sorting",
      "Skip to the end",
      "Back to the floors",
      card,
    ]
  }
}
