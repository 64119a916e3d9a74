import test_tabs { BrowserTab, css, open_tab }
import ../rules/design { Design }
import ../rules/samples { by_hand, drawn, for_15, for_19, next_door }
import ../testing/player { drag, open_design, pieces, place }
import ../testing/stored { friend_key, on_file }

with test_tabs

const odd_title = "<b>Zoë & 雪 #1? 100%"

fn address(design: Design) -> Text { "/?shared#{link.write(design)}" }

fn listed(tab: BrowserTab) -> List<Text> {
  tab.texts(css(`[aria-label="From friends"] b`))
    + tab.texts(css(`[aria-label="From friends"] .record`))
}

fn all_saved(tab: BrowserTab) -> List<Text> {
  tab.stored_keys(:unsent).map(key => "{key} {tab.stored(:unsent, key) else ""}")
    + tab.stored_keys(:local)
}

fn win_at_19(tab: BrowserTab) {
  drag(tab, [(0, 1), (5, 1)])
  drag(tab, [(0, 0), (3, 0)])
  place(tab, "Wrapper with red", 2, 1)
  place(tab, "Unwrapper", 3, 1)
  tab.click("Skip to the end")
}

test "a link opens empty, with its author's par and hint, and is listed with its best" {
  tab = open_tab(address(next_door(for_15)))
  expect pieces(tab) == [0, 0, 0, 0]
    and tab.texts(css(".targets li")) == ["deliver all", "$18", "$15"]
  tab.click("Hint")
  expect tab.count(css("dialog .machine")) == 0
  tab.click("Show the author's $15 layout")
  expect tab.count(css("dialog .machine")) == 2
  tab.click("Close")
  win_at_19(tab)
  expect tab.count(css(".verdict .earned")) == 1
  place(tab, "Eraser", 3, 0)
  for button in ["Skip to the end", "Back to the floors"] { tab.click(button) }
  expect listed(tab) == ["Next Door", "Best $18, par $15"] and tab.count(css(".earned")) == 2
  expect tab.is_visible("0 of 30 stars")

  for button in ["Delete Next Door", "Delete"] { tab.click(button) }
  expect listed(tab).is_empty()
  tab.visit(address(next_door(for_15)))
  expect pieces(tab) == [0, 0, 0, 0] and tab.is_visible("Your best: $18")
}

test "another link to the same puzzle takes over only if its par is lower" {
  first = address(next_door(for_19))
  tab = open_tab(first)
  win_at_19(tab)
  expect tab.count(css(".verdict .earned")) == 3
  other = open_tab(address(next_door(for_15, title: odd_title)))
  expect pieces(other) == [6, 1, 1, 0] and tab.count(css(".verdict .earned")) == 1
  saved = all_saved(other)
  for again in [first, address(next_door(for_15, title: "Tie")), "/"] { other.visit(again) }
  expect all_saved(other) == saved and listed(other) == [odd_title, "Best $19, par $15"]
}

test "a link that's refused says why, and leaves all that's saved as it was" {
  tab = open_tab(address(next_door(for_19)))
  saved = all_saved(tab)
  links: List<(Text, Refusal)> = [
    (by_hand()[..80], :flawed(:unreadable)),
    (by_hand(middle: [0, 5, 13, 5, 5, 0]), :unsolved),
    ("", :flawed(:unreadable)),
    (by_hand(top: [0, 0, 0, 0, 13, 0]), :flawed(:breaks_a_rule)),
    (by_hand(parcels: 0), :no_parcels),
    ("%E9%", :flawed(:unreadable)),
    (by_hand(parcels: 13), :flawed(:breaks_a_rule)),
  ]

  for (code, refusal) in links {
    tab.visit("/?shared#{code}")
    expect tab.is_visible(sentence(refusal)) and all_saved(tab) == saved
  }
}

test "opening, copying and deleting my own link leave my design and its best alone" {
  tab = open_design(next_door(for_19), is_playing: true)
  tab.click("Skip to the end")
  other = open_tab(address(next_door(for_15, title: "Sent")))
  expect pieces(other) == [0, 0, 0, 0] and other.is_visible("Your best: $19")
  other.click("Back to the floors")
  third = open_tab("/")
  for button in ["Copy a floor", "From a friend: Sent"] { third.click(button) }
  expect on_file(third) == next_door(".", title: "Sent")
  other.click(css(`[aria-label="From friends"] button`))
  other.click("Delete")
  expect on_file(tab) == next_door(for_19) and tab.is_visible("Your best: $19")
}

test "a damaged entry says so, and is mended by its link" {
  tab = open_tab(address(next_door(for_15)))
  text = each("nonsense", link.write(next_door(for_15, parcels: "1A")))
  tab.store(:unsent, friend_key(link.puzzle_of(next_door(".")).id), text)
  expect tab.is_visible("This floor can't be read")
  tab.click("Back to the floors")
  expect listed(tab) == ["Unreadable floor", how_to_mend]
  for next in [address(next_door(for_19)), "/"] { tab.visit(next) }
  expect listed(tab) == ["Next Door", "Par $19"]
  tab.click(css(`[aria-label="From friends"] a`))
  expect tab.title() == "Next Door · Wrapped at Every Border"
}

test "with storage full, a link still opens, and the page warns" {
  tab = open_tab("/")
  tab.set_storage_full(true)
  tab.visit(address(next_door(for_15)))
  expect tab.is_visible("Run the batch")
    and tab.is_visible("Your changes couldn't be saved on this device.")
}

test "the player has every tool that the author used, and a par of nothing can be won" {
  tab = open_tab(address(drawn("T", ".1 . .A / . / .", [], "1A", "1 ?gv>")))
  expect tab.is_visible("Switch for green") and not tab.is_visible("Switch for red")
  tab.visit(address(drawn("T", ".1 .A . / . / .", [], "1A", ".")))
  tab.click("Skip to the end")
  expect tab.is_visible("Your best: $0") and tab.count(css(".verdict .earned")) == 3
}

test "a friend's floor that's deleted in another tab opens again by its link after a reload" {
  tab = open_tab(address(next_door(for_15)))
  other = open_tab("/")
  for button in ["Delete Next Door", "Delete"] { other.click(button) }
  expect tab.is_visible("No such floor")
  tab.reload()
  expect tab.texts(css("h1 bdi")) == ["Next Door"]
}

test "a win that couldn't be saved counts until a reload, and leaves the saved one whole" {
  set_time_limit(3m)
  tab = open_tab(address(next_door(for_15)))
  win_at_19(tab)
  tab.set_storage_full(true)
  tab.click("Eraser")
  drag(tab, [(0, 0), (3, 0)])
  for button in ["Skip to the end", "Clear the floor", "Back to my best"] { tab.click(button) }
  expect pieces(tab) == [2, 1, 1, 0]
  tab.click("Back to the floors")
  expect listed(tab) == ["Next Door", "Best $15, par $15"]

  tab.set_storage_full(false)
  tab.reload()
  expect listed(tab) == ["Next Door", "Best $19, par $15"]
  tab.click(css(`[aria-label="From friends"] a`))
  expect pieces(tab) == [6, 1, 1, 0]
  for button in ["Clear the floor", "Back to my best"] { tab.click(button) }
  expect pieces(tab) == [6, 1, 1, 0]
}
