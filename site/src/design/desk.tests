import test_tabs { BrowserTab, css, open_tab, wait }
import ../rules/samples { for_15, next_door }
import ../testing/player { open_design }
import ../testing/stored { design_key, design_text, on_file }

with test_tabs

const unsaved = "Your changes couldn't be saved on this device."

fn parcel_count(tab: BrowserTab) -> Int { tab.count(css(".rows > li")) }

test "two tabs share a design, and neither can undo the other's work" {
  (first, second) = (open_design(next_door(for_15)), open_tab("/?design=1"))
  first.click("Add a parcel")
  second.click("Add a parcel")
  expect parcel_count(first) == 4 and first.is_disabled("Undo")
}

test "a tab that missed a save catches up, and says why its move wasn't made" {
  tab = open_design(next_door(for_15))
  tab.click("Add a parcel")
  theirs = next_door(".", parcels: "1A")
  tab.store(:unsent, design_key("1"), design_text(theirs), is_heard: false)
  tab.click(each("Add a parcel", "Undo", "Stock red"))
  expect on_file(tab) == theirs and parcel_count(tab) == 1 and tab.is_disabled("Undo")
  expect tab.count(css(".toast")) == 1
  expect tab.is_visible("Another tab had changed this floor, so your move wasn't made.")
}

test "with storage full a new design still opens, and is saved once there's room" {
  tab = open_tab("/")
  tab.set_storage_full(true)
  for button in ["Start a blank floor", "Stock red"] { tab.click(button) }
  expect tab.is_visible(unsaved)
  tab.set_storage_full(false)
  tab.click("Stock gold")
  expect on_file(tab).floor().stock == [:green, :blue]
}

test "a tab that couldn't save doesn't later erase another's design" {
  first = open_design(next_door(for_15))
  first.set_storage_full(true)
  first.click("Add a parcel")
  first.set_storage_full(false)
  open_tab("/?design=1").click("Remove parcel 1")
  first.click("Add a parcel")
  expect on_file(first).parcels.size == 1 and first.is_visible(unsaved)
}

test "a damaged design says so until it's replaced, and its spare copy isn't listed" {
  notice = "Part of a save couldn't be read, so some of this design is missing."
  tab = open_design(next_door(for_15))
  tab.store(
    :unsent,
    design_key("1"),
    design_text(next_door(for_15, parcels: "1A/g 1A")).replace("green", "pink"),
  )
  tab.reload()
  expect parcel_count(tab) == 1 and tab.is_visible(notice)
  tab.click("Add a parcel")
  wait(1s)
  expect on_file(tab) == next_door(for_15) and not tab.is_visible(notice)
  tab.click("Back to the floors")
  expect tab.count(css("a.floor")) == 11
}

test "clicking about at random in a design breaks nothing" {
  set_time_limit(3m)
  tab = open_design(next_door(for_15))
  tab.set_frame_rate(4)
  tab.run_random_steps(60)
}

test "a design that has gone from storage is saved again at the next edit" {
  tab = open_design(next_door(for_15))
  tab.store(:unsent, design_key("1"), none, is_heard: false)
  tab.click("Add a parcel")
  expect tab.count(css(".toast")) == 0 and tab.is_enabled("Undo")
  tab.reload()
  expect parcel_count(tab) == 3 and on_file(tab) == next_door(for_15, parcels: "1A 1A 1A")
}

test "Undo goes back 200 edits, and no further" {
  set_time_limit(5m)
  tab = open_design(next_door("."))
  for _ in 0..201 { tab.click("Stock gold") }
  for _ in 0..200 { tab.click("Undo") }
  expect tab.is_disabled("Undo") and on_file(tab).floor().stock == [:red, :gold]
}
