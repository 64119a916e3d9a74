// Moving pieces with the Move tool.
import test_tabs { BrowserTab, css, open_tab }
import ../levels/levels
import ../rules/grid { Cell }
import ../rules/samples { largest, layout_on }
import ../testing/player {
  cheapest, drag, open_built_floor, open_design, pieces, point, press_all, start_drag,
}
import ../testing/stored { on_file, saved_layout }

with test_tabs

// The third floor's $51 layout.
const sorter = ". / 1 +gv / . v . . . . . . . . . ^ / . > > +r> > = > -> > > > ?gv^ "
  + "/ . ^ . . . . . . . . . -v / 2 ^"

// Opens the layout in a floor's hint, with Move in hand.
fn open_hint(number: Int) -> BrowserTab {
  tab = open_built_floor(number, if number == 1 { cheapest } else { sorter })
  expect saved_layout(tab, number) == levels.all[number - 1].model
  tab.click("Move")
  tab
}

fn has_saved(tab: BrowserTab, number: Int, rows: Str) -> Bool {
  saved_layout(tab, number) == layout_on(levels.all[number - 1].floor(), rows)
}

fn is_untouched(tab: BrowserTab) -> Bool {
  has_saved(tab, 1, cheapest)
    and tab.is_disabled("Undo")
    and tab.count(css(".carried")) == 0
    and drawn_at(tab, ".machine:has(.unwrapper)") == (6, 2)
}

// The square of the one thing on the board that matches.
fn drawn_at(tab: BrowserTab, selector: Str) -> (Int, Int) {
  transform = tab.attribute(css("#board {selector}"), "transform") else panic("it has no place")
  (x, y) = transform.replace("translate(", "").replace(")", "").cut(' ')
  ((x.to_int() else panic("no x")) / 60, (y?.to_int() else panic("no y")) / 60)
}

// Runs the batch to its end.
fn fates_and_total(tab: BrowserTab) -> List<Text> {
  tab.click("Skip to the end")
  tab.texts(css(".manifest .fate")) + tab.texts(css(".total dd"))
}

fn thrice(fate: Text, total: Text) -> List<Text> { [fate, fate, fate, total] }

test "a wrapper slides onto a bend, as one step that's saved" {
  traded = ". / 1 > > +rv / . . . > = > -> > v / . . . . . . . . >"
  tab = open_hint(1)
  drag(tab, [(2, 1), (3, 1)])
  expect has_saved(tab, 1, traded) and fates_and_total(tab) == thrice("Delivered", "$22")
  tab.click("Undo")
  expect is_untouched(tab)
  tab.click("Redo")
  expect has_saved(tab, 1, traded)
  tab.reload()
  expect drawn_at(tab, ".machine:has(.wrapper)") == (3, 1) and pieces(tab) == [7, 1, 1, 0]
}

test "a belt trades with the unwrapper, and leaves the square between them alone" {
  tab = open_hint(1)
  drag(tab, [(8, 2), (7, 2), (6, 2)])
  expect has_saved(tab, 1, ". / 1 > +r> v / . . . > = > > > -v / . . . . . . . . >")
  expect fates_and_total(tab) == thrice("Delivered", "$22")
}

test "a move to an empty square calls back the run, and leaves the best" {
  tab = open_hint(1)
  expect fates_and_total(tab) == thrice("Delivered", "$22") and tab.count(css(".verdict")) == 1
  drag(tab, [(2, 1), (2, 0)])
  expect tab.is_visible("Run the batch") and tab.count(css(".verdict")) == 0
  expect has_saved(tab, 1, ". . +r> / 1 > . v / . . . > = > -> > v / . . . . . . . . >")
  expect fates_and_total(tab) == thrice("Ran out of belt", "$91")
    and tab.texts(css(".receipt dd"))[0] == "$16"
  expect tab.is_visible("Your best: $22")
}

test "a piece goes back from where it can't stand, and the page says why" {
  (from, to, reason) = each(
    ((6, 2), (4, 2), "That's bolted down"),
    ((6, 2), (4, 0), "There's no floor there"),
    ((6, 2), (0, 1), "That's bolted down"),
    ((6, 2), (9, 3), "That's bolted down"),
    ((2, 1), (7, 1), "Wrappers can stand only in the yard"),
    ((6, 2), (2, 1), "Wrappers can stand only in the yard"),
  )

  tab = open_hint(1)
  start_drag(tab, [from, to])
  expect drawn_at(tab, ".carried.refused") == to
  tab.pointer_up()
  expect tab.is_visible("{reason}, so the piece went back.") and is_untouched(tab)
}

test "a click, a drag from no piece or back to the start, and a trade of belts change nothing" {
  tab = open_hint(1)
  expect fates_and_total(tab) == thrice("Delivered", "$22")
  drag(tab, [(6, 2)])
  drag(tab, [(1, 3)])
  drag(tab, [(1, 3), (1, 1)])
  drag(tab, [(0, 1), (1, 2)])
  drag(tab, [(6, 2), (4, 0), (6, 2)])
  drag(tab, [(1, 1), (3, 1)])
  expect is_untouched(tab) and tab.count(css(".toast")) == 0 and tab.count(css(".verdict")) == 1
}

test "a move is called off by Escape, Undo, a dialog or another tool" {
  tab = open_hint(1)
  start_drag(tab, [(6, 2), (7, 1)])
  expect drawn_at(tab, ".carried") == (7, 1)
  tab.press(each("escape", "ctrl+z", "h", "e"))
  if tab.count(css("dialog")) == 0 { point(tab, 7, 2) }
  tab.pointer_up()
  expect is_untouched(tab)
}

test "a press that began with another tool builds nothing once Move is in hand" {
  tab = open_hint(1)
  tab.click("Belt")
  start_drag(tab, [(6, 2)])
  tab.press("m")
  tab.pointer_up()
  expect is_untouched(tab)
}

test "the piece shows under the pointer, as it would land, and isn't saved until then" {
  tab = open_hint(1)
  start_drag(tab, [(6, 2), (7, 0)])
  expect drawn_at(tab, ".carried:has(.unwrapper)") == (7, 0)
  point(tab, 8, 2)
  expect drawn_at(tab, ".carried:not(.refused)") == (8, 2) and pieces(tab) == [7, 1, 1, 0]
  expect tab.attribute(css(".carried .spout"), "transform") == "rotate(90)"
  expect has_saved(tab, 1, cheapest)
  tab.pointer_up()
  start_drag(tab, [(3, 1), (4, 0)])
  expect drawn_at(tab, ".carried:has(.chevron)") == (4, 0)
}

test "one finger moves a piece, and a second calls that off" {
  (tab, board) = (open_hint(1), css("#board"))
  tab.resize(360, 740)
  tab.finger_down(board, 360.0, 120.0)
  tab.finger_move(board, 420.0, 60.0)
  expect tab.is_visible(css(".carried")) and drawn_at(tab, ".carried") == (7, 1)
  tab.finger_down(board, 120.0, 180.0, finger: 2)
  for finger in [1, 2] { tab.finger_up(finger: finger) }
  expect is_untouched(tab)

  tab.finger_down(board, 360.0, 120.0)
  for x in [420.0, 480.0] { tab.finger_move(board, x, 60.0) }
  tab.finger_up()
  expect has_saved(tab, 1, ". / 1 > +r> v . . . . -> / . . . > = > . > v / . . . . . . . . >")
}

test "another tab's change calls off a move, and isn't saved over" {
  tab = open_hint(1)
  start_drag(tab, [(6, 2), (7, 1)])
  other = open_tab("/?floor=1")
  other.click("Move")
  drag(other, [(6, 2), (7, 2)])
  tab.pointer_up()
  expect has_saved(tab, 1, ". / 1 > +r> v / . . . > = > > -> v / . . . . . . . . >")
  expect drawn_at(tab, ".machine:has(.unwrapper)") == (7, 2)
}

test "the right button still erases" {
  tab = open_hint(1)
  tab.right_click(css("#board .machine:has(.unwrapper)"))
  expect pieces(tab) == [7, 1, 0, 0]
}

test "a switch and the belt that it trades with keep their own exits" {
  tab = open_hint(3)
  drag(tab, [(11, 3), (11, 2)])
  expect has_saved(
    tab,
    3,
    ". / 1 +gv / . v . . . . . . . . . ?gv^ / . > > +r> > = > -> > > > ^ "
      + "/ . ^ . . . . . . . . . -v / 2 ^",
  )
  circles = "Went round in circles"
  expect fates_and_total(tab) == ["Delivered", circles, "Delivered", circles, "Delivered", "$101"]
}

test "on the largest floor, a piece goes from one corner to the other, for the same bill" {
  set_time_limit(3m)
  tab = open_design(largest("Full"), is_playing: true)
  tab.click("Move")
  drag(tab, [(15, 9), (0, 9), (1, 0)])
  expect on_file(tab).layout.pieces.get(Cell { x: 15, y: 9 }) is some(:unwrapper(:right))
  expect pieces(tab) == [9, 0, 5, 144] and tab.texts(css(".total dd")) == ["$1181"]
}

// Picks up the first floor's unwrapper, with the keys alone.
fn open_carrying() -> BrowserTab {
  tab = open_built_floor(1, cheapest)
  tab.focus(css("#board"))
  press_all(tab, "m down" + " right".repeat(6) + " enter")
  expect drawn_at(tab, ".carried") == (6, 2)
  tab
}

test "the keys carry a piece over a crossing, and put it down as one step" {
  tab = open_carrying()
  press_all(tab, "left left left")
  expect tab.texts(css("main [aria-live]"))
    == ["Carrying an unwrapper going right. Column 4, row 3, in the yard: a belt going right."]
  expect drawn_at(tab, ".carried") == (3, 2) and has_saved(tab, 1, cheapest)
  tab.press("enter")
  expect tab.texts(css("main [aria-live]"))
    == ["Column 4, row 3, in the yard: an unwrapper going right."]
  expect has_saved(tab, 1, ". / 1 > +r> v / . . . -> = > > > v / . . . . . . . . >")
  expect fates_and_total(tab) == thrice("Refused by Rubria", "$97")
  tab.click("Undo")
  expect is_untouched(tab)
}

test "a move by the keys ends with nothing changed if it's refused, goes nowhere or is called off" {
  tab = open_carrying()
  keys = each("left left enter", "enter", "up escape enter", "up e m enter", "up ctrl+z", "up tab")
  press_all(tab, keys)
  expect is_untouched(tab)
  expect tab.is_visible("That's bolted down, so the piece went back.")
    == (keys == "left left enter")
}

test "while the keys carry a piece, they can zoom, but they can't lay belts or erase" {
  tab = open_carrying()
  press_all(tab, "delete shift+right delete + m shift+up enter")
  expect has_saved(tab, 1, ". / 1 > +r> v . . . -> / . . . > = > . > v / . . . . . . . . >")
  expect tab.is_enabled("Zoom out")
  press_all(tab, "delete shift+up")
  expect pieces(tab) == [9, 1, 0, 0]
}

test "a piece that the keys carry follows the cursor, and a click calls that off" {
  tab = open_carrying()
  point(tab, 7, 1)
  expect drawn_at(tab, ".carried") == (7, 1)
  drag(tab, [each((7, 1), (7, 2))])
  expect is_untouched(tab)
}
