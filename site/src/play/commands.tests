import test_tabs { css, role }
import ../testing/player { open_floor, pieces, press_all, start_drag }

with test_tabs

test "a floor can be solved with the keyboard alone" {
  tab = open_floor(1)
  tab.focus(css("#board"))
  press_all(tab, "shift+right w enter shift+down" + " shift+right".repeat(5) + " u enter")
  expect tab.texts(css("main [aria-live]"))
    == ["Column 7, row 3, in Rubria: an unwrapper going right."]
  press_all(tab, "shift+right shift+right shift+right shift+down right right")
  expect tab.texts(css("main [aria-live]")) == ["Column 10, row 4, in Rubria: door A."]
  press_all(tab, "up delete")
  expect pieces(tab) == [6, 1, 1, 0]
  press_all(tab, "ctrl+z r")
  expect tab.is_visible("Pause")
  tab.click("Skip to the end")
  expect tab.texts(css(".verdict b")) == ["All 3 delivered, for $22."]
}

test "a tool's key steps through its papers" {
  tab = open_floor(2)
  var in_hand = List<Text>()
  for key in "w w w s s s s e b".words() {
    tab.press(key)
    in_hand.push(tab.name_of(css(`.tool[aria-pressed="true"]`)))
  }

  expect in_hand.join(", ")
    == "Wrapper with red, Wrapper with blue, Wrapper with red, Switch for red, Switch for blue, "
      + "Switch for bare, Switch for red, Eraser, Belt"
}

test "a drag is called off by Escape, by Undo, or by opening a dialog" {
  tab = open_floor(1)
  start_drag(tab, [(1, 1), (3, 1)])
  tab.press(each("escape", "ctrl+z", "h"))
  tab.pointer_up()
  expect pieces(tab) == [0, 0, 0, 0]
}

test "the hint keeps the answer back until it's asked for, and leaves the floor alone" {
  tab = open_floor(2)
  tab.click("Hint")
  expect tab.has_text(role(:dialog), "The paper that's needed last has to go on first.")
  expect tab.count(css("dialog .machine")) == 0
  tab.click("Show the postmaster's $39 layout")
  expect tab.count(css("dialog .machine")) == 4
  tab.press("r")
  tab.press("escape")
  expect tab.count(role(:dialog)) == 0 and pieces(tab) == [0, 0, 0, 0]
  expect tab.is_visible("Run the batch")
  tab.press("?")
  expect tab.is_visible("Only the outside shows")
  tab.click("Close")
  expect tab.count(role(:dialog)) == 0
}
