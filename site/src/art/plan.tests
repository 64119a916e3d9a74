import test_tabs { BrowserTab, css }
import ../rules/samples { drawn }
import ../testing/player { drag, nearly_solve_third_floor, open_design, open_floor, place }
import ../testing/stored { design_key, design_text }

with test_tabs

test "each chute and crossing is labeled for what it is" {
  tab = open_floor(10)
  expect tab.texts(css("#board .bound-for")) == ["to B", "to A", "to D E", "to C"]
  expect tab.texts(css("#board .country")) == ["Azuria", "Rubria", "Verdania", "Aurelia"]
  expect tab.count(css("#board .barrier.paper-gold")) == 1
}

test "a switch's large arrow shows where its own paper goes" {
  tab = open_floor(3)
  nearly_solve_third_floor(tab)
  (large, small) = (css("#board .machine .turn.paper-green"), css("#board .machine .switch .spout"))
  expect tab.bounding_box(large).y > tab.bounding_box(small).y
  drag(tab, [(11, 3)])
  expect tab.bounding_box(large).y < tab.bounding_box(small).y
}

test "each door counts only its own gifts" {
  tab = open_floor(3)
  nearly_solve_third_floor(tab)
  tab.click("Skip to the end")
  expect tab.texts(css("#board .door.lit .address")) == ["A"]
  place(tab, "Unwrapper", 11, 4)
  tab.click("Skip to the end")
  expect tab.texts(css("#board .tally")) == ["3", "2"]
}

fn with_crossing(crossing: Str, layout: Str) -> BrowserTab {
  ground = ". . . r r r / .1 . {crossing} r r rA / . . . r r r"
  open_design(drawn("Next Door", ground, [:red], "1A 1A", layout), is_playing: true)
}

// The ticks of the run at which a barrier is up.
fn lifts(tab: BrowserTab) -> List<Int> {
  last = (tab.attribute("Time", "max") else "").to_int() else panic("the run has no length")
  var ticks = List<Int>()
  for tick in 0..=last {
    tab.type("Time", "{tick}")
    if tab.count(css("#board .customs.open .barrier")) > 0 { ticks.push(tick) }
  }

  ticks
}

test "a crossing in the yard that faces Rubria has its sign, and a barrier that lifts only for red" {
  (layout, fate, total, ticks) = each(
    (". / 1 > = > >", "Refused by Rubria", "$53", List<Int>()),
    (". / 1 +r> = -> >", "Delivered", "$14", [1, 2, 3, 4]),
  )

  tab = with_crossing(".>", layout)
  expect tab.texts(css("#board .country")) == ["Rubria"]
  expect tab.count(css("#board .barrier.paper-red")) == 1 and lifts(tab) == ticks
  expect tab.texts(css(".manifest .fate")) == [fate, fate]
    and tab.texts(css(".total dd")) == [total]
}

test "turned to face the yard, that crossing is a free port" {
  tab = with_crossing(".^", ".")
  expect tab.texts(css("#board .country")) == ["Free port"]
  expect tab.count(css("#board .barrier")) == 0
}

test "a crossing is signed for the country that it faces, or else for its own ground" {
  set_time_limit(3m)
  tab = open_design(drawn("T", ". . . / . / .", [], "", "."))
  for (ground, sign, barrier) in [
    (". . . / r .< g / . . .", "Rubria", "red"),
    (". b . / r .^ g / . y .", "Azuria", "blue"),
    (". b . / r rv g / . y .", "Aurelia", "gold"),
    (". . . / . r> gA / . . .", "Verdania", "green"),
    (". . . / . r> r / . . .", "Rubria", "red"),
    (". . . / g b> . / . . .", "Azuria", "blue"),
    (". . . / g b> ~ / . . .", "Azuria", "blue"),
    (". . y> / . . . / . . .", "Aurelia", "gold"),
    (". r . / r .> . / . r .", "Free port", ""),
    (". r . / r .> ~ / . r .", "Free port", ""),
  ] {
    tab.store(:unsent, design_key("1"), design_text(drawn("T", ground, [], "", ".")))
    expect tab.texts(css("#board .country")) == [sign]
    expect tab.count(css("#board .barrier")) == tab.count(css("#board .barrier.paper-{barrier}"))
    expect tab.count(css("#board .barrier")) == if barrier == "" { 0 } else { 1 }
  }
}

test "in a mixed batch, the barrier is down until a refused parcel has gone" {
  ground = ". . . r r r / .1 . .> r r rA / . . . r r r"
  design = drawn("T", ground, [], "1A/r 1A 1A/r 1A/g", ". / 1 > = -> >")
  expect lifts(open_design(design, is_playing: true)) == [1, 2, 6]
}
