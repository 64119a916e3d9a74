// What a player does with the pointer and the keys, and sees on the floor, for the page tests.
import test_tabs { BrowserTab, css, open_tab }
import ../rules/design { Design }
import ./stored { design_key, design_text, layout_key, saved_text }

// The first floor's $22 layout, and the same with a spare belt at 1, 0.
pub const cheapest = ". . / 1 > +r> v / . . . > = > -> > v / . . . . . . . . >"
pub const spare_belt = ". > / 1 > +r> v / . . . > = > -> > v / . . . . . . . . >"

pub fn open_floor(number: Int) -> BrowserTab { open_tab("/?floor={number}") }

// Opens a floor with a layout that was saved earlier.
pub fn open_built_floor(number: Int, rows: Str) -> BrowserTab {
  tab = open_floor(number)
  tab.store(:unsent, layout_key(number), saved_text(number, rows))
  tab.reload()
  tab
}

// Opens a design that was saved earlier, with the id 1.
pub fn open_design(design: Design, is_playing: Bool = false) -> BrowserTab {
  tab = open_tab(if is_playing { "/?design=1&play" } else { "/?design=1" })
  tab.store(:unsent, design_key("1"), design_text(design))
  tab
}

pub fn point(tab: BrowserTab, x: Int, y: Int) {
  tab.point_at(css("#board"), F64(60 * x), F64(60 * y))
}

// Presses on the first square and moves through the rest, without letting go.
pub fn start_drag(tab: BrowserTab, corners: [(Int, Int)]) {
  for i, (x, y) in corners {
    point(tab, x, y)
    if i == 0 { tab.pointer_down() }
  }
}

pub fn drag(tab: BrowserTab, corners: [(Int, Int)]) {
  start_drag(tab, corners)
  tab.pointer_up()
}

pub fn place(tab: BrowserTab, tool: Str, x: Int, y: Int) {
  tab.click(tool)
  drag(tab, [(x, y)])
}

pub fn press_all(tab: BrowserTab, keys: Str) {
  for key in keys.words() { tab.press(key) }
}

// The numbers of belts, wrappers, unwrappers and switches that are drawn on the board.
pub fn pieces(tab: BrowserTab) -> List<Int> {
  [".belt", ".machine .wrapper", ".machine .unwrapper", ".machine .switch"].map(
    kind => tab.count(css("#board {kind}"))
  )
}

pub fn lay_first_belt(tab: BrowserTab) { drag(tab, [(0, 1), (3, 1), (3, 2), (9, 2), (9, 3)]) }

// Builds the postmaster's answer to the first floor, which costs $16 before any paper.
pub fn solve_first_floor(tab: BrowserTab) {
  lay_first_belt(tab)
  place(tab, "Wrapper with red", 2, 1)
  place(tab, "Unwrapper", 6, 2)
}

// On the third floor, this merges both chutes, marks chute 1's parcels in green, and sorts them. It
// leaves out the unwrapper before door B.
pub fn nearly_solve_third_floor(tab: BrowserTab) {
  drag(tab, [(0, 1), (1, 1), (1, 3), (11, 3), (11, 1)])
  drag(tab, [(0, 5), (1, 5), (1, 3)])
  place(tab, "Wrapper with green", 1, 1)
  place(tab, "Wrapper with red", 3, 3)
  place(tab, "Unwrapper", 7, 3)
  place(tab, "Switch for green", 11, 3)
  drag(tab, [(11, 3), (11, 5)])
}

pub fn open_on_phone(number: Int) -> BrowserTab {
  tab = open_floor(number)
  tab.resize(360, 740)
  tab
}

// The left, top, width and height of the part of the drawing that's in the frame.
pub fn view_box(tab: BrowserTab) -> List<F64> {
  text = tab.attribute(css("#board"), "viewBox") else panic("the floor has no viewBox")
  text.words().list().map(word => word.to_float() else panic("that isn't a number"))
}

// In pixels.
pub fn square_size(tab: BrowserTab) -> F64 {
  60.0 * tab.bounding_box(css("#board")).width / view_box(tab)[2]
}

// Whether the whole of this square is in the frame.
pub fn shows(tab: BrowserTab, x: Int, y: Int) -> Bool {
  box = view_box(tab)
  (left, top) = (F64(60 * x - 30) - box[0], F64(60 * y - 30) - box[1])
  0.0 <= left <= box[2] - 60.0 and 0.0 <= top <= box[3] - 60.0
}
