// What's in the browser's storage, for the page tests to set up and read back.
import json
import test_tabs { BrowserTab }
import ../levels/levels
import ../rules/design { Design }
import ../rules/layout { Layout }
import ../rules/samples { layout_on }
import ../saves/saved_design { SavedDesign }
import ../saves/saved_layout { SavedLayout }

// These are spelled out apart from saves/keys.stet, so that a key can't change unnoticed.
pub const bests_key = "wrapped.bests"

pub fn layout_key(number: Int) -> Text { "wrapped.floor.{levels.all[number - 1].id}" }

pub fn kept_key(puzzle_id: Str) -> Text { "wrapped.best-layout.{puzzle_id}" }

pub fn design_key(id: Str) -> Text { "wrapped.design.{id}" }

pub fn friend_key(puzzle_id: Str) -> Text { "wrapped.friend.{puzzle_id}" }

// A drawing of a layout on one of the ten floors, as it's saved.
pub fn saved_text(number: Int, drawing: Str) -> Text {
  json.encode(SavedLayout.of(layout_on(levels.all[number - 1].floor(), drawing)))
}

// The layout in a floor's hint, as it's saved.
pub fn hint_text(number: Int) -> Text { json.encode(SavedLayout.of(levels.all[number - 1].model)) }

pub fn design_text(design: Design) -> Text { json.encode(SavedDesign.of(design)) }

// It's empty if nothing is saved for that floor. The test fails if the save is damaged.
pub fn saved_layout(tab: BrowserTab, number: Int) -> Layout {
  floor = levels.all[number - 1].floor()
  text = tab.stored(:unsent, layout_key(number)) else return Layout(floor)
  saved = json.decode<SavedLayout>(text)
  expect saved.is_whole(floor)
  saved.restore(floor)
}

// The squares that have a piece, by column and then by row.
pub fn saved_cells(tab: BrowserTab, number: Int) -> List<(Int, Int)> {
  saved_layout(tab, number).pieces.map((cell, _) => (cell.x, cell.y)).sorted()
}

// The numbers of belts, wrappers, unwrappers and switches, as `player.pieces` gives them.
pub fn saved_pieces(tab: BrowserTab, number: Int) -> List<Int> {
  pieces = saved_layout(tab, number).pieces.values()
  [
    pieces.count(it => it is :belt(_)),
    pieces.count(it => it is :wrapper(_, _)),
    pieces.count(it => it is :unwrapper(_)),
    pieces.count(it => it is :switch(_)),
  ]
}

// What's saved for the design that the tab has open.
pub fn on_file(tab: BrowserTab) -> Design {
  (id, _) = (tab.address().cut('=').1 else panic("no design is open")).cut('&')
  text = tab.stored(:unsent, design_key(id)) else panic("the design isn't saved")
  json.decode<SavedDesign>(text).restore()
}
