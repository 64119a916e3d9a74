// A layout as it's kept in the browser.
import json { Json }
import ../rules/floor { Floor }
import ../rules/grid { Cell }
import ../rules/layout { Layout, may_stand }
import ../rules/piece { Piece }
import ./lenient

pub data Placed { cell: Cell, piece: Piece }

pub data SavedLayout {
  pieces: List<Placed> = [],
  is_damaged: Bool = false,  // Whether some of the text that it was read from had to be left out.
}

pub Placed is Json
pub SavedLayout is Json { skip is_damaged }

// Keeps every piece that can be read. The result is never none, or a slot would put its default in
// place of a save that's there.
pub fn SavedLayout.salvage(text: Str) -> SavedLayout? {
  claim result is not none

  save = lenient.parse(text)
  entries = save.at("pieces").as_list() else return SavedLayout { is_damaged: true }
  if json.try_decode<SavedLayout>(text) is some(whole) { return whole }
  pieces = lenient.items<Placed>(save, "pieces")
  SavedLayout { pieces, is_damaged: pieces.size < entries.count() }
}

pub fn SavedLayout.of(layout: Layout) -> SavedLayout {
  claim every placed in result.pieces { layout.pieces.get(placed.cell) == placed.piece }
  claim every cell, piece in layout.pieces { result.pieces.has(Placed { cell, piece }) }

  SavedLayout { pieces: layout.pieces.map((cell, piece) => Placed { cell, piece }) }
}

// The text may have been edited by hand, so a piece that can't stand where it says is left out.
pub fn SavedLayout.restore(self, floor: Floor) -> Layout {
  claim identical(result.floor, floor)
  claim every cell, piece in result.pieces { @pieces.has(Placed { cell, piece }) }
  claim every placed in @pieces {
    if may_stand(floor, placed.cell, placed.piece) { result.pieces.has(placed.cell) }
  }

  var layout = Layout(floor)
  for placed in @pieces { layout.place(placed.cell, placed.piece) }
  layout
}

// Whether all that was saved comes back on this floor.
pub fn SavedLayout.is_whole(self, floor: Floor) -> Bool { @is_all_in(@restore(floor)) }

// The same, for a caller that has already restored it.
pub fn SavedLayout.is_all_in(self, restored: Layout) -> Bool {
  not @is_damaged and restored.pieces.size == @pieces.size
}

// Saving loses nothing, so a layout's bill and its trips are the same after a reload.
pub proof fn a_saved_layout_comes_back_whole(layout: Layout) {
  claim SavedLayout.of(layout).restore(layout.floor).pieces == layout.pieces
}
