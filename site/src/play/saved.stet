// A layout as it's kept in the browser.
import json { Json }
import ../rules/floor { Floor }
import ../rules/grid { Cell }
import ../rules/layout { Layout, may_stand }
import ../rules/piece { Piece }

pub data Placed { cell: Cell, piece: Piece }
pub data SavedLayout { pieces: List<Placed> = [] }

pub SavedLayout is Json

pub fn SavedLayout.of(layout: Layout) -> SavedLayout {
  claim every placed in result.pieces { layout.pieces.get(placed.cell) == placed.piece }
  claim every cell, piece in layout.pieces { result.pieces.has(Placed { cell, piece }) }

  SavedLayout { pieces: layout.pieces.map((cell, piece) => Placed { cell, piece }) }
}

// The text may have been edited by hand, so a piece that can't stand where it says is left out.
pub fn SavedLayout.restore(self, floor: Floor) -> Layout {
  claim identical(result.floor, floor)
  claim every cell, piece in result.pieces { @pieces.has(Placed { cell, piece }) }
  claim every placed in @pieces {
    if may_stand(floor, placed.cell, placed.piece) { result.pieces.has(placed.cell) }
  }

  var layout = Layout(floor)
  for placed in @pieces { layout.place(placed.cell, placed.piece) }
  layout
}

// Saving loses nothing, so a layout's bill and its trips are the same after a reload.
pub proof fn a_saved_layout_comes_back_whole(layout: Layout) {
  claim SavedLayout.of(layout).restore(layout.floor).pieces == layout.pieces
}
