// A layout as it's kept in the browser.
import json { Json }
import ../rules/floor { Floor }
import ../rules/grid { Cell }
import ../rules/layout { Layout }
import ../rules/piece { Piece }

pub data Placed { cell: Cell, piece: Piece }
pub data SavedLayout { pieces: List<Placed> = [] }

pub SavedLayout is Json

pub fn SavedLayout.of(layout: Layout) -> SavedLayout {
  SavedLayout { pieces: layout.pieces.map((cell, piece) => Placed { cell, piece }) }
}

// The text may have been edited by hand, so a piece that can't stand where it says is left out.
pub fn SavedLayout.restore(self, floor: Floor) -> Layout {
  var layout = Layout(floor)
  for placed in @pieces { layout.place(placed.cell, placed.piece) }
  layout
}
