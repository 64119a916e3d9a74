// A design as it's kept in the browser.
import json { Json }
import ../rules/design { Design, Height, Sketch, Title, Width, least_side, most_parcels, untitled }
import ../rules/floor { Tile }
import ../rules/grid { Cell }
import ../rules/paper { Paper }
import ../rules/trip { Parcel }
import ./lenient
import ./saved_layout { Placed, SavedLayout }

data Square is Json { cell: Cell, tile: Tile }

pub type SavedDesign {
  title: Title,
  width: Width,
  height: Height,
  squares: List<Square>,
  stock: List<Paper>,
  parcels: List<Parcel>,
  pieces: List<Placed>,
  is_damaged: Bool = false,  // Whether some of the text that it was read from had to be left out.
}

pub SavedDesign is Json { skip is_damaged }

pub fn SavedDesign.of(design: Design) -> SavedDesign {
  Sketch { title, width, height, tiles, stock, parcels, .. } = design.sketch()
  squares = tiles.map((cell, tile) => Square { cell, tile })
  pieces = SavedLayout.of(design.layout).pieces
  SavedDesign { title, width, height, squares, stock, parcels, pieces }
}

// Keeps every entry that can be read. The result is never none, or a design that's there would seem
// to have been deleted.
pub fn SavedDesign.salvage(text: Str) -> SavedDesign? {
  claim result is not none

  if json.try_decode<SavedDesign>(text) is some(whole) { return whole }
  save = lenient.parse(text)
  squares = lenient.items<Square>(save, "squares")
  columns = squares.filter_map(square => Width.of(try square.cell.x.checked_add(1)))
  rows = squares.filter_map(square => Height.of(try square.cell.y.checked_add(1)))
  SavedDesign {
    title: Title.of(lenient.field<Text>(save, "title") else "") else untitled,
    width: Width.of(lenient.field<Int>(save, "width") else 0) else columns.max() else least_side,
    height: Height.of(lenient.field<Int>(save, "height") else 0) else rows.max() else least_side,
    squares,
    stock: lenient.items<Paper>(save, "stock"),
    parcels: lenient.items<Parcel>(save, "parcels"),
    pieces: lenient.items<Placed>(save, "pieces"),
    is_damaged: true,
  }
}

pub fn SavedDesign.restore(self) -> Design {
  Design.of(Sketch {
    title: @title,
    width: @width,
    height: @height,
    tiles: Map.of(@squares, square => (square.cell, square.tile)),
    stock: @stock,
    parcels: @parcels[..min(@parcels.size, most_parcels)],
    pieces: Map.of(@pieces, placed => (placed.cell, placed.piece)),
  })
}

// Whether all that was saved comes back.
pub fn SavedDesign.is_whole(self) -> Bool { @is_all_in(@restore()) }

// The same, for a caller that has already restored it.
pub fn SavedDesign.is_all_in(self, restored: Design) -> Bool { SavedDesign.of(restored) == self }
