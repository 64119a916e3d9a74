// Moving a piece to another square, without rebuilding it.
import ./building { facing }
import ./grid { Cell }
import ./layout { Layout, Refusal }
import ./piece { Piece }

// Why the piece at `from` can't go to `to`, or the one that's there can't take its place.
pub fn refusal(layout: Layout, from: Cell, to: Cell) -> Refusal? {
  carried = try layout.pieces.get(from)
  layout.refusal(to, carried) else layout.refusal(from, try layout.pieces.get(to))
}

// The piece at `from` goes to `to`, and any piece that's there takes its place. A move that's
// refused changes nothing.
pub fn moved(layout: Layout, from: Cell, to: Cell) -> Layout {
  carried = layout.pieces.get(from) else return layout
  if refusal(layout, from, to) is not none { return layout }
  var next = layout
  if layout.pieces.get(to) is some(displaced) {
    next.place(from, in_place_of(displaced, carried))
    next.place(to, in_place_of(carried, displaced))
  } else {
    next.remove(from)
    next.place(to, carried)
  }

  next
}

// A square keeps its direction, so that a trade doesn't break a line. A switch has no one direction
// to give or to take.
fn in_place_of(piece: Piece, replaced: Piece) -> Piece {
  if replaced is :switch(_) { piece } else { facing(piece, replaced.onward()) }
}
