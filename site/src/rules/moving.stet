// Moving a piece to another square, without rebuilding it.
import ./building { facing }
import ./grid { Cell }
import ./layout { Layout, Refusal, may_stand }
import ./piece { Piece }
import ./tariff

// Why the piece at `from` can't go to `to`, or the one that's there can't take its place.
pub fn refusal(layout: Layout, from: Cell, to: Cell) -> Refusal? {
  claim (result is none) == both_may_stand(layout, from, to)

  carried = try layout.pieces.get(from)
  layout.refusal(to, carried) else layout.refusal(from, try layout.pieces.get(to))
}

// The piece at `from` goes to `to`, and any piece that's there takes its place. A move that's
// refused changes nothing.
pub fn moved(layout: Layout, from: Cell, to: Cell) -> Layout {
  // No piece is lost or made, or given other paper, so the machines cost what they did.
  claim every kind: Piece { count_alike(result, kind) == count_alike(layout, kind) }
  claim tariff.for_machines(result) == tariff.for_machines(layout)

  // No square changes but these two.
  claim identical(result.floor, layout.floor)
  claim every cell: Cell {
    cell == from or cell == to or result.pieces.get(cell) == layout.pieces.get(cell)
  }

  claim if layout.pieces.get(from) is some(piece) and both_may_stand(layout, from, to) {
    if layout.pieces.get(to) is some(other) {
      has_traded(piece, other, result.pieces.get(to))
        and has_traded(other, piece, result.pieces.get(from))
    } else {
      result.pieces.get(to) == piece and result.pieces.get(from) is none
    }
  } else {
    identical(result, layout)
  }

  carried = layout.pieces.get(from) else return layout
  if refusal(layout, from, to) is not none { return layout }
  var next = layout
  if layout.pieces.get(to) is some(displaced) {
    next.place(from, in_place_of(displaced, carried))
    next.place(to, in_place_of(carried, displaced))
  } else {
    next.remove(from)
    next.place(to, carried)
  }

  next
}

// A square keeps its direction, so that a trade doesn't break a line. A switch has no one direction
// to give or to take.
fn in_place_of(piece: Piece, replaced: Piece) -> Piece {
  if replaced is :switch(_) { piece } else { facing(piece, replaced.onward()) }
}

// Whatever is on each of the two squares may stand on the other, or there's nothing to move.
spec fn both_may_stand(layout: Layout, from: Cell, to: Cell) -> Bool {
  piece = layout.pieces.get(from) else return true
  if layout.pieces.get(to) is some(other) and not may_stand(layout.floor, from, other) {
    return false
  }

  may_stand(layout.floor, to, piece)
}

// Whether `found` is what a square that held `replaced` should hold, once `piece` has come there.
spec fn has_traded(piece: Piece, replaced: Piece, found: Piece?) -> Bool {
  if piece is :switch(_) or replaced is :switch(_) { return found == piece }
  found is some(landed) and are_alike(landed, piece) and landed.onward() == replaced.onward()
}

spec fn count_alike(layout: Layout, kind: Piece) -> Int {
  layout.pieces.values().count(piece => are_alike(piece, kind))
}

// They differ at most in which way they face.
spec fn are_alike(one: Piece, other: Piece) -> Bool {
  match (one, other) {
    (:belt(_), :belt(_)) | (:unwrapper(_), :unwrapper(_)) => true
    (:wrapper(paper, _), :wrapper(other_paper, _)) => paper == other_paper
    (:switch(switch), :switch(other_switch)) => switch.looks_for == other_switch.looks_for
    else => false
  }
}
