// A floor with the player's pieces on it.
import ./floor { Floor, chute_heading }
import ./grid { Cell, Heading }
import ./paper { Paper }
import ./piece { Piece }

pub type Refusal = no_ground | bolted_down | wrapper_abroad | out_of_stock

pub type Layout { pub readonly floor: Floor, pub readonly pieces: Map<Cell, Piece> }
  claim every cell, piece in @pieces { may_stand(@floor, cell, piece) }
  // Nothing that the player builds can move a border or a door.
  claim every method { identical(@floor, old @floor) }

// Paper is kept in the yard. That's why a parcel has to set out with all of its directions on.
pub spec fn may_stand(floor: Floor, cell: Cell, piece: Piece) -> Bool {
  tile = floor.tiles.get(cell) else return false
  if piece is :wrapper(paper, _) {
    return tile.fixture is none and tile.country is none and floor.stock.has(paper)
  }

  tile.fixture is none
}

pub fn Layout.new(floor: Floor) -> Layout {
  claim identical(result.floor, floor) and result.pieces.is_empty()

  Layout { floor, pieces: Map() }
}

// Why the piece can't go there, or none if it can.
pub fn Layout.refusal(self, cell: Cell, piece: Piece) -> Refusal? {
  claim (result is none) == may_stand(@floor, cell, piece)

  tile = @floor.tiles.get(cell) else return Refusal.no_ground
  if tile.fixture is not none { return Refusal.bolted_down }
  :wrapper(paper, _) = piece else return none
  if tile.country is not none { return Refusal.wrapper_abroad }
  if not @floor.stock.has(paper) { return Refusal.out_of_stock }
  none
}

// Puts a piece in place of whatever was there. It does nothing if the piece can't go there.
pub fn Layout.place(edit self, cell: Cell, piece: Piece) {
  claim if may_stand(@floor, cell, piece) {
    @pieces.get(cell) == piece
  } else {
    identical(self, old self)
  }

  claim every other: Cell {
    other == cell or @pieces.get(other) == (old @pieces).get(other)
  }

  if @refusal(cell, piece) is none { @pieces[cell] = piece }
}

pub fn Layout.remove(edit self, cell: Cell) { _ = @pieces.swap_remove(cell) }

// The way that a parcel leaves this square, if anything there moves it.
pub fn Layout.exit(self, cell: Cell, outermost: Paper?) -> Heading? {
  if @pieces.get(cell) is some(piece) { return piece.exit(outermost) }
  match try @floor.fixture_at(cell) {
    :chute(_) => chute_heading
    :crossing(heading) => heading
    :door(_) => none
  }
}

// Every way that some parcel could leave this square.
pub fn Layout.exits(self, cell: Cell) -> List<Heading> {
  if @pieces.get(cell) is some(piece) { return piece.exits() }
  if @exit(cell, none) is some(heading) { [heading] } else { [] }
}

// Every way that some parcel could be heading as it comes onto this square.
pub fn Layout.arrivals(self, cell: Cell) -> List<Heading> {
  Heading.all.filter(heading => @exits(cell.toward(heading.opposite())).has(heading))
}
