// A design as the bytes of a link. README.md gives the format.
import ./design { Design, Height, Parcels, Sketch, Title, Width, is_same_puzzle }
import ./floor { Address, Fixture, Floor, Tile }
import ./grid { Cell, Heading }
import ./paper { Paper }
import ./piece { Piece, Switch }
import ./trip { Parcel }
import ./wrapping { Wrapping }

const version: u8 = 1
const header_size = 5
const parcel_size = 8

pub type Flaw = unreadable | breaks_a_rule

pub fn pack(design: Design) -> List<u8> {
  pack_puzzle(design) + pack_pieces(design) + [u8(design.title.size)] + design.title.bytes
}

// This part has no title and no layout, so it's the same for every design of one puzzle.
pub fn pack_puzzle(design: Design) -> List<u8> {
  pack_header(design) + pack_tiles(design) + pack_parcels(design)
}

fn pack_header(design: Design) -> List<u8> {
  floor = design.floor()
  stock = Paper.all.sum(paper => if floor.stock.has(paper) { stock_bit(paper) } else { 0 })
  [version, u8(floor.width), u8(floor.height), u8(stock), u8(design.parcels.size)]
}

fn pack_tiles(design: Design) -> List<u8> {
  floor = design.floor()
  List.filled_by(area(floor), i => u8(tile_code(floor.tiles.get(square(i, floor.width)))))
}

fn pack_parcels(design: Design) -> List<u8> {
  List.filled_by(parcel_size * design.parcels.size, i => {
    u8(parcel_code(design.parcels[i / parcel_size], i % parcel_size))
  })
}

fn pack_pieces(design: Design) -> List<u8> {
  floor = design.floor()
  List.filled_by(area(floor), i => u8(piece_code(design.layout.pieces.get(square(i, floor.width)))))
}

fn area(floor: Floor) -> Int { floor.width * floor.height }

fn square(index: Int, width: Width) -> Cell { Cell { x: index % width, y: index / width } }

table stock_bit(paper: Paper) -> Int {
  :red   => 1
  :green => 2
  :blue  => 4
  :gold  => 8
}

fn paper_code(paper: Paper?) -> Int {
  if paper is some(it) { 1 + Int(it) } else { 0 }
}

fn tile_code(ground: Tile?) -> Int {
  tile = ground else return 0
  16 * (1 + paper_code(tile.country)) + match tile.fixture {
    none => 0
    some(:chute(number)) => number
    some(:door(address)) => 5 + Int(address)
    some(:crossing(heading)) => 10 + Int(heading)
  }
}

fn parcel_code(parcel: Parcel, position: Int) -> Int {
  match position {
    0 => parcel.origin.x
    1 => parcel.origin.y
    2 => Int(parcel.address)
    else => paper_code(parcel.wrapping.layers.get(position - 3))
  }
}

fn piece_code(piece: Piece?) -> Int {
  match piece {
    none => 0
    some(:belt(heading)) => 4 + Int(heading)
    some(:unwrapper(heading)) => 8 + Int(heading)
    some(:wrapper(paper, heading)) => 8 + 4 * paper_code(paper) + Int(heading)
    some(:switch(it)) => 32 + 16 * paper_code(it.looks_for) + 4 * Int(it.turn) + Int(it.onward)
  }
}

// Reading passes over a byte that means nothing, and a design leaves out what can't stand. Packing
// it again shows whether either happened, so the bytes are taken whole or not at all.
pub fn unpack(bytes: [u8]) -> Design {
  claim if succeeds { pack(result) == bytes }

  design = Design.of(read_sketch(bytes))
  if pack(design) != bytes { fail Flaw.breaks_a_rule }
  design
}

fn read_sketch(bytes: [u8]) -> Sketch {
  var rest: List<u8> = copy bytes
  header = next(edit rest, header_size)
  if header[0] != version { fail Flaw.unreadable }
  width = Width.of(header[1]) else fail Flaw.breaks_a_rule
  height = Height.of(header[2]) else fail Flaw.breaks_a_rule
  tiles = next(edit rest, width * height)
  batch = next(edit rest, parcel_size * Int(header[4]))
  pieces = next(edit rest, width * height)
  title_size = next(edit rest, 1)[0]
  if rest.size != title_size { fail Flaw.unreadable }
  title = rest.utf8() else fail Flaw.unreadable

  var sketch = Sketch {
    title: Title.of(title) else fail Flaw.breaks_a_rule,
    width,
    height,
    stock: Paper.all.filter(paper => (Int(header[3]) & stock_bit(paper)) != 0),
    parcels: Parcels.of(batch.chunks(parcel_size).filter_map(read_parcel))
      else fail Flaw.breaks_a_rule,
  }

  for i in 0..width * height {
    if read_tile(tiles[i]) is some(tile) { sketch.tiles[square(i, width)] = tile }
    if read_piece(pieces[i]) is some(piece) { sketch.pieces[square(i, width)] = piece }
  }

  sketch
}

fn next(edit rest: List<u8>, count: Int) -> List<u8> {
  if rest.size < count { fail Flaw.unreadable }
  taken: List<u8> = rest[..count]
  rest.remove_range(0, count)
  taken
}

fn read_paper(code: Int) -> Paper? { Paper.all.get(code - 1) }

fn read_tile(code: Int) -> Tile? {
  if code == 0 { return none }
  mark = code % 16
  fixture: Fixture? = match mark {
    1..=4 => :chute(mark)
    5..=9 => :door(Address.all[mark - 5])
    10..=13 => :crossing(Heading.all[mark - 10])
    else => none
  }

  Tile { country: read_paper(code / 16 - 1), fixture }
}

fn read_parcel(codes: [u8]) -> Parcel? {
  Parcel {
    origin: Cell { x: codes[0], y: codes[1] },
    address: try Address.all.get(codes[2]),
    wrapping: try Wrapping.of(codes[3..].filter_map(code => read_paper(code))),
  }
}

fn read_piece(code: Int) -> Piece? {
  (turn, onward) = (Heading.all[code / 4 % 4], Heading.all[code % 4])
  match code {
    4..=7 => :belt(onward)
    8..=11 => :unwrapper(onward)
    12..=27 => :wrapper(try read_paper(code / 4 - 2), onward)
    32..=111 if turn != onward =>
      :switch(Switch { looks_for: read_paper(code / 16 - 2), turn, onward })
    else => none
  }
}

// A best is filed under these bytes, so it can't show on another puzzle.
pub proof fn only_one_puzzle_packs_so(one: Design, other: Design) {
  require pack_puzzle(one) == pack_puzzle(other)
  claim is_same_puzzle(one, other)

  headers_agree(one, other)
  prove every cell: Cell {
    one.layout.floor.tiles.get(cell) == other.layout.floor.tiles.get(cell)
  } by {
    tiles_agree(one, other, cell)
  }

  prove every i in 0..one.parcels.size { one.parcels[i] == other.parcels[i] } by {
    parcels_agree(one, other, i)
  }
}

pub proof fn the_bytes_fix_the_puzzle(one: Design, other: Design) {
  require pack(one) == pack(other)
  claim is_same_puzzle(one, other)
    and pack_puzzle(one) == pack_puzzle(other)
    and one.title == other.title

  prove pack_header(one) == pack(one)[..header_size]
    and pack_header(other) == pack(other)[..header_size]

  only_one_puzzle_packs_so(one, other)
}

proof fn headers_agree(one: Design, other: Design) {
  require pack_header(one) == pack_header(other)
  claim one.layout.floor.width == other.layout.floor.width
  claim one.layout.floor.height == other.layout.floor.height
  claim one.layout.floor.stock == other.layout.floor.stock
    and one.parcels.size == other.parcels.size
}

proof fn tiles_agree(one: Design, other: Design, cell: Cell) {
  require one.layout.floor.width == other.layout.floor.width
    and one.layout.floor.height == other.layout.floor.height
  require pack_tiles(one) == pack_tiles(other)
  claim one.layout.floor.tiles.get(cell) == other.layout.floor.tiles.get(cell)

  if one.layout.floor.contains(cell) {
    index = cell.y * one.layout.floor.width + cell.x
    prove pack_tiles(one)[index] == pack_tiles(other)[index]
  }
}

proof fn parcels_agree(one: Design, other: Design, i: Int) {
  require 0 <= i < one.parcels.size and one.parcels.size == other.parcels.size
  require pack_parcels(one) == pack_parcels(other)
  claim one.parcels[i] == other.parcels[i]

  prove every at in 0..8 {
    pack_parcels(one)[8 * i + at] == parcel_code(one.parcels[i], at)
  }
}
