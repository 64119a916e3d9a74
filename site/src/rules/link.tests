import ../levels/levels
import ./design { Height, Sketch, Width }
import ./editing { Edit, edited }
import ./floor { Fixture }
import ./grid { Cell }
import ./paper { Paper }
import ./piece { Piece }
import ./samples { by_hand, for_15, for_19, largest, next_door }

test "a link is written as the README says, and opens with its layout's bill for par" {
  expect write(next_door(for_15)) == by_hand()
  level = open(by_hand())
  expect level.title == "Next Door" and level.par == 15 and level.model == next_door(for_15).layout
}

test "the README's codes for crossings, switches and layers are the ones that are written" {
  design = samples.drawn(
    "é",
    ". .4 y< / ~ bE g / . . .",
    [:green, :gold],
    "4E/yg",
    ". / . . ?b<^ / +yv ?_^>",
  )
  tiles: List<u8> = [16, 20, 93, 0, 73, 48, 16, 16, 16]
  pieces: List<u8> = [0, 0, 0, 0, 0, 92, 26, 33, 0]
  expect packing.pack(design)
    == concat([[1, 3, 3, 10, 1], tiles, [1, 0, 4, 4, 2, 0, 0, 0], pieces, [2, 0xc3, 0xa9]])
}

test "a link that's cut short anywhere is refused" {
  code = each(by_hand(), write(largest("雪".repeat(40))))
  for size in 0..code.size { expect open(code[..size]) fails Refusal.flawed(:unreadable) }
}

test "a link that breaks a rule, or doesn't deliver, is refused" {
  expect open(by_hand(middle: [0, 5, 13, 5, 5, 0])) fails Refusal.unsolved
  expect open(by_hand(top: [0, 0, 0, 0, 13, 0])) fails Refusal.flawed(:breaks_a_rule)
  expect open(by_hand(top: [17, 0, 0, 0, 0, 0])) fails Refusal.flawed(:breaks_a_rule)
  expect open(by_hand(parcels: 0)) fails Refusal.no_parcels
  expect open(by_hand(parcels: 13)) fails Refusal.flawed(:breaks_a_rule)
  expect open(by_hand(parcels: 12)).par == 35
  expect open(by_hand() + "AAAA") fails Refusal.flawed(:unreadable)
}

test "a link with any one byte changed is refused, or opens as just what it says" {
  set_time_limit(5m)
  whole = packing.pack(next_door(for_15))
  at = each(0..66)
  for byte in 0..=255 {
    var bytes = copy whole
    bytes[at] = u8(byte)
    level = open(codec.base64_url(bytes)) catch _ { continue }
    design = Design.copied(level.title, level.floor(), level.parcels)
    expect packing.pack(edited(design, :build(level.model.pieces))) == bytes
  }
}

test "the largest design has a link within the limit, which opens with its par" {
  design = largest(each("雪", "🎁").repeat(40))
  expect write(design).size <= 776
  level = open(write(design))
  expect level.par == 1181 and level.title == design.title and level.puzzle() == puzzle_of(design)
}

test "each of the ten floors can be sent, and shares no id with its copy" {
  level = levels.all[each(0..10)]
  design = Design.copied(level.title, level.floor(), level.parcels)
  sent = open(write(edited(design, :build(level.model.pieces))))
  expect (sent.model, sent.parcels, sent.par) == (level.model, level.parcels, level.par)
  expect sent.id.starts_with(id_prefix) and not level.id.starts_with(id_prefix)
}

data Square { x: u8, y: u8, country: Paper?, fixture: Fixture?, piece: Piece }

test "any design comes back from its bytes" (
  width: Width,
  height: Height,
  stock: List<Paper>,
  squares: List<Square>,
) {
  var sketch = Sketch { ..next_door(".", parcels: "1A/gyb 1A").sketch(), width, height, stock }
  for square in squares {
    cell = Cell { x: square.x % width, y: square.y % height }
    sketch.tiles[cell] = floor.Tile { country: square.country, fixture: square.fixture }
    sketch.pieces[cell] = square.piece
  }

  expect packing.unpack(packing.pack(Design.of(sketch))) == Design.of(sketch)
}

test "a title, a layout and the order of edits don't make a new puzzle, and anything else does" {
  (design, corner) = (next_door(for_15), Cell { x: 0, y: 0 })
  id = puzzle_of(design).id
  expect puzzle_of(next_door(for_19, title: "Other")).id == id
  expect puzzle_of(edited(edited(design, :dig([corner])), :paint([corner], none))).id == id
  changes: List<Edit> = [
    :resize(7, 3),
    :dig([corner]),
    :fix(corner, :crossing(:up)),
    :stock([:red, :blue]),
    :batch(next_door(".", parcels: "1A 1A/r").parcels),
  ]

  for change in changes { expect puzzle_of(edited(design, change)).id != id }
  expect puzzle_of(next_door(".", parcels: "1A 1A/r")).id
    != puzzle_of(next_door(".", parcels: "1A/r 1A")).id
}
