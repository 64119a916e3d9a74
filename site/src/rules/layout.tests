import ./notation { read_floor, read_layout }
import ./piece { Switch }
import ./samples { at }

const drawing = """
  .1 .  .  ~  r
  .  .  .  r> rA
  """

test "a drawing is read square by square" {
  floor = read_floor(drawing)
  expect (floor.width, floor.height, floor.tiles.size) == (5, 2, 9)
  expect floor.find(:chute(1)) == at(0, 0) and floor.find(:door(:a)) == at(4, 1)
  expect floor.country_at(at(3, 1)) == Paper.red and floor.country_at(at(2, 1)) is none

  layout = read_layout(floor, "1 +g> ?_v< ~ -v")
  expect layout.pieces.values() == [
    Piece.wrapper(:green, :right),
    Piece.switch(Switch { looks_for: none, turn: :down, onward: :left }),
    Piece.unwrapper(:down),
  ]
}

test "a piece is refused, with the reason, where it can't stand" {
  layout = Layout(read_floor(drawing, stock: [:red]))
  expect layout.refusal(at(3, 0), :belt(:up)) == Refusal.no_ground
  expect layout.refusal(at(3, 1), :belt(:up)) == Refusal.bolted_down
  expect layout.refusal(at(4, 0), :wrapper(:red, :up)) == Refusal.wrapper_abroad
  expect layout.refusal(at(1, 0), :wrapper(:blue, :up)) == Refusal.out_of_stock
  expect layout.refusal(at(1, 0), :wrapper(:red, :up)) is none
  expect layout.refusal(at(4, 0), :unwrapper(:up)) is none
}

test "a square knows what leads onto it" {
  layout = read_layout(read_floor(drawing), "1 ?rv> .\n> . >")
  expect layout.arrivals(at(1, 0)) == [Heading.right]
  expect layout.arrivals(at(1, 1)) == [Heading.right, Heading.down]
  expect layout.arrivals(at(4, 1)) == [Heading.right]
  expect layout.arrivals(at(2, 1)).is_empty()
}
