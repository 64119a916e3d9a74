import ../levels/levels
import ./samples { for_15, next_door }

test "a copy of each of the ten floors is exact, and has no layout" {
  level = levels.all[each(0..10)]
  design = Design.copied(level.title, level.floor(), level.parcels)
  expect design.floor() == level.floor() and design.parcels == level.parcels
  expect design.layout.pieces.is_empty()
}

test "a title has 1 to 40 characters, in any script" {
  letter = each("a", "雪", "🎁")
  expect Title.of(letter) is not none and Title.of(letter.repeat(40)) is not none
  expect Title.of(letter.repeat(41)) is none and Title.of("") is none and Title.of("  ") is none
}

test "a fixture that breaks a rule is left out, and its ground stays" {
  (x, fixture) =
    each((1, Fixture.chute(1)), (1, Fixture.chute(5)), (4, Fixture.chute(2)), (4, Fixture.door(:a)))
  var sketch = next_door(for_15).sketch()
  cell = Cell { x, y: 2 }
  sketch.tiles[cell] = Tile { country: sketch.tiles.get(cell)?.country, fixture }
  expect Design.of(sketch) == next_door(for_15)
}

test "the order in which papers were stocked doesn't count" {
  sketch = Design.blank().sketch()
  expect Design.of(Sketch { ..sketch, stock: [:gold, :red, :gold] }).floor().stock == [:red, :gold]
}
