import ./floor { Address }
import ./samples { at, drawn, for_15, next_door }

fn loss(change: Edit) -> Loss {
  Loss.between(next_door(for_15), edited(next_door(for_15), change))
}

test "a wrapper goes when its square leaves the yard, or its paper leaves the stock" {
  change = each(Edit.paint([at(2, 1)], Paper.red), Edit.stock([]))
  expect loss(change) == Loss { pieces: [:wrapper(:red, :right)] }
}

test "a door or a chute that goes takes its parcels" {
  for change in [Edit.resize(5, 3), Edit.dig([at(5, 1)]), Edit.fix(at(5, 1), :door(:b))] {
    expect loss(change) == Loss { fixtures: [:door(:a)], parcels: 2 }
  }

  for change in [
    Edit.paint([at(0, 1)], Paper.red),
    Edit.erase([at(0, 1)]),
    Edit.fix(at(0, 1), :chute(2)),
  ] {
    expect loss(change) == Loss { fixtures: [:chute(1)], parcels: 2 }
  }
}

test "placing a chute or a door again moves it, and keeps its parcels" {
  moved = edited(edited(next_door("."), :fix(at(1, 0), :chute(1))), :fix(at(2, 2), :door(:a)))
  expect moved
    == drawn("Next Door", ". .1 . r r r / . . . r r r / . . .A r r r", [:red], "1A 1A", ".")
  expect loss(:fix(at(1, 1), :chute(1))) == Loss { pieces: [:belt(:right)] }
}

test "resizing keeps the top left, and new squares are gaps" {
  expect edited(edited(next_door("."), :resize(4, 3)), :resize(5, 4))
    == drawn("Next Door", ". . . r ~ / .1 . . r ~ / . . . r ~ / ~", [:red], "", ".")
}

// There are few squares and fixtures, so that edits often meet.
type Near = Int where 0 <= it <= 3
type Step = paint(Near, Paper?) | dig(Near) | erase(Near) | fix(Near, Near) | resize(is_wide: Bool)

const fixtures: List<Fixture> = [:chute(1), :chute(2), :door(:a), :crossing(:up)]

// This model has one row, and knows a parcel by its chute's number.
test "any edits leave the squares and parcels that a plain model does" (steps: List<Step>) {
  var design = drawn("Row", ".1 .2 rB rA / . / .", [], "1A 2B 2A 1B", ".")
  var row = List.filled_by(4, x => copy design.floor().tiles.get(at(x, 0))), width = 4
  var routes: List<(Int, Address)> = [(1, :a), (2, :b), (2, :a), (1, :b)]
  for step in steps {
    match step {
      :paint(x, country) => {
        design = edited(design, :paint([at(x, 0)], country))
        is_evicted = country is not none and row[x]?.fixture is some(:chute(_))
        row[x] = Tile { country, fixture: if is_evicted { none } else { row[x]?.fixture } }
      }
      :dig(x) => {
        design = edited(design, :dig([at(x, 0)]))
        row[x] = none
      }
      :erase(x) => {
        design = edited(design, :erase([at(x, 0)]))
        row[x] = row[x].map(tile => Tile { country: tile.country })
      }
      :fix(x, which) => {
        design = edited(design, :fix(at(x, 0), fixtures[which]))
        if row[x] is some(Tile { country, .. }) and (which >= 2 or country is none) {
          for edit other in row {
            if edit other is some(tile) and which < 3 and tile.fixture == fixtures[which] {
              tile.fixture = none
            }
          }

          row[x] = Tile { country, fixture: fixtures[which] }
        }
      }
      :resize(is_wide) => {
        width = if is_wide { 4 } else { 3 }
        design = edited(design, :resize(width, 3))
      }
    }

    if width == 3 { row[3] = none }
    standing = row.filter_map(tile => tile?.fixture)
    routes.retain(((chute, door)) => standing.has(:chute(chute)) and standing.has(:door(door)))
    for x, tile in row { expect design.floor().tiles.get(at(x, 0)) == tile }
    expect design.parcels.map(it => (design.floor().fixture_at(it.origin), it.address))
      == routes.map(((chute, door)) => (some(Fixture.chute(chute)), door))
  }
}
