import ./samples { at, laid }

fn after_move(rows: Str, from: Cell, to: Cell) -> Layout {
  expect refusal(laid(rows), from, to) is none
  moved(laid(rows), from, to)
}

test "on an empty square, a piece keeps its facing and its paper" {
  word = each("^", "+g<", "-v", "?b^<", "?_v>")
  expect after_move("{word} >", at(0, 0), at(2, 1)) == laid(". > / 1 . {word}")
}

test "in a trade, each square keeps its direction" {
  expect after_move("+b> > v", at(0, 0), at(2, 0)) == laid("> > +bv")
  expect after_move("+b> > -^", at(2, 0), at(0, 0)) == laid("-> > +b^")
  expect after_move("+b> +y<", at(0, 0), at(1, 0)) == laid("+y> +b<")
  expect after_move("> v", at(0, 0), at(1, 0)) == laid("> v")
}

test "in a trade with a switch, both keep their own exits" {
  word = each("^", "+g<", "-v", "?_<v")
  (from, to) = each((at(0, 0), at(1, 0)), (at(1, 0), at(0, 0)))
  expect after_move("?r^> {word}", from, to) == laid("{word} ?r^>")
}

test "a move that goes nowhere, or that has no piece, changes nothing and isn't refused" {
  (from, to) =
    each((at(0, 0), at(0, 0)), (at(2, 0), at(0, 0)), (at(2, 0), at(4, 0)), (at(0, 1), at(1, 1)))

  expect after_move("+r> v", from, to) == laid("+r> v")
}

test "a move is refused whole if either piece couldn't stand where it would go" {
  (from, to, reason) = each(
    (at(1, 0), at(4, 0), Refusal.no_ground),
    (at(1, 0), at(0, 1), Refusal.bolted_down),
    (at(1, 0), at(4, 1), Refusal.bolted_down),
    (at(1, 0), at(5, 2), Refusal.bolted_down),
    (at(0, 0), at(5, 1), Refusal.wrapper_abroad),
    (at(0, 0), at(5, 0), Refusal.wrapper_abroad),
    (at(5, 0), at(0, 0), Refusal.wrapper_abroad),
  )

  layout = laid("+r> > . . ~ -v")
  expect refusal(layout, from, to) == reason and moved(layout, from, to) == layout
}

type Column = Int where 0 <= it <= 5
type Row = Int where 0 <= it <= 2

// This model moves the words of a drawing. A word's last letter is its direction.
test "any moves leave the layout that a plain model does" (
  moves: List<(Column, Row, Column, Row)>,
) {
  rows = "+r> ?gv> ^ . ~ -v / 1 -> ?_^< +b^ = . / . < v . ~ A"
  var layout = laid(rows)
  var grid = rows.split('/').list().map(row => row.words().list().map(word => Text(word)))
  for (x, y, to_x, to_y) in moves {
    layout = moved(layout, at(x, y), at(to_x, to_y))
    var one = copy grid[y][x], other = copy grid[to_y][to_x]
    is_fixed = one == "." or "~1=A".contains(one) or "~1=A".contains(other)
    goes_abroad = (one.has('+') and to_x == 5) or (other.has('+') and x == 5)
    if not (is_fixed or goes_abroad) {
      if other != "." and not one.has('?') and not other.has('?') {
        (one, other) = (turned_like(one, other), turned_like(other, one))
      }

      (grid[y][x], grid[to_y][to_x]) = (other, one)
    }

    expect layout == laid(grid.map(row => row.join(" ")).join("/"))
  }
}

fn turned_like(word: Str, other: Str) -> Text { word[..word.size - 1] + other[other.size - 1..] }
