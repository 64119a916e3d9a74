import ./samples { laid, small_floor }

// Each of these is like the first drag after the floor is opened.
fn drag(edit layout: Layout, corners: [(Int, Int)], is_erasing: Bool = false) {
  var stroke = Stroke(Cell { x: corners[0].0, y: corners[0].1 }, is_erasing: is_erasing)
  for (x, y) in corners { stroke.reach(Cell { x, y }) }
  var last_drags = LastDrags()
  draw(edit layout, edit last_drags, stroke)
}

fn click(edit layout: Layout, x: Int, y: Int, tool: Tool) {
  expect apply(edit layout, Cell { x, y }, tool) is none
}

test "a drag lays belts, and leaves the fixtures alone" {
  var layout = Layout(small_floor)
  drag(edit layout, [(0, 1), (5, 1), (5, 2)])
  expect layout == laid(". / 1 > > > = v")
}

test "going back along a drag takes it back" {
  var layout = Layout(small_floor)
  drag(edit layout, [(0, 0), (3, 0), (1, 0), (1, 1)])
  expect layout == laid("> v / 1 v")
}

test "a drag turns the machines that it passes through, and merges with a belt at its end" {
  var layout = laid(". . +r> / 1 > > >")
  drag(edit layout, [(0, 0), (2, 0), (2, 1)])
  expect layout == laid("> > +rv / 1 > > >")
}

test "a drag against a belt reverses all of it" {
  var layout = laid("> > >")
  drag(edit layout, [(2, 0), (0, 0)])
  expect layout == laid("< < <")
}

test "a machine keeps the way of the belt under it, or of the one that feeds it" {
  var layout = laid(". v . v")
  click(edit layout, 1, 0, :wrapper(:blue))
  click(edit layout, 3, 1, :unwrapper)
  expect layout == laid(". +bv . v / 1 . . -v")
}

test "a second click turns a piece, and another paper reloads it" {
  var layout = laid("+r> ?rv>")
  click(edit layout, 0, 0, :wrapper(:red))
  click(edit layout, 1, 0, :switch(Paper.red))
  expect layout == laid("+rv ?r>v")
  click(edit layout, 0, 0, :wrapper(:gold))
  click(edit layout, 1, 0, :switch(none))
  expect layout == laid("+yv ?_>v")
}

test "a switch on a fork finds both branches, and sends the rest straight on" {
  var layout = laid(". / 1 > > >")
  drag(edit layout, [(2, 1), (2, 0)])
  click(edit layout, 2, 1, :switch(Paper.green))
  expect layout == laid(". . ^ / 1 > ?g^> >")
}

test "belts drawn out of a switch take the exits that lead nowhere" {
  var layout = laid(". / 1 > ?gv>")
  drag(edit layout, [(2, 1), (2, 0)])
  drag(edit layout, [(2, 1), (2, 2)])
  expect layout == laid(". . ^ / 1 > ?g^v / . . v")
}

test "a switch gives up an exit onto a belt that's fed from elsewhere" {
  var layout = laid(". . ^ v / 1 > ?g^> >")
  drag(edit layout, [(2, 1), (2, 2)])
  expect layout == laid(". . ^ v / 1 > ?g^v > / . . v")
}

test "the eraser clears all that it touches, even if it turns back" {
  var layout = laid("> -> > >")
  drag(edit layout, [(0, 0), (2, 0), (0, 0)], is_erasing: true)
  expect layout == laid(". . . >")
  click(edit layout, 3, 0, :eraser)
  expect layout.pieces.is_empty()
}

test "a wrapper abroad is refused, and the belt under it stays" {
  var layout = laid(". . . . ~ v")
  expect apply(edit layout, Cell { x: 5, y: 0 }, :wrapper(:red)) == Refusal.wrapper_abroad
  expect layout == laid(". . . . ~ v")
}

type Near = Int where -1 <= it <= 6

test "no drag ever removes a machine" (corners: List<(Near, Near)>) {
  var layout = laid("+r> ?gv> / 1 -> ?_^v")
  drag(edit layout, [(1, 1)] + corners.map(((x, y)) => (Int(x), Int(y))))
  expect layout.pieces.count((_, piece) => piece is not :belt(_)) == 4
}

// Each drag may come after a click that swaps the exits.
test "the last two sides that were dragged out of a switch are its exits" (
  drags: List<(Heading, Bool)>,
) {
  var layout = laid(". / 1 > ?gv> >"), last_drags = LastDrags(), sides = List<Heading>()
  cell = Cell { x: 2, y: 1 }
  for (side, swaps_first) in drags {
    if swaps_first { click(edit layout, 2, 1, :switch(Paper.green)) }
    var stroke = Stroke(cell)
    stroke.reach(cell.toward(side))
    draw(edit layout, edit last_drags, stroke)
    if sides.last() != side { sides.push(side) }
    expect sides[max(sides.size - 2, 0)..].all(dragged => layout.exits(cell).has(dragged))
  }
}
