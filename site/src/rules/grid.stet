// Squares of the floor, and the four ways to go from one.
import json { Json }

pub table Heading | dx: Int | dy: Int | arrow: Char {
  up              | 0       | -1      | '^'
  right           | 1       | 0       | '>'
  down            | 0       | 1       | 'v'
  left            | -1      | 0       | '<'
}

pub Heading is Json

pub table Heading.clockwise(self) -> Heading {
  :up    => :right
  :right => :down
  :down  => :left
  :left  => :up
}

pub fn Heading.opposite(self) -> Heading {
  claim result.dx == -@dx and result.dy == -@dy

  @clockwise().clockwise()
}

pub fn Heading.from_arrow(arrow: Char) -> Heading? {
  Heading.all.first_where(heading => heading.arrow == arrow)
}

// The top left square is 0, 0.
pub data Cell { x: Int, y: Int }

pub Cell is Json

pub fn Cell.toward(self, heading: Heading) -> Cell {
  // The laws go by this function too, so it's held to the directions as they are on the screen.
  claim match heading {
    :up => result.x == @x and result.y == @y - 1
    :right => result.x == @x + 1 and result.y == @y
    :down => result.x == @x and result.y == @y + 1
    :left => result.x == @x - 1 and result.y == @y
  }

  Cell { x: @x + heading.dx, y: @y + heading.dy }
}

pub spec fn touches(a: Cell, b: Cell) -> Bool {
  (a.x == b.x and (a.y == b.y + 1 or b.y == a.y + 1))
    or (a.y == b.y and (a.x == b.x + 1 or b.x == a.x + 1))
}

// Returns none unless the two squares share a side.
pub fn Cell.heading_to(self, other: Cell) -> Heading? {
  claim (result is not none) == touches(self, other)
  claim if result is some(heading) { other.x == @x + heading.dx and other.y == @y + heading.dy }

  Heading.all.first_where(heading => @toward(heading) == other)
}

test "a step can be told from where it ends, and taken back" (x: i8, y: i8, heading: Heading) {
  start = Cell { x, y }
  expect start.heading_to(start.toward(heading)) == heading
  expect start.toward(heading).toward(heading.opposite()) == start
  expect start.heading_to(start.toward(heading).toward(heading.clockwise())) is none
}
