// Squares of the floor, and the four ways to go from one.
import json { Json }

pub table Heading | dx: Int | dy: Int | arrow: Char {
  up              | 0       | -1      | '^'
  right           | 1       | 0       | '>'
  down            | 0       | 1       | 'v'
  left            | -1      | 0       | '<'
}

pub Heading is Json

pub table Heading.clockwise(self) -> Heading {
  :up    => :right
  :right => :down
  :down  => :left
  :left  => :up
}

pub fn Heading.opposite(self) -> Heading { @clockwise().clockwise() }

pub fn Heading.from_arrow(arrow: Char) -> Heading? {
  Heading.all.first_where(heading => heading.arrow == arrow)
}

// The top left square is 0, 0.
pub data Cell { x: Int, y: Int }

pub Cell is Json

pub fn Cell.toward(self, heading: Heading) -> Cell {
  Cell { x: @x + heading.dx, y: @y + heading.dy }
}

// Returns none unless the two squares share a side.
pub fn Cell.heading_to(self, other: Cell) -> Heading? {
  Heading.all.first_where(heading => @toward(heading) == other)
}

test "a step can be told from where it ends, and taken back" (x: i8, y: i8, heading: Heading) {
  start = Cell { x, y }
  expect start.heading_to(start.toward(heading)) == heading
  expect start.toward(heading).toward(heading.opposite()) == start
  expect start.heading_to(start.toward(heading).toward(heading.clockwise())) is none
}
