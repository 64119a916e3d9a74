// Where things go in a drawing of a floor.
import page { Rect }
import ../rules/floor { Floor }
import ../rules/grid { Cell, Heading }

pub const square = 60
const margin = 16

pub fn width(floor: Floor) -> Int { floor.width * square + 2 * margin }

pub fn height(floor: Floor) -> Int { floor.height * square + 2 * margin }

// The origin is the middle of the top left square.
const corner = -margin - square / 2

pub fn view_box(floor: Floor) -> Text { "{corner} {corner} {width(floor)} {height(floor)}" }

pub fn bounds(floor: Floor) -> Rect {
  Rect { x: F64(corner), y: F64(corner), width: F64(width(floor)), height: F64(height(floor)) }
}

// The square that's nearest to a point of the drawing.
pub fn nearest_cell(floor: Floor, x: F64, y: F64) -> Cell {
  Cell { x: nearest_square(x, floor.width), y: nearest_square(y, floor.height) }
}

fn nearest_square(position: F64, count: Int) -> Int {
  (position / F64(square) + 0.5).floor().to_int_clamped(0, count - 1)
}

pub fn translate(cell: Cell) -> Text { "translate({cell.x * square} {cell.y * square})" }

// Anything that has a front is drawn facing right, and then turned by this.
pub table rotate(heading: Heading) -> Str {
  :right => "rotate(0)"
  :down  => "rotate(90)"
  :left  => "rotate(180)"
  :up    => "rotate(270)"
}

// A path over one square, from the side that a parcel comes in by to the side that it leaves by.
// Where there's no such side, the path starts or ends in the middle.
pub fn track(cell: Cell, arriving: Heading?, leaving: Heading?) -> Text {
  "M{edge(cell, arriving?.opposite())} Q{edge(cell, none)} {edge(cell, leaving)}"
}

fn edge(cell: Cell, side: Heading?) -> Text {
  (dx, dy) = (side?.dx else 0, side?.dy else 0)
  "{cell.x * square + dx * square / 2} {cell.y * square + dy * square / 2}"
}

// A path through these squares, each of which touches the one before.
pub fn route(cells: [Cell]) -> Text {
  var path = ""
  for i, cell in cells {
    arriving = cells.get(i - 1)?.heading_to(cell)
    leaving = if cells.get(i + 1) is some(next) { cell.heading_to(next) } else { none }
    path.add(track(cell, arriving, leaving))
  }

  path
}

// A path that covers these squares.
pub fn outline(cells: [Cell]) -> Text {
  half = square / 2
  cells
    .map(cell => "M{cell.x * square - half} {cell.y * square - half}h{square}v{square}h-{square}z")
    .join("")
}

test "a track curves from one side of its square to another" {
  expect track(Cell { x: 2, y: 1 }, Heading.right, Heading.up) == "M90 60 Q120 60 120 30"
  expect track(Cell { x: 0, y: 0 }, none, Heading.right) == "M0 0 Q0 0 30 0"
}

// In SVG, y grows downward, and a positive angle turns clockwise.
test "a piece is drawn facing the square that it sends parcels to" {
  (heading, angle, ahead) = each(
    (Heading.right, "rotate(0)", "translate(180 60)"),
    (Heading.down, "rotate(90)", "translate(120 120)"),
    (Heading.left, "rotate(180)", "translate(60 60)"),
    (Heading.up, "rotate(270)", "translate(120 0)"),
  )

  expect rotate(heading) == angle and translate(Cell { x: 2, y: 1 }.toward(heading)) == ahead
}
