// Floors, layouts and designs for the tests to share. Here a drawing fits on one line, with slashes
// between its rows.
import codec
import ./design { Design, Sketch, Title }
import ./floor { Floor }
import ./grid { Cell }
import ./layout { Layout }
import ./notation { read_floor, read_layout, read_parcels }
import ./paper { Paper }

pub fn at(x: Int, y: Int) -> Cell { Cell { x, y } }

fn in_rows(drawing: Str) -> Text { drawing.replace("/", "\n") }

pub fn layout_on(floor: Floor, drawing: Str) -> Layout { read_layout(floor, in_rows(drawing)) }

pub const small_floor = read_floor("""
  .  .  .  .  ~  r
  .1 .  .  .  r> r
  .  .  .  .  ~  rA
  """)

pub fn laid(drawing: Str) -> Layout { layout_on(small_floor, drawing) }

// Layouts for Next Door, by their bills.
pub const for_15 = ". / 1 > +r> -> >"
pub const for_19 = "> > > > / 1 > +r> -> >"

pub fn drawn(title: Title, ground: Str, stock: [Paper], parcels: Str, layout: Str) -> Design {
  floor = read_floor(in_rows(ground), stock: stock)
  Design.of(Sketch {
    ..Design.copied(title, floor, read_parcels(floor, parcels)).sketch(),
    pieces: layout_on(floor, layout).pieces,
  })
}

pub fn next_door(layout: Str, title: Title = "Next Door", parcels: Str = "1A 1A") -> Design {
  drawn(title, ". . . r r r / .1 . . r r rA / . . . r r r", [:red], parcels, layout)
}

// It's at every limit at once, and its layout costs $1181.
pub fn largest(title: Title) -> Design {
  drawn(
    title,
    ".1" + " .".repeat(14) + " .A" + ("/" + " .".repeat(16)).repeat(9),
    Paper.all,
    "1A/rgbyr ".repeat(12),
    "1" + " ->".repeat(5) + " >".repeat(9) + ("/" + " ?y<v".repeat(16)).repeat(9),
  )
}

// Next Door, written by hand from the format in README.md. The rows are its layout's first two.
pub fn by_hand(
  top: [u8] = [0, 0, 0, 0, 0, 0],
  middle: [u8] = [0, 5, 13, 9, 5, 0],
  parcels: u8 = 2,
) -> Text {
  var bytes: List<u8> = [1, 6, 3, 1, parcels]
  bytes.extend([16, 16, 16, 32, 32, 32, 17, 16, 16, 32, 32, 37, 16, 16, 16, 32, 32, 32])
  for _ in 0..parcels { bytes.extend([0, 1, 0, 0, 0, 0, 0, 0]) }
  codec.base64_url(concat([bytes, top, middle, [0, 0, 0, 0, 0, 0], [9], "Next Door"]))
}
