import ./notation { read_floor, read_layout, read_wrapping }

const two_countries = """
  .1 .  .  .  r> r  r  b> b  bA
  ~  .  .  .  ~  r  rB ~  ~  ~
  """

// Sends a parcel for door A, which leaves its chute in the given paper.
fn send(pieces: Str, letters: Str = "") -> Trip {
  layout = read_layout(read_floor(two_countries), pieces)
  origin = Cell { x: 0, y: 0 }
  travel(layout, Parcel { origin, address: :a, wrapping: read_wrapping(letters) })
}

test "a parcel crosses two borders and arrives bare" {
  trip = send("1 +b> +r> > = -> > = -> A")
  expect trip.fate == :delivered
  expect trip.stops.map(stop => stop.cell.x) == [0, 1, 2, 3, 4, 5, 6, 7, 8, 9]
  expect trip.stops.map(stop => stop.wrapping)
    == ["", "b", "br", "br", "br", "b", "b", "b", "", ""].map(read_wrapping)
}

test "a border looks only at the outside" {
  expect send("1 > > >").fate == :refused(:red)
  expect send("1 +r> +b> >").fate == :refused(:red)
  expect send("1 +b> +r> > = > >").fate == :refused(:blue)
  expect send("1 +b> +r> > = > >").last_stop().cell == Cell { x: 6, y: 0 }
}

test "a switch looks only at the outside" {
  pieces = "1 > > > = -> ?gv> = -> A"
  expect send(pieces, "gr").fate == :wrong_door(:b)
  expect send(pieces, "gbr").fate == :still_wrapped
  expect send(pieces, "br").fate == :delivered
}

test "a switch can pick out bare gifts" {
  pieces = "1 > > > = -> ?_v> = -> A"
  expect send(pieces, "r").fate == :wrong_door(:b)
  expect send(pieces, "br").fate == :delivered
}

test "each mishap has its own fate" {
  expect send("").fate == :stranded
  expect send("1 ^").fate == :fell
  expect send("1 <").fate == :back_at_chute
  expect send("1 ->").fate == :nothing_to_unwrap
  expect send("1 +r>", "rrrrr").fate == :too_thick
  expect send("1 > <").fate == :circling
}

test "a parcel may pass a square again in other paper" {
  peeler = "1 > ?_>v . \n ~ ^ -<"
  expect send(peeler, "rgb").fate == :stranded
  expect send(peeler, "rgb").last_stop()
    == Stop { cell: Cell { x: 3, y: 0 }, wrapping: Wrapping.bare() }
  expect send("1 +r> v \n ~ ^ <").fate == :too_thick
}

test "a parcel is called back after 300 squares" {
  layout = read_layout(read_floor(".1" + " .".repeat(400)), "1" + " >".repeat(400))
  parcel = Parcel { origin: Cell { x: 0, y: 0 }, address: :a, wrapping: Wrapping.bare() }
  trip = travel(layout, parcel)
  expect trip.fate == :circling and trip.stops.size == 300
}

// Sends a bare gift for door A along a row of belts, to a last square with this number.
fn send_far(squares: Int, last: Str) -> Trip {
  between = squares - 2
  floor = read_floor(".1{" .".repeat(between)} {last}")
  layout = read_layout(floor, "1" + " >".repeat(between))
  travel(layout, Parcel { origin: Cell { x: 0, y: 0 }, address: :a, wrapping: Wrapping.bare() })
}

test "a parcel meets whatever is on its 300th square, and never sees the next" {
  expect send_far(300, ".A").fate == :delivered
  expect send_far(300, ".").fate == :stranded
  expect send_far(301, ".A").fate == :circling
}

test "a parcel is called back before it repeats a stop, and never enters a chute" {
  expect send("1 > v \n ~ ^ <").stops.map(stop => (stop.cell.x, stop.cell.y))
    == [(0, 0), (1, 0), (2, 0), (2, 1), (1, 1)]
  expect send("1 <").stops.size == 2
}

test "a border comes before whatever stands behind it" {
  layout = read_layout(read_floor(each(".1 r", ".1 r2")), "1")
  parcel = Parcel { origin: Cell { x: 0, y: 0 }, address: :a, wrapping: Wrapping.bare() }
  expect travel(layout, parcel).fate == :refused(:red)
  expect travel(read_layout(read_floor(".1 r"), "1 ->"), parcel).fate == :refused(:red)
}
