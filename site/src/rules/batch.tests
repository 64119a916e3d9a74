import ./floor { Address }
import ./grid { Cell }
import ./notation { read_floor, read_layout, read_parcels }
import ./wrapping { Wrapping }

// Both chutes merge onto one belt, which reaches only door A. The lower one has a shorter way.
pub fn merging_layout() -> Layout {
  floor = read_floor("""
    .1 .  .  .  ~  ~  ~
    ~  ~  .2 .  .  r> r rA
    """)

  read_layout(floor, "1 > > v \n ~ ~ 2 > +r> = -> A")
}

pub fn from_chute(number: Int, address: Address = :a) -> Parcel {
  origin = merging_layout().floor.find(:chute(number)) else panic("there's no such chute")
  Parcel { origin, address, wrapping: Wrapping.bare() }
}

fn delivered_by(batch: Batch, tick: Int) -> Int {
  batch.shipments.count(shipment => shipment.fate_at(tick) == Fate.delivered)
}

test "a parcel waits in its chute until the way is clear" {
  batch = dispatch(merging_layout(), [from_chute(1), from_chute(2), from_chute(2)])

  // The first is at the merge at tick 4, so the second can't be there until tick 6.
  expect batch.shipments.map(shipment => shipment.departure) == [0, 5, 7]
  expect batch.end() == 13
}

test "parcels share a loop, and one waits if it would be caught on a later lap" {
  floor = read_floor("~ . . ~ \n .1 . . .A")
  peeler = read_layout(floor, "~ v < \n 1 -> ?_>^ A")
  batch = dispatch(peeler, read_parcels(floor, "1A/r 1A/rrr 1A/rr 1A/rrrrr 1A/rrrr"))

  // The second is at the unwrapper at ticks 3, 7 and 11, and the third fits in at 5 and 9. So the
  // fourth can't be there until 13.
  expect batch.shipments.map(shipment => shipment.departure) == [0, 2, 4, 12, 14]
  expect delivered_by(batch, batch.end()) == 5
}

test "two parcels don't pass through each other head on" {
  floor = read_floor(".1 . . .A \n .2 . . ~")
  layout = read_layout(floor, "1 ?r>^ ?r>< A \n 2 > ^")
  batch = dispatch(layout, read_parcels(floor, "2A 1A/r"))

  // Had the second left at tick 2, they'd have swapped switches between ticks 3 and 4.
  expect batch.shipments.map(shipment => shipment.departure) == [0, 5]
}

test "no two parcels are ever on one square" (uses_upper: List<Bool>) {
  parcels = uses_upper.map(is_upper => from_chute(if is_upper { 1 } else { 2 }))
  var taken = Set<(Int, Cell)>()
  for shipment in dispatch(merging_layout(), parcels).shipments {
    for index, stop in shipment.trip.stops {
      moment = (shipment.departure + index, stop.cell)
      expect not taken.has(moment)
      taken.add(moment)
    }
  }
}

test "a fate is counted once it has happened" {
  batch = dispatch(merging_layout(), [from_chute(2), from_chute(2, address: :b)])
  expect [5, 6, 7, 8].map(tick => (delivered_by(batch, tick), batch.returned_by(tick)))
    == [(0, 0), (1, 0), (1, 0), (1, 1)]
}
