// What the player is charged, which bill.stet is proved to agree with. The prices are written out
// again here, so that a slip in one of the bill's can't hide.
import ./batch { Batch, Shipment }
import ./laws
import ./layout { Layout }
import ./piece { Piece }
import ./timetable
import ./trip { Stop, Trip }

pub spec fn price(piece: Piece) -> Int {
  match piece {
    :belt(_) => 1
    :unwrapper(_) => 4
    :wrapper(_, _) => 5
    :switch(_) => 8
  }
}

// Every piece is paid for, whether or not a parcel uses it.
pub spec fn for_machines(layout: Layout) -> Int { layout.pieces.values().sum(price) }

pub spec fn for_paper(layout: Layout, batch: Batch, tick: Int) -> Int {
  2 * batch.shipments.sum(shipment => sheets(layout, stops_by(shipment, tick)))
}

pub spec fn for_returns(batch: Batch, tick: Int) -> Int {
  25 * batch.shipments.count(it => timetable.is_over(it, tick) and it.trip.fate != :delivered)
}

// What a whole batch comes to when nothing is returned.
pub spec fn for_clean_run(layout: Layout, batch: Batch) -> Int {
  for_machines(layout) + 2 * batch.shipments.sum(shipment => sheets(layout, shipment.trip.stops))
}

pub spec fn stops_by(shipment: Shipment, tick: Int) -> [Stop] {
  if tick < shipment.departure { return [] }
  if timetable.is_over(shipment, tick) { return shipment.trip.stops }
  shipment.trip.stops[..tick - shipment.departure + 1]
}

pub spec fn sheets(layout: Layout, stops: [Stop]) -> Int {
  stops.count(stop => layout.pieces.get(stop.cell) is some(:wrapper(_, _)))
}

// The player pays for a sheet at just those stops where the parcel gains a layer. So the sender's
// paper is free, and so is a wrapper that had no room for another layer.
pub proof fn only_paper_that_goes_on_is_charged(layout: Layout, trip: Trip, i: Int) {
  require laws.is_lawful(layout, trip.parcel, trip) and 0 <= i < trip.stops.size
  require layout.floor.tiles.get(trip.parcel.origin)?.fixture is some(:chute(_))
  claim sheets(layout, [trip.stops[i]])
    == Int(i > 0 and trip.stops[i].wrapping.layers.size > trip.stops[i - 1].wrapping.layers.size)
}
