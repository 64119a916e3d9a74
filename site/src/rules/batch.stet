// A batch of parcels, sent through a layout on a timetable. Time is counted in ticks, and a parcel
// moves one square in each.
import ./laws
import ./layout { Layout }
import ./timetable
import ./trip { Fate, Parcel, Stop, Trip, travel }

const ticks_between_parcels = 2

// The parcel is at its first stop at the tick `departure`.
pub data Shipment { trip: Trip, departure: Int }

pub data Batch { shipments: List<Shipment> }

// Every parcel gets a lawful trip and so a fate, in the order that they were handed in. Each sets
// out as soon as the timetable's rules let it.
pub fn dispatch(layout: Layout, parcels: [Parcel]) -> Batch {
  claim result.shipments.size == parcels.size
  claim every i in 0..parcels.size { laws.is_lawful(layout, parcels[i], result.shipments[i].trip) }
  claim every i in 0..parcels.size {
    timetable.is_on_time(result.shipments[i], result.shipments[..i])
  }

  claim terminates

  var shipments = List<Shipment>(), departure = 0
  for index, parcel in parcels {
    invariant shipments.size == index
    invariant departure == timetable.turn_after(shipments)

    // The prover can find this one by itself, but only after a long search.
    invariant every i in 0..index { laws.is_lawful(layout, parcels[i], shipments[i].trip) }

    // A later parcel never changes when an earlier one sets out.
    invariant every i in 0..index { timetable.is_on_time(shipments[i], shipments[..i]) }

    trip = travel(layout, parcel)
    departure = first_clear_departure(trip, shipments, earliest: departure)
    shipments.push(Shipment { trip, departure })
    departure += ticks_between_parcels
  }

  Batch { shipments }
}

// A chute holds a parcel back until its whole way is clear, so that belts can merge without a
// crash.
fn first_clear_departure(trip: Trip, ahead: [Shipment], earliest: Int = 0) -> Int {
  claim result >= earliest and timetable.is_clear(trip, result, ahead)
  claim every sooner in earliest..result { not timetable.is_clear(trip, sooner, ahead) }
  claim terminates

  var departure = earliest
  while ahead.any(other => would_crowd(trip, departure, other)) {
    // The floor is empty once the last parcel has gone, so the search stops there at the latest.
    decreases timetable.empty_from(ahead) - departure

    departure += 1
  }

  departure
}

fn would_crowd(trip: Trip, departure: Int, other: Shipment) -> Bool {
  claim result == not timetable.keeps_away(trip, departure, other)

  for index, stop in trip.stops {
    same_moment = departure + index - other.departure
    for near in same_moment - 1..=same_moment + 1 {
      if other.trip.stops.get(near)?.cell == stop.cell { return true }
    }
  }

  false
}

// The tick at which the parcel's fate is known, which is one after it reaches its last stop.
pub fn Shipment.end(self) -> Int {
  claim result == timetable.tick_of_last_stop(self) + 1

  @departure + @trip.stops.size
}

// How many stops the parcel has made so far.
pub fn Shipment.stops_made(self, tick: Int) -> Int {
  claim 0 <= result <= @trip.stops.size
  claim every i in 0..@trip.stops.size { (i < result) == (@departure + i <= tick) }

  (tick - @departure + 1).clamp(0, @trip.stops.size)
}

// The stop that the parcel made last. Until it sets out, that's its chute.
pub fn Shipment.stop_at(self, tick: Int) -> Stop {
  claim every i, stop in @trip.stops {
    if tick == @departure + i { result == stop }
  }

  claim if tick < @departure { result == @trip.stops[0] }
  claim if tick > timetable.tick_of_last_stop(self) { result == @trip.stops[@trip.stops.size - 1] }

  @trip.stops[max(@stops_made(tick) - 1, 0)]
}

pub fn Shipment.fate_at(self, tick: Int) -> Fate? {
  claim if timetable.is_over(self, tick) { result == @trip.fate } else { result is none }

  if tick >= @end() { @trip.fate } else { none }
}

pub fn Shipment.is_returned_by(self, tick: Int) -> Bool {
  claim result == (timetable.is_over(self, tick) and @trip.fate != :delivered)

  @fate_at(tick) is some(fate) and fate != :delivered
}

// The first tick by which every parcel has met its fate.
pub fn Batch.end(self) -> Int {
  claim every shipment in @shipments { shipment.fate_at(result) == shipment.trip.fate }
  claim if @shipments.is_empty() {
    result == 0
  } else {
    any shipment in @shipments { not timetable.is_over(shipment, result - 1) }
  }

  @shipments.map(shipment => shipment.end()).max() else 0
}

pub fn Batch.returned_by(self, tick: Int) -> Int {
  claim result == @shipments.count(it => timetable.is_over(it, tick) and it.trip.fate != :delivered)

  @shipments.count(shipment => shipment.is_returned_by(tick))
}
