// Where a parcel is drawn between ticks. `time` is counted in ticks, and a parcel is in the middle
// of a square at each whole one.
import ../rules/batch { Shipment }
import ../rules/grid { Cell, Heading }
import ../rules/layout { Layout }
import ../rules/trip { Trip }
import ./geometry

pub data Pose { x: F64, y: F64, scale: F64 = 1.0 }

pub fn Pose.transform(self) -> Text {
  "translate({@x.to_fixed(1)} {@y.to_fixed(1)}) scale({@scale.to_fixed(2)})"
}

// It's none before the parcel leaves its chute, and once it has gone from the floor.
pub fn pose(layout: Layout, shipment: Shipment, time: F64) -> Pose? {
  stops = shipment.trip.stops
  age = time - F64(shipment.departure)
  if age <= 0.0 or age >= F64(stops.size + 1) { return none }
  if age >= F64(stops.size - 1) {
    return ending(layout, shipment.trip, age - F64(stops.size - 1))
  }

  index = age.round().to_int_clamped(0, stops.size - 1)
  here = middle(stops[index].cell)
  before = middle(stops[max(index - 1, 0)].cell)
  after = middle(stops[min(index + 1, stops.size - 1)].cell)
  progress = age - F64(index) + 0.5
  if index == 0 { return Pose { ..mix(here, after, age), scale: 2.0 * age } }
  if index == stops.size - 1 { return mix(before, here, progress + 0.5) }

  // This is the same curve that the belt is drawn along.
  (way_in, way_out) = (mix(before, here, 0.5), mix(here, after, 0.5))
  mix(mix(way_in, here, progress), mix(here, way_out, progress), progress)
}

// For two ticks after its last stop, a parcel runs up against whatever stopped it, and shrinks
// away.
fn ending(layout: Layout, trip: Trip, ticks: F64) -> Pose {
  start = middle(trip.last_stop().cell)
  Pose {
    ..mix(start, resting_place(layout, trip), min(2.0 * ticks, 1.0)),
    scale: min(2.0 - ticks, 1.0),
  }
}

pub fn resting_place(layout: Layout, trip: Trip) -> Pose {
  cell = trip.last_stop().cell
  heading = blocked_heading(layout, trip) else return middle(cell)
  mix(middle(cell), middle(cell.toward(heading)), if trip.fate == :fell { 0.8 } else { 0.4 })
}

fn blocked_heading(layout: Layout, trip: Trip) -> Heading? {
  if trip.fate == :circling { return none }
  layout.exit(trip.last_stop().cell, trip.last_stop().wrapping.outermost())
}

fn middle(cell: Cell) -> Pose {
  Pose { x: F64(cell.x * geometry.square), y: F64(cell.y * geometry.square) }
}

fn mix(from: Pose, to: Pose, share: F64) -> Pose {
  Pose { x: from.x + (to.x - from.x) * share, y: from.y + (to.y - from.y) * share }
}
