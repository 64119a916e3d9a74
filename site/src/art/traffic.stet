// The parcels on the floor at one moment of a run.
import ../rules/batch { Batch, Shipment }
import ../rules/layout { Layout }
import ../rules/paper { Paper }
import ./cutaway { Cutaway }
import ./geometry
import ./motion

pub view Traffic(layout: Layout, batch: Batch, time: F64) {
  live tick = time.floor().to_int_clamped(0, batch.end() + 1)

  for i, shipment in batch.shipments key i {
    if shipment.is_returned_by(@tick) {
      <g class="mishap" transform={motion.resting_place(layout, shipment.trip).transform()}>
        <circle cy="-12" r="12"/>
        <path d="M-4.5 -16.5l9 9m0 -9l-9 9"/>
      </g>
    }
  }
  for i, shipment in batch.shipments key i {
    pose = motion.pose(layout, shipment, time) else continue
    stop = shipment.stop_at(@tick)
    if torn_off(shipment, @tick) is some(paper) {
      <g transform={geometry.translate(stop.cell)}>
        <Scraps paper={paper} age={time - F64(@tick)}/>
      </g>
    }
    <g class="parcel" transform={pose.transform()}>
      <Cutaway address={shipment.trip.parcel.address} wrapping={stop.wrapping}/>
    </g>
  }
}

// A dotted line along the way that a parcel has come.
pub view Trail(shipment: Shipment, tick: Int) {
  live cells = shipment.trip.stops[..shipment.stops_made(tick)].map(stop => stop.cell)

  <path class="trail" d={geometry.route(@cells)}/>
}

// The layer that an unwrapper took off at this tick, if one did.
fn torn_off(shipment: Shipment, tick: Int) -> Paper? {
  before = shipment.stop_at(tick - 1).wrapping
  if shipment.stop_at(tick).wrapping.layers.size >= before.layers.size { return none }
  before.outermost()
}

// Bits of paper that fly apart and fade, as `age` goes from 0 to 1.
view Scraps(paper: Paper, age: F64) {
  <g opacity={1.0 - age * age}>
    for i in 0..6 {
      <path
        class="scrap paper-{paper.name}"
        transform="rotate({15 + 60 * i}) translate({18.0 + 30.0 * age.sqrt()}) rotate({200.0 * age})"
        d="M-6 -5l11 -1l-2 5l3 6l-11 1l1 -5z"
      />
    }
  </g>
}
