import ../levels/levels
import ../rules/batch { dispatch }

test "a parcel never jumps, and is on its own square at every tick" {
  level = levels.all[each(0..10)]
  for shipment in dispatch(level.model, level.parcels).shipments {
    var last = middle(shipment.trip.parcel.origin)
    for tenth in 1..10 * shipment.trip.stops.size {
      time = F64(shipment.departure) + F64(tenth) / 10.0
      now = pose(level.model, shipment, time) else panic("the parcel isn't drawn")
      expect (now.x - last.x).abs() + (now.y - last.y).abs() < 6.1
      last = now
      if tenth % 10 != 0 { continue }
      square = middle(shipment.trip.stops[tenth / 10].cell)
      expect (now.x - square.x).abs() < 8.0 and (now.y - square.y).abs() < 8.0
    }
  }
}
