import ../art/motion
import ../levels/levels
import ../rules/batch { dispatch }
import ../rules/building { Tool, apply }

type LevelIndex = Int where 0 <= it < 10

// Each change uses a tool on one of the postmaster's pieces, so that most parcels get some way.
test "a spoiled layout can be told and drawn" (index: LevelIndex, changes: List<(u8, Tool)>) {
  level = levels.all[index]
  cells = level.model.pieces.keys()
  var layout = copy level.model
  for (pick, tool) in changes { _ = apply(edit layout, cells[pick % cells.size], tool) }

  batch = dispatch(layout, level.parcels)
  for shipment in batch.shipments {
    events = so_far(layout, shipment, batch.end())
    expect events[events.size - 1].wrapping == shipment.trip.last_stop().wrapping
    expect every i in 1..events.size { events[i - 1].tick < events[i].tick }
    expect motion.pose(layout, shipment, F64(shipment.end())) is not none
    expect motion.pose(layout, shipment, F64(batch.end() + 1)) is none
  }
}
