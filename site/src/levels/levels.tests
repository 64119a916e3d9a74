import ../rules/building { LastDrags, Stroke, apply, draw, tool_for }
import ../rules/floor { Fixture }
import ../rules/grid { Cell, Heading }
import ../rules/layout { Layout }

test "each par is the bill that was worked out by hand" {
  expect all.map(level => level.par) == [22, 39, 51, 78, 57, 80, 37, 85, 130, 140]
}

test "no two floors would save their work in the same place" {
  expect Set.of(all.map(level => level.id)).size == all.size
}

test "saved work stays under the names that it has always had" {
  expect all.map(level => level.id).join(" ")
    == "first-border last-on two-doors neighbors already-wrapped only-red pass-the-parcel "
      + "mislabeled free-port christmas-eve"
}

test "every parcel starts in a chute, and has a door to go to" {
  level = all[each(0..10)]
  expect not level.parcels.is_empty()
  for parcel in level.parcels {
    expect level.floor().fixture_at(parcel.origin) is some(:chute(_))
    expect level.floor().find(:door(parcel.address)) is not none
  }
}

test "two lands touch only at a crossing" {
  level = all[each(0..10)]
  floor = level.floor()
  for cell, tile in floor.tiles {
    for heading in Heading.all {
      neighbor = floor.tiles.get(cell.toward(heading)) else continue
      expect neighbor.country == tile.country
        or neighbor.fixture == Fixture.crossing(heading)
        or tile.fixture == Fixture.crossing(heading.opposite())
    }
  }
}

test "every par can be reached by drags and clicks" {
  level = all[each(0..10)]
  var layout = Layout(level.floor()), last_drags = LastDrags()
  for cell, piece in level.model.pieces { _ = apply(edit layout, cell, tool_for(piece)) }
  for cell, piece in level.model.pieces {
    if piece is not :switch(_) { drag_out(edit layout, edit last_drags, cell, piece.onward()) }
  }

  for cell, piece in level.model.pieces {
    :switch(switch) = piece else continue
    for exit in [switch.onward, switch.turn] {
      if layout.exits(cell).has(exit) { continue }
      drag_out(edit layout, edit last_drags, cell, exit)
    }

    if layout.pieces.get(cell) != piece { _ = apply(edit layout, cell, tool_for(piece)) }
  }

  expect layout == level.model
}

fn drag_out(edit layout: Layout, edit last_drags: LastDrags, cell: Cell, heading: Heading) {
  var stroke = Stroke(cell)
  stroke.reach(cell.toward(heading))
  draw(edit layout, edit last_drags, stroke)
}
