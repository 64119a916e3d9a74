// What the designer's gestures do to a design.
import ./editing { Edit }
import ./floor { Address, Floor }
import ./grid { Cell, Heading }
import ./paper { Paper }

pub type Brush = gap | land(country: Paper?) | chute(Int) | door(Address) | crossing | eraser

// A click is a drag over one square. A fixture goes where the drag ends.
pub fn Brush.dragged(self, floor: Floor, cells: List<Cell>) -> Edit {
  require cells.size > 0

  tip = cells[cells.size - 1]
  match self {
    :gap => :dig(cells)
    :land(country) => :paint(cells, country)
    :chute(number) => :fix(tip, :chute(number))
    :door(address) => :fix(tip, :door(address))
    :crossing =>
      :fix(tip, :crossing(cells.get(cells.size - 2)?.heading_to(tip) else turned(floor, tip)))
    :eraser => :erase(cells)
  }
}

fn turned(floor: Floor, cell: Cell) -> Heading {
  if floor.fixture_at(cell) is some(:crossing(heading)) { heading.clockwise() } else { :right }
}
