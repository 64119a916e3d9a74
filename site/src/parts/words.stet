// What the page says about pieces, squares and parcels.
import ../rules/batch { Shipment }
import ../rules/building { Tool }
import ../rules/floor { Floor }
import ../rules/grid { Cell }
import ../rules/layout { Layout, Refusal }
import ../rules/paper { Paper }
import ../rules/piece { Piece }
import ../rules/trip { Fate }
import ../rules/wrapping { Wrapping }

pub fn money(amount: Int) -> Text { "${amount}" }

pub table refusal(reason: Refusal) -> Str {
  :no_ground      => "There's no floor there to build on."
  :bolted_down    => "That's bolted down. Drag belts to it or from it."
  :wrapper_abroad => "Wrappers can stand only in the yard, where the paper is kept."
  :out_of_stock   => "The yard has none of that paper."
}

pub table move_refusal(reason: Refusal) -> Str {
  :no_ground      => "There's no floor there, so the piece went back."
  :bolted_down    => "That's bolted down, so the piece went back."
  :wrapper_abroad => "Wrappers can stand only in the yard, so the piece went back."
  :out_of_stock   => refusal(reason)
}

pub fn tool_name(tool: Tool) -> Text {
  match tool {
    :belt => "Belt"
    :wrapper(paper) => "Wrapper with {paper.name}"
    :unwrapper => "Unwrapper"
    :switch(looks_for) => "Switch for {outside(looks_for)}"
    :eraser => "Eraser"
    :mover => "Move"
  }
}

pub fn tool_help(tool: Tool) -> Text {
  match tool {
    :belt => "Drag across the floor to lay belts. Click a belt to turn it."
    :wrapper(paper) => "Click in the yard for a wrapper, which adds a layer of {paper.name}."
    :unwrapper => "Click for an unwrapper, which takes off the outermost layer."
    :switch(looks_for) => "Click for a switch that picks out {outside(looks_for)} parcels. "
      + "Drag belts out of it, or click it again to swap its exits."
    :eraser => "Click or drag to clear squares."
    :mover => "Drag a piece to an empty square, or onto another piece to trade places."
  }
}

pub fn outside(outermost: Paper?) -> Str { outermost?.name else "bare" }

// Where a square is and what's on it, for someone who can't see the floor.
pub fn square(layout: Layout, cell: Cell) -> Text {
  position = "Column {cell.x + 1}, row {cell.y + 1}"
  tile = layout.floor.tiles.get(cell) else return "{position}: no floor."
  contents = match tile.fixture {
    some(:chute(number)) => "chute {number}"
    some(:crossing(heading)) => "a crossing going {heading.name}"
    some(:door(address)) => "door {address.letter}"
    none => layout.pieces.get(cell).map(piece) else "empty"
  }

  "{position}, in {land(tile.country)}: {contents}."
}

pub fn piece(built: Piece) -> Text {
  match built {
    :belt(heading) => "a belt going {heading.name}"
    :wrapper(paper, heading) => "a {paper.name} wrapper going {heading.name}"
    :unwrapper(heading) => "an unwrapper going {heading.name}"
    :switch(switch) => "a switch that sends {outside(switch.looks_for)} {switch.turn.name}, "
      + "and the rest {switch.onward.name}"
  }
}

fn land(country: Paper?) -> Str { country?.country else "the yard" }

// From the outside in, as in "red over blue".
pub fn layers(wrapping: Wrapping) -> Text {
  if wrapping.is_bare() { return "bare" }
  wrapping.layers.reversed().map(paper => paper.name).join(" over ")
}

pub fn status(floor: Floor, shipment: Shipment, tick: Int) -> Text {
  if shipment.fate_at(tick) is some(met) { return fate(met) }
  if tick <= shipment.departure { return "Waiting" }
  "In {land(floor.country_at(shipment.stop_at(tick).cell))}"
}

fn fate(met: Fate) -> Text {
  match met {
    :delivered => "Delivered"
    :wrong_door(door) => "Went to door {door.letter}"
    :still_wrapped => "Arrived still wrapped"
    :refused(paper) => "Refused by {paper.country}"
    :stranded => "Ran out of belt"
    :fell => "Fell off the floor"
    :back_at_chute => "Sent back to a chute"
    :too_thick => "Too thick to wrap"
    :nothing_to_unwrap => "Nothing to unwrap"
    :circling => "Went round in circles"
  }
}
