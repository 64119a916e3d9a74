// What the player's gestures do to a layout. Most of this is guessing which way a piece should
// face, so that it seldom has to be turned by hand.
import ./grid { Cell, Heading, touches }
import ./layout { Layout, Refusal }
import ./paper { Paper }
import ./piece { Piece, Switch }

pub type Tool = belt | wrapper(Paper) | unwrapper | switch(looks_for: Paper?) | eraser | mover

// A click with a tool. On a piece that the tool would have made, it turns that piece, or swaps a
// switch's exits. Returns why nothing was built, if the square can't take it.
pub fn apply(edit layout: Layout, cell: Cell, tool: Tool) -> Refusal? {
  claim identical(layout.floor, old layout.floor)

  piece = piece_for(layout, cell, tool) else {
    layout.remove(cell)
    return none
  }

  layout.place(cell, piece)
  layout.refusal(cell, piece)
}

// The piece that a click would leave on this square.
pub fn piece_for(layout: Layout, cell: Cell, tool: Tool) -> Piece? {
  existing = layout.pieces.get(cell)
  if existing is some(piece) and tool_for(piece) == tool { return turned(piece) }

  heading = existing?.onward() else layout.arrivals(cell).first() else Heading.right
  match tool {
    :belt => :belt(heading)
    :wrapper(paper) => :wrapper(paper, heading)
    :unwrapper => :unwrapper(heading)
    :switch(looks_for) => if existing is some(:switch(switch)) {
      :switch(Switch { ..switch, looks_for })
    } else {
      :switch(new_switch(layout, cell, looks_for, heading))
    }
    :eraser => none
    :mover => existing
  }
}

pub fn tool_for(piece: Piece) -> Tool {
  match piece {
    :belt(_) => :belt
    :wrapper(paper, _) => :wrapper(paper)
    :unwrapper(_) => :unwrapper
    :switch(switch) => :switch(switch.looks_for)
  }
}

fn turned(piece: Piece) -> Piece {
  :switch(switch) = piece else return facing(piece, piece.onward().clockwise())
  :switch(Switch { ..switch, turn: switch.onward, onward: switch.turn })
}

// A switch has two exits, so it's left as it is.
pub fn facing(piece: Piece, heading: Heading) -> Piece {
  match piece {
    :belt(_) => :belt(heading)
    :wrapper(paper, _) => :wrapper(paper, heading)
    :unwrapper(_) => :unwrapper(heading)
    :switch(_) => piece
  }
}

// One exit keeps the square's heading. The other goes to a belt that nothing feeds if there is one,
// and the parcels that aren't picked out go straight on if they can.
fn new_switch(layout: Layout, cell: Cell, looks_for: Paper?, heading: Heading) -> Switch {
  others = [heading.clockwise(), heading.opposite().clockwise(), heading.opposite()]
  other = others.max_by(side => appeal(layout, cell, side)) else panic("there are three sides")
  if layout.arrivals(cell).has(other) and not layout.arrivals(cell).has(heading) {
    return Switch { looks_for, turn: heading, onward: other }
  }

  Switch { looks_for, turn: other, onward: heading }
}

// How likely it is that the player wants a switch's exit on this side.
fn appeal(layout: Layout, cell: Cell, side: Heading) -> Int {
  neighbor = cell.toward(side)
  if layout.exits(neighbor).has(side.opposite()) { return 0 }
  if not layout.floor.tiles.has(neighbor) { return 1 }
  if layout.floor.is_open(neighbor) and not layout.pieces.has(neighbor) { return 2 }
  is_fed_already = layout.arrivals(neighbor).any(arrival => arrival != side)
  if is_fed_already { 3 } else { 4 }
}

// The squares that a drag has been over, each of which touches the one before.
pub type Stroke { pub readonly cells: List<Cell>, pub readonly is_erasing: Bool }
  where cells.size > 0
  claim every i in 1..@cells.size { touches(@cells[i - 1], @cells[i]) }

pub fn Stroke.new(start: Cell, is_erasing: Bool = false) -> Stroke {
  Stroke { cells: [start], is_erasing }
}

pub fn Stroke.tip(self) -> Cell { @cells[@cells.size - 1] }

// A quick pointer skips squares, so this walks there one at a time. Going back the way it came
// takes back the belt that was just laid.
pub fn Stroke.reach(edit self, target: Cell) {
  claim @cells[0] == old @cells[0] and @cells[@cells.size - 1] == target
  claim terminates

  while @tip() != target {
    decreases (target.x - @tip().x).abs() + (target.y - @tip().y).abs()

    next = @tip().toward(first_step(@tip(), target))
    if not @is_erasing and @cells.size > 1 and @cells[@cells.size - 2] == next {
      @cells.truncate(@cells.size - 1)
    } else {
      @cells.push(next)
    }
  }
}

fn first_step(from: Cell, to: Cell) -> Heading {
  (dx, dy) = (to.x - from.x, to.y - from.y)
  if dx.abs() >= dy.abs() {
    return if dx > 0 { :right } else { :left }
  }

  if dy > 0 { :down } else { :up }
}

// For each switch that a drag has left, the side by which the last one did.
pub type LastDrags = Map<Cell, Heading>

// Lays belts along a stroke. The machines that it passes through stay, and are turned to follow it.
pub fn draw(edit layout: Layout, edit last_drags: LastDrags, stroke: Stroke) {
  claim identical(layout.floor, old layout.floor)

  if stroke.is_erasing {
    for cell in stroke.cells { layout.remove(cell) }
    return
  }

  for i in 1..stroke.cells.size {
    (from, to) = (stroke.cells[i - 1], stroke.cells[i])
    heading = from.heading_to(to) else panic("a stroke has a gap")
    layout.place(from, led(layout, from, heading, last_drags.get(from)))
    if layout.pieces.get(from) is some(:switch(_)) { last_drags[from] = heading }

    // A belt that's joined keeps its way, unless the two would meet head on.
    if layout.pieces.get(to) is none or layout.pieces.get(to) == Piece.belt(heading.opposite()) {
      layout.place(to, :belt(heading))
    }
  }
}

// The piece on this square once a belt has been drawn out of it. A switch keeps the exit that was
// last dragged out of it. If there's none, it gives up the one that's of less use.
fn led(layout: Layout, cell: Cell, heading: Heading, last_drag: Heading?) -> Piece {
  claim result.exits().has(heading)

  // The parcels that went by the last drag's side still do, and the others go by the new one.
  claim if layout.pieces.get(cell) is some(:switch(was)) and last_drag is some(side) {
    every outermost: Paper? {
      if Piece.switch(was).exits().has(side) and not Piece.switch(was).exits().has(heading) {
        result.exit(outermost)
          == if Piece.switch(was).exit(outermost) == side { side } else { heading }
      }
    }
  }

  piece = layout.pieces.get(cell) else return :belt(heading)
  :switch(switch) = piece else return facing(piece, heading)
  if piece.exits().has(heading) { return piece }
  keeps_turn = if last_drag is some(side) {
    side == switch.turn
  } else {
    appeal(layout, cell, switch.onward) < appeal(layout, cell, switch.turn)
  }

  if keeps_turn { return :switch(Switch { ..switch, onward: heading }) }
  :switch(Switch { ..switch, turn: heading })
}
