// The four things that a player can build.
import json { Json }
import ./grid { Heading }
import ./paper { Paper }

// A parcel whose outside is `looks_for` leaves by `turn`, and any other goes `onward`. A switch
// that looks for no paper picks out the bare gifts.
pub data Switch { looks_for: Paper?, turn: Heading, onward: Heading } where turn != onward

pub type Piece = belt(Heading) | wrapper(Paper, Heading) | unwrapper(Heading) | switch(Switch)

pub Piece is Json

// A piece is told the outermost layer and nothing else, so it has nothing else to decide from.
pub fn Piece.exit(self, outermost: Paper?) -> Heading {
  match self {
    :switch(switch) if outermost == switch.looks_for => switch.turn
    else => @onward()
  }
}

// The way out for every parcel that isn't picked out by a switch.
pub fn Piece.onward(self) -> Heading {
  match self {
    :belt(heading) | :wrapper(_, heading) | :unwrapper(heading) => heading
    :switch(switch) => switch.onward
  }
}

pub fn Piece.exits(self) -> List<Heading> {
  if self is :switch(switch) { [switch.onward, switch.turn] } else { [@onward()] }
}
