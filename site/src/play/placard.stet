// What the screen says about the floor that's being played.
import ../rules/level { Level }

pub type Origin = numbered(Int) | friend | own

// A design has no hint, and no par until it's been won.
pub data Placard { origin: Origin, title: Text, brief: Text, par: Int?, hint: Level? }

pub fn Placard.of(level: Level, origin: Origin) -> Placard {
  Placard { origin, title: level.title, brief: level.brief, par: level.par, hint: level }
}

pub fn Origin.label(self) -> Text {
  match self {
    :numbered(number) => "Floor {number}"
    :friend => "From a friend"
    :own => "Your floor"
  }
}

// Whose layout set the par.
pub fn Origin.setter(self) -> Text {
  if self is :numbered(_) { "postmaster" } else { "author" }
}
