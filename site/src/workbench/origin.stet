// Where a floor comes from.

pub type Origin = numbered(Int) | friend | own

pub fn Origin.label(self) -> Text {
  match self {
    :numbered(number) => "Floor {number}"
    :friend => "From a friend"
    :own => "Your floor"
  }
}

// Whose layout set the par.
pub fn Origin.setter(self) -> Text {
  if self is :numbered(_) { "postmaster" } else { "author" }
}
