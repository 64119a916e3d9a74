// The first five floors, which each bring in one idea. rules/notation.stet explains the drawings.
import ../rules/level { WrittenLevel }

pub const first_border = WrittenLevel {
  id: "first-border",
  title: "The First Border",
  brief: "Rubria admits only red parcels, and door A takes only bare gifts. Drag a belt from the "
    + "chute to the door, then put a wrapper and an unwrapper on it.",
  hint: "Wrap in red anywhere before the crossing, and unwrap anywhere after it. A machine "
    + "that's put on a belt keeps the belt's direction.",
  stock: [:red],
  parcels: "1A 1A 1A",
  floor: """
    ~  .  .  .  ~  ~  r  r  r  ~
    .1 .  .  .  ~  r  r  r  r  r
    .  .  .  .  r> r  r  r  r  r
    .  .  .  .  ~  r  r  r  r  rA
    ~  .  .  ~  ~  ~  r  r  r  ~
    """,
  model: """
    ~  .  .   .  ~  ~  .  .  .  ~
    1  >  +r> v  ~  .  .  .  .  .
    .  .  .   >  =  >  -> >  v  .
    .  .  .   .  ~  .  .  .  >  A
    ~  .  .   ~  ~  ~  .  .  .  ~
    """,
}

pub const last_on = WrittenLevel {
  id: "last-on",
  title: "Last On, First Off",
  brief: "Azuria lies beyond Rubria, and wrappers can stand only in the yard. Each parcel has to "
    + "set out dressed for both borders.",
  hint: "The paper that's needed last has to go on first. Wrap in blue and then in red, and "
    + "take one layer off in each country.",
  stock: [:red, :blue],
  parcels: "1A 1A 1A",
  floor: """
    ~  .  .  .  ~  r  r  r  ~  ~  b  b  ~
    .  .  .  .  ~  r  r  r  b> b  b  b  b
    .1 .  .  .  ~  r  r  r  ~  b  b  b  bA
    .  .  .  .  r> r  r  r  ~  b  b  b  b
    ~  .  .  .  ~  r  r  ~  ~  ~  b  b  ~
    """,
  model: """
    ~  .   .   .  ~  .  .  .  ~  ~  .  .  ~
    .  .   .   .  ~  .  .  >  =  >  -> v  .
    1  +b> +r> v  ~  .  .  ^  ~  .  .  >  A
    .  .   .   >  =  >  -> ^  ~  .  .  .  .
    ~  .   .   .  ~  .  .  ~  ~  ~  .  .  ~
    """,
}

pub const two_doors = WrittenLevel {
  id: "two-doors",
  title: "Two Doors, One Crossing",
  brief: "Every parcel looks red at the border, and a switch can't read an address. Hide the "
    + "directions under the red paper, and sort by them on the far side.",
  hint: "Give one chute's parcels a layer of any color before the belts merge. Over the border, "
    + "take off the red, and let a switch pick out that color. It's cheaper to mark the chute "
    + "that has fewer parcels.",
  stock: [:red, :green],
  parcels: "2A 1B 2A 1B 2A",
  floor: """
    ~  .  .  .  ~  ~  ~  r  r  r  r  ~
    .1 .  .  .  .  ~  r  r  r  r  r  rA
    .  .  .  .  .  ~  r  r  r  r  r  r
    .  .  .  .  .  r> r  r  r  r  r  r
    .  .  .  .  .  ~  r  r  r  r  r  r
    .2 .  .  .  .  ~  r  r  r  r  r  rB
    ~  .  .  .  ~  ~  ~  r  r  r  r  ~
    """,
  model: """
    ~  .   .  .   ~  ~  ~  .  .  .  .  ~
    1  +gv .  .   .  ~  .  .  .  .  .  A
    .  v   .  .   .  ~  .  .  .  .  .  ^
    .  >   >  +r> >  =  >  -> >  >  >  ?gv^
    .  ^   .  .   .  ~  .  .  .  .  .  -v
    2  ^   .  .   .  ~  .  .  .  .  .  B
    ~  .   .  .   ~  ~  ~  .  .  .  .  ~
    """,
}

pub const neighbors = WrittenLevel {
  id: "neighbors",
  title: "Good Neighbors",
  brief: "Three doors in three countries, and the only way to any of them is through Rubria.",
  hint: "The paper for the next border can be the directions too. Once the red is off, a parcel "
    + "is blue, green or bare.",
  stock: [:red, :green, :blue],
  parcels: "1B 2C 3A 1B 2C 3A",
  floor: """
    ~  .  .  .  ~  ~  r  r  r  ~  b  b  b  ~
    .1 .  .  .  ~  r  r  r  r  b> b  b  b  bA
    .  .  .  .  ~  r  r  r  r  ~  b  b  b  ~
    .2 .  .  .  r> r  r  r  rC ~  ~  ~  ~  ~
    .  .  .  .  ~  r  r  r  r  ~  g  g  g  ~
    .3 .  .  .  ~  r  r  r  r  g> g  g  g  gB
    ~  .  .  .  ~  ~  r  r  r  ~  g  g  g  ~
    """,
  model: """
    ~  .   .   .  ~  ~  .    .    .  ~  .  .  .  ~
    1  +gv .   .  ~  .  .    >    >  =  >  -> >  A
    .  v   .   .  ~  .  .    ^    .  ~  .  .  .  ~
    2  >   +r> >  =  -> ?gv> ?b^> C  ~  ~  ~  ~  ~
    .  ^   .   .  ~  .  v    .    .  ~  .  .  .  ~
    3  +b^ .   .  ~  .  >    >    >  =  >  -> >  B
    ~  .   .   .  ~  ~  .    .    .  ~  .  .  .  ~
    """,
}

pub const already_wrapped = WrittenLevel {
  id: "already-wrapped",
  title: "Already Wrapped",
  brief: "These senders did their own wrapping, and everything comes down one chute. Study the "
    + "manifest, since two kinds of parcel look alike from the outside.",
  hint: "Leave the senders' paper on, as your directions. In Verdania, pick out the red ones. "
    + "Then take the blue off the rest, and look again.",
  parcels: "1A/yb 1B/b 1C/r 1B/b 1A/yb 1C/r",
  floor: """
    ~  .  .  ~  ~  g  g  g  g  g  g  ~
    .  .  .  .  ~  g  g  g  g  g  g  gA
    .  .  .  .  ~  g  g  g  g  g  g  g
    .1 .  .  .  g> g  g  g  g  g  g  gB
    .  .  .  .  ~  g  g  g  g  g  g  g
    .  .  .  .  ~  g  g  g  g  g  g  gC
    ~  .  .  .  ~  ~  g  g  g  g  ~  ~
    """,
  model: """
    ~  .  .   ~  ~  .  .  .  .    .  .    ~
    .  .  .   .  ~  .  .  .  .    .  >    A
    .  .  .   .  ~  .  .  .  .    .  -^   .
    1  >  +g> >  =  >  -> >  ?rv> -> ?y^> B
    .  .  .   .  ~  .  .  .  v    .  .    .
    .  .  .   .  ~  .  .  .  >    -> >    C
    ~  .  .   .  ~  ~  .  .  .    .  ~    ~
    """,
}
