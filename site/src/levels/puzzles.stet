// The last five floors, which each need a trick. rules/notation.stet explains the drawings.
import ../rules/level { WrittenLevel }

pub const only_red = WrittenLevel {
  id: "only-red",
  title: "Nothing but Red",
  brief: "The yard has run out of every paper but red, and there are three doors to tell apart.",
  hint: "A switch can't count, but it can tell a bare gift from a wrapped one. Send one, two or "
    + "three layers, and peel them one at a time. The busiest chute should get the fewest.",
  stock: [:red],
  parcels: "1A 2B 1A 3C 1A 3C 1A",
  floor: """
    ~  .  .  .  .  ~  ~  r  r  r  r  r  ~
    .1 .  .  .  .  ~  r  r  r  r  r  r  rA
    .  .  .  .  .  ~  r  r  r  r  r  r  r
    .2 .  .  .  .  r> r  r  r  r  r  r  rB
    .  .  .  .  .  ~  r  r  r  r  r  r  r
    .3 .  .  .  .  ~  r  r  r  r  r  r  rC
    ~  .  .  .  ~  ~  ~  ~  r  r  r  r  ~
    """,
  model: """
    ~  .   .   .   .  ~  ~  .  .  .  .    .    ~
    1  >   >   v   .  ~  .  .  .  .  >    >    A
    .  .   .   v   .  ~  .  .  .  .  ^    .    .
    2  +r> +r> +r> >  =  >  -> >  >  ?_^v ->   B
    .  .   ^   .   .  ~  .  .  .  .  ->   ?_v^ .
    3  >   ^   .   .  ~  .  .  .  .  .    >    C
    ~  .   .   .   ~  ~  ~  ~  .  .  .    .    ~
    """,
}

pub const pass_the_parcel = WrittenLevel {
  id: "pass-the-parcel",
  title: "Pass the Parcel",
  brief: "Every one of these is for door A, but no two are wrapped alike, and one is too thick "
    + "to take another sheet.",
  hint: "A belt may loop. One unwrapper and one switch that looks for bare gifts can peel any "
    + "number of layers.",
  parcels: "1A/r 1A/gyr 1A/bg 1A/rgbyg 1A/yrby",
  floor: """
    ~  .  .  .  .  ~  ~  b  b  b  ~
    .  .  .  .  .  ~  b  b  b  b  b
    .1 .  .  .  .  b> b  b  b  b  bA
    .  .  .  .  .  ~  b  b  b  b  b
    ~  .  .  .  ~  ~  b  b  b  ~  ~
    """,
  model: """
    ~  .  .    .  .   ~  ~  .  .  .  ~
    .  v  <    .  .   ~  .  .  .  .  .
    1  -> ?_>^ >  +b> =  >  -> >  >  A
    .  .  .    .  .   ~  .  .  .  .  .
    ~  .  .    .  ~   ~  .  .  .  ~  ~
    """,
}

pub const mislabeled = WrittenLevel {
  id: "mislabeled",
  title: "Mislabeled",
  brief: "Someone mixed up the rolls. The red parcels are for Azuria and the blue ones are for "
    + "Rubria, and they all go by way of Aurelia.",
  hint: "Sort twice. Split the parcels in the yard to give each the paper it really needs, "
    + "merge them for the gold, and split them again in Aurelia.",
  parcels: "1A/r 1B/b 1B/b 1A/r 1B/b 1A/r",
  floor: """
    ~  .  .  .  .  ~  ~  y  y  ~  b  b  b  ~
    .  .  .  .  .  ~  y  y  y  b> b  b  b  bA
    .  .  .  .  .  ~  y  y  y  ~  b  b  b  ~
    .1 .  .  .  .  y> y  y  y  ~  ~  ~  ~  ~
    .  .  .  .  .  ~  y  y  y  ~  r  r  r  ~
    .  .  .  .  .  ~  y  y  y  r> r  r  r  rB
    ~  .  .  .  ~  ~  ~  y  y  ~  r  r  r  ~
    """,
  model: """
    ~  .    .   .  .   ~  ~  .  .    ~  .  .  .  ~
    .  .    .   .  .   ~  .  .  >    =  -> -> >  A
    .  >    +b> v  .   ~  .  .  ^    ~  .  .  .  ~
    1  ?r^> +r> >  +y> =  -> >  ?b^v ~  ~  ~  ~  ~
    .  .    .   .  .   ~  .  .  v    ~  .  .  .  ~
    .  .    .   .  .   ~  .  .  >    =  -> -> >  B
    ~  .    .   .  ~   ~  ~  .  .    ~  .  .  .  ~
    """,
}

pub const free_port = WrittenLevel {
  id: "free-port",
  title: "The Free Port",
  brief: "Five borders and a fork call for six layers, and a parcel holds only five. Luckily, "
    + "the post office keeps a second yard along the way.",
  hint: "Wrap only for the borders before the free port, over the directions. When a parcel "
    + "gets there, wrap it for the rest of the way.",
  parcels: "2B 1A 2B 1A 2B",
  floor: """
    .1 .  .  .  ~  r  r  ~  ~  g  g  g  ~  b  ~
    .  .  .  .  r> r  r  r  g> g  g  g  b> b  b
    .2 .  .  .  ~  r  r  r  ~  g  g  ~  ~  b  b
    ~  ~  ~  ~  ~  ~  ~  ~  ~  ~  ~  ~  ~  b  b
    rA r  r  r  ~  ~  y  y  ~  .  .  .  ~  b  b
    r  r  r  r  r< y  y  y  y< .  .  .  .< b  b
    rB r  r  r  ~  y  y  y  ~  .  .  .  ~  b  ~
    """,
  model: """
    1  +yv  .   .   ~  .  .  ~  ~  .   .   .  ~  .  ~
    .  +b>  +g> +r> =  >  -> >  =  >   ->  >  =  v  .
    2  ^    .   .   ~  .  .  .  ~  .   .   ~  ~  v  .
    ~  ~    ~   ~   ~  ~  ~  ~  ~  ~   ~   ~  ~  -v .
    A  -<   .   .   ~  ~  .  .  ~  .   .   .  ~  v  .
    .  ?y^v <   -<  =  <  -< <  =  +y< +r< <  =  <  .
    B  <    .   .   ~  .  .  .  ~  .   .   .  ~  .  ~
    """,
}

pub const christmas_eve = WrittenLevel {
  id: "christmas-eve",
  title: "Christmas Eve",
  brief: "Four chutes, four countries, five doors, and one crossing out of the yard. Everyone is "
    + "waiting up.",
  hint: "Work backward from each door, and write down the layers that it needs. Chute 3's gold "
    + "parcels are already dressed for Aurelia, and can share a green wrapper with chute 4.",
  parcels: "1B 2A 3D/y 4C 3E 1B 2A 3D/y 4C 2A",
  floor: """
    ~  .  .  .  .  ~  ~  ~  ~  ~  b  b  b  b  ~
    .1 .  .  .  .  ~  r  r  r  ~  b  b  b  b  bA
    .  .  .  .  .  ~  r  r  r  b> b  b  b  b  b
    .2 .  .  .  .  ~  r  r  r  ~  b  b  b  b  bB
    .  .  .  .  .  r> r  r  r  ~  ~  ~  ~  ~  ~
    .3 .  .  .  .  ~  r  r  r  ~  g  g  ~  y  yD
    .  .  .  .  .  ~  r  r  r  g> g  g  y> y  y
    .4 .  .  .  .  ~  r  rE r  ~  g  g  ~  y  y
    ~  .  .  .  .  ~  ~  ~  ~  ~  gC g  ~  y  ~
    """,
  model: """
    ~  .    .  .   .  ~  ~  ~  ~    ~  .  .    .  .    ~
    1  +yv  .  .   .  ~  .  .  .    ~  .  .    .  >    A
    .  v    .  .   .  ~  .  .  >    =  >  ->   >  ?yv^ .
    2  +b>  v  .   .  ~  .  .  ^    ~  .  .    .  ->   B
    .  .    >  +r> >  =  -> >  ?b^v ~  ~  ~    ~  ~    ~
    3  ?yv> ^  .   .  ~  .  .  v    ~  .  .    ~  .    D
    .  +g>  ^  .   .  ~  .  v  ?g>< =  -> ?y>v =  ->   ^
    4  ^    .  .   .  ~  .  E  .    ~  .  v    ~  .    .
    ~  .    .  .   .  ~  ~  ~  ~    ~  C  <    ~  .    ~
    """,
}
