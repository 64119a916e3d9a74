// The floor that runs by itself on the front page. It isn't one of the puzzles.
import ../rules/level { WrittenLevel }

pub const demo = WrittenLevel {
  id: "showcase",
  title: "A sorting floor at work",
  parcels: "1B 2A 2A 1B 2A 1B",
  floor: """
    .1 .  .  .  ~  r  r  r  ~  y  y  yA
    .  .  .  .  ~  r  r  r  y> y  y  y
    .  .  .  .  r> r  r  r  ~  ~  ~  ~
    .  .  .  .  ~  r  r  r  ~  b  b  bB
    .2 .  .  .  ~  r  r  r  b> b  b  b
    """,
  model: """
    1 +b> v .   ~ . .  .    ~ . .  A
    . .   v .   ~ . .  >    = > -> ^
    . .   > +r> = > -> ?y^v ~ ~ ~  ~
    . .   ^ .   ~ . .  v    ~ . >  B
    2 +y> ^ .   ~ . .  >    = > -^ .
    """,
}.finish()
