// What the screen says about the floor that's being played.
import ../rules/level { Level }
import ../workbench/origin { Origin }

// A design has no hint, and no par until it's been won.
pub data Placard { origin: Origin, title: Text, brief: Text, par: Int?, hint: Level? }

pub fn Placard.of(level: Level, origin: Origin) -> Placard {
  Placard { origin, title: level.title, brief: level.brief, par: level.par, hint: level }
}
