// The floors, in the order that they're played. They're read and checked when the page is built.
import ../rules/level { Level }
import ./lessons
import ./puzzles

pub const all: List<Level> = [
  lessons.first_border,
  lessons.last_on,
  lessons.two_doors,
  lessons.neighbors,
  lessons.already_wrapped,
  puzzles.only_red,
  puzzles.pass_the_parcel,
  puzzles.mislabeled,
  puzzles.free_port,
  puzzles.christmas_eve,
].map(written => written.finish())
