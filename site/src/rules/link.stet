// The floor's part of a link, which holds a design with its author's best layout.
import codec
import ./batch { dispatch }
import ./bill
import ./design { Design, is_same_floor, is_same_puzzle, is_sound }
import ./level { Level }
import ./packing { Flaw }
import ./puzzle { Puzzle }
import ./tariff

pub type Refusal = flawed(Flaw) | no_parcels | unsolved

// None of the ten floors has an id that starts with this.
const id_prefix = "made-"

// The id spells out the whole puzzle, and isn't a hash, so no link can be made to collide with
// another's.
pub fn puzzle_of(design: Design) -> Puzzle {
  id = id_prefix + codec.base64_url(packing.pack_puzzle(design))
  Puzzle { id, floor: design.floor(), parcels: design.parcels }
}

pub fn is_designed(puzzle: Puzzle) -> Bool { puzzle.id.starts_with(id_prefix) }

pub proof fn no_two_puzzles_share_an_id(one: Design, other: Design) {
  require puzzle_of(one).id == puzzle_of(other).id
  claim is_same_puzzle(one, other)

  packing.only_one_puzzle_packs_so(one, other)
}

pub proof fn the_same_puzzle_has_the_same_id(one: Design, other: Design) {
  require is_same_puzzle(one, other)
  claim puzzle_of(one).id == puzzle_of(other).id
}

pub fn write(design: Design) -> Text { codec.base64_url(packing.pack(design)) }

// A link has no par to be edited by hand. That's worked out here, by running its layout.
pub fn open(code: Str) -> Level {
  claim if succeeds {
    is_sound(result.model.floor, result.parcels) and result.parcels.size > 0
  }

  claim if succeeds {
    sent = dispatch(result.model, result.parcels)
    (every shipment in sent.shipments { shipment.trip.fate == :delivered })
      and result.par == tariff.for_clean_run(result.model, sent)
  }

  bytes = codec.from_base64_exact(code, codec.base64_url_safe) else fail Refusal.flawed(:unreadable)
  design = packing.unpack(bytes) catch flaw { fail Refusal.flawed(flaw) }
  if design.parcels.is_empty() { fail Refusal.no_parcels }
  Level {
    id: puzzle_of(design).id,
    title: design.title,
    brief: "A friend designed this floor, and its par is their own best. Can you match it?",
    hint: "This floor can be won for par. The author's own layout came with the link.",
    parcels: design.parcels,
    model: design.layout,
    par: bill.score(design.layout, dispatch(design.layout, design.parcels))
      else fail Refusal.unsolved,
  }
}

// A link never opens as anything but what was shared.
pub proof fn a_link_gives_what_was_shared(sent: Design) {
  claim if open(write(sent)) returns level {
    is_same_floor(level.model.floor, sent.layout.floor)
      and level.parcels == sent.parcels
      and level.id == puzzle_of(sent).id
      and level.title == sent.title
  }

  prove codec.from_base64_exact(write(sent), codec.base64_url_safe) is not some(bytes)
    or bytes == packing.pack(sent)

  if packing.unpack(packing.pack(sent)) returns read_back {
    packing.the_bytes_fix_the_puzzle(read_back, sent)
  }
}

// A friend's floor is saved as its link, under its puzzle's id, and is checked afresh each time.
// It's none if that has been damaged.
pub fn reopen(saved: Str, id: Str) -> Level? {
  claim if result is some(level) {
    level.id == id and open(saved) returns opened and identical(level, opened)
  }

  level = open(saved) catch _ { return none }
  if level.id == id { level } else { none }
}

// Whether a link that opens as `offered` takes the place of the one that's saved for its puzzle.
pub fn takes_over(offered: Level, saved: Str) -> Bool {
  claim result == (reopen(saved, offered.id) is not some(was) or offered.par < was.par)

  standing = reopen(saved, offered.id) else return true
  offered.par < standing.par
}
