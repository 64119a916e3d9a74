// Where each save is in the browser's storage. Players' saves are under these keys, so they can't
// change.

pub const bests = "wrapped.bests"

// The layout that's on one of the ten floors, or on a friend's. A design has its own.
pub fn layout(puzzle_id: Str) -> Text { "wrapped.floor.{puzzle_id}" }

pub fn kept_layout(puzzle_id: Str) -> Text { "wrapped.best-layout.{puzzle_id}" }

// The floors that a player can add and delete.
pub table FloorKind | prefix: Str {
  design            | "wrapped.design."
  friend            | "wrapped.friend."
}

pub fn floor(kind: FloorKind, id: Str) -> Text { "{kind.prefix}{id}" }

// A best and its kept layout belong to the puzzle, so they outlast its floor.
pub fn deleted_with(kind: FloorKind, id: Str) -> List<Text> {
  match kind {
    :design => [floor(kind, id)]
    :friend => [floor(kind, id), layout(id)]
  }
}
