// What the page says about a design.
import ../parts/words { money }
import ../rules/brush { Brush }
import ../rules/editing { Loss, Refusal }
import ../rules/puzzle { Puzzle }

// What's missing before the floor can be shared, if anything is.
pub fn standing(puzzle: Puzzle, best: Int?, par: Int?) -> Text {
  if par is some(amount) {
    return "Ready to share. Your best of {money(amount)} is its par."
  }

  if best is some(amount) {
    return "The layout for your best of {money(amount)} is missing. To share this floor, win it again "
      + "for that much or less."
  }

  if not puzzle.parcels.is_empty() {
    return "To share this floor, play it and deliver every parcel. Your best bill will be its par."
  }

  var needs = List<Text>()
  if not puzzle.floor.tiles.any((_, tile) => tile.fixture is some(:chute(_))) {
    needs.push("a chute")
  }

  if not puzzle.floor.tiles.any((_, tile) => tile.fixture is some(:door(_))) {
    needs.push("a door")
  }

  needs.push("a parcel")
  "This floor can't be run or shared until it has {listed(needs)}."
}

pub fn loss(lost: Loss) -> Text {
  var items = List<Text>()
  for fixture in lost.fixtures {
    if fixture is :chute(number) { items.push("chute {number}") }
    if fixture is :door(address) { items.push("door {address.letter}") }
  }

  items.sort()
  kinds = [
    (Int(lost.fixtures.count(it => it is :crossing(_))), "crossing", "crossings"),
    (Int(lost.pieces.count(it => it is :belt(_))), "belt", "belts"),
    (Int(lost.pieces.count(it => it is :wrapper(_, _))), "wrapper", "wrappers"),
    (Int(lost.pieces.count(it => it is :unwrapper(_))), "unwrapper", "unwrappers"),
    (Int(lost.pieces.count(it => it is :switch(_))), "switch", "switches"),
    (lost.parcels, "parcel", "parcels"),
  ]

  for (count, one, many) in kinds {
    if count > 0 { items.push(count.with_noun(one, many)) }
  }

  "That removed {listed(items)}."
}

pub table refusal(reason: Refusal) -> Str {
  :no_ground    => "There's no ground there. Paint some first."
  :chute_abroad => "Chutes can stand only in a yard."
}

pub fn brush_name(brush: Brush) -> Text {
  match brush {
    :gap => "Gap"
    :land(country) => "{country?.country else "Yard"}"
    :chute(number) => "Chute {number}"
    :door(address) => "Door {address.letter}"
    :crossing => "Crossing"
    :eraser => "Eraser"
  }
}

pub fn brush_help(brush: Brush) -> Text {
  match brush {
    :gap => "Drag to take the ground away."
    :land(none) => "Drag to paint the yard, where chutes and wrappers stand."
    :land(some(paper)) => "Drag to paint {paper.country}, which admits only {paper.name}."
    :chute(number) =>
      "Click in a yard to place or move chute {number}. Parcels leave it to the right."
    :door(address) => "Click any ground to place or move door {address.letter}."
    :crossing => "Click any ground for a one-way crossing. Click it again to turn it."
    :eraser => "Click or drag to remove fixtures and pieces."
  }
}

fn listed(items: [Text]) -> Text {
  if items.size <= 1 { return items.join("") }
  "{items[..items.size - 1].join(", ")} and {items[items.size - 1]}"
}
