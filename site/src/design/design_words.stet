// What the page says about a design.
import ../play/words { money }
import ../rules/puzzle { Puzzle }

// What's missing before the floor can be shared, if anything is.
pub fn standing(puzzle: Puzzle, best: Int?, par: Int?) -> Text {
  if par is some(amount) { return "Ready to share. Your best of {money(amount)} is its par." }
  if best is some(amount) {
    return "The layout for your best of {money(amount)} is missing. To share this floor, win it again "
      + "for that much or less."
  }

  if not puzzle.parcels.is_empty() {
    return "To share this floor, play it and deliver every parcel. Your best bill will be its par."
  }

  var needs = List<Text>()
  if not puzzle.floor.tiles.any((_, tile) => tile.fixture is some(:chute(_))) { needs.push("a chute") }
  if not puzzle.floor.tiles.any((_, tile) => tile.fixture is some(:door(_))) { needs.push("a door") }
  needs.push("a parcel")
  "This floor can't be run or shared until it has {listed(needs)}."
}

fn listed(items: [Text]) -> Text {
  if items.size <= 1 { return items.join("") }
  "{items[..items.size - 1].join(", ")} and {items[items.size - 1]}"
}
