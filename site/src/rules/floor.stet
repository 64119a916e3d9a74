// A sorting floor as it's handed to the player: its ground, and what's bolted down on it.
import json { Json }
import ./grid { Cell, Heading }
import ./paper { Paper }

pub table Address | letter: Char {
  a               | 'A'
  b               | 'B'
  c               | 'C'
  d               | 'D'
  e               | 'E'
}

pub type Fixture =
  | chute(number: Int)
  | crossing(Heading)  // A one-way belt over the gap between two lands.
  | door(Address)

// A tile with no country is part of the yard, which belongs to the post office.
pub data Tile { country: Paper? = none, fixture: Fixture? = none }

pub Address is Json
pub Tile is Json

pub type Floor {
  pub readonly width: Int,
  pub readonly height: Int,
  pub readonly tiles: Map<Cell, Tile>,  // A square that isn't here is a gap.
  pub readonly stock: List<Paper>,      // The papers that wrappers can be loaded with.
}
  // All of the ground is within the part that's drawn, and that the cursor can reach.
  claim every cell, _ in @tiles { 0 <= cell.x < @width and 0 <= cell.y < @height }

pub const chute_heading = Heading.right

pub fn Floor.new(width: Int, height: Int, tiles: Map<Cell, Tile>, stock: [Paper]) -> Floor {
  require every cell, _ in tiles { 0 <= cell.x < width and 0 <= cell.y < height }

  Floor { width, height, tiles, stock }
}

pub fn Floor.country_at(self, cell: Cell) -> Paper? { (try @tiles.get(cell)).country }

pub fn Floor.fixture_at(self, cell: Cell) -> Fixture? { (try @tiles.get(cell)).fixture }

// Whether there's ground here with nothing bolted to it.
pub fn Floor.is_open(self, cell: Cell) -> Bool { @tiles.has(cell) and @fixture_at(cell) is none }

pub fn Floor.contains(self, cell: Cell) -> Bool { 0 <= cell.x < @width and 0 <= cell.y < @height }

pub fn Floor.find(self, fixture: Fixture) -> Cell? {
  for cell, tile in @tiles {
    if tile.fixture == fixture { return cell }
  }

  none
}
