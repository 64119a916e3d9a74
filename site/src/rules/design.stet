// A floor that a player has designed, with its batch and a layout. It may be unfinished, but it
// never breaks a rule of designing.
import ./floor { Fixture, Floor, Tile }
import ./grid { Cell }
import ./layout { Layout, may_stand }
import ./paper { Paper }
import ./piece { Piece }
import ./trip { Parcel }

pub const least_side = 3
pub const most_columns = 16
pub const most_rows = 10
pub const most_chutes = 4
pub const most_parcels = 12
pub const longest_title = 40

pub type Width = Int where least_side <= it <= most_columns
pub type Height = Int where least_side <= it <= most_rows
pub type Title = Text where not it.is_blank() and it.char_count() <= longest_title
pub type Parcels = List<Parcel> where it.size <= most_parcels

pub const untitled: Title = "Untitled floor"

pub type Design {
  pub readonly title: Title,
  pub readonly layout: Layout,
  pub readonly parcels: Parcels,
}
  claim is_sound(@layout.floor, @parcels)

// The rules of designing, with their own numbers.
pub spec fn is_sound(floor: Floor, parcels: [Parcel]) -> Bool {
  3 <= floor.width <= 16
    and 3 <= floor.height <= 10
    and has_sound_fixtures(floor.tiles)
    and floor.stock == Paper.all.filter(paper => floor.stock.has(paper))
    and parcels.size <= 12
    and (every parcel in parcels { has_both_ends(floor, parcel) })
}

// Chutes 1 to 4 stand in yards, and no chute or door is there twice.
pub spec fn has_sound_fixtures(tiles: Map<Cell, Tile>) -> Bool {
  (every _, tile in tiles {
    if tile.fixture is some(:chute(number)) { 1 <= number <= 4 and tile.country is none }
  })
    and (every cell, tile in tiles {
      every other, twin in tiles {
        if tile.fixture is some(:chute(_) | :door(_)) and twin.fixture == tile.fixture {
          other == cell
        }
      }
    })
}

pub spec fn has_both_ends(floor: Floor, parcel: Parcel) -> Bool {
  floor.tiles.get(parcel.origin)?.fixture is some(:chute(_))
    and (any _, tile in floor.tiles { tile.fixture == Fixture.door(parcel.address) })
}

// Titles, layouts and the order of edits don't count.
pub spec fn is_same_puzzle(one: Design, other: Design) -> Bool {
  is_same_floor(one.layout.floor, other.layout.floor) and one.parcels == other.parcels
}

pub spec fn is_same_floor(one: Floor, other: Floor) -> Bool {
  one.width == other.width
    and one.height == other.height
    and one.stock == other.stock
    and (every cell: Cell { one.tiles.get(cell) == other.tiles.get(cell) })
}

// What an edit, a save or a link asks for. Some of it may not be able to stand.
pub data Sketch {
  title: Title,
  width: Width,
  height: Height,
  tiles: Map<Cell, Tile> = Map(),
  stock: List<Paper> = [],
  parcels: Parcels = [],
  pieces: Map<Cell, Piece> = Map(),
}

// This is the only way to make a design. It leaves out what can't stand.
pub fn Design.of(sketch: Sketch) -> Design {
  spec made = result.layout.floor
  claim result.title == sketch.title and made.width == sketch.width and made.height == sketch.height
  claim every paper: Paper { made.stock.has(paper) == sketch.stock.has(paper) }
  claim result.parcels == sketch.parcels.filter(parcel => has_both_ends(made, parcel))
  claim keeps_what_stands(sketch.pieces, result.layout)
  claim if has_sound_fixtures(sketch.tiles) { keeps_the_inside(sketch, made.tiles) }

  stock = Paper.all.filter(paper => sketch.stock.has(paper))
  floor = Floor(sketch.width, sketch.height, standing_tiles(sketch), stock)
  parcels = sketch.parcels.filter(parcel => can_be_sent(floor, parcel))
  Design { title: sketch.title, layout: standing_pieces(floor, sketch.pieces), parcels }
}

// The layout has just those of these pieces that may stand on its floor.
pub spec fn keeps_what_stands(pieces: Map<Cell, Piece>, layout: Layout) -> Bool {
  (every cell, piece in layout.pieces { pieces.get(cell) == piece })
    and (every cell, piece in pieces {
      if may_stand(layout.floor, cell, piece) { layout.pieces.get(cell) == piece }
    })
}

// Within the sketch's size, these tiles are just the sketch's.
pub spec fn keeps_the_inside(sketch: Sketch, tiles: Map<Cell, Tile>) -> Bool {
  (every cell, tile in tiles { sketch.tiles.get(cell) == tile })
    and (every cell, tile in sketch.tiles {
      if 0 <= cell.x < sketch.width and 0 <= cell.y < sketch.height { tiles.get(cell) == tile }
    })
}

fn standing_pieces(floor: Floor, pieces: Map<Cell, Piece>) -> Layout {
  claim identical(result.floor, floor) and keeps_what_stands(pieces, result)

  var layout = Layout(floor)
  for cell, piece in pieces { layout.place(cell, piece) }
  layout
}

fn standing_tiles(sketch: Sketch) -> Map<Cell, Tile> {
  claim has_sound_fixtures(result)
  claim every cell, _ in result { 0 <= cell.x < sketch.width and 0 <= cell.y < sketch.height }
  claim if has_sound_fixtures(sketch.tiles) { keeps_the_inside(sketch, result) }

  var tiles = Map<Cell, Tile>()
  for cell, tile in sketch.tiles {
    if not (0 <= cell.x < sketch.width and 0 <= cell.y < sketch.height) { continue }
    tiles[cell] = if can_join(tiles, tile) { tile } else { Tile { country: tile.country } }
  }

  tiles
}

fn can_join(tiles: Map<Cell, Tile>, tile: Tile) -> Bool {
  match tile.fixture {
    none | some(:crossing(_)) => true
    some(:chute(number)) if tile.country is not none or not (1 <= number <= most_chutes) => false
    else => not tiles.any((_, other) => other.fixture == tile.fixture)
  }
}

fn can_be_sent(floor: Floor, parcel: Parcel) -> Bool {
  claim result == has_both_ends(floor, parcel)

  floor.fixture_at(parcel.origin) is some(:chute(_))
    and floor.find(:door(parcel.address)) is not none
}

pub fn Design.blank() -> Design {
  var sketch = Sketch { title: untitled, width: 8, height: 5, stock: Paper.all }
  for y in 0..sketch.height {
    for x in 0..sketch.width { sketch.tiles[Cell { x, y }] = Tile {} }
  }

  Design.of(sketch)
}

// A copy has no layout.
pub fn Design.copied(title: Title, floor: Floor, parcels: Parcels) -> Design {
  Design.of(outline(title, floor, parcels))
}

pub fn Design.sketch(self) -> Sketch {
  Sketch { ..outline(@title, @layout.floor, @parcels), pieces: @layout.pieces }
}

fn outline(title: Title, floor: Floor, parcels: Parcels) -> Sketch {
  Floor { width, height, tiles, stock } = floor
  Sketch { title, width, height, tiles, stock, parcels }
}

pub fn Design.floor(self) -> read Floor { @layout.floor }
