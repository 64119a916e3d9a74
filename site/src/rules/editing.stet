// The ways to change a design, and what a change takes with it.
import ./design { Design, Height, Parcels, Sketch, Title, Width, has_both_ends, keeps_what_stands }
import ./floor { Fixture, Floor, Tile }
import ./grid { Cell }
import ./paper { Paper }
import ./piece { Piece }
import ./trip { Parcel }

pub type Edit =
  | rename(Title)
  | resize(Width, Height)
  | paint(List<Cell>, country: Paper?)
  | dig(List<Cell>)  // These squares become gaps.
  | fix(Cell, Fixture)
  | erase(List<Cell>)  // These squares keep only their ground.
  | stock(List<Paper>)
  | batch(Parcels)
  | build(Map<Cell, Piece>)

pub type Refusal = no_ground | chute_abroad

// Why the fixture can't go there, or none if it can.
pub fn refusal(floor: Floor, cell: Cell, fixture: Fixture) -> Refusal? {
  tile = floor.tiles.get(cell) else return Refusal.no_ground
  if fixture is :chute(_) and tile.country is not none { return Refusal.chute_abroad }
  none
}

pub fn edited(design: Design, change: Edit) -> Design {
  // Unless it's asked to, an edit takes only the pieces and parcels that can no longer stand.
  claim if change is not (:erase(_) | :build(_)) {
    keeps_what_stands(design.layout.pieces, result.layout)
  }

  claim if change is not (:fix(_, :chute(_)) | :batch(_)) {
    result.parcels == design.parcels.filter(parcel => has_both_ends(result.layout.floor, parcel))
  }

  // Resizing gives the size that was asked for, and takes nothing from inside it.
  claim if change is :resize(width, height) {
    (before, after) = (design.layout, result.layout)
    after.floor.width == width
      and after.floor.height == height
      and (every cell: Cell {
        if 0 <= cell.x < width and 0 <= cell.y < height {
          after.floor.tiles.get(cell) == before.floor.tiles.get(cell)
            and after.pieces.get(cell) == before.pieces.get(cell)
        }
      })
  }

  var sketch = design.sketch()
  match change {
    :rename(title) => sketch.title = title
    :resize(width, height) => (sketch.width, sketch.height) = (width, height)
    :paint(cells, country) => for cell in cells {
      sketch.tiles.get_or_insert(cell, Tile {}).country = country
    }
    :dig(cells) => sketch.tiles.retain((cell, _) => not cells.has(cell))
    :fix(cell, fixture) => fix(edit sketch, design.floor(), cell, fixture)
    :erase(cells) => for cell in cells {
      set_fixture(edit sketch.tiles, cell, none)
      _ = sketch.pieces.swap_remove(cell)
    }
    :stock(papers) => sketch.stock = papers
    :batch(parcels) => sketch.parcels = parcels
    :build(pieces) => sketch.pieces = pieces
  }

  Design.of(sketch)
}

// A chute or a door that's on the floor already is moved.
fn fix(edit sketch: Sketch, floor: Floor, cell: Cell, fixture: Fixture) {
  if refusal(floor, cell, fixture) is not none or floor.fixture_at(cell) == fixture { return }
  was = floor.find(fixture)
  if fixture is not :crossing(_) and was is some(old_cell) {
    set_fixture(edit sketch.tiles, old_cell, none)
  }

  set_fixture(edit sketch.tiles, cell, fixture)

  // A chute brings its own parcels, and doesn't take over those of one that it replaces.
  if fixture is :chute(_) {
    sketch.parcels = sketch.parcels.filter(parcel => parcel.origin != cell).map(parcel => Parcel {
      ..parcel,
      origin: if parcel.origin == was { cell } else { parcel.origin },
    })
  }
}

fn set_fixture(edit tiles: Map<Cell, Tile>, cell: Cell, fixture: Fixture?) {
  if edit tiles.get(cell) is some(tile) { tile.fixture = fixture }
}

pub data Loss { fixtures: List<Fixture> = [], pieces: List<Piece> = [], parcels: Int = 0 }

// What the first design has and the second lacks. A chute or a door that has moved isn't lost, and
// nor is a crossing that has turned.
pub fn Loss.between(before: Design, after: Design) -> Loss {
  var loss = Loss { parcels: max(before.parcels.size - after.parcels.size, 0) }
  for cell, tile in before.floor().tiles {
    fixture = tile.fixture else continue
    is_kept = if fixture is :crossing(_) {
      after.floor().fixture_at(cell) is some(:crossing(_))
    } else {
      after.floor().find(fixture) is not none
    }

    if not is_kept { loss.fixtures.push(fixture) }
  }

  for cell, piece in before.layout.pieces {
    if not after.layout.pieces.has(cell) { loss.pieces.push(piece) }
  }

  loss
}
