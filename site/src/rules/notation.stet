// Reads floors and layouts that are drawn as text, with a word for each square. These drawings are
// part of the program, so a mistake in one is a panic.
//
// In a floor:                            In a layout:
//   ~    a gap                             >     a belt, and likewise ^ v <
//   .    the yard                          +r>   a red wrapper
//   r    Rubria, and likewise g b y        ->    an unwrapper
//   .1   chute 1, in the yard              ?r^>  a switch that sends red up, and the rest right
//   r>   a crossing into Rubria            ?_^>  the same for bare gifts
//   rA   door A, in Rubria                 Any other word is an empty square.
import ./floor { Address, Fixture, Floor, Tile }
import ./grid { Cell, Heading }
import ./layout { Layout }
import ./paper { Paper }
import ./piece { Piece, Switch }
import ./trip { Parcel }
import ./wrapping { Wrapping }

pub fn read_floor(drawing: Str, stock: [Paper] = Paper.all) -> Floor {
  var width = 0, height = 0, tiles = Map<Cell, Tile>()
  for cell, word in words_by_cell(drawing) {
    width = max(width, cell.x + 1)
    height = max(height, cell.y + 1)
    match word[..] {
      ['~'] => {}
      [land] => tiles[cell] = Tile { country: country(land) }
      [land, mark] => tiles[cell] = Tile { country: country(land), fixture: fixture(mark) }
      else => panic("a floor has a word that's too long")
    }
  }

  Floor(width, height, tiles, stock)
}

pub fn read_layout(floor: Floor, drawing: Str) -> Layout {
  var layout = Layout(floor)
  for cell, word in words_by_cell(drawing) {
    found = piece(word) else continue
    if layout.refusal(cell, found) is not none { panic("a piece can't stand where it's drawn") }
    layout.place(cell, found)
  }

  layout
}

// Reads layers from the inside out, so "gr" is green under red.
pub fn read_wrapping(letters: Str) -> Wrapping {
  Wrapping.of(letters.chars.list().map(paper)) else panic("a parcel has too many layers")
}

// Reads words such as "1A", a bare gift from chute 1 for door A, and "1A/gr", one that's wrapped.
pub fn read_parcels(floor: Floor, words: Str) -> List<Parcel> {
  words.words().list().map(word => {
    (route, letters) = word.cut('/')
    [from, to] = route.chars.list() else panic("a parcel needs a chute and a door")
    origin = floor.find(fixture(from)) else panic("a parcel's chute isn't on the floor")
    :door(address) = fixture(to) else panic("that isn't a door")
    Parcel { origin, address, wrapping: read_wrapping(letters else "") }
  })
}

fn words_by_cell(drawing: Str) -> Map<Cell, List<Char>> {
  var words = Map<Cell, List<Char>>()
  for y, line in drawing.lines() {
    for x, word in line.words().list() { words[Cell { x, y }] = word.chars.list() }
  }

  words
}

fn piece(word: [Char]) -> Piece? {
  match word {
    ['+', letter, arrow] => :wrapper(paper(letter), heading(arrow))
    ['-', arrow] => :unwrapper(heading(arrow))
    ['?', letter, turn, onward] => {
      looks_for: Paper? = if letter == '_' { none } else { paper(letter) }
      :switch(Switch { looks_for, turn: heading(turn), onward: heading(onward) })
    }
    [arrow] => :belt(try Heading.from_arrow(arrow))
    else => none
  }
}

fn fixture(mark: Char) -> Fixture {
  if mark.to_digit(10) is some(number) { return :chute(number) }
  if Address.all.first_where(address => address.letter == mark) is some(address) {
    return :door(address)
  }

  :crossing(heading(mark))
}

fn country(letter: Char) -> Paper? {
  if letter == '.' { none } else { paper(letter) }
}

fn paper(letter: Char) -> Paper { Paper.from_letter(letter) else panic("that isn't a paper") }

fn heading(arrow: Char) -> Heading { Heading.from_arrow(arrow) else panic("that isn't an arrow") }
