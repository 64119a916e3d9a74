// The four papers. Each is the color of one country, so a Paper also stands for that country.
import json { Json }

pub table Paper | country: Str | letter: Char {
  red           | "Rubria"     | 'r'
  green         | "Verdania"   | 'g'
  blue          | "Azuria"     | 'b'
  gold          | "Aurelia"    | 'y'
}

pub Paper is Json

// Floors and layouts are written as text, with a letter for each paper.
pub fn Paper.from_letter(letter: Char) -> Paper? {
  Paper.all.first_where(paper => paper.letter == letter)
}
