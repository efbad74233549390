// Capitals and digits, five dots wide and seven high.

import ./picture { Picture, Roll }

const glyph_width = 5
const glyph_height = 7

// Each letter has a blank column after it, and each line has two blank rows below it.
const cell_width = glyph_width + 1
const line_gap = 2
pub const line_height = glyph_height + line_gap

// How many letters fit on a line.
pub fn columns(roll: Roll, scale: Int) -> Int { roll.width / (cell_width * scale) }

// Adds a centered line of text, with each of the font's dots drawn `scale` dots wide and high.
pub fn add_line(edit paper: Picture, text: Str, scale: Int) {
  require scale >= 1, text.size <= columns(paper.roll, scale)
  require text.bytes.all(letter => letter is 'A'..='Z' | '0'..='9' | ' ' | '.' | '-')

  glyphs = text.bytes.map(letter => glyph(letter))
  left = (paper.roll.width - text.size * cell_width * scale) / 2
  paper.draw(glyph_height * scale, (x, y) => {
    column = (x - left).floor_div(scale)
    shape = glyphs.get(column.floor_div(cell_width)) else return false
    shape.get(y / scale * cell_width + column % cell_width) == '#'
  })

  paper.feed(line_gap * scale)
}

// A letter's rows, from the top. The space after a row serves as its blank column.
table glyph(letter: u8) -> Str {
  '0'  => ".###. #...# #..## #.#.# ##..# #...# .###."
  '1'  => "..#.. .##.. ..#.. ..#.. ..#.. ..#.. .###."
  '2'  => ".###. #...# ....# ...#. ..#.. .#... #####"
  '3'  => "####. ....# ....# .###. ....# ....# ####."
  '4'  => "...#. ..##. .#.#. #..#. ##### ...#. ...#."
  '5'  => "##### #.... ####. ....# ....# #...# .###."
  '6'  => "..##. .#... #.... ####. #...# #...# .###."
  '7'  => "##### ....# ...#. ..#.. .#... .#... .#..."
  '8'  => ".###. #...# #...# .###. #...# #...# .###."
  '9'  => ".###. #...# #...# .#### ....# ...#. .##.."
  'A'  => ".###. #...# #...# ##### #...# #...# #...#"
  'B'  => "####. #...# #...# ####. #...# #...# ####."
  'C'  => ".###. #...# #.... #.... #.... #...# .###."
  'D'  => "####. #...# #...# #...# #...# #...# ####."
  'E'  => "##### #.... #.... ####. #.... #.... #####"
  'F'  => "##### #.... #.... ####. #.... #.... #...."
  'G'  => ".###. #...# #.... #.### #...# #...# .####"
  'H'  => "#...# #...# #...# ##### #...# #...# #...#"
  'I'  => ".###. ..#.. ..#.. ..#.. ..#.. ..#.. .###."
  'J'  => "..### ...#. ...#. ...#. ...#. #..#. .##.."
  'K'  => "#...# #..#. #.#.. ##... #.#.. #..#. #...#"
  'L'  => "#.... #.... #.... #.... #.... #.... #####"
  'M'  => "#...# ##.## #.#.# #.#.# #...# #...# #...#"
  'N'  => "#...# #...# ##..# #.#.# #..## #...# #...#"
  'O'  => ".###. #...# #...# #...# #...# #...# .###."
  'P'  => "####. #...# #...# ####. #.... #.... #...."
  'Q'  => ".###. #...# #...# #...# #.#.# #..#. .##.#"
  'R'  => "####. #...# #...# ####. #.#.. #..#. #...#"
  'S'  => ".#### #.... #.... .###. ....# ....# ####."
  'T'  => "##### ..#.. ..#.. ..#.. ..#.. ..#.. ..#.."
  'U'  => "#...# #...# #...# #...# #...# #...# .###."
  'V'  => "#...# #...# #...# #...# #...# .#.#. ..#.."
  'W'  => "#...# #...# #...# #.#.# #.#.# #.#.# .#.#."
  'X'  => "#...# #...# .#.#. ..#.. .#.#. #...# #...#"
  'Y'  => "#...# #...# .#.#. ..#.. ..#.. ..#.. ..#.."
  'Z'  => "##### ....# ...#. ..#.. .#... #.... #####"
  '.'  => "..... ..... ..... ..... ..... .##.. .##.."
  '-'  => "..... ..... ..... ##### ..... ..... ....."
  ' '  => "..... ..... ..... ..... ..... ..... ....."
  else => panic("the font has only capitals, digits, spaces, points and dashes")
}
