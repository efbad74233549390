// A strip of receipt paper to draw on, which grows downward.

// The usual thermal printers, for 58 mm and 80 mm paper, and how many dots each has in a row.
pub table Roll | width: Int {
  narrow       | 384
  wide         | 576
}

pub fn Roll.row_size(self) -> Size { @width / 8 }

// The leftmost dot of each byte is its highest bit, and a 1 is black.
pub data Picture { roll: Roll = :narrow, dots: List<u8> = [] }

pub fn Picture.height(self) -> Size { @dots.size / @roll.row_size() }

// Adds blank rows at the bottom.
pub fn Picture.feed(edit self, rows: Size) { @dots.grow_by(rows * @roll.row_size(), 0) }

// Adds rows at the bottom, asking `is_black(x, y)` about each dot. The first new row has y = 0.
pub fn Picture.draw(edit self, rows: Size, is_black: fn(Int, Int) -> Bool) {
  for y in 0..rows {
    for left in 0..@roll.width by 8 {
      var byte = u8(0)
      for x in left..left + 8 { byte = (byte << 1) | u8(Int(is_black(x, y))) }
      @dots.push(byte)
    }
  }
}

// Returns the picture as a PBM file, which most image viewers can open.
pub fn Picture.to_pbm(self) -> List<u8> { concat(["P4\n{@roll.width} {@height()}\n", @dots]) }
