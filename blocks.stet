// Bytes as vectors of 64 lanes. In a `simd fn`, each of these loops becomes an instruction or two.

import masks
import ./marks { Marks }

pub type Block = [u8; 64]

pub inline fn by_lane(lane: fn(Int) -> u8) -> Block {
  claim every k in 0..64 { result[k] == lane(k) }

  var block = [u8(0); 64]
  for k in 0..64 { block[k] = lane(k) }
  block
}

pub inline fn load(bytes: [u8], at: Int) -> Block {
  claim every k in 0..64 { bytes.get(at + k) == result[k] }

  window = bytes[at..at + 64]
  by_lane(k => window[k])
}

pub inline fn store(edit bytes: [u8], at: Int, block: Block) {
  claim every i in 0..bytes.size {
    bytes[i] == if at <= i < at + 64 { block[i - at] } else { (old bytes)[i] }
  }

  edit window = bytes[at..at + 64]
  for k in 0..64 { window[k] = block[k] }
}

// The lanes of `from` that `at` names, each by its low six bits.
pub inline fn pick(from: Block, at: Block) -> Block {
  claim every k in 0..64 { result[k] == from[Int(at[k]) % 64] }

  by_lane(k => from[Int(at[k] & 63)])
}

// The same, for two blocks and seven bits.
pub inline fn pick_of_two(from: [Block; 2], at: Block) -> Block {
  claim every k in 0..64 { result[k] == from[Int(at[k]) / 64 % 2][Int(at[k]) % 64] }

  (low, high) = (pick(from[0], at), pick(from[1], at))
  by_lane(k => if at[k] & 64 == 0 { low[k] } else { high[k] })
}

// Whether a row of this size takes `words` blocks, and so that many words of marks. The vector
// code takes one or two.
pub inline fn fits<words>(row_size: Int) -> Bool {
  words <= 2 and 64 * (words - 1) < row_size <= 64 * words
}

// The first `size` bytes of some blocks.
pub spec fn joined<words>(row: [Block; words], size: Int) -> [u8] {
  opaque

  require 0 <= size <= 64 * words
  claim result.size == size and every at in 0..size { result[at] == row[at / 64][at % 64] }

  range_list(0, size).map(at => row[at / 64][at % 64])
}

// Reads whole blocks, which may run past the row and into whatever follows it.
pub inline fn load_row<words>(bytes: [u8], at: Int) -> [Block; words] {
  claim every w in 0..words {
    every k in 0..64 { bytes.get(at + 64 * w + k) == result[w][k] }
  }

  var row = [[u8(0); 64]; words]
  for w in 0..words { row[w] = load(bytes, at + 64 * w) }
  row
}

pub inline fn store_row<words>(edit bytes: [u8], row: [Block; words]) {
  claim every at in 0..64 * words { bytes.get(at) == row[at / 64][at % 64] }

  for w in 0..words { store(edit bytes, 64 * w, row[w]) }
}

pub inline fn equal<words>(a: [Block; words], b: [Block; words]) -> Marks<words, 1> {
  claim every at in 0..64 * words {
    result.at(0, at) == (a[at / 64][at % 64] == b[at / 64][at % 64])
  }

  Marks<words, 1>.by_word((w, _) => masks.bitmask_x64(k => a[w][k] == b[w][k]))
}
