// A row's bytes as vectors of 64, which stay in registers.

import lanes { Lanes }
import masks
import ./marks { Marks }

pub type Block = [u8; 64]

// The size of a row that takes `words` blocks, and so that many words of marks.
pub inline fn fits<words>(row_size: Int) -> Bool { 64 * (words - 1) < row_size <= 64 * words }

// Reads whole blocks, which may run past the row and into whatever follows it.
pub inline fn load<words>(bytes: [u8], at: Int) -> [Block; words] {
  var row = [[u8(0); 64]; words]
  for w in 0..words { row[w] = Lanes<64>.load(bytes, at + 64 * w) }
  row
}

// Reads all of `bytes` from `at` on, and pads the last block with zeros.
pub inline fn load_rest<words>(bytes: [u8], at: Int) -> [Block; words] {
  var row = [[u8(0); 64]; words]
  for w in 0..words - 1 { row[w] = Lanes<64>.load(bytes, at + 64 * w) }
  last = at + 64 * (words - 1)
  row[words - 1] = Lanes<64>.load_partial(bytes, last, bytes.size - last)
  row
}

pub inline fn store<words>(edit bytes: [u8], at: Int, row: [Block; words]) {
  for w in 0..words { lanes.store(edit bytes, at + 64 * w, row[w]) }
}

// Fills `bytes`, which ends in the last block.
pub inline fn store_rest<words>(edit bytes: [u8], row: [Block; words]) {
  for w in 0..words {
    lanes.store_partial(edit bytes, 64 * w, min(64, bytes.size - 64 * w), row[w])
  }
}

pub inline fn equal<words>(a: [Block; words], b: [Block; words]) -> Marks<words, 1> {
  Marks<words, 1>.by_word((w, _) => masks.bitmask_x64(k => a[w][k] == b[w][k]))
}

// The lanes of `from` that `at` names, each by its low six bits.
pub inline fn pick(from: Block, at: Block) -> Block {
  Lanes<64>.from_fn(k => from[Int(at[k] & 63)])
}
