// The public Packer, which hands its rows to the search that suits their size. Each search finds
// the cheapest packets by dynamic programming over a row's positions, and all choose the same ones.

import ./blocks
import ./meaning { sends_best }
import ./packet { RowSize }
import ./proofs/packing { packs }
import ./proofs/round_trip { packed_is_best }
import ./vector_packer { VectorPacker }
import ./wide_packer { WidePacker }

// The dots didn't divide into whole rows, and `extra_bytes` were left over.
pub data PartialRow { extra_bytes: Size }

pub PartialRow is Shown {
  fn text(self) -> Text {
    "the last row is incomplete, with only {@extra_bytes.with_noun("byte", "bytes")}"
  }
}

// Each of these keeps the row above, in the form that it needs.
type Searcher = one_block(VectorPacker<1>) | two_blocks(VectorPacker<2>) | wide(WidePacker)

// Packs a series of rows, a few at a time. Each row may copy from the one before, so the printer
// has to get all that a Packer writes, in order, with no other rows in between.
pub type Packer { row_size: RowSize, searcher: Searcher }
  claim match @searcher {
    :one_block(vector) => vector.row_size == @row_size
    :two_blocks(vector) => vector.row_size == @row_size
    :wide(wide) => wide.row_size == @row_size
  }

pub fn Packer.new(row_size: RowSize) -> Packer {
  claim result.row_size == row_size and result.last_row().is_empty()

  searcher: Searcher = if blocks.fits<1>(row_size) {
    :one_block(VectorPacker<1>.new(row_size))
  } else if blocks.fits<2>(row_size) {
    :two_blocks(VectorPacker<2>.new(row_size))
  } else {
    :wide(WidePacker.new(row_size))
  }

  Packer { row_size, searcher }
}

pub spec fn Packer.width(self) -> Int { @row_size }

// The row that the next one may copy from, which is empty if there's none.
pub spec fn Packer.last_row(self) -> [u8] {
  match @searcher {
    :one_block(vector) => vector.last_row()
    :two_blocks(vector) => vector.last_row()
    :wide(wide) => wide.last_row()
  }
}

// Appends the packets for any number of whole rows to `stream`. If it fails, nothing has changed.
pub fn Packer.pack(edit self, dots: [u8], edit stream: List<u8>) fails PartialRow {
  claim terminates
  claim never panics
  claim fails == (dots.size % @row_size != 0)
  claim if fails PartialRow { extra_bytes } { extra_bytes == dots.size % @row_size }
  claim if fails or dots.is_empty() { identical(self, old self) and stream == old stream }
  claim @row_size == old @row_size and (old stream).is_prefix_of(stream)
  claim if succeeds and not dots.is_empty() { @last_row() == dots.last_items(@row_size) }
  claim if succeeds {
    sends_best(stream[old stream.size..], dots, (old self).last_row(), @row_size)
  }

  // The sender's proofs join these bytes to those of other calls.
  claim if succeeds {
    packs(stream[old stream.size..], dots, (old self).last_row(), @row_size)
  }

  prove every bytes: List<u8> {
    if packs(bytes, dots, @last_row(), @row_size) {
      sends_best(bytes, dots, @last_row(), @row_size)
    }
  } by {
    packed_is_best(bytes, dots, @last_row(), @row_size)
  }

  // A till that sends each row as it's drawn is spared the division.
  if dots.size != @row_size {
    extra_bytes = dots.size % @row_size
    if extra_bytes > 0 { fail PartialRow { extra_bytes } }
    if dots.is_empty() { return }
  }

  match edit @searcher {
    :one_block(vector) => vector.pack(dots, edit stream)
    :two_blocks(vector) => vector.pack(dots, edit stream)
    :wide(wide) => wide.pack(dots, edit stream)
  }
}

// Goes back to a row that it packed earlier, which the next one may then copy from. An empty `row`
// takes it back to before the first.
internal fn Packer.rewind(edit self, row: [u8]) {
  proved require row.is_empty() or row.size == @last_row().size

  claim @row_size == old @row_size and @last_row() == row

  match edit @searcher {
    :one_block(vector) => vector.rewind(row)
    :two_blocks(vector) => vector.rewind(row)
    :wide(wide) => wide.rewind(row)
  }
}
