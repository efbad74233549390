// Finds the cheapest packets for each row, by dynamic programming over its positions. Rows of up to
// 128 bytes go to vector_packer.stet, and wider ones to wide_packer.stet.

import ./meaning { sends_best }
import ./packet { RowSize }
import ./proofs/fewest { pattern_of }
import ./proofs/packing { add_rows, packs }
import ./proofs/round_trip { packed_is_best }
import ./vector_packer
import ./wide_packer { choose_headers, write_copy, write_packets }
import ./writing { margin }

// The dots didn't divide into whole rows, and `extra_bytes` were left over.
pub data PartialRow { extra_bytes: Size }

pub PartialRow is Shown {
  fn text(self) -> Text {
    "the last row is incomplete, with only {@extra_bytes.with_noun("byte", "bytes")}"
  }
}

// Packs a series of rows, a few at a time. Each row may copy from the one before, so the printer
// has to get all that a Packer writes, in order, with no other rows in between.
pub type Packer {
  row_size: RowSize,

  // The last row that was packed, which vector_packer pads. It's empty until there is one.
  above: List<u8> = [],

  // Scratch space for wide rows: at each position, the first header of the cheapest way to finish.
  headers: List<u8> = [],

  // Scratch space: how many bytes that way takes.
  costs: List<Int> = [],
}
  claim @headers.size <= @row_size and @costs.size <= @row_size + 1
  claim @above.is_empty()
    or @above.size
      == if @row_size <= 128 { 64 * @row_size.ceil_div(64) + margin } else { @row_size }

pub fn Packer.new(row_size: RowSize) -> Packer {
  claim result.row_size == row_size and result.last_row().is_empty()

  Packer { row_size }
}

pub spec fn Packer.width(self) -> Int { @row_size }

// The row that the next one may copy from, which is empty if there's none.
pub spec fn Packer.last_row(self) -> [u8] { @above.first_items(@row_size) }

// Appends the packets for any number of whole rows to `stream`. If it fails, nothing has changed.
pub fn Packer.pack(edit self, dots: [u8], edit stream: List<u8>) fails PartialRow {
  claim terminates
  claim never panics
  claim fails == (dots.size % @row_size != 0)
  claim if fails PartialRow { extra_bytes } { extra_bytes == dots.size % @row_size }
  claim if fails or dots.is_empty() { identical(self, old self) and stream == old stream }
  claim @row_size == old @row_size and (old stream).is_prefix_of(stream)
  claim if succeeds and not dots.is_empty() { @last_row() == dots.last_items(@row_size) }
  claim if succeeds {
    sends_best(stream[old stream.size..], dots, (old self).last_row(), @row_size)
  }

  // The sender's proofs join these bytes to those of other calls.
  claim if succeeds {
    packs(stream[old stream.size..], dots, (old self).last_row(), @row_size)
  }

  prove every bytes: List<u8> {
    if packs(bytes, dots, @last_row(), @row_size) {
      sends_best(bytes, dots, @last_row(), @row_size)
    }
  } by {
    packed_is_best(bytes, dots, @last_row(), @row_size)
  }

  // A till that sends each row as it's drawn comes this way, so it's kept short.
  if dots.size == @row_size and not @above.is_empty() {
    if dots.size <= 64 {
      return vector_packer.pack_row<1>(dots, edit @above, edit stream)
    }

    if dots.size <= 128 {
      return vector_packer.pack_row<2>(dots, edit @above, edit stream)
    }
  }

  @pack_rows(dots, edit stream)
}

// Goes back to a row that it packed earlier, which the next one may then copy from. An empty `row`
// takes it back to before the first.
internal fn Packer.rewind(edit self, row: [u8]) {
  proved require row.is_empty() or row.size == @last_row().size

  claim @row_size == old @row_size and @last_row() == row

  if row.is_empty() { @above.clear() } else { @above[..row.size].copy_from(row) }
}

fn Packer.pack_rows(edit self, dots: [u8], edit stream: List<u8>) fails PartialRow {
  claim terminates
  claim never panics
  claim fails == (dots.size % @row_size != 0)
  claim if fails PartialRow { extra_bytes } { extra_bytes == dots.size % @row_size }
  claim if fails or dots.is_empty() { identical(self, old self) and stream == old stream }
  claim @row_size == old @row_size and (old stream).is_prefix_of(stream)
  claim if succeeds and not dots.is_empty() { @last_row() == dots.last_items(@row_size) }
  claim if succeeds {
    packs(stream[old stream.size..], dots, (old self).last_row(), @row_size)
  }

  extra_bytes = dots.size % @row_size
  if extra_bytes > 0 { fail PartialRow { extra_bytes } }
  if dots.is_empty() { return }

  if @row_size <= 64 {
    return vector_packer.pack<1>(dots, @row_size, edit @above, edit stream)
  }

  if @row_size <= 128 {
    return vector_packer.pack<2>(dots, @row_size, edit @above, edit stream)
  }

  @pack_wide_rows(dots, edit stream)
}

fn Packer.pack_wide_rows(edit self, dots: [u8], edit stream: List<u8>) {
  proved require dots.size > 0 and dots.size % @row_size == 0 and @row_size > 128

  claim terminates
  claim never panics
  claim (old stream).is_prefix_of(stream)
    and packs(stream[old stream.size..], dots, old @above, @row_size)
  claim @row_size == old @row_size and @above == dots[dots.size - @row_size..]

  @headers.grow_to(@row_size, 0)
  @costs.grow_to(@row_size + 1, 0)
  spec var packed: [u8] = []
  for start in 0..dots.size by @row_size {
    invariant start % @row_size == 0 and start <= dots.size
    invariant stream == old stream + packed and packs(packed, dots[..start], @above, @row_size)

    row = dots[start..start + @row_size]
    above = if start == 0 { @above[..] } else { dots[start - @row_size..start] }
    spec before = stream.size
    if row == above {
      write_copy(row, edit stream)
    } else {
      choose_headers(row, above, edit @headers, edit @costs)
      write_packets(row, proof_only(pattern_of(row, above)), @headers, edit stream)
    }

    proof {
      add_rows(packed, stream[before..], dots, @above, @row_size, start, start + @row_size)
    }

    spec packed = packed + stream[before..]
  }

  @above.clear()
  @above.extend(dots.last_items(@row_size))
}
