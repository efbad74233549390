// Ties what the packers write to what meaning.stet says that a printer does with it.

import ../meaning {
  all_dots, covered, is_shortest, is_valid, length, prints, row_dots, row_end, sends_best,
}
import ./fewest { no_header_beats, pattern_of }
import ./packing { packs, spells }
import ./reading { size_of_row }

pub proof fn packed_is_best(bytes: [u8], dots: [u8], above: [u8], row_size: Int) {
  require row_size > 0, packs(bytes, dots, above, row_size)
  require above.size == 0 or above.size == row_size
  claim sends_best(bytes, dots, above, row_size)

  if above.size > 0 {
    is_best_under(bytes, dots, above, above)
  } else {
    prove every held: List<u8> {
      if held.size == row_size {
        is_shortest(bytes, dots, held, false) and prints(bytes, dots, held, true)
      }
    } by {
      reads_rows(bytes, 0, dots, above, held, true)
    }
  }
}

// In these lemmas, `above` is the packer's previous row, and `held` is the printer's.

proof fn is_best_under(bytes: [u8], dots: [u8], above: [u8], held: [u8]) {
  require held.size > 0, packs(bytes, dots, above, held.size), above.size == 0 or above == held
  claim is_shortest(bytes, dots, held, above.size > 0)

  reads_rows(bytes, 0, dots, above, held, above.size > 0)
  prove every other: List<u8> {
    if prints(other, dots, held, above.size > 0) { bytes.size <= other.size }
  } by {
    no_shorter_rows(other, 0, bytes, dots, above, held)
  }
}

proof fn reads_rows(
  stream: [u8],
  offset: Int,
  dots: [u8],
  above: [u8],
  held: [u8],
  has_above: Bool,
) {
  require 0 <= offset <= stream.size, held.size > 0, packs(stream[offset..], dots, above, held.size)
  require above.size == 0 or (has_above and above == held)
  decreases dots.size
  claim is_valid(stream, offset, held.size, has_above)
  claim all_dots(stream, offset, held, has_above) == dots

  if dots.size > 0 {
    (row, rest) = (dots[..held.size], dots[held.size..])
    size = pattern_of(row, above).fewest(0)
    reads_row(stream, offset, offset + size, row, above, held, has_above, 0)
    reads_rows(stream, offset + size, rest, row, row, true)
  }
}

proof fn reads_row(
  stream: [u8],
  offset: Int,
  end: Int,
  row: [u8],
  above: [u8],
  held: [u8],
  has_above: Bool,
  from: Int,
) {
  require 0 <= offset <= end <= stream.size, 0 <= from <= row.size, held.size == row.size
  require spells(stream[offset..end], row, pattern_of(row, above), from, row.size)
  require above.size == 0 or (has_above and above == held)
  decreases row.size - from
  claim row_end(stream, offset, row.size - from, has_above) == end
  claim row_dots(stream, offset, held[from..]) == row[from..]

  if offset < end {
    header = stream[offset]
    (next, to) = (offset + length(header), from + covered(header))
    reads_row(stream, next, end, row, above, held, has_above, to)
    if header >= 192 { one_byte(row, above, from, to) }
  }
}

proof fn one_byte(row: [u8], above: [u8], from: Int, to: Int) {
  require 0 <= from < to <= row.size, pattern_of(row, above).can_repeat(from, to)
  decreases to - from
  claim every at in from..to { row[at] == row[from] }

  if from + 1 < to { one_byte(row, above, from, to - 1) }
}

proof fn no_shorter_rows(
  other: [u8],
  offset: Int,
  bytes: [u8],
  dots: [u8],
  above: [u8],
  held: [u8],
) {
  require held.size > 0, packs(bytes, dots, above, held.size), above.size == 0 or above == held
  require is_valid(other, offset, held.size, above.size > 0)
  require all_dots(other, offset, held, above.size > 0) == dots
  decreases dots.size
  claim bytes.size <= other.size - offset

  if row_end(other, offset, held.size, above.size > 0) is some(end) {
    size_of_row(other, offset, held, above.size > 0)
    row = row_dots(other, offset, held)
    no_shorter_row(other, offset, end, row, above, held, 0)
    no_shorter_rows(
      other,
      end,
      bytes[pattern_of(row, above).fewest(0)..],
      dots[row.size..],
      row,
      row,
    )
  }
}

proof fn no_shorter_row(
  other: [u8],
  offset: Int,
  end: Int,
  row: [u8],
  above: [u8],
  held: [u8],
  from: Int,
) {
  require 0 <= from <= row.size, held.size == row.size, above.size == 0 or above == held
  require row_end(other, offset, row.size - from, above.size > 0) == end
  require row_dots(other, offset, held[from..]) == row[from..]
  decreases row.size - from
  claim pattern_of(row, above).fewest(from) <= end - offset

  if from < row.size {
    header = other[offset]
    (next, to) = (offset + length(header), from + covered(header))
    no_shorter_row(other, next, end, row, above, held, to)

    no_header_beats(pattern_of(row, above), from, header)
  }
}
