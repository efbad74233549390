// What each of the packers is proved to write, a packet and a row at a time.

import ../meaning { covered, length }
import ./fewest { longest_copy_is_best, Pattern, pattern_of }

// Whether the bytes are just a series of packets that stand for `row[from..to]`.
pub spec fn spells(bytes: [u8], row: [u8], pattern: Pattern, from: Int, to: Int) -> Bool {
  opaque

  decreases bytes.size
  claim if bytes.size == 0 { result == (from == to) }

  header = bytes.first() else return from == to
  size = length(header)
  size <= bytes.size
    and is_packet(bytes[..size], row, pattern, from)
    and spells(bytes[size..], row, pattern, from + covered(header), to)
}

pub spec fn is_packet(packet: [u8], row: [u8], pattern: Pattern, at: Int) -> Bool {
  packet.first() is some(header)
    and packet.size == length(header)
    and pattern.size() == row.size
    and pattern.fits(at, header)
    and packet[1..] == row[at..at + packet.size - 1]
}

pub proof fn add_packet(
  bytes: [u8],
  packet: [u8],
  row: [u8],
  pattern: Pattern,
  from: Int,
  to: Int,
) {
  require spells(bytes, row, pattern, from, to), is_packet(packet, row, pattern, to)
  decreases bytes.size
  claim spells(bytes + packet, row, pattern, from, to + covered(packet[0]))

  if bytes.first() is some(header) {
    size = length(header)
    add_packet(bytes[size..], packet, row, pattern, from + covered(header), to)
  }
}

pub spec fn spells_in_fewest(bytes: [u8], row: [u8], pattern: Pattern) -> Bool {
  spells(bytes, row, pattern, 0, row.size) and bytes.size == pattern.fewest(0)
}

// Whether the bytes are a shortest encoding of each row in turn. `above` is empty if there's none.
pub spec fn packs(bytes: [u8], dots: [u8], above: [u8], row_size: Int) -> Bool {
  opaque

  decreases dots.size
  claim if dots.size == 0 { result == (bytes.size == 0) }
  claim if result and dots.size > 0 { 1 <= row_size <= dots.size }

  if dots.size == 0 { return bytes.size == 0 }
  if row_size < 1 or row_size > dots.size { return false }
  row = dots[..row_size]
  size = pattern_of(row, above).fewest(0)
  size <= bytes.size
    and spells_in_fewest(bytes[..size], row, pattern_of(row, above))
    and packs(bytes[size..], dots[row_size..], row, row_size)
}

pub proof fn same_pattern(bytes: [u8], row: [u8], above: [u8], other: [u8]) {
  require packs(bytes, row, above, row.size), pattern_of(row, above) == pattern_of(row, other)
  claim packs(bytes, row, other, row.size)
}

pub proof fn unchanged_row(row: [u8]) {
  require 1 <= row.size <= 128
  claim packs([u8(row.size - 1)], row, row, row.size)

  longest_copy_is_best(pattern_of(row, row), 0)
}

// The row that ends at `end`, where `above` comes before all the dots.
pub spec fn row_before(dots: [u8], above: [u8], row_size: Int, end: Int) -> [u8] {
  if 0 < row_size <= end <= dots.size { dots[end - row_size..end] } else { above }
}

// `bytes` are for the rows before `start`, and `more` are for those from there to `end`.
pub proof fn add_rows(
  bytes: [u8],
  more: [u8],
  dots: [u8],
  above: [u8],
  row_size: Int,
  start: Int,
  end: Int,
) {
  require 0 <= start <= end <= dots.size, packs(bytes, dots[..start], above, row_size)
  require packs(more, dots[start..end], row_before(dots, above, row_size, start), row_size)
  decreases start
  claim packs(bytes + more, dots[..end], above, row_size)

  if start > 0 {
    (row, rest) = (dots[..row_size], dots[row_size..])

    size = pattern_of(row, above).fewest(0)
    add_rows(bytes[size..], more, rest, row, row_size, start - row_size, end - row_size)
  }
}

pub proof fn next_row(size: Int, row_size: Int, start: Int) {
  require row_size > 0, 0 <= start < size, size % row_size == 0, start % row_size == 0
  claim start + row_size <= size and (start + row_size) % row_size == 0
  claim start == 0 or start >= row_size
}

// Whether the bytes are for the rows from `start` to `end`, which follow at least one other.
pub spec fn packs_later(bytes: [u8], dots: [u8], row_size: Int, start: Int, end: Int) -> Bool {
  0 < row_size <= start <= end <= dots.size
    and packs(bytes, dots[start..end], dots[start - row_size..start], row_size)
}

pub proof fn add_later_rows(bytes: [u8], more: [u8], dots: [u8], size: Int, start: Int, end: Int) {
  require packs_later(bytes, dots, size, size, start), packs_later(more, dots, size, start, end)
  claim packs_later(bytes + more, dots, size, size, end)

  (above, rest) = (dots[0..size], dots[size..])
  add_rows(bytes, more, rest, above, size, start - size, end - size)
}
