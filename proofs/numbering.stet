// Numbers a stream's packets from 0, without regard to where its rows end.

import ../meaning { covered, length, row_dots, row_end }

// Where packet `n` starts. Beyond the stream's end, there are taken to be packets of one byte.
pub spec fn offset_of(stream: [u8], n: Int) -> Int {
  opaque

  decreases max(n, 0)
  claim result >= 0 and result >= n

  if n <= 0 { return 0 }
  before = offset_of(stream, n - 1)
  before + length(stream.get(before) else 0)
}

pub spec fn header_of(stream: [u8], n: Int) -> u8 { stream.get(offset_of(stream, n)) else 0 }

// How many bytes of dots the packets before `n` stand for.
pub spec fn column_of(stream: [u8], n: Int) -> Int {
  opaque

  decreases max(n, 0)
  claim result >= 0

  if n <= 0 { 0 } else { column_of(stream, n - 1) + covered(header_of(stream, n - 1)) }
}

// How many packets start before the offset `end`.
pub spec fn count_before(stream: [u8], end: Int) -> Int {
  opaque

  decreases max(end, 0)
  claim 0 <= result <= max(end, 0)
  claim offset_of(stream, result) >= end
  claim if result > 0 { offset_of(stream, result - 1) < end }

  if end <= 0 { return 0 }
  count = count_before(stream, end - 1)
  next_packet(stream, count)
  if offset_of(stream, count) < end { count + 1 } else { count }
}

pub proof fn next_packet(stream: [u8], n: Int) {
  require n >= 0
  claim offset_of(stream, n + 1) == offset_of(stream, n) + length(header_of(stream, n))
  claim column_of(stream, n + 1) == column_of(stream, n) + covered(header_of(stream, n))
}

// A packet takes at least a byte, covers at least one, and takes at most one more than it covers.
pub proof fn later_packet(stream: [u8], a: Int, b: Int) {
  require 0 <= a <= b
  decreases b - a

  spec bytes = offset_of(stream, b) - offset_of(stream, a)
  spec columns = column_of(stream, b) - column_of(stream, a)
  claim b - a <= bytes <= columns + b - a and b - a <= columns

  if a < b { later_packet(stream, a, b - 1) }
}

pub proof fn starts_before(stream: [u8], n: Int, end: Int) {
  require n >= 0
  claim (offset_of(stream, n) < end) == (n < count_before(stream, end))
}

// Whether packets `first` to `last` are all in the stream, and together cover `size` bytes.
pub spec fn is_row(stream: [u8], first: Int, last: Int, size: Int) -> Bool {
  0 <= first <= last
    and offset_of(stream, last + 1) <= stream.size
    and column_of(stream, last + 1) - column_of(stream, first) == size
}

pub proof fn row_is_valid(stream: [u8], first: Int, last: Int, above: [u8]) {
  require is_row(stream, first, last, above.size)
  decreases last - first
  claim row_end(stream, offset_of(stream, first), above.size, true) == offset_of(stream, last + 1)
  claim row_dots(stream, offset_of(stream, first), above).size == above.size

  if first < last {
    row_is_valid(stream, first + 1, last, above[covered(header_of(stream, first))..])
  }
}

// The byte that packet `n` gives for the ith column that it covers.
pub spec fn dot_of(stream: [u8], n: Int, i: Int, above: u8) -> u8? {
  header = header_of(stream, n)
  if header < 128 {
    above
  } else {
    stream.get(offset_of(stream, n) + 1 + if header < 192 { i } else { 0 })
  }
}

pub proof fn dot_in_row(stream: [u8], first: Int, last: Int, above: [u8], n: Int, column: Int) {
  require is_row(stream, first, last, above.size), first <= n <= last, 0 <= column < above.size
  require column_of(stream, n) <= column_of(stream, first) + column < column_of(stream, n + 1)
  decreases n - first
  claim row_dots(stream, offset_of(stream, first), above).get(column)
    == dot_of(stream, n, column_of(stream, first) + column - column_of(stream, n), above[column])

  later_packet(stream, first + 1, last + 1)
  count = covered(header_of(stream, first))
  if first < n {
    dot_in_row(stream, first + 1, last, above[count..], n, column - count)
  }
}
