// What follows from meaning.stet about reading a stream a part at a time.

import ../meaning {
  all_dots, covered, Fault, first_fault, is_valid, length, row_dots, row_end, row_fault,
}

// Whether reading the stream under the row `above` comes to the same as printing `dots`, and then
// reading on from `end` under `row`.
pub spec fn leads_to(stream: [u8], above: [u8], dots: [u8], end: Int, row: [u8]) -> Bool {
  row.size == above.size
    and is_valid(stream, 0, above.size, true) == is_valid(stream, end, above.size, true)
    and first_fault(stream, 0, above.size, true) == first_fault(stream, end, above.size, true)
    and all_dots(stream, 0, above, true) == dots + all_dots(stream, end, row, true)
    and dots.size <= 128 * end
    and if dots.size == 0 { end == 0 and row == above } else { is_last(row, dots) }
}

pub spec fn is_last(row: [u8], dots: [u8]) -> Bool {
  row.size <= dots.size and dots[dots.size - row.size..] == row
}

pub proof fn one_more_row(stream: [u8], above: [u8], dots: [u8], at: Int, row: [u8], end: Int) {
  require row.size > 0, leads_to(stream, above, dots, at, row)
  require row_end(stream, at, row.size, true) == end

  spec next = row_dots(stream, at, row)
  claim leads_to(stream, above, dots + next, end, next)

  size_of_row(stream, at, row, true)
}

pub proof fn size_of_row(stream: [u8], at: Int, above: [u8], has_above: Bool) {
  decreases above.size
  claim if row_end(stream, at, above.size, has_above) is some(end) {
    row_dots(stream, at, above).size == above.size and above.size <= 128 * (end - at)
  }

  if stream.get(at) is some(header) and covered(header) <= above.size {
    size_of_row(stream, at + length(header), above[covered(header)..], has_above)
  }
}

pub spec fn moved(fault: Fault?, by: Int) -> Fault? {
  found = try fault
  Fault { reason: found.reason, offset: found.offset + by }
}

// Cutting off a stream's start only changes its offsets.
pub proof fn rest_of_stream(stream: [u8], start: Int, at: Int, above: [u8]) {
  require 0 <= start <= stream.size, at >= 0
  decreases max(stream.size - at, 0)

  spec rest = stream[start..]
  claim is_valid(rest, at, above.size, true) == is_valid(stream, start + at, above.size, true)
  claim all_dots(rest, at, above, true) == all_dots(stream, start + at, above, true)
  claim moved(first_fault(rest, at, above.size, true), start)
    == first_fault(stream, start + at, above.size, true)

  rest_of_row(stream, start, at, above)
  if above.size > 0 and row_end(stream[start..], at, above.size, true) is some(end) {
    rest_of_stream(stream, start, end, row_dots(stream, start + at, above))
  }
}

proof fn rest_of_row(stream: [u8], start: Int, at: Int, above: [u8]) {
  require 0 <= start <= stream.size, at >= 0
  decreases above.size

  spec rest = stream[start..]
  claim if row_end(rest, at, above.size, true) is some(end) {
    row_end(stream, start + at, above.size, true) == start + end
  } else {
    row_end(stream, start + at, above.size, true) is none
  }

  claim row_dots(rest, at, above) == row_dots(stream, start + at, above)
  claim moved(row_fault(rest, at, above.size, true), start)
    == row_fault(stream, start + at, above.size, true)

  if stream.get(start + at) is some(header) and covered(header) <= above.size {
    rest_of_row(stream, start, at + length(header), above[covered(header)..])
  }
}
