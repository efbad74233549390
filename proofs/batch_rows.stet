// A batch's rows, by their numbers.

import ./fewest { Pattern, pattern_of }
import ./packing { add_rows, packs, unchanged_row }

// `dots` begins with the row above the first, whose number is -1.
pub spec data Rows { dots: List<u8>, size: Int }

pub spec fn Rows.has(self, count: Int) -> Bool {
  1 <= @size <= 128 and 0 <= count and (count + 1) * @size <= @dots.size
}

pub spec fn Rows.row(self, number: Int) -> [u8] {
  opaque

  if @has(number + 1) { @dots[(number + 1) * @size..][..@size] } else { [] }
}

pub spec fn Rows.pattern(self, number: Int) -> Pattern {
  pattern_of(@row(number), @row(number - 1))
}

pub spec fn Rows.are_unchanged(self, from: Int, to: Int) -> Bool {
  opaque

  decreases max(to - from, 0)
  claim if to <= from { result == (from == to) }

  from == to or (from < to and @row(to - 1) == @row(to - 2) and @are_unchanged(from, to - 1))
}

// Whether the bytes are a shortest encoding of the first `count` rows.
pub spec fn Rows.are_packed(self, bytes: [u8], count: Int) -> Bool {
  opaque

  @has(count) and packs(bytes, @dots[@size..][..count * @size], @dots[..@size], @size)
}

pub proof fn row_at(rows: Rows, number: Int, count: Int) {
  require rows.has(count), -1 <= number < count

  spec start = (number + 1) * rows.size
  claim rows.has(number + 1)
    and 0 <= start
    and start + rows.size <= rows.dots.size
    and rows.row(number) == rows.dots[start..start + rows.size]
}

pub proof fn add_row(rows: Rows, bytes: [u8], more: [u8], number: Int) {
  require rows.has(number + 1), rows.are_packed(bytes, number)
  require packs(more, rows.row(number), rows.row(number - 1), rows.size)
  claim rows.are_packed(bytes + more, number + 1)

  (size, start) = (rows.size, number * rows.size)
  (above, dots) = (rows.dots[..size], rows.dots[size..])
  add_rows(bytes, more, dots, above, size, start, start + size)
}

pub spec fn Rows.copies(self, count: Int) -> [u8] {
  repeated_byte(u8.of(@size - 1) else 0, max(count, 0))
}

pub proof fn add_copies(rows: Rows, bytes: [u8], from: Int, to: Int) {
  require rows.has(to), 0 <= from, rows.are_packed(bytes, from), rows.are_unchanged(from, to)
  decreases to - from
  claim rows.are_packed(bytes + rows.copies(to - from), to)

  if from < to {
    add_copies(rows, bytes, from, to - 1)
    unchanged_row(rows.row(to - 1))
    earlier = bytes + rows.copies(to - 1 - from)
    add_row(rows, earlier, [u8(rows.size - 1)], to - 1)
  }
}
