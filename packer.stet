// Finds the cheapest packets for each row, by dynamic programming over its positions. Rows of up to
// 128 bytes go to vector_packer.stet, and wider ones are searched here, a position at a time.

import ./packet { Header, Kind, RowSize }
import ./vector_packer

// The dots didn't divide into whole rows, and `extra_bytes` were left over.
pub data PartialRow { extra_bytes: Size }

pub PartialRow is Shown {
  fn text(self) -> Text {
    "the last row is incomplete, with only {@extra_bytes.with_noun("byte", "bytes")}"
  }
}

// Packs a series of rows, a few at a time. Each row may copy from the one before, so the printer
// has to get all that a Packer writes, in order, with no other rows in between.
pub type Packer {
  row_size: RowSize,

  // The last row that was packed, which vector_packer pads. It's empty until there is one.
  above: List<u8> = [],

  // Scratch space for wide rows: at each position, the first header of the cheapest way to finish.
  headers: List<u8> = [],

  // Scratch space: how many bytes that way takes.
  costs: List<Int> = [],
}

pub fn Packer.new(row_size: RowSize) -> Packer { Packer { row_size } }

// Appends the packets for any number of whole rows to `stream`. If it fails, nothing has changed.
pub fn Packer.pack(edit self, dots: [u8], edit stream: List<u8>) fails PartialRow {
  // A till that sends each row as it's drawn comes this way, so it's kept short.
  if dots.size == @row_size and not @above.is_empty() {
    if dots.size <= 64 {
      return vector_packer.pack_row<1>(dots, edit @above, edit stream)
    }

    if dots.size <= 128 {
      return vector_packer.pack_row<2>(dots, edit @above, edit stream)
    }
  }

  @pack_rows(dots, edit stream)
}

fn Packer.pack_rows(edit self, dots: [u8], edit stream: List<u8>) fails PartialRow {
  extra_bytes = dots.size % @row_size
  if extra_bytes > 0 { fail PartialRow { extra_bytes } }
  if dots.is_empty() { return }

  if @row_size <= 64 {
    return vector_packer.pack<1>(dots, @row_size, edit @above, edit stream)
  }

  if @row_size <= 128 {
    return vector_packer.pack<2>(dots, @row_size, edit @above, edit stream)
  }

  @headers.grow_to(@row_size, 0)
  @costs.grow_to(@row_size + 1, 0)
  for start in 0..dots.size by @row_size {
    row = dots[start..start + @row_size]
    above = if start == 0 { @above[..] } else { dots[start - @row_size..start] }
    if row == above {
      write_copy(row.size, edit stream)
    } else {
      choose_headers(row, above, edit @headers, edit @costs)
      write_packets(row, @headers, edit stream)
    }
  }

  @above.clear()
  @above.extend(dots.last_items(@row_size))
}

// Works from the row's end to its start, and sets `costs[at]` to the fewest bytes that can encode
// `row[at..]`, and `headers[at]` to the header that such an encoding begins with.
//
// Only one length of each kind has to be tried at each position, so the time is linear:
// - Dropping a row's first byte never makes it cost more, so the longest copy and the longest
//   repeat are the best of their kinds.
// - The best literal either ends after one byte, or is the next position's best literal with one
//   more byte in front. A tie goes to the short one, which has more room to grow. If the next
//   position's is full, then each shorter one there lost to it by a byte or more, and so can't beat
//   a new header here.
fn choose_headers(row: [u8], above: [u8], edit headers: [u8], edit costs: [Int]) {
  require headers.size == row.size, costs.size == row.size + 1

  var copy_count = 0, repeat_count = 0, literal_count = 0
  costs[row.size] = 0
  for at in reverse 0..row.size {
    can_copy = above.get(at) == row[at]
    copy_count = if can_copy { min(copy_count + 1, Kind.above.max_count) } else { 0 }

    is_repeated = row.get(at + 1) == row[at]
    repeat_count = if is_repeated { min(repeat_count + 1, Kind.repeat.max_count) } else { 1 }

    should_grow = literal_count < Kind.literal.max_count
      and literal_count + costs[at + 1 + literal_count] < costs[at + 1]
    literal_count = if should_grow { literal_count + 1 } else { 1 }

    var best = Header { kind: :literal, count: literal_count }
    var cost = 1 + literal_count + costs[at + literal_count]
    if 2 + costs[at + repeat_count] <= cost {
      best = Header { kind: :repeat, count: repeat_count }
      cost = 2 + costs[at + repeat_count]
    }

    if can_copy and 1 + costs[at + copy_count] <= cost {
      best = Header { kind: :above, count: copy_count }
      cost = 1 + costs[at + copy_count]
    }

    headers[at] = best.byte()
    costs[at] = cost
  }
}

// Follows the chosen headers from the row's start.
fn write_packets(row: [u8], headers: [u8], edit stream: List<u8>) {
  require headers.size == row.size

  var at = 0
  while at < row.size {
    header = Header.from_byte(headers[at])
    stream.push(headers[at])
    stream.extend(row[at..at + header.payload_size()])
    at += header.count
  }
}

// Most of a receipt's rows are the same as the one above. They need no search, since a copy is both
// the cheapest packet and the longest.
fn write_copy(row_size: Size, edit stream: List<u8>) {
  for at in 0..row_size by Kind.above.max_count {
    stream.push(Header { kind: :above, count: min(row_size - at, Kind.above.max_count) }.byte())
  }
}
