// Finds the cheapest packets for a row of any width, a position at a time.

part proofs/wide_packer

import ./meaning { covered }
import ./packet { Header, Kind, RowSize }
import ./proofs/fewest {
  at_most_literals, less_costs_no_more, longest_copy_is_best, no_header_beats, Pattern, pattern_of,
}
import ./proofs/packing { add_packet, add_rows, spells_in_fewest, packs, spells }

pub type WidePacker {
  pub readonly row_size: RowSize,

  // The last row that was packed. It's empty until there is one.
  above: List<u8> = [],

  // Scratch space: at each position, the first header of the cheapest way to finish the row.
  headers: List<u8> = [],

  // Scratch space: how many bytes that way takes.
  costs: List<Int> = [],
}
  claim @headers.size <= @row_size and @costs.size <= @row_size + 1
  claim @above.is_empty() or @above.size == @row_size

pub fn WidePacker.new(row_size: RowSize) -> WidePacker { WidePacker { row_size } }

pub spec fn WidePacker.last_row(self) -> [u8] { @above }

pub fn WidePacker.rewind(edit self, row: [u8]) {
  proved require row.is_empty() or row.size == @last_row().size

  if row.is_empty() { @above.clear() } else { @above.copy_from(row) }
}

// Packs one or more whole rows.
pub fn WidePacker.pack(edit self, dots: [u8], edit stream: List<u8>) {
  proved require dots.size > 0 and dots.size % @row_size == 0

  claim terminates
  claim never panics
  claim (old stream).is_prefix_of(stream)
    and packs(stream[old stream.size..], dots, old @above, @row_size)
  claim @row_size == old @row_size and @above == dots[dots.size - @row_size..]

  @headers.grow_to(@row_size, 0)
  @costs.grow_to(@row_size + 1, 0)
  spec var packed: [u8] = []
  for start in 0..dots.size by @row_size {
    invariant start % @row_size == 0 and start <= dots.size
    invariant stream == old stream + packed and packs(packed, dots[..start], @above, @row_size)

    row = dots[start..start + @row_size]
    above = if start == 0 { @above[..] } else { dots[start - @row_size..start] }
    spec before = stream.size
    if row == above {
      write_copy(row, edit stream)
    } else {
      choose_headers(row, above, edit @headers, edit @costs)
      write_packets(row, proof_only(pattern_of(row, above)), @headers, edit stream)
    }

    proof {
      add_rows(packed, stream[before..], dots, @above, @row_size, start, start + @row_size)
    }

    spec packed = packed + stream[before..]
  }

  @above.clear()
  @above.extend(dots.last_items(@row_size))
}

// Works from the row's end to its start, and sets `costs[at]` to the fewest bytes that can encode
// `row[at..]`, and `headers[at]` to the header that such an encoding begins with.
//
// Only one length of each kind has to be tried at each position, so the time is linear:
// - Dropping a row's first byte never makes it cost more, so the longest copy and the longest
//   repeat are the best of their kinds.
// - The best literal either ends after one byte, or is the next position's best literal with one
//   more byte in front. A tie goes to the short one, which has more room to grow. If the next
//   position's is full, then each shorter one there lost to it by a byte or more, and so can't beat
//   a new header here.
fn choose_headers(row: [u8], above: [u8], edit headers: [u8], edit costs: [Int]) {
  require headers.size == row.size, costs.size == row.size + 1

  claim every at in 0..row.size { pattern_of(row, above).is_best(at, headers[at]) }

  spec pattern = pattern_of(row, above)
  var copy_count = 0, repeat_count = 0, literal_count = 0
  costs[row.size] = 0
  for at in reverse 0..row.size {
    invariant every i in at..row.size + 1 {
      costs[i] == pattern.fewest(i) and 0 <= costs[i] <= 2 * row.size
    }

    invariant every i in at..row.size { pattern.is_best(i, headers[i]) }
    invariant is_longest_copy(pattern, at, copy_count)
    invariant is_longest_repeat(pattern, at, repeat_count)
    invariant is_best_literal(pattern, at, literal_count)  // It's the shortest of those that tie.

    can_copy = above.get(at) == row[at]
    copy_count = if can_copy { min(copy_count + 1, Kind.above.max_count) } else { 0 }

    is_repeated = row.get(at + 1) == row[at]
    repeat_count = if is_repeated { min(repeat_count + 1, Kind.repeat.max_count) } else { 1 }

    should_grow = literal_count < Kind.literal.max_count
      and literal_count + costs[at + 1 + literal_count] < costs[at + 1]
    literal_count = if should_grow { literal_count + 1 } else { 1 }

    proof one_of_each_kind(pattern, at, copy_count, repeat_count, literal_count)
    proof at_most_literals(pattern, at)
    var best = Header { kind: :literal, count: literal_count }
    var cost = 1 + literal_count + costs[at + literal_count]
    if 2 + costs[at + repeat_count] <= cost {
      best = Header { kind: :repeat, count: repeat_count }
      cost = 2 + costs[at + repeat_count]
    }

    if can_copy and 1 + costs[at + copy_count] <= cost {
      best = Header { kind: :above, count: copy_count }
      cost = 1 + costs[at + copy_count]
    }

    headers[at] = best.byte()
    costs[at] = cost
  }
}

// Follows the chosen headers from the row's start.
fn write_packets(row: [u8], pattern: ProofOnly<Pattern>, headers: [u8], edit stream: List<u8>) {
  require headers.size == row.size
  proved require pattern.size() == row.size
    and every at in 0..row.size { pattern.is_best(at, headers[at]) }

  claim (old stream).is_prefix_of(stream)
    and spells_in_fewest(stream[old stream.size..], row, pattern)

  var at = 0
  spec var packed: [u8] = []
  while at < row.size {
    invariant 0 <= at <= row.size and stream == old stream + packed
    invariant spells(packed, row, pattern, 0, at)
      and packed.size + pattern.fewest(at) == pattern.fewest(0)

    header = Header.from_byte(headers[at])
    spec packet = [headers[at]] + row[at..at + header.payload_size()]
    proof add_packet(packed, packet, row, pattern, 0, at)
    spec packed = packed + packet

    stream.push(headers[at])
    stream.extend(row[at..at + header.payload_size()])
    at += header.count
  }
}

// Most of a receipt's rows are the same as the one above. They need no search, since a copy is both
// the cheapest packet and the longest.
fn write_copy(row: [u8], edit stream: List<u8>) {
  claim (old stream).is_prefix_of(stream)
    and spells_in_fewest(stream[old stream.size..], row, pattern_of(row, row))

  spec pattern = pattern_of(row, row)
  spec var packed: [u8] = []
  for at in 0..row.size by Kind.above.max_count {
    invariant stream == old stream + packed and spells(packed, row, pattern, 0, min(at, row.size))
    invariant packed.size + pattern.fewest(min(at, row.size)) == pattern.fewest(0)

    header = Header { kind: :above, count: min(row.size - at, Kind.above.max_count) }.byte()
    proof {
      longest_copy_is_best(pattern, at)
      add_packet(packed, [header], row, pattern, 0, at)
    }

    spec packed = packed + [header]
    stream.push(header)
  }
}
