// Finds the cheapest packets for a row of any width, a position at a time.

part proofs/wide_packer

import ./meaning { covered }
import ./packet { Header, Kind }
import ./proofs/fewest {
  at_most_two_each, less_costs_no_more, longest_copy_is_best, no_header_beats, Pattern, pattern_of,
}
import ./proofs/packing { add_packet, is_shortest, spells }

// Works from the row's end to its start, and sets `costs[at]` to the fewest bytes that can encode
// `row[at..]`, and `headers[at]` to the header that such an encoding begins with.
//
// Only one length of each kind has to be tried at each position, so the time is linear:
// - Dropping a row's first byte never makes it cost more, so the longest copy and the longest
//   repeat are the best of their kinds.
// - The best literal either ends after one byte, or is the next position's best literal with one
//   more byte in front. A tie goes to the short one, which has more room to grow. If the next
//   position's is full, then each shorter one there lost to it by a byte or more, and so can't beat
//   a new header here.
pub fn choose_headers(row: [u8], above: [u8], edit headers: [u8], edit costs: [Int]) {
  require headers.size == row.size, costs.size == row.size + 1

  claim every at in 0..row.size { pattern_of(row, above).is_best(at, headers[at]) }

  spec pattern = pattern_of(row, above)
  var copy_count = 0, repeat_count = 0, literal_count = 0
  costs[row.size] = 0
  for at in reverse 0..row.size {
    invariant every i in at..row.size + 1 {
      costs[i] == pattern.fewest(i) and 0 <= costs[i] <= 2 * row.size
    }

    invariant every i in at..row.size { pattern.is_best(i, headers[i]) }
    invariant is_longest_copy(pattern, at, copy_count)
    invariant is_longest_repeat(pattern, at, repeat_count)
    invariant is_best_literal(pattern, at, literal_count)  // It's the shortest of those that tie.

    proof grow_literal(pattern, at, literal_count)
    can_copy = above.get(at) == row[at]
    copy_count = if can_copy { min(copy_count + 1, Kind.above.max_count) } else { 0 }

    is_repeated = row.get(at + 1) == row[at]
    repeat_count = if is_repeated { min(repeat_count + 1, Kind.repeat.max_count) } else { 1 }

    should_grow = literal_count < Kind.literal.max_count
      and literal_count + costs[at + 1 + literal_count] < costs[at + 1]
    literal_count = if should_grow { literal_count + 1 } else { 1 }

    proof one_of_each_kind(pattern, at, copy_count, repeat_count, literal_count)
    proof at_most_two_each(pattern, at)
    var best = Header { kind: :literal, count: literal_count }
    var cost = 1 + literal_count + costs[at + literal_count]
    if 2 + costs[at + repeat_count] <= cost {
      best = Header { kind: :repeat, count: repeat_count }
      cost = 2 + costs[at + repeat_count]
    }

    if can_copy and 1 + costs[at + copy_count] <= cost {
      best = Header { kind: :above, count: copy_count }
      cost = 1 + costs[at + copy_count]
    }

    headers[at] = best.byte()
    costs[at] = cost
  }
}

// Follows the chosen headers from the row's start.
pub fn write_packets(row: [u8], pattern: ProofOnly<Pattern>, headers: [u8], edit stream: List<u8>) {
  require headers.size == row.size
  proved require pattern.size() == row.size
    and every at in 0..row.size { pattern.is_best(at, headers[at]) }

  claim (old stream).is_prefix_of(stream) and is_shortest(stream[old stream.size..], row, pattern)

  var at = 0
  spec var packed: [u8] = []
  while at < row.size {
    invariant 0 <= at <= row.size and stream == old stream + packed
    invariant spells(packed, row, pattern, 0, at)
      and packed.size + pattern.fewest(at) == pattern.fewest(0)

    header = Header.from_byte(headers[at])
    spec packet = [headers[at]] + row[at..at + header.payload_size()]
    proof add_packet(packed, packet, row, pattern, 0, at)
    spec packed = packed + packet

    stream.push(headers[at])
    stream.extend(row[at..at + header.payload_size()])
    at += header.count
  }
}

// Most of a receipt's rows are the same as the one above. They need no search, since a copy is both
// the cheapest packet and the longest.
pub fn write_copy(row: [u8], edit stream: List<u8>) {
  claim (old stream).is_prefix_of(stream)
    and is_shortest(stream[old stream.size..], row, pattern_of(row, row))

  spec pattern = pattern_of(row, row)
  spec var packed: [u8] = []
  for at in 0..row.size by Kind.above.max_count {
    invariant stream == old stream + packed and spells(packed, row, pattern, 0, min(at, row.size))
    invariant packed.size + pattern.fewest(min(at, row.size)) == pattern.fewest(0)

    header = Header { kind: :above, count: min(row.size - at, Kind.above.max_count) }.byte()
    proof {
      longest_copy_is_best(pattern, at)
      add_packet(packed, [header], row, pattern, 0, at)
    }

    spec packed = packed + [header]
    stream.push(header)
  }
}
