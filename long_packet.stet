// Keeps a row's literals and repeats within their limit of 64 bytes, which plan.stet ignores.
//
// A row here has at most 128 bytes, so only one packet can be too long, and it crosses from the
// first word into the second. This works out where the limit forces a break, and plans the row
// again with that break in it. proofs/long_literal.stet and proofs/long_repeat.stet show that no
// other break would be cheaper.

part proofs/long_packet

import ./marks { Marks, outer_bits }
import ./packet { Kind }
import ./plan { Likeness, Plan }
import ./proofs/fewest { Pattern }
import ./proofs/layout {
  best_layout, ends_changed, first_flag, is_best_search, is_long_packet, last_flag,
  long_packet_found,
}
import ./proofs/long_literal { LongLiteral }
import ./proofs/long_repeat { broken, LongRepeat }
import ./proofs/search { Search }

// Whether row `r` has a packet that's too long. It has no branches, so it suits vectors.
pub inline fn is_in<words, rows>(packets: Plan<words, rows>, r: Int) -> Bool {
  proved require 0 <= r < rows and 1 <= words <= 2
  claim result == packets.layout(r).has_long_packet()

  if words == 1 { return false }

  // The packet covers more than 64 bytes if it reaches further into the second word than where it
  // starts in the first.
  second = packets.starts.bits[words - 1][r]
  reach = (second -% 1) & ~second
  not_copied = packets.literal.bits[0][r] | packets.repeat.bits[0][r]
  proof {
    compare_ends(packets.starts.bits[0][r], second)
    middle_of(packets, r)
    unfold packets.literal.at(r, 63)
    unfold packets.repeat.at(r, 63)
  }

  (packets.starts.bits[0][r] <= reach) & (not_copied >= 0x8000_0000_0000_0000)
}

// The same for eight rows, with a bit for each.
pub inline fn rows_with_one<words>(packets: Plan<words, 8>) -> u8 {
  proved require 1 <= words <= 2
  claim every r in 0..8 { has_bit(result, r) == packets.layout(r).has_long_packet() }

  var flags: u8 = 0
  for r in 0..8 {
    invariant every k in 0..8 {
      has_bit(flags, k) == (k < r and packets.layout(k).has_long_packet())
    }

    flags |= if is_in(packets, r) { u8(1) << r } else { 0 }
  }

  flags
}

// The packet that's too long, and whether the position after it is open.
pub data LongPacket { start: Int, end: Int, is_literal: Bool, is_next_open: Bool }

pub spec fn LongPacket.is_in_search(self, search: Search) -> Bool {
  is_long_packet(search, @start, @end)
    and @is_literal == search.literal(@start)
    and @is_next_open == search.open(@end)
}

pub inline fn find<words>(packets: Plan<words, 1>, search: ProofOnly<Search>) -> LongPacket {
  proved require search.closed == -1
    and packets.layout(0).follows(search)
    and packets.layout(0).has_long_packet()
  claim result.is_in_search(search)

  first_word = Marks<words, 1>.below(64)
  start = packets.starts.within(first_word).last()
  end = packets.starts.without(first_word).first()
  prove start == packets.layout(0).middle_start() and end == packets.layout(0).middle_end()
  proof long_packet_found(packets.layout(0), search.pattern)
  LongPacket {
    start,
    end,
    is_literal: packets.literal.has(63),
    is_next_open: packets.open.has(end),
  }
}

// Returns the cheapest packets that fit the limit.
pub simd fn LongPacket.avoid<words>(self, row: Likeness<words, 1>) -> Plan<words, 1> {
  proved require row.is_confined() and @is_in_search(row.search(0, -1))
  claim result.layout(0).is_best(row.pattern(0))

  if @is_literal { return break_literal(row, proof_only(@start), @end) }
  proof ends_changed(row.search(0, -1), @start, @end)
  covered = Marks<words, 1>.below(@end).without(Marks<words, 1>.below(@start))
  break_repeat(row, Run {
    start: @start,
    end: @end,
    changes: covered.without(row.same),
    is_next_open: @is_next_open,
    is_next_same: row.same.has(@end),
  })
}

// A literal grows from its end, so it's the last 64 bytes that fill one, and nothing can join
// those. If that parts the two bytes of an SD, then the S is left to a copy.
inline fn break_literal<words>(
  row: Likeness<words, 1>,
  start: ProofOnly<Int>,
  end: Int,
) -> Plan<words, 1> {
  spec long = LongLiteral { row: row.pattern(0), start, end }

  proved require row.is_confined() and long.is_valid()
  claim result.layout(0).is_best(row.pattern(0))

  full = end - Kind.literal.max_count
  parts_pair = row.same.within(row.joins).has(full - 1)
  closed = Marks<words, 1>.only(full - Int(parts_pair))

  proof long_literal.mended_is_best(long)
  prove closed.at(0, long.mended().closed)
  packets = plan.cheapest(row, closed)
  proof best_layout(packets.layout(0), long.mended(), long.row)
  packets
}

// The bytes that one repeat would have covered. `changes` are its D's, and there's at least one.
data Run<words> {
  start: Int,
  end: Int,
  changes: Marks<words, 1>,
  is_next_open: Bool,
  is_next_same: Bool,
}

// What the run's bytes from `at` on add to the cost of the rest of the row, if there are at
// most 64.
inline fn Run.cost_from(self, at: Int) -> Int {
  if at >= @end { return 0 }
  if at > @changes.last() { return 1 - Int(@is_next_open & @is_next_same) }
  2 - Int(@is_next_open & (at == @end - 1))
}

spec fn Run.in_row(self, row: Pattern) -> LongRepeat {
  flags = @changes.flags(0)
  LongRepeat {
    row,
    start: @start,
    end: @end,
    first: first_flag(flags, 0),
    last: last_flag(flags, flags.size),
  }
}

const longest_repeat = Kind.repeat.max_count

inline fn break_repeat<words>(row: Likeness<words, 1>, run: Run<words>) -> Plan<words, 1> {
  spec long = run.in_row(row.pattern(0))

  proved require row.is_confined() and long.is_valid()
  proved require run.is_next_open == long.plain().open(run.end)
    and run.is_next_same == long.row.is_same(run.end)
  claim result.layout(0).is_best(row.pattern(0))

  (start, end, first_change) = (run.start, run.end, run.changes.first())
  left_over = run.cost_from(start + longest_repeat)

  // If starting a byte later would leave nothing to pay for, the run is open to a literal. That
  // only helps if one does come in from the left.
  later_end = start + 1 + longest_repeat
  if first_change == start and start > 0 and left_over == 2 and run.cost_from(later_end) == 0 {
    packets = with_breaks(row, start + 1, later_end)
    if packets.literal.without(packets.starts).has(start) {
      proof long_repeat.later_is_best(long)
      return packets
    }
  }

  // A copy of the bytes before the first D costs one, and lets the repeat reach further.
  if run.cost_from(first_change + longest_repeat) < left_over {
    proof long_repeat.after_copy_is_best(long)
    return with_breaks(row, first_change, min(first_change + longest_repeat, end))
  }

  proof long_repeat.at_start_is_best(long)
  with_breaks(row, start + longest_repeat, end)
}

// Plans the row as if the bytes at `a` and `b` differed from those to their left.
inline fn with_breaks<words>(row: Likeness<words, 1>, a: Int, b: Int) -> Plan<words, 1> {
  spec search = broken(row.pattern(0), a, b)

  proved require row.is_confined() and a <= b <= row.size
  claim result.layout(0).follows(search)
  claim if is_best_search(search, row.pattern(0)) { result.layout(0).is_best(row.pattern(0)) }

  breaks = Marks<words, 1>.only(a - 1).plus(Marks<words, 1>.only(b - 1))
  parted = Likeness { ..row, joins: row.joins.without(breaks) }
  packets = plan.cheapest(parted, Marks<words, 1>.empty())
  proof {
    prove every at in 0..row.size { parted.pattern(0).joins[at] == search.pattern.joins[at] } by {
      prove parted.joins.flags(0)[at] == (row.joins.flags(0)[at] and at + 1 != a and at + 1 != b)
    }

    prove parted.search(0, -1) == search
    if is_best_search(search, row.pattern(0)) {
      best_layout(packets.layout(0), search, row.pattern(0))
    }
  }

  packets
}
