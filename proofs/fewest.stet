// The fewest bytes that can encode a row, found by trying every header at every position.

import ../meaning { covered, length }

// For each byte of a row, whether it equals the one above, and whether it equals the next one.
// That's all that decides which packets can stand for it.
pub spec data Pattern { same: List<Bool>, joins: List<Bool> }

pub spec fn Pattern.size(self) -> Int { @same.size }

pub spec fn Pattern.is_same(self, at: Int) -> Bool { 0 <= at < @same.size and @same[at] }

// Whether the byte equals the one to its left.
pub spec fn Pattern.is_joined(self, at: Int) -> Bool {
  0 < at < @same.size and at <= @joins.size and @joins[at - 1]
}

// `above` is empty for a first row.
pub spec fn pattern_of(row: [u8], above: [u8]) -> Pattern {
  opaque

  claim result.same.size == row.size and result.joins.size == row.size
  claim every at in 0..row.size { result.same[at] == (above.get(at) == row[at]) }
  claim every at in 0..row.size { result.joins[at] == (row.get(at + 1) == row[at]) }

  Pattern {
    same: range_list(0, row.size).map(at => above.get(at) == row[at]),
    joins: range_list(0, row.size).map(at => row.get(at + 1) == row[at]),
  }
}

pub spec fn Pattern.can_copy(self, from: Int, to: Int) -> Bool {
  every at in from..to { @is_same(at) }
}

pub spec fn Pattern.can_repeat(self, from: Int, to: Int) -> Bool {
  every at in from + 1..to { @is_joined(at) }
}

// Whether a packet with this header can stand for the bytes from `at` on.
pub spec fn Pattern.fits(self, at: Int, header: u8) -> Bool {
  end = at + covered(header)
  0 <= at
    and end <= @size()
    and (header >= 128 or @can_copy(at, end))
    and (header < 192 or @can_repeat(at, end))
}

pub spec fn Pattern.fewest(self, at: Int) -> Int {
  opaque

  decreases (max(@size() - at, 0), 257)
  claim result >= 0 and (at < @size() or result == 0)

  if at < 0 or at >= @size() { return 0 }
  header = @best_header(at, 256)
  length(header) + @fewest(at + covered(header))
}

// The best of the headers below `limit`, unless a literal of one byte is as good.
spec fn Pattern.best_header(self, at: Int, limit: Int) -> u8 {
  opaque

  require 0 <= at < @size(), 0 <= limit <= 256
  decreases (@size() - at, limit)

  if limit == 0 { return 128 }
  (header, other) = (u8(limit - 1), @best_header(at, limit - 1))
  is_better =
    length(header) + @fewest(at + covered(header)) < length(other) + @fewest(at + covered(other))
  if @fits(at, header) and is_better { header } else { other }
}

// The fewest bytes from `at` on, if they begin with this header.
pub spec fn Pattern.fewest_by(self, at: Int, header: u8) -> Int {
  length(header) + @fewest(at + covered(header))
}

pub spec fn Pattern.is_best(self, at: Int, header: u8) -> Bool {
  @fits(at, header) and @fewest_by(at, header) == @fewest(at)
}

pub spec fn Pattern.first_header(self, at: Int) -> u8 {
  opaque

  require 0 <= at < @size()
  claim @is_best(at, result)

  beats_those_below(self, at, 256, 128)
  @best_header(at, 256)
}

proof fn beats_those_below(row: Pattern, at: Int, limit: Int, header: u8) {
  require 0 <= at < row.size(), 0 <= limit <= 256
  decreases limit

  spec best = row.best_header(at, limit)
  claim row.fits(at, best)
  claim if header < limit and row.fits(at, header) {
    row.fewest_by(at, best) <= row.fewest_by(at, header)
  }

  if limit > 0 { beats_those_below(row, at, limit - 1, header) }
}

pub proof fn no_header_beats(row: Pattern, at: Int, header: u8) {
  require row.fits(at, header)
  claim row.fewest(at) <= row.fewest_by(at, header)
}

// Dropping a row's first bytes never makes it cost more.
pub proof fn less_costs_no_more(row: Pattern, at: Int, later: Int) {
  require 0 <= at <= later
  decreases later - at
  claim row.fewest(later) <= row.fewest(at)

  if at < later and at < row.size() {
    header = row.first_header(at)
    if covered(header) > 1 { no_header_beats(row, at + 1, header - 1) }
    less_costs_no_more(row, at + 1, later)
  }
}

// Where the rest of a row is the same as above, nothing beats the longest copy.
pub proof fn longest_copy_is_best(row: Pattern, at: Int) {
  require 0 <= at < row.size(), row.can_copy(at, row.size())
  claim row.is_best(at, u8(min(row.size() - at, 128) - 1))

  count = min(row.size() - at, 128)
  no_header_beats(row, at, u8(count - 1))
  less_costs_no_more(row, at + covered(row.first_header(at)), at + count)
}

// A packet is either a copy, which stops before a changed byte, or takes two bytes or more.
pub proof fn copy_or_two(row: Pattern, at: Int, change: Int) {
  require 0 <= at <= change < row.size(), not row.is_same(change)
  claim row.fewest(at) >= min(1 + row.fewest(change), 2 + row.fewest(at + 64))

  header = row.first_header(at)
  less_costs_no_more(row, at + covered(header), if header < 128 { change } else { at + 64 })
}

// The rest of a row can always be sent as literals, with a header for every 64 bytes.
pub proof fn at_most_literals(row: Pattern, at: Int) {
  require 0 <= at <= row.size()
  decreases row.size() - at
  claim row.fewest(at) <= row.size() - at + (row.size() - at + 63) / 64

  if at < row.size() {
    count = min(row.size() - at, 64)
    no_header_beats(row, at, u8(127 + count))
    at_most_literals(row, at + count)
  }
}
