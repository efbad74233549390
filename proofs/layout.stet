// A row's packets as flags, which is how the vector packer has them.

import ./fewest { Pattern }
import ./floor { plain_floor }
import ./search { on_course, one_packet, Search, spends_least, stays_unchanged }

// The pattern of a row of `size` bytes, from flags that may go on beyond it.
pub spec fn cut_pattern(same: [Bool], joins: [Bool], size: Int) -> Pattern {
  opaque

  claim result.same.size == max(size, 0) and result.joins.size == max(size, 0)
  claim every at in 0..size { result.same[at] == (same.get(at) == true) }
  claim every at in 0..size {
    result.joins[at] == (at + 1 < size and joins.get(at) == true)
  }

  Pattern {
    same: range_list(0, size).map(at => same.get(at) == true),
    joins: range_list(0, size).map(at => at + 1 < size and joins.get(at) == true),
  }
}

// A Plan of one row. Each list has a flag for every position of the row's words.
pub spec data Layout {
  starts: List<Bool>,
  literal: List<Bool>,
  repeat: List<Bool>,
  open: List<Bool>,
}

// Whether there are flags for a row of this size, and a start after it if there's room for one.
pub spec fn Layout.spans(self, size: Int) -> Bool {
  0 < size <= @starts.size <= min(size + 63, 128)
    and @literal.size == @starts.size
    and @repeat.size == @starts.size
    and @open.size == @starts.size
    and (size == @starts.size or (@starts[size] and not @open[size]))
}

pub spec fn Layout.follows(self, search: Search) -> Bool {
  @spans(search.size()) and every at in 0..search.size() {
    @starts[at] == search.starts(at)
      and @literal[at] == search.literal(at)
      and @repeat[at] == search.repeat(at)
      and @open[at] == search.open(at)
  }
}

// Whether the packets can stand for the row, and take no more bytes than any others.
pub spec fn Layout.is_best(self, row: Pattern) -> Bool {
  opaque

  claim if result { @spans(row.size()) and @starts[0] }

  @spans(row.size())
    and @starts[0]
    and (every at in 0..row.size() { @suits(row, at) })
    and (every at in 0..row.size() - 64 { not @is_long_at(at) })
    and @spent(row.size()) <= row.fewest(0)
}

// Whether the byte at `at` can be in the packet that it's in.
pub spec fn Layout.suits(self, row: Pattern, at: Int) -> Bool {
  require @spans(row.size()), 0 <= at < row.size()

  if @literal[at] and @repeat[at] { return false }
  if not @literal[at] and not @repeat[at] and not row.is_same(at) { return false }
  at == 0
    or @starts[at]
    or (@literal[at] == @literal[at - 1]
      and @repeat[at] == @repeat[at - 1]
      and (row.is_joined(at) or not @repeat[at]))
}

// Whether one literal or repeat covers the 65 bytes from `start` on.
pub spec fn Layout.is_long_at(self, start: Int) -> Bool {
  (@literal.get(start) == true or @repeat.get(start) == true)
    and every at in start + 1..start + 65 { @starts.get(at) == false }
}

pub spec fn Layout.spent(self, end: Int) -> Int {
  opaque

  decreases max(end, 0)

  if end <= 0 { return 0 }
  at = end - 1
  header = if @starts.get(at) == true { 1 + Int(@repeat.get(at) == true) } else { 0 }
  @spent(at) + Int(@literal.get(at) == true) + header
}

pub spec fn is_too_long(search: Search, start: Int) -> Bool {
  (search.literal(start) or search.repeat(start))
    and every at in start + 1..start + 65 { not search.starts(at) }
}

// Whether a search chooses a shortest encoding of `row`. It may take a run to be several.
pub spec fn is_best_search(search: Search, row: Pattern) -> Bool {
  search.is_allowed()
    and search.pattern.same == row.same
    and (every at in 0..row.size() { not search.joined(at) or row.is_joined(at) })
    and (every at in 0..row.size() - 64 { not is_too_long(search, at) })
    and search.cost(0) <= row.fewest(0)
}

pub proof fn best_layout(layout: Layout, search: Search, row: Pattern) {
  require layout.follows(search), is_best_search(search, row)
  claim layout.is_best(row)

  prove every at in 0..row.size() { layout.suits(row, at) } by { on_course(search, at) }

  spends_least(search)
}

// Where the packet that covers the first word's last byte starts, and where it ends.
pub spec fn Layout.middle_start(self) -> Int { last_flag(@starts, 64) }
pub spec fn Layout.middle_end(self) -> Int { first_flag(@starts, 64) }

pub spec fn Layout.has_long_packet(self) -> Bool {
  (@literal.get(63) == true or @repeat.get(63) == true)
    and @middle_end() - @middle_start() > 64
    and @starts.size > 64
}

pub spec fn last_flag(flags: [Bool], end: Int) -> Int {
  opaque

  decreases max(end, 0)
  claim -1 <= result < max(end, 0) and (result == -1 or flags.get(result) == true)
  claim every at in result + 1..min(end, flags.size) { not flags[at] }

  if end <= 0 {
    -1
  } else if flags.get(end - 1) == true {
    end - 1
  } else {
    last_flag(flags, end - 1)
  }
}

pub spec fn first_flag(flags: [Bool], start: Int) -> Int {
  opaque

  require start >= 0
  decreases max(flags.size - start, 0)
  claim start <= result <= max(start, flags.size) and (result >= flags.size or flags[result])
  claim every at in start..result { not flags[at] }

  if start >= flags.size or flags[start] { start } else { first_flag(flags, start + 1) }
}

// Whether the search has a literal or a repeat from `start` to `end`, and that's too long.
pub spec fn is_long_packet(search: Search, start: Int, end: Int) -> Bool {
  0 <= start
    and start + 64 < end <= search.size() <= 128
    and (search.literal(start) or search.repeat(start))
    and search.starts(start)
    and (every at in start + 1..end { not search.starts(at) })
    and (end == search.size() or search.starts(end))
}

pub proof fn long_packet_found(layout: Layout, row: Pattern) {
  require layout.follows(Search { pattern: row }), layout.has_long_packet()

  spec search = Search { pattern: row }
  claim is_long_packet(search, layout.middle_start(), layout.middle_end())
  claim search.literal(layout.middle_start()) == layout.literal[63]
  claim search.open(layout.middle_end()) == (layout.open.get(layout.middle_end()) == true)

  (start, end) = (layout.middle_start(), layout.middle_end())

  one_packet(Search { pattern: row }, start, end)
}

// A repeat covers all the rest of its run, and at least one byte that a copy couldn't.
pub proof fn ends_changed(search: Search, start: Int, end: Int) {
  require search.closed == -1, is_long_packet(search, start, end), not search.literal(start)
  claim search.pattern.can_repeat(start, end) and not search.joined(end)
  claim not search.pattern.can_copy(start, end)
  claim not search.joined(start) or (not search.same(start) and not search.repeat(start - 1))

  one_packet(search, start, end)
  on_course(search, end - 1)
  if search.pattern.can_copy(start, end) { stays_unchanged(search, start, end - 1) }
}

// If the cheapest packets of any length all fit, then they're the cheapest that do.
pub proof fn best_if_short(layout: Layout, row: Pattern) {
  require layout.follows(Search { pattern: row })
  claim layout.has_long_packet() or layout.is_best(row)

  search = Search { pattern: row }
  if not layout.has_long_packet() {
    prove every at in 0..row.size() - 64 { not is_too_long(search, at) } by {
      if is_too_long(search, at) { one_packet(search, at, at + 65) }
    }

    plain_floor(search, 0)
    best_layout(layout, search, row)
  }
}
