// Why breaking a run in two places gives the cheapest packets, where a repeat was too long.
//
// A packet at the run's start is either a copy, which stops at the first D, or costs two or more
// and covers at most 64 bytes. The breaks allow the better of those two ways.

import ../meaning { covered }
import ./fewest { copy_or_two, less_costs_no_more, Pattern }
import ./floor { floor_from, plain_floor }
import ./layout { ends_changed, is_best_search, is_long_packet, is_too_long }
import ./search {
  by_copy, by_repeat, could_follow, next_choice, on_course, one_packet, same_to_left, same_to_right,
  Search, settled, stays_changed, stays_unchanged,
}

// The search of a row whose bytes at `a` and `b` are taken to differ from those to their left.
pub spec fn broken(row: Pattern, a: Int, b: Int) -> Search {
  opaque

  claim result.closed == -1 and result.pattern.same == row.same
  claim result.pattern.joins.size == row.joins.size
  claim every at in 0..row.joins.size {
    result.pattern.joins[at] == (row.joins[at] and at + 1 != a and at + 1 != b)
  }

  joins = range_list(0, row.joins.size)
    .map(at => row.joins.get(at) == true and at + 1 != a and at + 1 != b)
  Search { pattern: Pattern { same: row.same, joins } }
}

// `first` and `last` are the outermost D's that the repeat covers.
pub spec data LongRepeat { row: Pattern, start: Int, end: Int, first: Int, last: Int }

pub spec fn LongRepeat.plain(self) -> Search { Search { pattern: @row } }

pub spec fn LongRepeat.is_valid(self) -> Bool {
  is_long_packet(@plain(), @start, @end)
    and not @plain().literal(@start)
    and @start <= @first <= @last < @end
    and @row.can_copy(@start, @first)
    and not @row.is_same(@first)
    and @row.can_copy(@last + 1, @end)
    and not @row.is_same(@last)
}

pub spec fn LongRepeat.cost_from(self, at: Int) -> Int {
  if at >= @end { return 0 }
  if at > @last { return 1 - Int(@plain().open(@end) and @row.is_same(@end)) }
  2 - Int(@plain().open(@end) and at == @end - 1)
}

// The three places for the longest repeat: a byte into the run, at its first D, or at its start.

pub spec fn LongRepeat.later(self) -> Search { broken(@row, @start + 1, @start + 65) }
pub spec fn LongRepeat.after_copy(self) -> Search { broken(@row, @first, min(@first + 64, @end)) }
pub spec fn LongRepeat.at_start(self) -> Search { broken(@row, @start + 64, @end) }

pub spec fn LongRepeat.later_may_pay(self) -> Bool {
  @first == @start and @start > 0 and @cost_from(@start + 64) == 2 and @cost_from(@start + 65) == 0
}

pub spec fn LongRepeat.later_pays(self) -> Bool {
  @later_may_pay() and @later().literal(@start) and not @later().starts(@start)
}

pub spec fn LongRepeat.copy_pays(self) -> Bool { @cost_from(@first + 64) < @cost_from(@start + 64) }

// What the row costs from `at` on, or from the run's end if that's sooner, with no limit on
// lengths.
spec fn LongRepeat.rest(self, at: Int) -> Int { @plain().cost(@end) + @cost_from(at) }

proof fn costs_in_run(long: LongRepeat, at: Int) {
  require long.is_valid(), long.start <= at < long.end
  decreases long.end - at

  spec costs = long.plain().costs(at)
  spec next = long.plain().costs(long.end)
  claim costs.fresh == long.rest(at) and costs.in_literal >= next.fresh
  claim at == long.start or costs.in_repeat == next.fresh
  claim if at > long.last { costs.in_copy == next.in_copy } else { costs.in_copy > next.fresh }

  ends_changed(long.plain(), long.start, long.end)
  settled(long.plain(), long.end)
  if at + 1 < long.end { costs_in_run(long, at + 1) }
}

proof fn rest_is_least(long: LongRepeat, at: Int) {
  require long.is_valid(), long.start <= at <= long.end
  claim long.rest(at) == long.plain().cost(at) and long.rest(at) <= long.row.fewest(at)

  if at < long.end { costs_in_run(long, at) }
  plain_floor(long.plain(), at)
}

proof fn two_ways(long: LongRepeat) {
  require long.is_valid()
  claim long.row.fewest(long.first) >= 2 + long.rest(long.first + 64)
  claim long.row.fewest(long.start)
    >= min(2 + long.rest(long.start + 64), 3 + long.rest(long.first + 64))

  // A lone D at the run's end would have been a literal, if that had cost less.
  prove long.cost_from(long.first) == 2 by {
    one_packet(long.plain(), long.start, long.end)
    if long.first > long.start { stays_unchanged(long.plain(), long.start, long.first - 1) }
  }

  rest_is_least(long, long.first)
  copy_or_two(long.row, long.first, long.first)
  copy_or_two(long.row, long.start, long.first)
}

// Whether a search does as well at the run's start as either way, whatever packet runs into it.
spec fn LongRepeat.is_matched_by(self, search: Search) -> Bool {
  costs = search.costs(@start)
  costs.fresh <= min(2 + @rest(@start + 64), 3 + @rest(@first + 64))
    and costs.in_copy <= 2 + @rest(@first + 64)
    and (@start == 0 or costs.in_literal <= 1 + @row.fewest(@start + 1))
    and (not @row.is_joined(@start) or costs.in_repeat <= @rest(@start + 64))
}

proof fn costs_least(long: LongRepeat, a: Int, b: Int) {
  require long.is_valid(), long.start < a <= b, long.is_matched_by(broken(long.row, a, b))
  claim broken(long.row, a, b).cost(0) <= long.row.fewest(0)

  (search, row, start) = (broken(long.row, a, b), long.row, long.start)
  two_ways(long)
  if start > 0 {
    prove every end in start..start + 64 { long.rest(start + 64) <= row.fewest(end) } by {
      rest_is_least(long, end)
    }

    prove every end in start..long.first + 1 { row.fewest(long.first) <= row.fewest(end) } by {
      less_costs_no_more(row, end, long.first)
    }

    floor_from(search, row, 0, start)
  }
}

// A repeat can go from `from` to `to`, and the breaks change nothing after that.
proof fn one_repeat(long: LongRepeat, a: Int, b: Int, from: Int, to: Int) {
  require long.is_valid(), long.start <= from < to <= long.end
  require (a == from and b == to) or (a == to and b == long.end)

  spec costs = broken(long.row, a, b).costs(from)
  claim costs.fresh <= 2 + long.rest(to)
  claim if a == to and long.row.is_joined(from) { costs.in_repeat <= long.rest(to) }

  ends_changed(long.plain(), long.start, long.end)
  rest_is_least(long, to)
  same_to_right(broken(long.row, a, b), long.plain(), to)
  by_repeat(broken(long.row, a, b), from, to)
}

// What follows if a search has a packet that's too long. It would cover the bytes at 63 and 64.
proof fn too_long_packet(search: Search, at: Int) {
  require search.closed == -1, 0 <= at, at + 64 < search.size() <= 128, is_too_long(search, at)
  claim if search.repeat(at) {
    search.pattern.can_repeat(at, at + 65) and every i in at..at + 65 { search.repeat(i) }
  } else {
    (every i in at..at + 65 { search.literal(i) and search.is_suitable(i) })
      and not search.pattern.can_repeat(64, 128)
  }

  one_packet(search, at, at + 65)

  // No literal goes on into a long run that ends the row.
  if not search.repeat(at) and search.pattern.can_repeat(64, 128) {
    prove search.joined(127) and search.literal(64) and not search.starts(64)
    by_repeat(search, 64, 128)
    next_choice(search, 64)
    unfold search.costs(64) 2
    unfold search.costs(128)
  }
}

pub proof fn later_is_best(long: LongRepeat) {
  require long.is_valid(), long.later_may_pay()
  claim is_best_search(long.later(), long.row)

  (search, start) = (long.later(), long.start)
  prove long.is_matched_by(search) by {
    one_repeat(long, start + 1, start + 65, start + 1, start + 65)
    rest_is_least(long, start + 1)
  }

  costs_least(long, start + 1, start + 65)
  ends_changed(long.plain(), start, long.end)
  prove every at in 0..long.row.size() - 64 { not is_too_long(search, at) } by {
    if is_too_long(search, at) {
      too_long_packet(search, at)
      prove not search.joined(start + 1) and not search.joined(start + 65)
      prove search.literal(64) and search.is_suitable(64)
    }
  }
}

pub proof fn after_copy_is_best(long: LongRepeat) {
  require long.is_valid(), long.copy_pays()
  claim is_best_search(long.after_copy(), long.row)

  (search, end) = (long.after_copy(), min(long.first + 64, long.end))
  prove long.is_matched_by(search) by {
    ends_changed(long.plain(), long.start, long.end)
    one_repeat(long, long.first, end, long.first, end)
    by_copy(search, long.start, long.first)
    two_ways(long)
    less_costs_no_more(long.row, long.start + 1, long.first)
  }

  costs_least(long, long.first, end)
  prove every at in 0..long.row.size() - 64 { not is_too_long(search, at) } by {
    after_copy_is_short(long, at)
  }
}

proof fn after_copy_is_short(long: LongRepeat, at: Int) {
  require long.is_valid(), long.start < long.first, 0 <= at < long.row.size() - 64
  claim not is_too_long(long.after_copy(), at)

  (search, first) = (long.after_copy(), long.first)
  ends_changed(long.plain(), long.start, long.end)
  if is_too_long(search, at) {
    too_long_packet(search, at)
    if search.repeat(at) {
      prove not search.joined(min(first + 64, long.end))
      not_repeated(search, long.start, at, first)
    } else {
      prove search.literal(63) and search.is_suitable(63)
      prove search.literal(64) and search.is_suitable(64)
      prove long.start == 63 and first == 64
    }
  }
}

// A run of nothing but S is never a repeat.
proof fn not_repeated(search: Search, start: Int, at: Int, end: Int) {
  require search.is_allowed(), 0 <= start <= at < end <= search.size()
  require not search.joined(start), not search.joined(end), search.pattern.can_copy(start, end)
  decreases end - at
  claim not search.repeat(at)

  stays_unchanged(search, start, at)
  on_course(search, at)
  if at + 1 < end { not_repeated(search, start, at + 1, end) }
}

pub proof fn at_start_is_best(long: LongRepeat) {
  require long.is_valid(), not long.later_pays(), not long.copy_pays()
  claim is_best_search(long.at_start(), long.row)

  (search, start) = (long.at_start(), long.start)
  if long.later_may_pay() {
    no_worse_than_later(long)
    later_is_best(long)
  } else {
    prove long.is_matched_by(search) by {
      one_repeat(long, start + 64, long.end, start, start + 64)
      settled(search, start)
      if start > 0 { literal_gains_nothing(long) }
    }

    costs_least(long, start + 64, long.end)
  }

  prove every at in 0..long.row.size() - 64 { not is_too_long(search, at) } by {
    at_start_is_short(long, at)
  }
}

// A literal that takes in the run's first byte does no better than the search knows.
proof fn literal_gains_nothing(long: LongRepeat) {
  require long.is_valid(), long.start > 0, not long.later_may_pay(), not long.copy_pays()
  claim long.at_start().costs(long.start).in_literal <= 1 + long.row.fewest(long.start + 1)

  (search, row, start) = (long.at_start(), long.row, long.start)
  one_repeat(long, start + 64, long.end, start, start + 64)

  header = row.first_header(start + 1)
  next = start + 1 + covered(header)
  if long.first > start {
    two_ways(long)
    less_costs_no_more(row, start + 1, long.first)
  } else if header >= 128 {
    less_costs_no_more(row, next, start + 65)
    rest_is_least(long, start + 65)
  } else if next >= start + 64 {
    ends_changed(long.plain(), start, long.end)
    by_copy(search, start + 1, next)
    same_to_right(search, long.plain(), next)
    plain_floor(long.plain(), next)
  }
}

// If no literal does come in from the left, then the same packets can lead up to either break.
proof fn no_worse_than_later(long: LongRepeat) {
  require long.is_valid(), long.later_may_pay(), not long.later_pays()
  claim long.at_start().cost(0) <= long.later().cost(0)

  (search, later, start) = (long.at_start(), long.later(), long.start)
  could_follow(search, later, start - 1)
  on_course(later, start - 1)
  prove later.after(start - 1, search.costs(start))
      <= later.after(start - 1, later.costs(start)) by {
    one_repeat(long, start + 64, long.end, start, start + 64)
    costs_in_later(long, start + 1)
    next_choice(later, start)
  }
}

// The later repeat's last byte is a D, which no literal can go on from for nothing.
proof fn costs_in_later(long: LongRepeat, at: Int) {
  require long.is_valid(), long.later_may_pay(), long.start < at <= long.start + 64
  decreases long.start + 64 - at

  spec costs = long.later().costs(at)
  spec rest = long.rest(long.end)
  spec left = long.start + 64 - at
  claim costs.fresh >= rest + min(left + 1, 2) and costs.in_literal >= rest + min(left, 2)
  claim costs.in_copy > rest and costs.in_repeat >= rest

  if at < long.start + 64 {
    costs_in_later(long, at + 1)
  } else {
    rest_is_least(long, at + 1)
    same_to_right(long.later(), long.plain(), at + 1)
  }
}

proof fn at_start_is_short(long: LongRepeat, at: Int) {
  require long.is_valid(), not long.copy_pays(), 0 <= at < long.row.size() - 64
  claim not is_too_long(long.at_start(), at)

  (search, start) = (long.at_start(), long.start)
  ends_changed(long.plain(), start, long.end)
  if is_too_long(search, at) {
    too_long_packet(search, at)
    if search.repeat(at) {
      // The repeat still starts where it did.
      prove not search.joined(start + 64)
      same_to_left(search, long.plain(), start - 1, start)
    } else {
      prove search.literal(63) and search.is_suitable(63)
      prove search.literal(64) and search.is_suitable(64)
      prove start == 0
      on_course(search, 62)
      prove not search.literal(62) and at == 63
      if long.first < 63 { stays_changed(search, long.first, 62) }
    }
  }
}
