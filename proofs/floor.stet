// Shows that a search's costs are no more than the fewest bytes that the format allows.

import ./fewest { Pattern }
import ./search { Search, settled }

// Whether nothing that the format allows from `at` on is cheaper than the search thinks it can be.
pub spec fn is_floor(search: Search, row: Pattern, at: Int) -> Bool {
  is_floor_but_literal(search, row, at) and every end in at..min(at + 63, row.size()) + 1 {
    search.costs(at).in_literal <= end - at + row.fewest(end)
  }
}

pub spec fn is_floor_but_literal(search: Search, row: Pattern, at: Int) -> Bool {
  costs = search.costs(at)
  costs.fresh <= row.fewest(at) and every end in at..row.size() + 1 {
    (not row.can_copy(at, end) or costs.in_copy <= row.fewest(end))
      and (end > at + 63 or not row.can_repeat(at - 1, end) or costs.in_repeat <= row.fewest(end))
  }
}

// Whether the search is of this row, at least as far as the runs before `end` go.
pub spec fn agrees(search: Search, row: Pattern, end: Int) -> Bool {
  search.is_allowed()
    and search.pattern.same == row.same
    and every at in 0..end { search.joined(at) == row.is_joined(at) }
}

pub proof fn floor_to_left(search: Search, row: Pattern, at: Int) {
  require 0 <= at < row.size(), agrees(search, row, at + 1), is_floor(search, row, at + 1)
  claim is_floor_but_literal(search, row, at)
  claim if at != search.closed { is_floor(search, row, at) }

  settled(search, at)
  unfold search.costs(at)
  header = row.first_header(at)
  prove search.cost(at) <= row.fewest(at) by { cases header < 128, header < 192 }
}

// A floor at `end` is one at every position before it, as far back as the closed one.
pub proof fn floor_from(search: Search, row: Pattern, at: Int, end: Int) {
  require 0 <= at <= end <= row.size(), agrees(search, row, end), is_floor(search, row, end)
  require not (at <= search.closed < end)
  decreases end - at
  claim is_floor(search, row, at)

  if at < end {
    floor_from(search, row, at + 1, end)
    floor_to_left(search, row, at)
  }
}

// Lifting the limit on a packet's length can't make a row cost more.
pub proof fn plain_floor(search: Search, at: Int) {
  require search.is_allowed(), search.closed < at, 0 <= at <= search.size()
  claim is_floor(search, search.pattern, at)

  floor_from(search, search.pattern, at, search.size())
}
