// Why closing one position gives the cheapest packets that fit, where a literal was too long.
//
// Each byte of that literal saves one by being in it, so no literal that ends sooner can do better
// than a new one at the closed position.

import ./fewest { Pattern }
import ./floor { floor_from, is_floor, plain_floor }
import ./layout { is_best_search, is_long_packet, is_too_long }
import ./search { next_choice, on_course, one_packet, same_to_right, Search }

pub spec data LongLiteral { row: Pattern, start: Int, end: Int }

spec fn LongLiteral.plain(self) -> Search { Search { pattern: @row } }

pub spec fn LongLiteral.is_valid(self) -> Bool {
  is_long_packet(@plain(), @start, @end) and @plain().literal(@start)
}

pub spec fn LongLiteral.mended(self) -> Search {
  full = @end - 64
  Search { pattern: @row, closed: full - Int(@row.is_same(full - 1) and @row.is_joined(full)) }
}

pub proof fn mended_is_best(long: LongLiteral) {
  require long.is_valid()
  claim long.mended().closed > 0 and is_best_search(long.mended(), long.row)

  costs_least(long)
  prove every at in 0..long.row.size() - 64 { not is_too_long(long.mended(), at) } by {
    is_short(long, at)
  }
}

proof fn is_literal(long: LongLiteral, at: Int) {
  require long.is_valid(), long.start <= at < long.end
  claim long.plain().literal(at) and long.plain().is_suitable(at)
}

proof fn may_close(long: LongLiteral) {
  require long.is_valid()
  claim long.start < long.mended().closed and long.mended().is_allowed()

  prove not long.row.is_same(long.start) by {
    if long.start > 0 { on_course(long.plain(), long.start - 1) }
  }

  is_literal(long, long.mended().closed - 1)
}

proof fn one_for_each_byte(long: LongLiteral, from: Int, to: Int) {
  require long.is_valid(), long.start < from <= to < long.end
  decreases to - from
  claim long.plain().cost(from) == to - from + long.plain().cost(to)

  if from < to {
    one_for_each_byte(long, from + 1, to)
    is_literal(long, from - 1)
    next_choice(long.plain(), from)
    next_choice(long.plain(), from + 1)
  }
}

proof fn costs_least(long: LongLiteral) {
  require long.is_valid()
  claim long.mended().cost(0) <= long.row.fewest(0)

  (search, at) = (long.mended(), long.mended().closed)
  may_close(long)
  plain_floor(search, at + 1)
  same_to_right(search, long.plain(), at)
  prove every end in at..at + 64 { search.cost(at) <= end - at + long.row.fewest(end) } by {
    one_for_each_byte(long, at, end)
    plain_floor(long.plain(), end)
  }

  prove is_floor(search, long.row, at)
  floor_from(search, long.row, 0, at - 1)
}

// The literal still ends where it did.
proof fn same_end(long: LongLiteral) {
  require long.is_valid(), long.end < long.row.size()
  claim long.mended().starts(long.end) or not long.mended().literal(long.end)

  is_literal(long, long.end - 1)
  next_choice(long.plain(), long.end)
  same_to_right(long.mended(), long.plain(), long.end)
  on_course(long.mended(), long.end - 1)
  next_choice(long.mended(), long.end)
}

proof fn is_short(long: LongLiteral, at: Int) {
  require long.is_valid(), 0 <= at < long.row.size() - 64
  claim not is_too_long(long.mended(), at)

  search = long.mended()
  may_close(long)
  if is_too_long(search, at) {
    one_packet(search, at, at + 65)
    if search.repeat(at) {
      // A literal has no run of three bytes.
      is_literal(long, if at == 63 { 64 } else { 63 })
    } else if at >= long.end - 64 {
      same_end(long)
    }
  }
}
