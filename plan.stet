// Finds a row's cheapest packets by dynamic programming over its positions, all of them at once.
//
// The search works from the row's end to its start, but it needs no table of costs. Cut the row
// into runs of equal bytes, and write S for a byte that's the same as the one above, and D for one
// that's different. A position is *open* if some cheapest way to finish the row from there begins
// with a literal or a copy that can take in the bytes to its left, which saves them a header. That
// one bit is all that a run has to know about the rest of the row:
//
//   run       open to a literal                        open to a copy
//   D         always
//   S         if the next run is open to a literal     always
//   SS…S                                               always
//   DD        if the next run is open to a literal
//   SD        if the next run is open to a literal     the same
//   DS        if the next run is open to either
//   DS…S      if the next run is open to a copy
//   S…SD                                               if the next run is open to a literal
//
// Any other run is cheapest as a repeat, and is closed. So a run opens, closes or passes on what it
// gets, just as a digit of a sum does with a carry, and a few operations on words settle them all.
// proofs/search.stet proves the table.

part proofs/plan

import ./marks { Marks }
import ./proofs/fewest { Pattern }
import ./proofs/layout { cut_pattern, Layout }
import ./proofs/search { Search }

// All that the choice of packets depends on.
pub data Likeness<words, rows> {
  // The bytes that equal the one above.
  same: Marks<words, rows>,

  // The bytes that equal the next one.
  joins: Marks<words, rows>,

  // How many bytes each row has.
  size: ProofOnly<Int>,
}

pub spec fn Likeness.pattern(self, r: Int) -> Pattern {
  claim result.size() == max(@size, 0)
  claim every at in 0..64 * words { result.is_same(at) == (at < @size and @same.at(r, at)) }
  claim every at in 0..64 * words {
    result.is_joined(at) == (at < @size and @joins.at(r, at - 1))
  }

  cut_pattern(@same.flags(r), @joins.flags(r), @size)
}

pub spec fn Likeness.search(self, r: Int, closed: Int) -> Search {
  Search { pattern: @pattern(r), closed }
}

pub spec fn Likeness.is_confined(self) -> Bool {
  1 <= words <= 2 and 64 * (words - 1) < @size <= 64 * words and every r in 0..rows {
    every at in @size - 1..64 * words {
      @joins.at(r, at) == (at >= @size) and (at < @size or not @same.at(r, at))
    }
  }
}

// Puts one closed run after the row's last byte, in place of whatever was compared there.
pub inline fn Likeness.confined(self, inside: Marks<words, rows>) -> Likeness<words, rows> {
  proved require words <= 2 and 64 * (words - 1) < @size <= 64 * words
  proved require every r in 0..rows {
    every at in 0..64 * words { inside.at(r, at) == (at < @size) }
  }

  claim result.size == @size and result.is_confined()
  claim every r in 0..rows { result.pattern(r) == @pattern(r) }

  Likeness {
    same: @same.within(inside),
    joins: @joins.within(inside.before()).plus(inside.others()),
    size: @size,
  }
}

// A row's packets. The closed run after the row counts as one more.
pub data Plan<words, rows> {
  starts: Marks<words, rows>,

  // The bytes that each kind of packet covers. Copies cover the rest.
  literal: Marks<words, rows>,
  repeat: Marks<words, rows>,

  open: Marks<words, rows>,
}

pub spec fn Plan.layout(self, r: Int) -> Layout {
  Layout {
    starts: @starts.flags(r),
    literal: @literal.flags(r),
    repeat: @repeat.flags(r),
    open: @open.flags(r),
  }
}

pub inline fn Plan.empty() -> Plan<words, rows> {
  empty = Marks<words, rows>.empty()
  Plan { starts: empty, literal: empty, repeat: empty, open: empty }
}

pub inline fn Plan.row(self, r: Int) -> Plan<words, 1> {
  proved require 0 <= r < rows
  claim result.layout(0) == @layout(r)

  Plan {
    starts: @starts.part(r),
    literal: @literal.part(r),
    repeat: @repeat.part(r),
    open: @open.part(r),
  }
}

pub inline fn Plan.set_part<words, rows, count>(edit self, first: Int, part: Plan<words, count>) {
  claim every r in 0..rows {
    @layout(r)
      == if first <= r < first + count { part.layout(r - first) } else { (old self).layout(r) }
  }

  @starts.set_part(first, part.starts)
  @literal.set_part(first, part.literal)
  @repeat.set_part(first, part.repeat)
  @open.set_part(first, part.open)
}

// Returns the cheapest packets, as if they could be of any length. A tie goes to the longest copy,
// or else the longest repeat, or else the shortest literal. The positions in `closed` are taken not
// to be open.
pub inline fn cheapest<words, rows>(
  row: Likeness<words, rows>,
  closed: Marks<words, rows>,
) -> Plan<words, rows> {
  spec closed_at = position_of(closed)

  proved require row.is_confined() and closed_at < row.size
  proved require every r in 0..rows {
    every at in 0..64 * words { closed.at(r, at) == (at == closed_at) }
  }

  claim every r in 0..rows { result.layout(r).follows(row.search(r, closed_at)) }

  (same, joins) = (row.same, row.joins)
  different = same.others()
  joined = joins.after()
  two_same = same.within(same.before())
  prove every r in 0..rows {
    every at in 0..64 * words {
      same.at(r, at) == row.search(r, closed_at).same(at)
        and two_same.at(r, at) == row.search(r, closed_at).two_same(at)
    }
  }

  prove every r in 0..rows {
    every at in 0..row.size {
      joined.at(r, at) == row.search(r, closed_at).joined(at)
        and joins.at(r, at) == row.search(r, closed_at).joined(at + 1)
    }
  }

  // These are the bytes from each run's first D to its end.
  changed = different.spread_right(joined)
  prove every r in 0..rows {
    every at in -1..row.size { changed.at(r, at) == row.search(r, closed_at).changed(at) }
  }

  // A run of nothing but S opens at its end. A D that comes before a run can't join a copy.
  may_copy = joined.plus(same.after())
  opens = may_copy.without(changed).plus(different.without(joined)).without(joins)
  long_end = joined.within(joined.after()).without(joins)
  closes = two_same.without(may_copy)
    .plus(different.within(joined).within(joins))
    .plus(long_end.within(different.within(changed.after()).plus(same.without(two_same))))

  prove every r in 0..rows {
    every at in 0..row.size {
      opens.at(r, at) == row.search(r, closed_at).opens(at)
        and closes.at(r, at) == row.search(r, closed_at).closes(at)
    }
  }

  prove every r in 0..rows {
    every at in row.size..64 * words { not opens.at(r, at) }
  }

  open = opens.without(closed).spread_left(closes.plus(closed).others())
  prove every r in 0..rows {
    every at in 0..64 * words + 1 { open.at(r, at) == row.search(r, closed_at).open(at) }
  } by {
    open_matches(row.search(r, closed_at), open.flags(r), 0)
  }

  // The choices are then read from the left. A literal starts where a run's only D is its last
  // byte and the next is open, and it goes on through all that's open to it.
  literal = open.before()
    .without(same.plus(joins).plus(changed.after().within(joined)))
    .spread_right(open.without(two_same))
  prove every r in 0..rows {
    every at in 0..row.size {
      literal.at(r, at) == row.search(r, closed_at).is_literal_after(at, literal.at(r, at - 1))
    }
  }

  prove every r in 0..rows {
    every at in -1..row.size { literal.at(r, at) == row.search(r, closed_at).literal(at) }
  }

  // Any other D is in a repeat, which goes to the run's end. It covers the S's before that D too,
  // unless they're open or a copy runs into them.
  whole_runs = joins.without(joined.plus(open.before())).within(changed.after().plus_first())
  repeat_starts = whole_runs.plus(different).without(literal)
  repeat = repeat_starts.spread_right(joined)
  prove every r in 0..rows {
    every at in 0..row.size {
      repeat.at(r, at) == row.search(r, closed_at).is_repeat_after(at, repeat.at(r, at - 1))
    }
  }

  prove every r in 0..rows {
    every at in -1..row.size { repeat.at(r, at) == row.search(r, closed_at).repeat(at) }
  }

  starts = repeat
    .plus(repeat.after())
    .plus(literal.unlike(literal.after()))
    .without(repeat.after().within(joined))
    .plus(closed.within(literal))
    .plus_first()
  prove every r in 0..rows {
    every at in 0..row.size { starts.at(r, at) == row.search(r, closed_at).starts(at) }
  }

  // A repeat starts just after the row.
  prove every r in 0..rows { not open.at(r, row.size) and not open.at(r, row.size + 1) } by {
    unfold row.search(r, closed_at).open(row.size)
  }

  prove if row.size < 64 * words {
    every r in 0..rows {
      not literal.at(r, row.size) and different.at(r, row.size) and not joined.at(r, row.size)
    }
  }

  prove every r in 0..rows { row.size == 64 * words or repeat.at(r, row.size) } by {
    prove row.size == 64 * words or repeat_starts.at(r, row.size)
  }

  prove every r in 0..rows { row.size == 64 * words or starts.at(r, row.size) } by {
    prove row.size == 64 * words or (repeat.at(r, row.size) and not joined.at(r, row.size))
  }

  Plan { starts, literal, repeat, open }
}

// The one position that's marked, or -1.
pub spec fn position_of<words, rows>(marks: Marks<words, rows>) -> Int {
  opaque

  claim result >= -1
    and if result >= 0 {
      marks.at(0, result)
    } else {
      every at in 0..64 * words { not marks.at(0, at) }
    }

  marks.flags(0).find_where(is_marked => is_marked) else -1
}
