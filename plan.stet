// Finds a row's cheapest packets by dynamic programming over its positions, all of them at once.
//
// The search works from the row's end to its start, but it needs no table of costs. Cut the row
// into runs of equal bytes, and write S for a byte that's the same as the one above, and D for one
// that's different. A position is *open* if some cheapest way to finish the row from there begins
// with a literal or a copy that can take in the bytes to its left, which saves them a header. That
// one bit is all that a run has to know about the rest of the row:
//
//   run       open to a literal                        open to a copy
//   D         always
//   S         if the next run is open to a literal     always
//   SS…S                                               always
//   DD        if the next run is open to a literal
//   SD        if the next run is open to a literal     the same
//   DS        if the next run is open to either
//   DS…S      if the next run is open to a copy
//   S…SD                                               if the next run is open to a literal
//
// Any other run is cheapest as a repeat, and is closed. So a run opens, closes or passes on what it
// gets, just as a digit of a sum does with a carry, and a few operations on words settle them all.

import ./marks { Marks }

// All that the choice of packets depends on.
pub data Likeness<words, rows> {
  // The bytes that equal the one above.
  same: Marks<words, rows>,

  // The bytes that equal the next one.
  joins: Marks<words, rows>,
}

// Puts one closed run after the row's last byte, in place of whatever was compared there.
pub inline fn Likeness.confined(self, inside: Marks<words, rows>) -> Likeness<words, rows> {
  Likeness {
    same: @same.within(inside),
    joins: @joins.within(inside.before()).plus(inside.others()),
  }
}

// A row's packets. The closed run after the row counts as one more.
pub data Plan<words, rows> {
  starts: Marks<words, rows>,

  // The bytes that each kind of packet covers. Copies cover the rest.
  literal: Marks<words, rows>,
  repeat: Marks<words, rows>,

  open: Marks<words, rows>,
}

pub inline fn Plan.empty() -> Plan<words, rows> {
  empty = Marks<words, rows>.empty()
  Plan { starts: empty, literal: empty, repeat: empty, open: empty }
}

pub inline fn Plan.row(self, r: Int) -> Plan<words, 1> {
  Plan {
    starts: @starts.part(r),
    literal: @literal.part(r),
    repeat: @repeat.part(r),
    open: @open.part(r),
  }
}

pub inline fn Plan.set_part<words, rows, count>(edit self, first: Int, part: Plan<words, count>) {
  @starts.set_part(first, part.starts)
  @literal.set_part(first, part.literal)
  @repeat.set_part(first, part.repeat)
  @open.set_part(first, part.open)
}

// Returns the cheapest packets, as if they could be of any length. A tie goes to the longest copy,
// or else the longest repeat, or else the shortest literal. The positions in `closed` are taken not
// to be open.
pub inline fn cheapest<words, rows>(
  row: Likeness<words, rows>,
  closed: Marks<words, rows>,
) -> Plan<words, rows> {
  (same, joins) = (row.same, row.joins)
  different = same.others()
  joined = joins.after()
  two_same = same.within(same.before())

  // These are the bytes from each run's first D to its end.
  changed = different.spread_right(joined)

  // A run of nothing but S opens at its end. A D that comes before a run can't join a copy.
  may_copy = joined.plus(same.after())
  opens = may_copy.without(changed).plus(different.without(joined)).without(joins)
  long_end = joined.within(joined.after()).without(joins)
  closes = two_same.without(may_copy)
    .plus(different.within(joined).within(joins))
    .plus(long_end.within(different.within(changed.after()).plus(same.without(two_same))))
  open = opens.without(closed).spread_left(closes.plus(closed).others())

  // The choices are then read from the left. A literal starts where a run's only D is its last
  // byte and the next is open, and it goes on through all that's open to it.
  literal = open.before()
    .without(same.plus(joins).plus(changed.after().within(joined)))
    .spread_right(open.without(two_same))

  // Any other D is in a repeat, which goes to the run's end. It covers the S's before that D too,
  // unless they're open or a copy runs into them.
  whole_runs = joins.without(joined.plus(open.before())).within(changed.after().plus_first())
  repeat = whole_runs.plus(different).without(literal).spread_right(joined)

  starts = repeat
    .plus(repeat.after())
    .plus(literal.unlike(literal.after()))
    .without(repeat.after().within(joined))
    .plus(closed.within(literal))
    .plus_first()

  Plan { starts, literal, repeat, open }
}
