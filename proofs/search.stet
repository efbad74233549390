// The search of plan.stet, a position at a time, and why it finds the cheapest packets.
//
// The first part repeats that file's choices. The second works out the table of costs that it does
// without, and ties the two together: `open` is right by induction from the row's end, and then the
// packets are by induction from its start. Packets here may be of any length.

import ./fewest { Pattern }

// No literal may run into the position `closed`, which is -1 if there's none.
pub spec data Search { pattern: Pattern, closed: Int = -1 }

pub spec fn Search.size(self) -> Int { @pattern.size() }
pub spec fn Search.same(self, at: Int) -> Bool { @pattern.is_same(at) }
pub spec fn Search.joined(self, at: Int) -> Bool { @pattern.is_joined(at) }
pub spec fn Search.two_same(self, at: Int) -> Bool { @same(at) and @same(at + 1) }

// The table is only right if the closed position is one that a literal could pass through, and
// isn't the second byte of an SD.
pub spec fn Search.is_allowed(self) -> Bool {
  at = @closed
  at == -1
    or (0 < at < @size()
      and not @two_same(at - 1)
      and not @two_same(at)
      and not (@joined(at) and (@same(at - 1) or @joined(at - 1) or @joined(at + 1))))
}

pub spec fn Search.changed(self, at: Int) -> Bool {
  opaque

  decreases max(at + 1, 0)

  at >= 0 and (not @same(at) or (@joined(at) and @changed(at - 1)))
}

pub spec fn Search.opens(self, at: Int) -> Bool {
  may_copy = @joined(at) or @same(at - 1)
  not @joined(at + 1) and ((may_copy and not @changed(at)) or not (@same(at) or @joined(at)))
}

pub spec fn Search.closes(self, at: Int) -> Bool {
  is_long_end = @joined(at - 1) and @joined(at) and not @joined(at + 1)
  (@two_same(at) and not @joined(at) and not @same(at - 1))
    or (not @same(at) and @joined(at) and @joined(at + 1))
    or (is_long_end and if @same(at) { not @same(at + 1) } else { @changed(at - 1) })
}

pub spec fn Search.open(self, at: Int) -> Bool {
  opaque

  decreases max(@size() - at, 0)

  at < @size() and at != @closed and (@opens(at) or (not @closes(at) and @open(at + 1)))
}

pub spec fn Search.literal(self, at: Int) -> Bool {
  opaque

  decreases max(at + 1, 0)

  at >= 0 and @is_literal_after(at, @literal(at - 1))
}

pub spec fn Search.is_literal_after(self, at: Int, was_literal: Bool) -> Bool {
  is_only_change = not @same(at) and not @joined(at + 1) and not (@joined(at) and @changed(at - 1))
  (is_only_change and @open(at + 1)) or (was_literal and @open(at) and not @two_same(at))
}

pub spec fn Search.repeat(self, at: Int) -> Bool {
  opaque

  decreases max(at + 1, 0)

  at >= 0 and @is_repeat_after(at, @repeat(at - 1))
}

pub spec fn Search.is_repeat_after(self, at: Int, was_repeat: Bool) -> Bool {
  is_whole_run =
    @joined(at + 1) and not @joined(at) and not @open(at + 1) and (at == 0 or @changed(at - 1))
  ((is_whole_run or not @same(at)) and not @literal(at)) or (@joined(at) and was_repeat)
}

pub spec fn Search.starts(self, at: Int) -> Bool {
  is_new_kind = @repeat(at) or @repeat(at - 1) or @literal(at) != @literal(at - 1)
  at == 0
    or (at == @closed and @literal(at))
    or (is_new_kind and not (@repeat(at - 1) and @joined(at)))
}

// The bytes that the chosen packets spend on the positions before `end`.
pub spec fn Search.spent(self, end: Int) -> Int {
  opaque

  decreases max(end, 0)

  if end <= 0 { return 0 }
  at = end - 1
  @spent(at) + Int(@literal(at)) + if @starts(at) { 1 + Int(@repeat(at)) } else { 0 }
}

// What the rest of a row costs: afresh, or when a packet of some kind has reached its first byte.
pub spec data Costs { fresh: Int, in_literal: Int, in_copy: Int, in_repeat: Int }

pub spec fn Search.costs(self, at: Int) -> Costs {
  opaque

  decreases max(@size() - at, 0)
  claim result.fresh >= 0
    and result.in_literal >= 0
    and result.in_copy >= 0
    and result.in_repeat >= 0

  if at >= @size() {
    return Costs { fresh: 0, in_literal: 0, in_copy: 0, in_repeat: 0 }
  }

  next = @costs(at + 1)
  uncopied = 2 + min(next.in_literal, next.in_repeat)
  fresh = if @same(at) { min(uncopied, 1 + next.in_copy) } else { uncopied }
  Costs {
    fresh,
    in_literal: if at == @closed { fresh } else { min(fresh, 1 + next.in_literal) },
    in_copy: if @same(at) { next.in_copy } else { fresh },
    in_repeat: if @joined(at) { next.in_repeat } else { fresh },
  }
}

pub spec fn Search.cost(self, at: Int) -> Int { @costs(at).fresh }

// The table in plan.stet, for each position of a run: what each kind of packet saves by running
// into it, and when it's open.
pub spec fn Search.is_settled(self, at: Int) -> Bool {
  costs = @costs(at)
  literal = costs.fresh - costs.in_literal
  copied = costs.fresh - costs.in_copy
  repeat = costs.fresh - costs.in_repeat
  (is_open, is_last) = (@open(at), not @joined(at + 1))

  if not (0 <= literal <= 1 and 0 <= copied <= 1 and 0 <= repeat <= 2) { return false }
  if if @same(at) { literal > copied } else { copied > 0 } { return false }
  if (@two_same(at) or at == @closed) and literal > 0 { return false }

  if not @joined(at) {
    return repeat == 0 and is_open == (literal == 1 or (@same(at - 1) and copied == 1))
  }

  if not @same(at) {
    if not is_last { return repeat == 2 and not is_open }
    if at == @closed { return repeat >= 1 and not is_open }
    is_long_run = @changed(at - 1) and @joined(at - 1)
    return repeat >= 1 and literal == 1 and is_open == (repeat == 1 and not is_long_run)
  }

  if (is_last and repeat == 2) or (repeat < 2 and copied == 0) { return false }
  if not @two_same(at) and (if is_last { repeat != 1 } else { repeat != 2 or literal != copied }) {
    return false
  }

  if not @changed(at - 1) { return is_open == (copied == 1) }
  if @two_same(at) { return is_open == (repeat == 0) }
  is_open == (is_last and not @joined(at - 1) and literal == 1)
}

pub proof fn settled(search: Search, at: Int) {
  require search.is_allowed(), 0 <= at <= search.size()
  decreases search.size() - at
  claim search.is_settled(at)

  if at < search.size() { settled(search, at + 1) }
}

// What has to be true of a byte, for it to be in the kind of packet that it is.
pub spec fn Search.is_suitable(self, at: Int) -> Bool {
  if @literal(at) {
    not @repeat(at)
      and not @two_same(at)
      and not (@joined(at + 1) and (@joined(at) or not @open(at)))
      and (@open(at + 1) or not (@same(at) or @joined(at + 1)))
  } else if @repeat(at) {
    @changed(at) or (@joined(at + 1) and not @open(at + 1))
  } else {
    @same(at) and (not @changed(at) or (@open(at) and @two_same(at)))
  }
}

// The one of `costs` that applies just after the byte at `at`.
pub spec fn Search.after(self, at: Int, costs: Costs) -> Int {
  if @literal(at) {
    costs.in_literal
  } else if @repeat(at) {
    costs.in_repeat
  } else {
    costs.in_copy
  }
}

// No choice so far has made the row cost more than it has to.
pub proof fn on_course(search: Search, at: Int) {
  require search.is_allowed(), 0 <= at < search.size()
  decreases at
  claim search.is_suitable(at)
  claim search.spent(at + 1) + search.after(at, search.costs(at + 1)) == search.cost(0)

  if at == 0 {
    first_choice(search)
  } else {
    on_course(search, at - 1)
    next_choice(search, at)
  }
}

proof fn first_choice(search: Search) {
  require search.is_allowed(), search.size() > 0
  claim search.is_suitable(0)
  claim 1 + Int(search.literal(0)) + Int(search.repeat(0)) + search.after(0, search.costs(1))
    == search.cost(0)

  settled(search, 1)
}

pub proof fn next_choice(search: Search, at: Int) {
  require search.is_allowed(), 0 < at < search.size(), search.is_suitable(at - 1)

  spec here = search.costs(at)
  spec header = if search.starts(at) { 1 + Int(search.repeat(at)) } else { 0 }
  claim search.is_suitable(at)
  claim header + Int(search.literal(at)) + search.after(at, search.costs(at + 1))
    == search.after(at - 1, here)
  claim if search.starts(at) { search.after(at - 1, here) == here.fresh }
  claim if search.literal(at) and not search.starts(at) { here.in_literal == here.fresh - 1 }

  settled(search, at + 1)
}

pub proof fn spends_least(search: Search) {
  require search.is_allowed(), search.size() > 0
  claim search.spent(search.size()) == search.cost(0)

  on_course(search, search.size() - 1)
}

// Where no packet starts, the one before goes on.
pub proof fn one_packet(search: Search, start: Int, end: Int) {
  require search.is_allowed(), 0 <= start < end <= search.size()
  require every at in start + 1..end { not search.starts(at) }
  decreases end - start
  claim every at in start..end {
    search.literal(at) == search.literal(start) and search.repeat(at) == search.repeat(start)
  }

  claim if search.repeat(start) { search.pattern.can_repeat(start, end) }

  if start + 1 < end {
    one_packet(search, start, end - 1)
    on_course(search, end - 2)
  }
}

pub proof fn stays_unchanged(search: Search, start: Int, at: Int) {
  require 0 <= start <= at, not search.joined(start), search.pattern.can_copy(start, at + 1)
  decreases at - start
  claim not search.changed(at)

  if start < at { stays_unchanged(search, start, at - 1) }
}

pub proof fn stays_changed(search: Search, start: Int, at: Int) {
  require 0 <= start <= at, not search.same(start), search.pattern.can_repeat(start, at + 1)
  decreases at - start
  claim search.changed(at)

  if start < at { stays_changed(search, start, at - 1) }
}

// What a row costs from a position on depends on nothing to the left of it.
pub proof fn same_to_right(a: Search, b: Search, at: Int) {
  require a.pattern.same == b.pattern.same, a.closed <= at, b.closed <= at, 0 <= at
  require every i in at + 1..a.size() { a.joined(i) == b.joined(i) }
  decreases max(a.size() - at, 0)
  claim a.cost(at) == b.cost(at)
  claim if a.closed < at and b.closed < at and a.joined(at) == b.joined(at) {
    a.costs(at) == b.costs(at)
  }

  if at < a.size() { same_to_right(a, b, at + 1) }
}

// Whether two searches see the same runs before `end`.
pub spec fn is_alike(a: Search, b: Search, end: Int) -> Bool {
  a.closed == -1
    and b.closed == -1
    and a.pattern.same == b.pattern.same
    and every at in 0..end { a.joined(at) == b.joined(at) }
}

// The choices before `end` depend on nothing after it but whether it's open.
pub proof fn same_to_left(a: Search, b: Search, at: Int, end: Int) {
  require is_alike(a, b, end + 1), a.open(end) == b.open(end), -1 <= at < end
  decreases at + 1
  claim a.literal(at) == b.literal(at) and a.repeat(at) == b.repeat(at)

  unfold b.literal(at)
  if at >= 0 {
    same_to_left(a, b, at - 1, end)
    same_open(a, b, at, end)
  }
}

proof fn same_open(a: Search, b: Search, at: Int, end: Int) {
  require is_alike(a, b, end + 1), a.open(end) == b.open(end), 0 <= at <= end
  decreases end - at
  claim a.open(at) == b.open(at)

  if at < end { same_open(a, b, at + 1, end) }
}

// A search does at least as well as it would by making another's choices up to `at`.
pub proof fn could_follow(search: Search, other: Search, at: Int) {
  require is_alike(search, other, at + 1), 0 <= at < search.size()
  decreases at
  claim search.cost(0) <= other.spent(at + 1) + other.after(at, search.costs(at + 1))

  if at > 0 {
    could_follow(search, other, at - 1)
    on_course(other, at - 1)
  }
}

pub proof fn by_copy(search: Search, from: Int, to: Int) {
  require search.is_allowed(), 0 <= from <= to <= search.size(), search.pattern.can_copy(from, to)
  decreases to - from
  claim search.costs(from).in_copy <= search.cost(to) and search.cost(from) <= 1 + search.cost(to)

  if from == to { settled(search, to) } else { by_copy(search, from + 1, to) }
}

pub proof fn by_repeat(search: Search, from: Int, to: Int) {
  require search.is_allowed(), 0 <= from < to <= search.size(), search.pattern.can_repeat(from, to)
  decreases to - from
  claim search.cost(from) <= 2 + search.cost(to)
  claim if search.joined(from) { search.costs(from).in_repeat <= search.cost(to) }

  if from + 1 == to { settled(search, to) } else { by_repeat(search, from + 1, to) }
}
