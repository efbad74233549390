part of plan

// Each lemma takes one row of the sets that `cheapest` has worked out, and ties them to the search
// in search.stet. Beyond the row's end there's one run, of nothing but D's.

spec fn flag(flags: [Bool], at: Int) -> Bool { 0 <= at < flags.size and flags[at] }

proof fn changed_matches(search: Search, changed: [Bool], end: Int) {
  require 0 <= end <= changed.size
  require every at in 0..end {
    changed[at] == (not search.same(at) or (search.joined(at) and flag(changed, at - 1)))
  }

  decreases end
  claim every at in -1..end { flag(changed, at) == search.changed(at) }

  if end > 0 { changed_matches(search, changed, end - 1) }
  unfold search.changed(end - 1)
}

proof fn open_matches(search: Search, open: [Bool], start: Int) {
  require 0 <= start <= open.size, search.size() <= open.size
  require every at in 0..search.size() {
    open[at]
      == (at != search.closed
        and (search.opens(at) or (not search.closes(at) and flag(open, at + 1))))
  }

  require every at in search.size()..open.size { not open[at] or flag(open, at + 1) }
  decreases open.size - start
  claim every at in start..open.size + 1 { flag(open, at) == search.open(at) }

  if start < open.size { open_matches(search, open, start + 1) }
  unfold search.open(start)
  if start >= search.size() { unfold search.open(start + 1) }
}

proof fn literal_matches(search: Search, literal: [Bool], end: Int) {
  require 0 <= end <= literal.size
  require every at in 0..end {
    literal[at] == search.is_literal_after(at, flag(literal, at - 1))
  }

  decreases end
  claim every at in -1..end { flag(literal, at) == search.literal(at) }

  if end > 0 { literal_matches(search, literal, end - 1) }
  unfold search.literal(end - 1)
}

proof fn repeat_matches(search: Search, repeat: [Bool], end: Int) {
  require 0 <= end <= repeat.size
  require every at in 0..end {
    repeat[at] == search.is_repeat_after(at, flag(repeat, at - 1))
  }

  decreases end
  claim every at in -1..end { flag(repeat, at) == search.repeat(at) }

  if end > 0 { repeat_matches(search, repeat, end - 1) }
  unfold search.repeat(end - 1)
}
