part of plan

// This ties one row of the open positions that `cheapest` has worked out to the search in
// search.stet. Beyond the row's end there's one run, of nothing but D's.

spec fn flag(flags: [Bool], at: Int) -> Bool { 0 <= at < flags.size and flags[at] }

proof fn open_matches(search: Search, open: [Bool], start: Int) {
  require 0 <= start <= open.size, search.size() <= open.size
  require every at in 0..search.size() {
    open[at]
      == (at != search.closed
        and (search.opens(at) or (not search.closes(at) and flag(open, at + 1))))
  }

  require every at in search.size()..open.size { not open[at] or flag(open, at + 1) }
  decreases open.size - start
  claim every at in start..open.size + 1 { flag(open, at) == search.open(at) }

  if start < open.size { open_matches(search, open, start + 1) }
}
