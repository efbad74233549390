part of wide_packer

// Whether `count` is the length of the longest copy at `at`.
spec fn is_longest_copy(row: Pattern, at: Int, count: Int) -> Bool {
  0 <= count <= min(128, row.size() - at)
    and row.can_copy(at, at + count)
    and (count == 128 or not row.is_same(at + count))
}

spec fn is_longest_repeat(row: Pattern, at: Int, count: Int) -> Bool {
  if at >= row.size() { return count == 0 }
  1 <= count <= min(64, row.size() - at)
    and row.can_repeat(at, at + count)
    and (count == 64 or not row.is_joined(at + count))
}

// Whether `count` is the shortest of the best literals at `at`.
spec fn is_best_literal(row: Pattern, at: Int, count: Int) -> Bool {
  if at >= row.size() { return count == 0 }
  1 <= count <= min(64, row.size() - at) and every end in at + 1..min(at + 64, row.size()) + 1 {
    at + count + row.fewest(at + count) + Int(end < at + count) <= end + row.fewest(end)
  }
}

proof fn one_of_each_kind(row: Pattern, at: Int, copies: Int, repeats: Int, literals: Int) {
  require 0 <= at < row.size(), is_longest_copy(row, at, copies)
  require is_longest_repeat(row, at, repeats), is_best_literal(row, at, literals)

  spec uncopied = min(1 + literals + row.fewest(at + literals), 2 + row.fewest(at + repeats))
  claim row.fewest(at)
    == if copies > 0 { min(uncopied, 1 + row.fewest(at + copies)) } else { uncopied }

  no_header_beats(row, at, u8(127 + literals))
  no_header_beats(row, at, u8(191 + repeats))
  if copies > 0 { no_header_beats(row, at, u8(copies - 1)) }

  header = row.first_header(at)
  if header < 128 { less_costs_no_more(row, at + covered(header), at + copies) }
  if header >= 192 { less_costs_no_more(row, at + covered(header), at + repeats) }
}
