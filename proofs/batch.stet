part of batch

spec fn Changed.pattern(self, r: Int, row_size: Int) -> Pattern {
  cut_pattern(@same.flags(r), @joins.flags(r), row_size)
}

// The number of the row that follows the first `count` changed ones.
spec fn number_after(numbers: [u8], count: Int) -> Int {
  if 0 < count <= numbers.size { numbers[count - 1] + 1 } else { 0 }
}

// Whether the first `count` entries are all the changed rows before the number `end`.
spec fn Changed.lists(self, batch: Rows, count: Int, end: Int) -> Bool {
  0 <= count <= end <= max_rows
    and batch.are_unchanged(number_after(@numbers, count), end)
    and every r in 0..count {
      @numbers[r] < end
        and batch.are_unchanged(number_after(@numbers, r), @numbers[r])
        and @pattern(r, batch.size) == batch.pattern(@numbers[r])
    }
}

// Whether the blocks hold the bytes from `start` on.
spec fn is_loaded<words>(row: [Block; words], dots: [u8], start: Int) -> Bool {
  0 <= start <= dots.size - 64 * words
    and every at in 0..64 * words { row[at / 64][at % 64] == dots[start + at] }
}

// Whether the flags say which bytes from `start` on equal those `by` further on.
spec fn compares(flags: [Bool], dots: [u8], start: Int, by: Int) -> Bool {
  every at in 0..flags.size {
    flags[at] == (dots.get(start + at) == dots.get(start + by + at))
  }
}

proof fn compared_row(batch: Rows, number: Int, start: Int, same: [Bool], joins: [Bool]) {
  require number >= 0, batch.has(number + 1), start == (number + 1) * batch.size
  require same.size >= batch.size, compares(same, batch.dots, start, -batch.size)
  require joins.size >= batch.size, compares(joins, batch.dots, start, 1)
  claim cut_pattern(same, joins, batch.size) == batch.pattern(number)
  claim if every at in 0..batch.size { same[at] } { batch.row(number) == batch.row(number - 1) }
}

spec fn Changed.is_best(self, r: Int, row_size: Int) -> Bool {
  @plans.layout(r).is_best(@pattern(r, row_size))
}

// Whether the row's plan is its cheapest with no limit on lengths, and whether that's too long.
spec fn Changed.is_planned(self, r: Int, row_size: Int, is_long: Bool) -> Bool {
  @plans.layout(r).follows(Search { pattern: @pattern(r, row_size) })
    and @plans.layout(r).has_long_packet() == is_long
}

proof fn add_flags(word: u64, flags: u8, first: Int) {
  require 0 <= first <= 56
  claim u64(flags) << first <= u64.max_value()
  claim every k in 0..64 {
    has_bit(word | (u64(flags) <<% first), k)
      == (has_bit(word, k) or (first <= k < first + 8 and has_bit(flags, k - first)))
  } by bits
}
