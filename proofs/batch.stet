part of batch

spec fn Changed.pattern(self, r: Int, row_size: Int) -> Pattern {
  cut_pattern(@same.flags(r), @joins.flags(r), row_size)
}

// Whether the row's plan is its cheapest with no limit on lengths, and whether that's too long.
spec fn Changed.is_planned(self, r: Int, row_size: Int, is_long: Bool) -> Bool {
  @plans.layout(r).follows(Search { pattern: @pattern(r, row_size) })
    and @plans.layout(r).has_long_packet() == is_long
}

proof fn add_flags(word: u64, flags: u8, first: Int) {
  require 0 <= first <= 56
  claim u64(flags) << first <= u64.max_value()
  claim every k in 0..64 {
    has_bit(word | (u64(flags) <<% first), k)
      == (has_bit(word, k) or (first <= k < first + 8 and has_bit(flags, k - first)))
  } by bits
}
