// Sets of positions in a row, with one bit for each of the row's bytes.

// One set for each of several rows, so that a vector instruction can work on them all. Position
// `at` of row `r` is bit `at % 64` of `bits[at / 64][r]`.
pub data Marks<words, rows> { bits: [[u64; rows]; words] }

// Row `r`'s set, as a flag for each position.
pub spec fn Marks.flags(self, r: Int) -> [Bool] {
  opaque

  claim result.size == 64 * words
  claim every at in 0..64 * words { result[at] == @at(r, at) }

  range_list(0, 64 * words).map(at => @at(r, at))
}

pub spec fn Marks.at(self, r: Int, at: Int) -> Bool {
  opaque

  claim if result { 0 <= r < rows and 0 <= at < 64 * words }

  0 <= r < rows and 0 <= at < 64 * words and has_bit(@bits[at / 64][r], at % 64)
}

pub proof fn same_flags<words, a_rows, b_rows>(
  a: Marks<words, a_rows>,
  r: Int,
  b: Marks<words, b_rows>,
  s: Int,
) {
  require 0 <= r < a_rows, 0 <= s < b_rows, every w in 0..words { a.bits[w][r] == b.bits[w][s] }
  claim a.flags(r) == b.flags(s)
}

pub proof fn outer_bits(word: u64) {
  claim word == 0
    or (has_bit(word, word.trailing_zeros()) and has_bit(word, 63 - word.leading_zeros()))
  claim every k in 0..64 {
    not has_bit(word, k) or word.trailing_zeros() <= k <= 63 - word.leading_zeros()
  }
}

pub proof fn clear_first(word: u64) {
  require word != 0
  claim has_bit(word, word.trailing_zeros()) and word & (word - 1) < word
  claim every k in 0..64 {
    has_bit(word & (word - 1), k) == (has_bit(word, k) and k != word.trailing_zeros())
  }
}

// Builds the sets from `word(w, r)`, which is word `w` of row `r`.
pub inline fn Marks.by_word(word: fn(Int, Int) -> u64) -> Marks<words, rows> {
  claim every w in 0..words {
    every r in 0..rows { result.bits[w][r] == word(w, r) }
  }

  var bits = [[u64(0); rows]; words]
  for w in 0..words {
    for r in 0..rows { bits[w][r] = word(w, r) }
  }

  Marks { bits }
}

pub inline fn Marks.empty() -> Marks<words, rows> {
  claim every r in 0..rows {
    every at in 0..64 * words { not result.at(r, at) }
  }

  Marks { bits: [[u64(0); rows]; words] }
}

// The first `count` positions.
pub inline fn Marks.below(count: Int) -> Marks<words, rows> {
  claim every r in 0..rows {
    every at in 0..64 * words { result.at(r, at) == (at < count) }
  }

  Marks<words, rows>.by_word((w, _) => {
    if count >= 64 * w + 64 { ~u64(0) } else { ~(~u64(0) <<% max(0, count - 64 * w)) }
  })
}

// The same, but quicker, for a row that ends in the last word.
pub inline fn Marks.whole_row(row_size: Int) -> Marks<words, rows> {
  proved require 64 * (words - 1) < row_size <= 64 * words
  claim every r in 0..rows {
    every at in 0..64 * words { result.at(r, at) == (at < row_size) }
  }

  Marks<words, rows>.by_word(
    (w, _) => ~u64(0) >> if w + 1 < words { 0 } else { 64 * words - row_size }
  )
}

pub inline fn Marks.only(at: Int) -> Marks<words, rows> {
  claim every r in 0..rows {
    every i in 0..64 * words { result.at(r, i) == (i == at) }
  }

  Marks<words, rows>.by_word((w, _) => u64(Int(at >> 6 == w)) << (at & 63))
}

// The sets of `count` rows, from row `first` on.
pub inline fn Marks.part<words, rows, count>(self, first: Int) -> Marks<words, count> {
  proved require 0 <= first and first + count <= rows
  claim every r in 0..count { result.flags(r) == @flags(first + r) }

  Marks<words, count>.by_word((w, r) => @bits[w][first + r])
}

pub inline fn Marks.set_part<words, rows, count>(edit self, first: Int, part: Marks<words, count>) {
  claim every r in 0..rows {
    @flags(r)
      == if first <= r < first + count { part.flags(r - first) } else { (old self).flags(r) }
  }

  spec before = self
  for w in 0..words {
    invariant every v in 0..words {
      every s in 0..rows {
        @bits[v][s]
          == if v < w and first <= s < first + count {
            part.bits[v][s - first]
          } else {
            before.bits[v][s]
          }
      }
    }

    for r in 0..count {
      invariant every v in 0..words {
        every s in 0..rows {
          @bits[v][s]
            == if v <= w and first <= s < first + (if v == w { r } else { count }) {
              part.bits[v][s - first]
            } else {
              before.bits[v][s]
            }
        }
      }

      @bits[w][first + r] = part.bits[w][r]
    }
  }

  prove every r in 0..rows {
    @flags(r) == if first <= r < first + count { part.flags(r - first) } else { before.flags(r) }
  } by {
    if first <= r < first + count {
      same_flags(self, r, part, r - first)
    } else {
      same_flags(self, r, before, r)
    }
  }
}

pub inline fn Marks.plus(self, other: Marks<words, rows>) -> Marks<words, rows> {
  claim every r in 0..rows {
    every at in 0..64 * words { result.at(r, at) == (@at(r, at) or other.at(r, at)) }
  }

  Marks<words, rows>.by_word((w, r) => @bits[w][r] | other.bits[w][r])
}

pub inline fn Marks.plus_first(self) -> Marks<words, rows> {
  claim every r in 0..rows {
    every at in 0..64 * words { result.at(r, at) == (@at(r, at) or at == 0) }
  }

  Marks<words, rows>.by_word((w, r) => @bits[w][r] | if w == 0 { 1 } else { 0 })
}

pub inline fn Marks.within(self, other: Marks<words, rows>) -> Marks<words, rows> {
  claim every r in 0..rows {
    every at in 0..64 * words { result.at(r, at) == (@at(r, at) and other.at(r, at)) }
  }

  Marks<words, rows>.by_word((w, r) => @bits[w][r] & other.bits[w][r])
}

pub inline fn Marks.without(self, other: Marks<words, rows>) -> Marks<words, rows> {
  claim every r in 0..rows {
    every at in 0..64 * words { result.at(r, at) == (@at(r, at) and not other.at(r, at)) }
  }

  Marks<words, rows>.by_word((w, r) => @bits[w][r] & ~other.bits[w][r])
}

// The positions that are in one set and not the other.
pub inline fn Marks.unlike(self, other: Marks<words, rows>) -> Marks<words, rows> {
  claim every r in 0..rows {
    every at in 0..64 * words { result.at(r, at) == (@at(r, at) != other.at(r, at)) }
  }

  Marks<words, rows>.by_word((w, r) => @bits[w][r] ^ other.bits[w][r])
}

pub inline fn Marks.others(self) -> Marks<words, rows> {
  claim every r in 0..rows {
    every at in 0..64 * words { result.at(r, at) == (not @at(r, at)) }
  }

  Marks<words, rows>.by_word((w, r) => ~@bits[w][r])
}

// The positions that come just after a marked one.
pub inline fn Marks.after(self) -> Marks<words, rows> {
  claim every r in 0..rows {
    every at in 0..64 * words { result.at(r, at) == @at(r, at - 1) }
  }

  Marks<words, rows>.by_word((w, r) => {
    (@bits[w][r] <<% 1) | if w > 0 { @bits[w - 1][r] >> 63 } else { 0 }
  })
}

// The positions that come just before a marked one.
pub inline fn Marks.before(self) -> Marks<words, rows> {
  claim every r in 0..rows {
    every at in 0..64 * words { result.at(r, at) == @at(r, at + 1) }
  }

  Marks<words, rows>.by_word((w, r) => {
    (@bits[w][r] >> 1) | if w + 1 < words { @bits[w + 1][r] <<% 63 } else { 0 }
  })
}

// Extends each mark to the right, for as long as the next position is in `through`. A sum's carry
// travels in just that way.
pub inline fn Marks.spread_right(self, through: Marks<words, rows>) -> Marks<words, rows> {
  claim every r in 0..rows {
    every at in 0..64 * words {
      result.at(r, at) == (@at(r, at) or (through.at(r, at) and result.at(r, at - 1)))
    }
  }

  var bits = @bits
  for w in 0..words {
    invariant every v in 0..words {
      every s in 0..rows {
        bits[v][s] == if v < w { @right_word(through, v, s) } else { @bits[v][s] }
      }
    }

    for r in 0..rows {
      invariant every v in 0..words {
        every s in 0..rows {
          bits[v][s]
            == if v < w or (v == w and s < r) { @right_word(through, v, s) } else { @bits[v][s] }
        }
      }

      earlier = if w > 0 { bits[w - 1][r] } else { 0 }
      bits[w][r] = spread_up(bits[w][r], through.bits[w][r], earlier)
    }
  }

  Marks { bits }
}

// Word `w` of row `r`, once its marks have spread right.
spec fn Marks.right_word(self, through: Marks<words, rows>, w: Int, r: Int) -> u64 {
  require 0 <= w < words, 0 <= r < rows
  decreases w

  earlier = if w > 0 { @right_word(through, w - 1, r) } else { 0 }
  spread_up(@bits[w][r], through.bits[w][r], earlier)
}

// Spreads one word's marks to the right, given the word before it.
inline fn spread_up(word: u64, through: u64, earlier: u64) -> u64 {
  claim every k in 0..64 {
    has_bit(result, k)
      == (has_bit(word, k)
        or (has_bit(through, k)
          and if k == 0 { has_bit(earlier, 63) } else { has_bit(result, k - 1) }))
  } by bits

  reach = word | through
  word | (reach & ~(reach +% word +% (earlier >> 63)))
}

// The same, but to the left, which no carry does. It goes 1 position, then 2, and so on up to 32.
pub inline fn Marks.spread_left(self, through: Marks<words, rows>) -> Marks<words, rows> {
  claim every r in 0..rows {
    every at in 0..64 * words {
      result.at(r, at) == (@at(r, at) or (through.at(r, at) and result.at(r, at + 1)))
    }
  }

  var bits = @bits
  for w in reverse 0..words {
    invariant every v in 0..words {
      every s in 0..rows {
        bits[v][s] == if v >= w { @left_word(through, v, s) } else { @bits[v][s] }
      }
    }

    for r in 0..rows {
      invariant every v in 0..words {
        every s in 0..rows {
          bits[v][s]
            == if v > w or (v == w and s < r) { @left_word(through, v, s) } else { @bits[v][s] }
        }
      }

      later = if w + 1 < words { bits[w + 1][r] } else { 0 }
      bits[w][r] = spread_down(bits[w][r], through.bits[w][r], later)
    }
  }

  Marks { bits }
}

// Word `w` of row `r`, once its marks have spread left.
spec fn Marks.left_word(self, through: Marks<words, rows>, w: Int, r: Int) -> u64 {
  require 0 <= w < words, 0 <= r < rows
  decreases words - w

  later = if w + 1 < words { @left_word(through, w + 1, r) } else { 0 }
  spread_down(@bits[w][r], through.bits[w][r], later)
}

// Spreads one word's marks to the left, given the word after it.
inline fn spread_down(word: u64, through: u64, later: u64) -> u64 {
  claim every k in 0..64 {
    has_bit(result, k)
      == (has_bit(word, k)
        or (has_bit(through, k)
          and if k == 63 { has_bit(later, 0) } else { has_bit(result, k + 1) }))
  } by bits

  var path = through
  var marked = word | (path & (later <<% 63))
  for step in 0..6 {
    marked |= path & (marked >> (1 << step))
    path &= path >> (1 << step)
  }

  marked
}

// The rest ask about the first row's set, and are meant for where that's the only one.

pub inline fn Marks.is_empty(self) -> Bool {
  claim result == every at in 0..64 * words { not @at(0, at) }

  var marked: u64 = 0
  for w in 0..words { marked |= @bits[w][0] }
  marked == 0
}

pub inline fn Marks.has(self, at: Int) -> Bool {
  claim result == @at(0, at)

  not @within(Marks<words, rows>.only(at)).is_empty()
}

// The lowest position that's marked, or one past the last word if none is.
pub inline fn Marks.first(self) -> Int {
  claim 0 <= result <= 64 * words and (result == 64 * words or @at(0, result))
  claim every at in 0..result { not @at(0, at) }

  var at = 64 * words
  for w in reverse 0..words {
    at = if @bits[w][0] == 0 { at } else { 64 * w + @bits[w][0].trailing_zeros() }
  }

  at
}

// The highest position that's marked, or -1 if none is.
pub inline fn Marks.last(self) -> Int {
  claim -1 <= result < 64 * words and (result == -1 or @at(0, result))
  claim every at in result + 1..64 * words { not @at(0, at) }

  var at = -1
  for w in 0..words {
    at = if @bits[w][0] == 0 { at } else { 64 * w + 63 - @bits[w][0].leading_zeros() }
  }

  at
}
