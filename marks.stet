// Sets of positions in a row, with one bit for each of the row's bytes.

// One set for each of several rows, so that a vector instruction can work on them all. Position
// `at` of row `r` is bit `at % 64` of `bits[at / 64][r]`.
pub data Marks<words, rows> { bits: [[u64; rows]; words] }

// Builds the sets from `word(w, r)`, which is word `w` of row `r`.
pub inline fn Marks.by_word(word: fn(Int, Int) -> u64) -> Marks<words, rows> {
  var bits = [[u64(0); rows]; words]
  for w in 0..words {
    for r in 0..rows { bits[w][r] = word(w, r) }
  }

  Marks { bits }
}

pub inline fn Marks.empty() -> Marks<words, rows> { Marks { bits: [[u64(0); rows]; words] } }

// The first `count` positions.
pub inline fn Marks.below(count: Int) -> Marks<words, rows> {
  Marks<words, rows>.by_word((w, _) => {
    if count >= 64 * w + 64 { ~u64(0) } else { ~(~u64(0) <<% max(0, count - 64 * w)) }
  })
}

// The same, but quicker, for a row that ends in the last word.
pub inline fn Marks.whole_row(row_size: Int) -> Marks<words, rows> {
  Marks<words, rows>.by_word(
    (w, _) => ~u64(0) >> if w + 1 < words { 0 } else { 64 * words - row_size }
  )
}

pub inline fn Marks.only(at: Int) -> Marks<words, rows> {
  Marks<words, rows>.by_word((w, _) => u64(Int(at >> 6 == w)) << (at & 63))
}

// The sets of `count` rows, from row `first` on.
pub inline fn Marks.part<words, rows, count>(self, first: Int) -> Marks<words, count> {
  Marks<words, count>.by_word((w, r) => @bits[w][first + r])
}

pub inline fn Marks.set_part<words, rows, count>(edit self, first: Int, part: Marks<words, count>) {
  for w in 0..words {
    for r in 0..count { @bits[w][first + r] = part.bits[w][r] }
  }
}

pub inline fn Marks.plus(self, other: Marks<words, rows>) -> Marks<words, rows> {
  Marks<words, rows>.by_word((w, r) => @bits[w][r] | other.bits[w][r])
}

pub inline fn Marks.plus_first(self) -> Marks<words, rows> {
  Marks<words, rows>.by_word((w, r) => @bits[w][r] | if w == 0 { 1 } else { 0 })
}

pub inline fn Marks.within(self, other: Marks<words, rows>) -> Marks<words, rows> {
  Marks<words, rows>.by_word((w, r) => @bits[w][r] & other.bits[w][r])
}

pub inline fn Marks.without(self, other: Marks<words, rows>) -> Marks<words, rows> {
  Marks<words, rows>.by_word((w, r) => @bits[w][r] & ~other.bits[w][r])
}

// The positions that are in one set and not the other.
pub inline fn Marks.unlike(self, other: Marks<words, rows>) -> Marks<words, rows> {
  Marks<words, rows>.by_word((w, r) => @bits[w][r] ^ other.bits[w][r])
}

pub inline fn Marks.others(self) -> Marks<words, rows> {
  Marks<words, rows>.by_word((w, r) => ~@bits[w][r])
}

// The positions that come just after a marked one.
pub inline fn Marks.after(self) -> Marks<words, rows> {
  Marks<words, rows>.by_word((w, r) => {
    (@bits[w][r] <<% 1) | if w > 0 { @bits[w - 1][r] >> 63 } else { 0 }
  })
}

// The positions that come just before a marked one.
pub inline fn Marks.before(self) -> Marks<words, rows> {
  Marks<words, rows>.by_word((w, r) => {
    (@bits[w][r] >> 1) | if w + 1 < words { @bits[w + 1][r] <<% 63 } else { 0 }
  })
}

// Extends each mark to the right, for as long as the next position is in `through`. A sum's carry
// travels in just that way.
pub inline fn Marks.spread_right(self, through: Marks<words, rows>) -> Marks<words, rows> {
  var bits = @bits
  for w in 0..words {
    for r in 0..rows {
      reach = bits[w][r] | through.bits[w][r]
      carry = if w > 0 { bits[w - 1][r] >> 63 } else { 0 }
      bits[w][r] |= reach & ~(reach +% bits[w][r] +% carry)
    }
  }

  Marks { bits }
}

// The same, but to the left, which no carry does. It goes 1 position, then 2, and so on up to 32.
pub inline fn Marks.spread_left(self, through: Marks<words, rows>) -> Marks<words, rows> {
  var bits = @bits
  for w in reverse 0..words {
    for r in 0..rows {
      var path = through.bits[w][r]
      var marked = bits[w][r] | if w + 1 < words { path & (bits[w + 1][r] <<% 63) } else { 0 }
      for step in 0..6 {
        marked |= path & (marked >> (1 << step))
        path &= path >> (1 << step)
      }

      bits[w][r] = marked
    }
  }

  Marks { bits }
}

// The rest ask about the first row's set, and are meant for where that's the only one.

pub inline fn Marks.is_empty(self) -> Bool {
  var marked: u64 = 0
  for w in 0..words { marked |= @bits[w][0] }
  marked == 0
}

pub inline fn Marks.has(self, at: Int) -> Bool {
  not @within(Marks<words, rows>.only(at)).is_empty()
}

// The lowest position that's marked, or one past the last word if none is.
pub inline fn Marks.first(self) -> Int {
  var at = 64 * words
  for w in reverse 0..words {
    at = if @bits[w][0] == 0 { at } else { 64 * w + @bits[w][0].trailing_zeros() }
  }

  at
}

// The highest position that's marked, or -1 if none is.
pub inline fn Marks.last(self) -> Int {
  var at = -1
  for w in 0..words {
    at = if @bits[w][0] == 0 { at } else { 64 * w + 63 - @bits[w][0].leading_zeros() }
  }

  at
}
