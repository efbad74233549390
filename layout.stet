// Writes all of a row's packets at once, with no branch that depends on them.

import lanes { Lanes }
import cpu/simd
import cpu/simd512
import ./blocks { Block }
import ./marks { Marks }
import ./packet { Kind }
import ./plan { Plan }

// A plan, in the form that's needed to write it.
pub data Layout<words, rows> {
  starts: Marks<words, rows>,

  // The last byte of each packet that has another start after it in the same word.
  ends: Marks<words, rows>,
  literal: Marks<words, rows>,
  repeat: Marks<words, rows>,

  // The bytes that are sent.
  payload: Marks<words, rows>,
}

// `inside` is the row's own positions.
pub inline fn of<words, rows>(
  packets: Plan<words, rows>,
  inside: Marks<words, rows>,
) -> Layout<words, rows> {
  starts = packets.starts.within(inside)
  ends = Marks<words, rows>.by_word((w, r) => (starts.bits[w][r] & (starts.bits[w][r] -% 1)) >> 1)
  payload = packets.literal.plus(packets.repeat.within(starts))
  Layout { starts, ends, literal: packets.literal, repeat: packets.repeat, payload }
}

pub inline fn Layout.empty() -> Layout<words, rows> {
  empty = Marks<words, rows>.empty()
  Layout { starts: empty, ends: empty, literal: empty, repeat: empty, payload: empty }
}

pub inline fn Layout.row(self, r: Int) -> Layout<words, 1> {
  Layout {
    starts: @starts.part(r),
    ends: @ends.part(r),
    literal: @literal.part(r),
    repeat: @repeat.part(r),
    payload: @payload.part(r),
  }
}

pub inline fn Layout.set_part<words, rows, count>(
  edit self,
  first: Int,
  part: Layout<words, count>,
) {
  @starts.set_part(first, part.starts)
  @ends.set_part(first, part.ends)
  @literal.set_part(first, part.literal)
  @repeat.set_part(first, part.repeat)
  @payload.set_part(first, part.payload)
}

const even_lanes: u64 = 0x5555_5555_5555_5555

// Puts a header before every byte of the first row, and calls `append(bytes, kept)` for each 32
// such pairs. The stream is made of the bytes whose bits are set in `kept`.
pub inline fn Layout.write(self, row: [Block; words], row_size: Int, append: fn(Block, u64)) {
  for w in 0..words {
    size = row_size - 64 * w
    is_last = w + 1 == words
    end = if is_last { size } else { min(size, 64 + @starts.bits[words - 1][0].trailing_zeros()) }
    headers = @headers(w, u8(end - 1))
    for half in 0..2 {
      if half == 1 and is_last and size <= 32 { break }

      from = 32 * half
      pairs = Lanes<64>.from_fn(k => if k % 2 == 0 {
        headers[from + k / 2]
      } else {
        row[w][from + k / 2]
      })

      kept = simd.deposit_bits(@starts.bits[w][0] >> from, even_lanes)
        | simd.deposit_bits(@payload.bits[w][0] >> from, ~even_lanes)
      append(pairs, kept)
    }
  }
}

// Returns the header at each start in word `w`, whose last packet ends with byte `last`. The other
// lanes mean nothing, and may wrap.
inline fn Layout.headers(self, w: Int, last: u8) -> Block {
  // The nth end's distance from `last` is moved to the nth start. The last start gets a zero.
  to_last = Lanes<64>.from_fn(k => last -% u8(k))
  beyond =
    simd512.expand_u8x64(simd512.compress_u8x64(to_last, @ends.bits[w][0]), @starts.bits[w][0])

  kinds = with_kind(with_kind(to_last, @literal.bits[w][0], :literal), @repeat.bits[w][0], :repeat)
  Lanes<64>.from_fn(k => kinds[k] -% beyond[k])
}

inline fn with_kind(counts: Block, marked: u64, kind: Kind) -> Block {
  Lanes<64>.from_fn(k => if (marked >> k) & 1 == 1 {
    counts[k] +% kind.first_header
  } else {
    counts[k]
  })
}
