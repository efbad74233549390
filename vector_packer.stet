// Packs rows of up to 128 bytes, which is 1,024 dots. Each takes `words` blocks of 64 bytes.

import masks
import ./batch
import ./blocks
import ./long_packet
import ./marks { Marks }
import ./packet { Header }
import ./plan { Likeness }
import ./proofs/fewest { at_most_literals, pattern_of }
import ./proofs/layout { best_if_short }
import ./proofs/packing {
  add_later_rows, add_rows, next_row, packs, packs_later, same_pattern, unchanged_row,
}
import ./writing { margin }

// With fewer rows than this, a batch takes longer to set up than it saves.
const fewest_for_batch = 16

pub type VectorPacker<words> {
  pub readonly row_size: Size,

  // The last row that was packed, padded to whole blocks and a margin, or empty if there's none.
  above: List<u8> = [],
} where blocks.fits<words>(row_size)
  claim @above.is_empty() or @above.size == 64 * words + margin

pub fn VectorPacker.new(row_size: Size) -> VectorPacker<words> {
  require blocks.fits<words>(row_size)

  VectorPacker { row_size }
}

pub spec fn VectorPacker.last_row(self) -> [u8] { @above.first_items(@row_size) }

pub fn VectorPacker.rewind(edit self, row: [u8]) {
  proved require row.is_empty() or row.size == @last_row().size

  if row.is_empty() { @above.clear() } else { @above[..row.size].copy_from(row) }
}

// Packs one or more whole rows.
pub inline fn VectorPacker.pack(edit self, dots: [u8], edit stream: List<u8>) {
  proved require dots.size > 0 and dots.size % @row_size == 0

  // A till that sends each row as it's drawn comes this way, so it's kept short.
  if dots.size == @row_size and not @above.is_empty() {
    return pack_row<words>(dots, edit @above, edit stream)
  }

  pack_rows<words>(dots, @row_size, edit @above, edit stream)
}

fn pack_rows<words>(dots: [u8], row_size: Size, edit above: List<u8>, edit stream: List<u8>) {
  require blocks.fits<words>(row_size)
  proved require dots.size > 0 and dots.size % row_size == 0
  proved require above.is_empty() or above.size == 64 * words + margin

  claim terminates
  claim never panics
  claim (old stream).is_prefix_of(stream)
    and packs(stream[old stream.size..], dots, (old above).first_items(row_size), row_size)
  claim above.size == 64 * words + margin and above[..row_size] == dots.last_items(row_size)

  spec last_row = above.first_items(row_size)
  if above.is_empty() {
    // A first row can't copy, so it's given a row above that matches none of its bytes.
    above.grow_to(64 * words + margin, 0)
    for at in 0..row_size { above[at] = ~dots[at] }
  }

  spec first_above = above[..row_size]
  pack_row<words>(dots[..row_size], edit above, edit stream)
  spec first = stream[old stream.size..]
  proof same_pattern(first, dots[..row_size], first_above, last_row)

  var start = row_size
  spec var later: [u8] = []
  if dots.size >= fewest_for_batch * row_size {
    start = batch.pack<words>(dots, row_size, edit stream)
    above[..row_size].copy_from(dots[start - row_size..start])
    spec later = stream[old stream.size + first.size..]
  }

  while start < dots.size {
    // `later` is the packets of the rows from the second up to `start`.
    invariant start % row_size == 0 and packs_later(later, dots, row_size, row_size, start)
    invariant stream == old stream + first + later
    invariant above.size == 64 * words + margin
      and above[..row_size] == dots[start - row_size..start]

    proof next_row(dots.size, row_size, start)
    spec before = stream.size
    pack_row<words>(dots[start..start + row_size], edit above, edit stream)
    proof add_later_rows(later, stream[before..], dots, row_size, start, start + row_size)
    spec later = later + stream[before..]
    start += row_size
  }

  // The first row was packed under the last call's, and the later ones under this call's own.
  proof add_rows(first, later, dots, last_row, row_size, row_size, dots.size)
}

// An unchanged row needs no search, since a copy is both the cheapest packet and the longest.
simd fn pack_row<words>(dots: [u8], edit above: [u8], edit stream: List<u8>) {
  require blocks.fits<words>(dots.size), above.size == 64 * words + margin

  claim terminates
  claim never panics
  claim (old stream).is_prefix_of(stream)
    and packs(stream[old stream.size..], dots, (old above)[..dots.size], dots.size)
  claim above[..dots.size] == dots

  same = equal<words>(dots, above[..dots.size])
  if Marks<words, 1>.whole_row(dots.size).without(same).is_empty() {
    proof unchanged_row(dots)
    stream.push(Header { kind: :above, count: dots.size }.byte())
  } else {
    search_row(dots, same, edit above, edit stream)
  }
}

simd fn search_row<words>(
  dots: [u8],
  same: Marks<words, 1>,
  edit above: [u8],
  edit stream: List<u8>,
) {
  require blocks.fits<words>(dots.size), above.size == 64 * words + margin
  proved require every at in 0..dots.size { same.at(0, at) == (dots[at] == above[at]) }

  claim terminates
  claim never panics
  claim (old stream).is_prefix_of(stream)
    and packs(stream[old stream.size..], dots, (old above)[..dots.size], dots.size)
  claim above[..dots.size] == dots

  spec pattern = pattern_of(dots, above[..dots.size])
  joins = equal<words>(dots[..dots.size - 1], dots[1..])
  row = Likeness { same, joins, size: proof_only(dots.size) }.confined(
    Marks<words, 1>.whole_row(dots.size)
  )
  prove row.pattern(0) == pattern

  keep<words>(dots, edit above)

  var packets = plan.cheapest(row, Marks<words, 1>.empty())
  proof best_if_short(packets.layout(0), pattern)
  if long_packet.is_in(packets, 0) {
    packets = long_packet.find(packets, proof_only(row.search(0, -1))).avoid(row)
  }

  // The payloads are taken from `above`, because that has a margin.
  start = stream.size
  stream.extend([u8(0); 65 * words + margin])
  proof at_most_literals(pattern, 0)
  size = writing.write(packets, proof_only(pattern), above, dots.size, edit stream[start..], 0)
  stream.truncate(start + size)
}

// A lone row has nothing after it that could be read. So these two take it 32 bytes at a time, and
// the last 32 overlap the others.

inline fn keep<words>(dots: [u8], edit above: [u8]) {
  proved require blocks.fits<words>(dots.size) and dots.size <= above.size
  claim above[..dots.size] == dots

  if dots.size < 32 { return above[..dots.size].copy_from(dots) }
  for i in 0..2 * words {
    at = min(32 * i, dots.size - 32)
    above[at..at + 32].copy_from(dots[at..at + 32])
  }
}

inline fn equal<words>(a: [u8], b: [u8]) -> Marks<words, 1> {
  proved require 1 <= words <= 2 and 64 * (words - 1) <= a.size <= 64 * words and b.size == a.size
  claim every at in 0..a.size { result.at(0, at) == (a[at] == b[at]) }

  size = a.size
  var low: u64 = 0, high: u64 = 0
  if words > 1 {
    low = equal_at(a, b, 0) | (equal_at(a, b, 32) << 32)
    last = equal_at(a, b, size - 32)
    high = if size > 96 { equal_at(a, b, 64) | (last << (size - 96)) } else { last >> (96 - size) }
  } else if size >= 32 {
    low = equal_at(a, b, 0) | (equal_at(a, b, size - 32) << (size - 32))
  } else {
    for at in 0..size {
      invariant every k in 0..64 { has_bit(low, k) == (k < at and a[k] == b[k]) }

      low |= u64(Int(a[at] == b[at])) << at
    }
  }

  Marks<words, 1>.by_word((w, _) => if w == 0 { low } else { high })
}

inline fn equal_at(a: [u8], b: [u8], at: Int) -> u64 {
  proved require 0 <= at <= a.size - 32 and b.size == a.size
  claim result < 1 << 32 and every i in at..at + 32 { has_bit(result, i - at) == (a[i] == b[i]) }

  masks.bitmask_x32(k => a[at + k] == b[at + k])
}
