part of packet_list

// The lanes that hold a header, in the block at `start`.
spec fn header_lanes(stream: [u8], start: Int) -> [Int] {
  opaque

  require start >= 0

  claim result.size == count_before(stream, start + 64) - count_before(stream, start)
    and result.size <= 64
  claim every i in 0..result.size {
    result[i] == offset_of(stream, count_before(stream, start) + i) - start and 0 <= result[i] < 64
  }

  (first, end) = (count_before(stream, start), count_before(stream, start + 64))
  if first > 0 { starts_before(stream, first - 1, start + 64) }
  if first < end { later_packet(stream, first, end - 1) }
  prove every n in first..end { start <= offset_of(stream, n) < start + 64 } by {
    starts_before(stream, n, start)
    starts_before(stream, n, start + 64)
  }

  range_list(first, end).map(n => offset_of(stream, n) - start)
}

spec fn low_bits(k: Int, count: Int) -> Int {
  require 0 <= k < 64, 0 <= count <= 6
  claim 0 <= result <= k
  claim if count == 0 { result == 0 }
  claim if count == 6 { result == k }

  k % (1 << count)
}

proof fn one_more_bit(k: Int, level: Int) {
  require 0 <= k < 64, 0 <= level < 6
  claim low_bits(k, level + 1)
    == low_bits(k, level) + if (k >> level) & 1 == 1 { 1 << level } else { 0 }
}

proof fn count_low_bits(mask: u64, count: Int) {
  require 0 <= count < 64, every k in 0..64 { has_bit(mask, k) == (k < count) }
  claim ((mask <<% 1) | 1).count_ones() == count + 1 by bits
}

// The sum of the first `count` lanes.
spec fn total(block: Block, count: Int) -> Int {
  decreases max(count, 0)
  claim result >= 0

  if count <= 0 { 0 } else { total(block, count - 1) + (block.get(count - 1) else 0) }
}

proof fn columns_add_up(stream: [u8], first: Int, counts: Block, count: Int) {
  require first >= 0, 0 <= count <= 64
  require every k in 0..count { counts[k] == meaning.covered(header_of(stream, first + k)) }
  decreases count
  claim column_of(stream, first + count) == column_of(stream, first) + total(counts, count)

  if count > 0 { columns_add_up(stream, first, counts, count - 1) }
}
