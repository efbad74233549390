part of long_packet

proof fn compare_ends(first: u64, second: u64) {
  claim (first <= (second -% 1) & ~second)
    == (63 - first.leading_zeros() < second.trailing_zeros()) by bits
}

proof fn middle_of<words, rows>(packets: Plan<words, rows>, r: Int) {
  require words == 2, 0 <= r < rows

  claim packets.layout(r).middle_start() == 63 - packets.starts.bits[0][r].leading_zeros()
  claim packets.layout(r).middle_end() == 64 + packets.starts.bits[words - 1][r].trailing_zeros()

  (low, high) = (packets.starts.bits[0][r], packets.starts.bits[words - 1][r])
  outer_bits(low)
  prove every k in 0..64 { packets.starts.flags(r)[k] == has_bit(low, k) }

  prove every k in 64..128 { packets.starts.flags(r)[k] == has_bit(high, k - 64) }
}
