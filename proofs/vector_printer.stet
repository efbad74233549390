part of vector_printer

spec fn Place.is_in(self, stream: [u8]) -> Bool {
  @offset == offset_of(stream, @packet) and @column == column_of(stream, @packet) % 256
}

// How many bytes are covered from the row's start to the end of its kth packet.
spec fn Place.end_of(self, stream: [u8], k: Int) -> Int {
  column_of(stream, @packet + k + 1) - column_of(stream, @packet)
}

// Columns wrap at 256, but not before one of them reaches the row's end.
proof fn no_wrap(stream: [u8], packets: PacketList, place: Place, size: Int, count: Int) {
  require packets.lists(stream), place.is_in(stream), 1 <= size <= 128
  require 0 <= count and place.packet + count < packets.count
  require every k in 0..count { packets.ends[place.packet + k] -% place.column < size }
  decreases count
  claim packets.ends[place.packet + count] -% place.column == place.end_of(stream, count)

  if count > 0 { no_wrap(stream, packets, place, size, count - 1) }
}

proof fn up_to_first_bit(mask: u64) {
  require mask != 0
  claim has_bit(mask, mask.trailing_zeros())
  claim every k in 0..mask.trailing_zeros() { not has_bit(mask, k) }
  claim every k in 0..64 {
    has_bit(mask ^ (mask - 1), k) == (k <= mask.trailing_zeros())
  } by bits
}

// The list says where to find a column's byte, given that the row's kth packet covers it.
proof fn source_is_right(
  stream: [u8],
  packets: PacketList,
  place: Place,
  last: Int,
  above: [u8],
  k: Int,
  column: Int,
) {
  require packets.lists(stream), place.is_in(stream), last < packets.count
  require is_row(stream, place.packet, last, above.size), 0 <= column < above.size <= 128
  require 0 <= k <= last - place.packet,
    place.end_of(stream, k - 1) <= column < place.end_of(stream, k)

  spec header = packets.headers[place.packet + k]
  spec source = packets.sources[place.packet + k] -% u8.wrap(place.offset)
  spec at = if is_literal(header) { source +% (place.column +% u8(column)) } else { source }
  spec dot = row_dots(stream, place.offset, above).get(column)
  claim if is_copy(header) {
    dot == above[column]
  } else {
    place.offset + at < offset_of(stream, last + 1) and dot == stream.get(place.offset + at)
  }

  n = place.packet + k
  dot_in_row(stream, place.packet, last, above, n, column)
  next_packet(stream, n)
  later_packet(stream, place.packet, n)
  later_packet(stream, n + 1, last + 1)
}

// The stream, the last packet of the row that's being decoded, and the row above that one.
spec data Known { stream: List<u8>, last: Int, above: List<u8> }

// Whether the packet that covers `column` is among those from `low` to `high`.
spec fn is_between(ends: Block, most: Int, column: Int, low: Int, high: Int) -> Bool {
  0 <= low <= high < most <= 64
    and (low == 0 or ends[low - 1] <= column)
    and (high == most - 1 or column < ends[high])
}
