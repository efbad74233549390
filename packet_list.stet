// Lists the packets in a stretch of a stream, 64 bytes at a time.
//
// Offsets and columns here count from the stretch's start, and wrap at 256 so that they fit in a
// lane. Only their differences within one row are ever used.

part proofs/packet_list

import masks
import ./blocks { Block, by_lane, pick }
import ./meaning
import ./proofs/numbering {
  column_of, count_before, header_of, later_packet, offset_of, starts_before,
}

// The most bytes that are listed at once, and so the most packets.
pub const longest_stretch = 2048

// A whole block can be stored or loaded at any packet.
const room = longest_stretch + 64

pub data PacketList {
  count: Size = 0,
  headers: [u8; room] = [0; room],

  // The offset of the packet after each.
  nexts: [u8; room] = [0; room],

  // The column after each, as if the rows lay end to end.
  ends: [u8; room] = [0; room],

  // A repeat's byte is at this offset. Each of a literal's is at this offset plus its column.
  sources: [u8; room] = [0; room],
}

// Whether the list says just what its comments above do, of the stream's first packets.
pub spec fn PacketList.lists(self, stream: [u8]) -> Bool {
  @count <= longest_stretch
    and has_packets(@headers, @nexts, stream, @count)
    and has_columns(@ends, @sources, stream, @count)
}

pub spec fn has_packets(headers: [u8], nexts: [u8], stream: [u8], count: Int) -> Bool {
  count <= headers.size and count <= nexts.size and every n in 0..count {
    offset_of(stream, n) < stream.size
      and headers[n] == header_of(stream, n)
      and nexts[n] == offset_of(stream, n + 1) % 256
  }
}

pub spec fn has_columns(ends: [u8], sources: [u8], stream: [u8], count: Int) -> Bool {
  count <= ends.size and count <= sources.size and every n in 0..count {
    ends[n] == column_of(stream, n + 1) % 256 and sources[n] == source_of(stream, n) % 256
  }
}

pub spec fn source_of(stream: [u8], n: Int) -> Int {
  // The multiple of 256 keeps this from being negative.
  back = if 128 <= header_of(stream, n) < 192 { column_of(stream, n + 1) % 256 } else { 1 }
  offset_of(stream, n + 1) + 256 - back
}

// Lists the packets that start in the first whole blocks of `stream`, and returns how many bytes
// those blocks have. The last packet may be cut short.
pub simd fn PacketList.read(edit self, stream: [u8]) -> Size {
  claim @count <= result <= min(stream.size, longest_stretch)
  claim @lists(stream)

  // Every lane of `entry` says where the block's first header is.
  var count = 0, start = 0, entry = [u8(0); 64]
  while start + 64 <= min(stream.size, longest_stretch) {
    invariant count == count_before(stream, start)  // These packets begin in earlier blocks.
    invariant every k in 0..64 { entry[k] == offset_of(stream, count) - start }

    proof {
      if count > 0 { starts_before(stream, count - 1, start + 64) }
    }

    // The longest literal can pass over a whole block.
    if entry[0] < 64 { count = @read_block(stream, start, count, edit entry) }

    entry = by_lane(k => entry[k] -% 64)
    start += 64
  }

  @count = count
  @add_columns(proof_only(stream))
  start
}

// Adds the packets that start in one block to the `first` that are listed, and returns the total.
inline fn PacketList.read_block(
  edit self,
  stream: [u8],
  start: Int,
  first: Int,
  edit entry: Block,
) -> Int {
  proved require 0 <= start and start + 64 <= min(stream.size, longest_stretch)
  proved require first == count_before(stream, start) and first < count_before(stream, start + 64)
  proved require every k in 0..64 { entry[k] == offset_of(stream, first) - start }
  proved require has_packets(@headers, @nexts, stream, first)

  claim first < result <= first + 64
  claim result == count_before(stream, start + 64)
  claim every k in 0..64 { entry[k] == offset_of(stream, result) - start }
  claim has_packets(@headers, @nexts, stream, result)

  bytes = blocks.load(stream, start)
  next = by_lane(k => u8(k) +% length(bytes[k]))

  spec lanes = header_lanes(stream, start)
  spec last = lanes.size - 1
  prove every i in 0..lanes.size {
    bytes[lanes[i]] == header_of(stream, first + i)
      and next[lanes[i]] == offset_of(stream, first + i + 1) - start
  }

  prove every i in 0..last { next[lanes[i]] == lanes[i + 1] }
  prove next[lanes[last]] >= 64

  (at, jump) = follow(next, entry, proof_only(lanes))
  nexts = pick(next, at)
  prove every k in 0..64 { nexts[k] == next[lanes[min(k, last)]] }
  prove every k in 0..64 { (nexts[k] < 64) == (k < last) }

  headers = pick(bytes, at)
  wrapped = by_lane(k => nexts[k] +% u8.wrap(start))
  prove every k in 0..lanes.size { wrapped[k] == offset_of(stream, first + k + 1) % 256 }
  blocks.store(edit @headers, first, headers)
  blocks.store(edit @nexts, first, wrapped)
  prove every n in first..first + lanes.size {
    offset_of(stream, n) < stream.size
      and @headers[n] == header_of(stream, n)
      and @nexts[n] == offset_of(stream, n + 1) % 256
  }

  // This is the last of `nexts`, but this way the next block needn't wait for that.
  prove jump[lanes[0]] == lanes[last]
  entry = pick(next, pick(jump, entry))

  // The first lane is a packet, and so is each that follows one that ends inside the block.
  inside = masks.bitmask_x64(k => nexts[k] < 64)
  proof count_low_bits(inside, last)
  first + ((inside <<% 1) | 1).count_ones()
}

// Any byte could be a header, so each points to the one that would follow it, or to itself if it
// would be the block's last. Doubling those jumps takes lane k to the kth real header. This returns
// those lanes, and the longest jumps.
inline fn follow(next: Block, entry: Block, lanes: ProofOnly<List<Int>>) -> (Block, Block) {
  spec last = lanes.size - 1

  proved require last >= 0 and every i in 0..lanes.size { 0 <= lanes[i] < 64 }
  proved require every i in 0..last { next[lanes[i]] == lanes[i + 1] }
  proved require next[lanes[last]] >= 64 and every k in 0..64 { entry[k] == lanes[0] }

  claim every k in 0..64 { result.0[k] == lanes[min(k, last)] }
  claim result.1[lanes[0]] == lanes[min(64, last)]

  var jump = by_lane(k => if next[k] < 64 { next[k] } else { u8(k) }), at = entry
  for level in 0..6 {
    invariant every i in 0..lanes.size { jump[lanes[i]] == lanes[min(i + (1 << level), last)] }
    invariant every k in 0..64 { at[k] == lanes[min(low_bits(k, level), last)] }

    further = pick(jump, at)
    prove every k in 0..64 {
      further[k] == lanes[min(low_bits(k, level) + (1 << level), last)]
    }

    at = by_lane(k => if (k >> level) & 1 == 1 { further[k] } else { at[k] })
    prove every k in 0..64 { at[k] == lanes[min(low_bits(k, level + 1), last)] } by {
      one_more_bit(k, level)
    }

    jump = pick(jump, jump)
  }

  (at, jump)
}

inline fn PacketList.add_columns(edit self, stream: ProofOnly<List<u8>>) {
  proved require @count <= longest_stretch and has_packets(@headers, @nexts, stream, @count)

  claim @count == old @count and @lists(stream)

  var column = [u8(0); 64]
  for first in 0..@count by 64 {
    invariant has_columns(@ends, @sources, stream, min(first, @count))

    headers = blocks.load(@headers, first)
    counts = by_lane(k => covered(headers[k]))
    totals = running_totals(counts)
    ends = by_lane(k => column[k] +% totals[k])

    spec listed = min(64, @count - first)
    prove every k in 0..listed { ends[k] == column_of(stream, first + k + 1) % 256 } by {
      columns_add_up(stream, first, counts, k + 1)
    }

    column = pick(ends, [63; 64])

    nexts = blocks.load(@nexts, first)
    sources = by_lane(k => nexts[k] -% if is_literal(headers[k]) { ends[k] } else { 1 })
    blocks.store(edit @ends, first, ends)
    blocks.store(edit @sources, first, sources)
  }
}

inline fn running_totals(counts: Block) -> Block {
  claim every k in 0..64 { result[k] == total(counts, k + 1) % 256 }

  var totals = counts
  for level in 0..6 {
    invariant every k in 0..64 {
      totals[k] == (total(counts, k + 1) - total(counts, k + 1 - (1 << level))).floor_mod(256)
    }

    earlier = by_lane(k => if k >= 1 << level { totals[k - (1 << level)] } else { 0 })
    totals = by_lane(k => totals[k] +% earlier[k])
  }

  totals
}

// These say what `Header.from_byte` does, in steps that have vector instructions.

pub inline fn is_copy(header: u8) -> Bool { i8.wrap(header) >= 0 }
pub inline fn is_literal(header: u8) -> Bool { i8.wrap(header) < -64 }

inline fn covered(header: u8) -> u8 {
  claim result == meaning.covered(header)

  (header & if is_copy(header) { 127 } else { 63 }) + 1
}

inline fn length(header: u8) -> u8 {
  claim result == meaning.length(header)

  if is_copy(header) { 1 } else if is_literal(header) { covered(header) + 1 } else { 2 }
}
