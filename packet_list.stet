// Lists the packets in a stretch of a stream, 64 bytes at a time.
//
// Offsets and columns here count from the stretch's start, and wrap at 256 so that they fit in a
// lane. Only their differences within one row are ever used.

import masks
import ./blocks { Block, by_lane, pick }

// The most bytes that are listed at once, and so the most packets.
pub const longest_stretch = 2048

// A whole block can be stored or loaded at any packet.
const room = longest_stretch + 64

pub data PacketList {
  count: Size = 0,
  headers: [u8; room] = [0; room],

  // The offset of the packet after each.
  nexts: [u8; room] = [0; room],

  // The column after each, as if the rows lay end to end.
  ends: [u8; room] = [0; room],

  // A repeat's byte is at this offset. Each of a literal's is at this offset plus its column.
  sources: [u8; room] = [0; room],
}

// Lists the packets that start in the first whole blocks of `stream`, and returns how many bytes
// those blocks have. The last packet may be cut short.
pub simd fn PacketList.read(edit self, stream: [u8]) -> Size {
  claim @count <= result <= min(stream.size, longest_stretch)

  // Every lane of `entry` says where the block's first header is.
  var count = 0, start = 0, entry = [u8(0); 64]
  while start + 64 <= min(stream.size, longest_stretch) {
    invariant 0 <= count <= start <= min(stream.size, longest_stretch)

    // The longest literal can pass over a whole block.
    if entry[0] < 64 {
      bytes = blocks.load(stream, start)
      next = by_lane(k => u8(k) +% length(bytes[k]))

      // Any byte could be a header, so each points to the one that would follow it, or to itself if
      // it would be the block's last. Doubling those jumps takes lane k to the kth real header.
      var jump = by_lane(k => if next[k] < 64 { next[k] } else { u8(k) }), at = entry
      for level in 0..6 {
        further = pick(jump, at)
        at = by_lane(k => if (k >> level) & 1 == 1 { further[k] } else { at[k] })
        jump = pick(jump, jump)
      }

      nexts = pick(next, at)
      blocks.store(edit @headers, count, pick(bytes, at))
      blocks.store(edit @nexts, count, by_lane(k => nexts[k] +% u8.wrap(start)))

      // The first lane is a packet, and so is each that follows one that ends inside the block.
      count += ((masks.bitmask_x64(k => nexts[k] < 64) <<% 1) | 1).count_ones()

      // This is the last of `nexts`, but this way the next block needn't wait for that.
      entry = pick(next, pick(jump, entry))
    }

    entry = by_lane(k => entry[k] -% 64)
    start += 64
  }

  @count = count
  @add_columns()
  start
}

inline fn PacketList.add_columns(edit self) {
  var column = [u8(0); 64]
  for first in 0..@count by 64 {
    headers = blocks.load(@headers, first)
    totals = running_totals(by_lane(k => covered(headers[k])))
    ends = by_lane(k => column[k] +% totals[k])
    column = pick(ends, [63; 64])

    nexts = blocks.load(@nexts, first)
    sources = by_lane(k => nexts[k] -% if is_literal(headers[k]) { ends[k] } else { 1 })
    blocks.store(edit @ends, first, ends)
    blocks.store(edit @sources, first, sources)
  }
}

inline fn running_totals(counts: Block) -> Block {
  var totals = counts
  for level in 0..6 {
    earlier = by_lane(k => if k >= 1 << level { totals[k - (1 << level)] } else { 0 })
    totals = by_lane(k => totals[k] +% earlier[k])
  }

  totals
}

// These say what `Header.from_byte` does, in steps that have vector instructions.

pub inline fn is_copy(header: u8) -> Bool { i8.wrap(header) >= 0 }
pub inline fn is_literal(header: u8) -> Bool { i8.wrap(header) < -64 }

inline fn covered(header: u8) -> u8 {
  (header & if is_copy(header) { 127 } else { 63 }) + 1
}

inline fn length(header: u8) -> u8 {
  if is_copy(header) { 1 } else if is_literal(header) { covered(header) + 1 } else { 2 }
}
