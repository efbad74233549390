// Packs rows of up to 128 bytes, which is 1,024 dots. Each takes `words` blocks of 64 bytes.

import cpu/simd512
import ./batch
import ./blocks { Block }
import ./layout
import ./long_packet { LongPacket }
import ./marks { Marks }
import ./packet { Header }
import ./plan { Likeness, Plan }

// With fewer rows than this, a batch takes longer to set up than it saves.
const fewest_for_batch = 16

// Packs one or more whole rows. `above` is the previous row, padded to whole blocks, or is empty.
pub fn pack<words>(dots: [u8], row_size: Size, edit above: List<u8>, edit stream: List<u8>) {
  require blocks.fits<words>(row_size)

  if above.is_empty() {
    // A first row can't copy, so it's given a row above that matches none of its bytes.
    above.grow_to(64 * words, 0)
    for at in 0..row_size { above[at] = ~dots[at] }
  }

  pack_row<words>(dots[..row_size], edit above, edit stream)
  var start = row_size
  if dots.size >= fewest_for_batch * row_size {
    start = batch.pack<words>(dots, row_size, edit stream)
    above[..row_size].copy_from(dots[start - row_size..start])
  }

  while start < dots.size {
    pack_row<words>(dots[start..start + row_size], edit above, edit stream)
    start += row_size
  }
}

pub simd fn pack_row<words>(dots: [u8], edit above: [u8], edit stream: List<u8>) {
  require blocks.fits<words>(dots.size), above.size == 64 * words

  row = blocks.load_rest<words>(dots, 0)
  inside = Marks<words, 1>.whole_row(dots.size)
  same = blocks.equal(row, blocks.load_row<words>(above, 0))
  if inside.without(same).is_empty() {
    return stream.push(Header { kind: :above, count: dots.size }.byte())
  }

  packets = plan.cheapest(likeness(dots, row, same), Marks<words, 1>.empty())
  if long_packet.is_in(packets, 0) {
    packet = long_packet.find(packets.starts, packets.literal, packets.open)
    return pack_long_row<words>(dots, packet, edit above, edit stream)
  }

  write(packets, row, dots.size, edit above, edit stream)
}

// This starts again from the bytes, so that `pack_row` can keep all its marks in registers.
simd fn pack_long_row<words>(
  dots: [u8],
  packet: LongPacket,
  edit above: [u8],
  edit stream: List<u8>,
) {
  require blocks.fits<words>(dots.size), above.size == 64 * words

  row = blocks.load_rest<words>(dots, 0)
  same = blocks.equal(row, blocks.load_row<words>(above, 0))
  write(packet.avoid(likeness(dots, row, same)), row, dots.size, edit above, edit stream)
}

inline fn likeness<words>(
  dots: [u8],
  row: [Block; words],
  same: Marks<words, 1>,
) -> Likeness<words, 1> {
  joins = blocks.equal(row, blocks.load_rest<words>(dots, 1))
  Likeness { same, joins }.confined(Marks<words, 1>.whole_row(dots.size))
}

inline fn write<words>(
  packets: Plan<words, 1>,
  row: [Block; words],
  row_size: Size,
  edit above: [u8],
  edit stream: List<u8>,
) {
  blocks.store_row(edit above, row)
  layout.of(packets, Marks<words, 1>.whole_row(row_size)).write(row, row_size, (bytes, kept) => {
    size = stream.size + kept.count_ones()
    stream.extend(simd512.compress_u8x64(bytes, kept))
    stream.truncate(size)
  })
}
