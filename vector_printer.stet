// Decodes rows of up to 128 bytes, with all of a row's packets at once.
//
// It never refuses anything. It stops at the first row that's bad or that it can't take, and leaves
// that one to printer.stet.

import lanes { Lanes }
import masks
import cpu/simd
import cpu/simd512
import ./blocks { Block, pick }
import ./packet { Header }
import ./packet_list { PacketList, is_copy, is_literal, longest_stretch }

const widest_row = 128

// Listing a stream's packets only pays if it has several rows, and one row can take this much.
const longest_single_row = 2 * widest_row

pub fn suits(stream_size: Size, row_size: Size) -> Bool {
  stream_size > longest_single_row and row_size <= widest_row
}

// How many bytes of the stream were printed, and how many were looked at.
pub data Progress { printed: Size, listed: Size }

// Prints some of the rows at the start of `stream`. `row` holds the one above them, and is left
// holding the last that was printed.
pub fn print(stream: [u8], edit row: [u8], edit paper: List<u8>) -> Progress {
  require 1 <= row.size <= widest_row

  claim result.printed <= stream.size

  var packets = PacketList {}
  listed = packets.read(stream)
  printed = if row.size <= 64 {
    print_rows<1>(stream, packets, edit row, edit paper)
  } else {
    print_rows<2>(stream, packets, edit row, edit paper)
  }

  Progress { printed, listed }
}

// Where a row starts. `column` wraps, as it does in a PacketList.
data Place { packet: Size = 0, offset: Size = 0, column: u8 = 0 }

simd fn print_rows<words>(
  stream: [u8],
  packets: PacketList,
  edit above: [u8],
  edit paper: List<u8>,
) -> Size {
  require blocks.fits<words>(above.size), packets.count <= longest_stretch

  claim result <= stream.size

  size = u8(above.size)
  whole_copy = Header { kind: :above, count: size }.byte()
  var row = blocks.load_rest<words>(above, 0), place = Place {}

  // The second test follows from the first, but it keeps any slip in the list from being a panic.
  while place.packet < packets.count and place.offset < stream.size {
    if packets.headers[place.packet] == whole_copy {
      place.packet += 1
      place.offset += 1
    } else {
      // The first packet to reach the row's end can't have wrapped, and has to stop exactly there.
      ends = Lanes<64>.load(packets.ends, place.packet)
      reach_end = masks.bitmask_x64(k => ends[k] -% place.column >= size)
      last = place.packet + reach_end.trailing_zeros()
      if reach_end == 0 or last >= packets.count or packets.ends[last] -% place.column != size {
        break
      }

      in_row = reach_end ^ (reach_end - 1)
      length = packets.nexts[last] -% u8.wrap(place.offset)
      if last - place.packet < 16 and length <= 64 and place.offset + 64 <= stream.size {
        bytes = Lanes<64>.load(stream, place.offset)
        decode<words, 16>(packets, place, in_row, edit row, at => pick(bytes, at))
      } else if length <= 128 and place.offset + 128 <= stream.size {
        bytes = blocks.load<2>(stream, place.offset)
        decode<words, 64>(packets, place, in_row, edit row, at => {
          simd512.permute2_u8x64(bytes[0], bytes[1], at)
        })
      } else {
        break
      }

      place.packet = last + 1
      place.offset += length
    }

    place.column = place.column +% size
    end = paper.size + size
    for w in 0..words { paper.extend(row[w]) }
    paper.truncate(end)
  }

  blocks.store_rest(edit above, row)
  place.offset
}

// Overwrites `row` with a valid row of at most `most` packets, which have their bits set in
// `in_row`. `fetch` returns the stream's bytes at offsets from the row's start.
inline fn decode<words, most>(
  packets: PacketList,
  place: Place,
  in_row: u64,
  edit row: [Block; words],
  fetch: fn(Block) -> Block,
) {
  headers = tiled<most>(packets.headers, place.packet)
  all_sources = tiled<most>(packets.sources, place.packet)
  sources = Lanes<64>.from_fn(k => all_sources[k] -% u8.wrap(place.offset))

  // The next row's packets are taken to end beyond every column, so that the ends are in order.
  in_tiles = if most == 16 { in_row *% 0x0001_0001_0001_0001 } else { in_row }
  all_ends = tiled<most>(packets.ends, place.packet)
  ends = Lanes<64>.from_fn(k => {
    if (in_tiles >> k) & 1 == 1 { all_ends[k] -% place.column } else { widest_row }
  })

  for w in 0..words {
    packet = packets_at<most>(ends, 64 * w)
    header = look_up<most>(headers, packet)
    source = look_up<most>(sources, packet)
    sent = fetch(Lanes<64>.from_fn(k => {
      if is_literal(header[k]) { source[k] +% (place.column +% u8(64 * w + k)) } else { source[k] }
    }))

    row[w] = Lanes<64>.from_fn(k => if is_copy(header[k]) { row[w][k] } else { sent[k] })
  }
}

// Which packet covers each of the 64 columns from `first` on, by a binary search in every lane.
inline fn packets_at<most>(ends: Block, first: Int) -> Block {
  var packet = [u8(most / 2 - 1); 64]
  for level in reverse 0..6 {
    step = u8(1 << level)
    if step >= most { continue }

    // A shuffle gives 0 for a negative index, so this is `step` if the packet ends after the
    // column.
    end = look_up<most>(ends, packet)
    back = simd.shuffle_u8x64([step; 64], Lanes<64>.from_fn(k => end[k] -% u8(first + k + 1)))
    packet = Lanes<64>.from_fn(k => packet[k] +% (step - step / 2) -% back[k])
  }

  packet
}

// Fills a block with copies of `size` bytes. Sixteen can then be read by a shuffle, which is
// faster.
inline fn tiled<size>(bytes: [u8], at: Size) -> Block {
  tile = Lanes<size>.load(bytes, at)
  Lanes<64>.from_fn(k => tile[k % size])
}

inline fn look_up<size>(tiles: Block, at: Block) -> Block {
  if size == 16 { simd.shuffle_u8x64(tiles, at) } else { pick(tiles, at) }
}
