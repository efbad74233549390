// Decodes rows of up to 128 bytes, with all of a row's packets at once.
//
// It never refuses anything. It stops at the first row that's bad or that it can't take, and leaves
// that one to printer.stet.

import masks
import ./blocks { Block, by_lane, pick }
import ./packet { Header }
import ./packet_list { PacketList, is_copy, is_literal, longest_stretch }

const widest_row = 128

// Listing a stream's packets only pays if it has several rows, and one row can take this much.
const longest_single_row = 2 * widest_row

pub fn suits(stream_size: Size, row_size: Size) -> Bool {
  stream_size > longest_single_row and row_size <= widest_row
}

// How many bytes of the stream were printed, and how many were looked at.
pub data Progress { printed: Size, listed: Size }

// Prints some of the rows at the start of `stream`. `row` holds the one above them, and is left
// holding the last that was printed.
pub fn print(stream: [u8], edit row: [u8], edit paper: List<u8>) -> Progress {
  require 1 <= row.size <= widest_row

  claim result.printed <= stream.size

  var packets = PacketList {}, padded = [u8(0); widest_row]
  listed = packets.read(stream)
  padded[..row.size].copy_from(row)
  printed = if row.size <= 64 {
    print_rows<1>(stream, packets, row.size, edit padded, edit paper)
  } else {
    print_rows<2>(stream, packets, row.size, edit padded, edit paper)
  }

  row.copy_from(padded[..row.size])
  Progress { printed, listed }
}

// Where a row starts. `column` wraps, as it does in a PacketList.
data Place { packet: Size = 0, offset: Size = 0, column: u8 = 0 }

simd fn print_rows<words>(
  stream: [u8],
  packets: PacketList,
  row_size: Size,
  edit above: [u8; widest_row],
  edit paper: List<u8>,
) -> Size {
  require blocks.fits<words>(row_size), packets.count <= longest_stretch

  claim result <= stream.size

  size = u8(row_size)
  whole_copy = Header { kind: :above, count: size }.byte()
  var row = blocks.load_row<words>(above, 0), place = Place {}

  // The second test follows from the first, but it keeps any slip in the list from being a panic.
  while place.packet < packets.count and place.offset < stream.size {
    if packets.headers[place.packet] == whole_copy {
      place.packet += 1
      place.offset += 1
    } else {
      // The first packet to reach the row's end can't have wrapped, and has to stop exactly there.
      ends = blocks.load(packets.ends, place.packet)
      reach_end = masks.bitmask_x64(k => ends[k] -% place.column >= size)
      last = place.packet + reach_end.trailing_zeros()
      if reach_end == 0 or last >= packets.count or packets.ends[last] -% place.column != size {
        break
      }

      in_row = reach_end ^ (reach_end - 1)
      length = packets.nexts[last] -% u8.wrap(place.offset)
      if last - place.packet < 16 and length <= 64 and place.offset + 64 <= stream.size {
        bytes = blocks.load(stream, place.offset)
        decode<words, 16>(packets, place, in_row, edit row, at => pick(bytes, at))
      } else if length <= 128 and place.offset + 128 <= stream.size {
        bytes = blocks.load_row<2>(stream, place.offset)
        decode<words, 64>(packets, place, in_row, edit row, at => {
          (low, high) = (pick(bytes[0], at), pick(bytes[1], at))
          by_lane(k => if at[k] & 64 == 0 { low[k] } else { high[k] })
        })
      } else {
        break
      }

      place.packet = last + 1
      place.offset += length
    }

    place.column = place.column +% size
    end = paper.size + size
    for w in 0..words { paper.extend(row[w]) }
    paper.truncate(end)
  }

  blocks.store_row(edit above, row)
  place.offset
}

// Overwrites `row` with a valid row of at most `most` packets, which have their bits set in
// `in_row`. `fetch` returns the stream's bytes at offsets from the row's start.
inline fn decode<words, most>(
  packets: PacketList,
  place: Place,
  in_row: u64,
  edit row: [Block; words],
  fetch: fn(Block) -> Block,
) {
  headers = blocks.load(packets.headers, place.packet)
  all_sources = blocks.load(packets.sources, place.packet)
  sources = by_lane(k => all_sources[k] -% u8.wrap(place.offset))

  // The next row's packets are taken to end beyond every column, so that the ends are in order.
  all_ends = blocks.load(packets.ends, place.packet)
  ends = by_lane(k => if (in_row >> k) & 1 == 1 { all_ends[k] -% place.column } else { 255 })

  for w in 0..words {
    packet = packets_at<most>(ends, 64 * w)
    (header, source) = (look_up<most>(headers, packet), look_up<most>(sources, packet))
    sent = fetch(by_lane(k => {
      if is_literal(header[k]) { source[k] +% (place.column +% u8(64 * w + k)) } else { source[k] }
    }))

    row[w] = by_lane(k => if is_copy(header[k]) { row[w][k] } else { sent[k] })
  }
}

// Which packet covers each of the 64 columns from `first` on, by a binary search in every lane.
inline fn packets_at<most>(ends: Block, first: Int) -> Block {
  var packet = [u8(most / 2 - 1); 64]
  for level in reverse 0..6 {
    step = u8(1 << level)
    if step >= most { continue }

    end = look_up<most>(ends, packet)
    packet = by_lane(k => {
      lower = packet[k] -% step / 2
      if end[k] <= u8(first + k) { lower +% step } else { lower }
    })
  }

  packet
}

// Without AVX-512, reading from 16 lanes is several times quicker than from 64.
inline fn look_up<most>(block: Block, at: Block) -> Block {
  var first = [u8(0); most]
  for k in 0..most { first[k] = block[k] }
  by_lane(k => first[Int(at[k] & u8(most - 1))])
}
