// Decodes rows of up to 128 bytes, with all of a row's packets at once.
//
// It never refuses anything. It stops at the first row that's bad or that it can't take, and leaves
// that one to printer.stet.

part proofs/vector_printer

import masks
import ./blocks { Block, by_lane, joined, pick }
import ./meaning { row_dots, row_end }
import ./packet { Header }
import ./packet_list { PacketList, is_copy, is_literal, longest_stretch }
import ./proofs/numbering {
  column_of, dot_in_row, is_row, later_packet, next_packet, offset_of, row_is_valid,
}
import ./proofs/reading { leads_to, one_more_row }

const widest_row = 128

// Listing a stream's packets only pays if it has several rows, and one row can take this much.
const longest_single_row = 2 * widest_row

pub fn suits(stream_size: Size, row_size: Size) -> Bool {
  stream_size > longest_single_row and row_size <= widest_row
}

// How many bytes of the stream were printed, and how many were looked at.
pub data Progress { printed: Size, listed: Size }

// Prints some of the rows at the start of `stream`. `row` holds the one above them, and is left
// holding the last that was printed.
pub fn print(stream: [u8], edit row: [u8], edit paper: List<u8>) -> Progress {
  require 1 <= row.size <= widest_row

  claim result.printed <= stream.size
  claim (old paper).is_prefix_of(paper)
  claim leads_to(stream, old row, paper[old paper.size..], result.printed, row)
  claim (paper.size - old paper.size) % row.size == 0

  var packets = PacketList {}, padded = [u8(0); widest_row]
  listed = packets.read(stream)
  padded[..row.size].copy_from(row)
  printed = if row.size <= 64 {
    print_rows<1>(stream, packets, row.size, edit padded, edit paper)
  } else {
    print_rows<2>(stream, packets, row.size, edit padded, edit paper)
  }

  row.copy_from(padded[..row.size])
  Progress { printed, listed }
}

// Where a row starts. `column` wraps, as it does in a PacketList.
data Place { packet: Size = 0, offset: Size = 0, column: u8 = 0 }

simd fn print_rows<words>(
  stream: [u8],
  packets: PacketList,
  row_size: Size,
  edit above: [u8; widest_row],
  edit paper: List<u8>,
) -> Size {
  require blocks.fits<words>(row_size), packets.count <= longest_stretch

  proved require packets.lists(stream)

  claim result <= stream.size
  claim (old paper).is_prefix_of(paper)
  claim leads_to(
    stream,
    (old above)[..row_size],
    paper[old paper.size..],
    result,
    above[..row_size],
  )
  claim (paper.size - old paper.size) % row_size == 0

  size = u8(row_size)
  whole_copy = Header { kind: :above, count: size }.byte()
  var row = blocks.load_row<words>(above, 0), place = Place {}
  spec first_above = above[..row_size]
  spec var dots: [u8] = []
  spec var rows = 0
  prove joined(row, row_size) == first_above

  // The second test follows from the first, but it keeps any slip in the list from being a panic.
  while place.packet < packets.count and place.offset < stream.size {
    invariant place.is_in(stream) and place.offset <= stream.size
    invariant paper == old paper + dots and dots.size == rows * row_size
    invariant leads_to(stream, first_above, dots, place.offset, joined(row, row_size))

    spec before = joined(row, row_size)
    spec start = place
    if packets.headers[place.packet] == whole_copy {
      proof next_packet(stream, place.packet)
      prove row_end(stream, place.offset, row_size, true) == place.offset + 1
      prove row_dots(stream, place.offset, before) == before
      place.packet += 1
      place.offset += 1
    } else {
      // The first packet to reach the row's end can't have wrapped, and has to stop exactly there.
      ends = blocks.load(packets.ends, place.packet)
      reach_end = masks.bitmask_x64(k => ends[k] -% place.column >= size)
      last = place.packet + reach_end.trailing_zeros()
      if reach_end == 0 or last >= packets.count or packets.ends[last] -% place.column != size {
        break
      }

      in_row = reach_end ^ (reach_end - 1)
      length = packets.nexts[last] -% u8.wrap(place.offset)
      proof {
        up_to_first_bit(reach_end)
        prove every k in 0..last - place.packet {
          packets.ends[place.packet + k] -% place.column < size
        } by {
          prove not has_bit(reach_end, k)
        }

        no_wrap(stream, packets, place, size, last - place.packet)
        later_packet(stream, place.packet, last + 1)
        prove length == offset_of(stream, last + 1) - place.offset
      }

      known: ProofOnly<Known> = proof_only(Known { stream, last, above: before })
      if last - place.packet < 16 and length <= 64 and place.offset + 64 <= stream.size {
        bytes = blocks.load(stream, place.offset)
        decode<words, 16>(packets, place, in_row, known, edit row, at => pick(bytes, at))
      } else if length <= 128 and place.offset + 128 <= stream.size {
        bytes = blocks.load_row<2>(stream, place.offset)
        decode<words, 64>(
          packets,
          place,
          in_row,
          known,
          edit row,
          at => blocks.pick_of_two(bytes, at),
        )
      } else {
        break
      }

      proof row_is_valid(stream, place.packet, last, before)
      place.packet = last + 1
      place.offset += length
    }

    prove row_end(stream, start.offset, row_size, true) == place.offset
    prove joined(row, row_size) == row_dots(stream, start.offset, before)
    prove column_of(stream, place.packet) == column_of(stream, start.packet) + row_size
    prove place.offset == offset_of(stream, place.packet)
    proof one_more_row(stream, first_above, dots, start.offset, before, place.offset)
    spec dots = dots + joined(row, row_size)
    spec rows += 1

    place.column = place.column +% size
    add_row(row, size, edit paper)
  }

  blocks.store_row(edit above, row)
  prove above[..row_size] == joined(row, row_size)
  prove paper[old paper.size..] == dots
  place.offset
}

inline fn add_row<words>(row: [Block; words], size: Int, edit paper: List<u8>) {
  proved require 0 <= size <= 64 * words
  claim paper == old paper + joined(row, size)

  end = paper.size + size
  for w in 0..words {
    invariant paper == old paper + joined(row, 64 * w)

    paper.extend(row[w])
  }

  paper.truncate(end)
}

// Overwrites `row` with a valid row of at most `most` packets, which have their bits set in
// `in_row`. `fetch` returns the stream's bytes at offsets from the row's start.
inline fn decode<words, most>(
  packets: PacketList,
  place: Place,
  in_row: u64,
  known: ProofOnly<Known>,
  edit row: [Block; words],
  fetch: fn(Block) -> Block,
) {
  spec stream = known.stream
  spec size = known.above.size

  proved require packets.lists(stream) and place.is_in(stream) and size <= 64 * words
  proved require is_row(stream, place.packet, known.last, size)
  proved require known.last < min(packets.count, place.packet + most)
  proved require every k in 0..64 { has_bit(in_row, k) == (place.packet + k <= known.last) }
  proved require joined(row, size) == known.above
  proved require every at: Block {
    every k in 0..64 {
      if place.offset + at[k] < offset_of(stream, known.last + 1) {
        stream.get(place.offset + at[k]) == fetch(at)[k]
      }
    }
  }

  claim joined(row, size) == row_dots(stream, place.offset, known.above)

  headers = blocks.load(packets.headers, place.packet)
  all_sources = blocks.load(packets.sources, place.packet)
  sources = by_lane(k => all_sources[k] -% u8.wrap(place.offset))

  // The next row's packets are taken to end beyond every column, so that the ends are in order.
  all_ends = blocks.load(packets.ends, place.packet)
  ends = by_lane(k => if (in_row >> k) & 1 == 1 { all_ends[k] -% place.column } else { 255 })
  prove every k in 0..64 {
    ends[k] == if place.packet + k <= known.last { place.end_of(known.stream, k) } else { 255 }
  } by {
    if place.packet + k <= known.last {
      later_packet(known.stream, place.packet + k + 1, known.last + 1)
    }
  }

  spec dots = row_dots(known.stream, place.offset, known.above)
  proof row_is_valid(known.stream, place.packet, known.last, known.above)
  for w in 0..words {
    invariant every c in 0..dots.size {
      row[c / 64][c % 64] == if c < 64 * w { dots[c] } else { known.above[c] }
    }

    packet = packets_at<most>(ends, 64 * w)
    (header, source) = (look_up<most>(headers, packet), look_up<most>(sources, packet))
    sent = fetch(by_lane(k => {
      if is_literal(header[k]) { source[k] +% (place.column +% u8(64 * w + k)) } else { source[k] }
    }))

    block = by_lane(k => if is_copy(header[k]) { row[w][k] } else { sent[k] })
    prove every k in 0..min(64, dots.size - 64 * w) { block[k] == dots[64 * w + k] } by {
      prove header[k] == packets.headers[place.packet + packet[k]]
      prove source[k] == packets.sources[place.packet + packet[k]] -% u8.wrap(place.offset)
      prove row[w][k] == known.above[64 * w + k]
      source_is_right(known.stream, packets, place, known.last, known.above, packet[k], 64 * w + k)
    }

    row[w] = block
  }
}

// Which packet covers each of the 64 columns from `first` on, by a binary search in every lane.
inline fn packets_at<most>(ends: Block, first: Int) -> Block {
  proved require 0 <= first <= 64
  claim every k in 0..64 { is_between(ends, most, first + k, result[k], result[k]) }

  var packet = [u8(most / 2 - 1); 64]
  for level in reverse 0..6 {
    // Each lane is at the middle of the packets that are left.
    spec left = min(1 << level, most)

    invariant every k in 0..64 {
      is_between(ends, most, first + k, packet[k] - (left - 1) / 2, packet[k] + left / 2)
    }

    step = u8(1 << level)
    if step >= most { continue }

    end = look_up<most>(ends, packet)
    packet = by_lane(k => {
      lower = packet[k] -% step / 2
      if end[k] <= u8(first + k) { lower +% step } else { lower }
    })
  }

  packet
}

// Without AVX-512, reading from 16 lanes is several times quicker than from 64.
inline fn look_up<most>(block: Block, at: Block) -> Block {
  claim every k in 0..64 {
    if at[k] < most { result[k] == block[at[k]] }
  }

  var first = [u8(0); most]
  for k in 0..most { first[k] = block[k] }
  by_lane(k => first[Int(at[k] & u8(most - 1))])
}
