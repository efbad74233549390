// Writes the packets of a plan, with no branch on their kinds.

part proofs/writing

import ./blocks { Block, by_lane }
import ./marks { clear_first, Marks }
import ./meaning { covered }
import ./packet { Header, Kind }
import ./plan { Plan }
import ./proofs/fewest { no_header_beats, Pattern }
import ./proofs/layout { Layout }
import ./proofs/packing { add_packet, spells_in_fewest, spells }

// Every packet moves this many bytes of the row, whatever it needs, and a long literal moves more.
const piece = 32

// So this much may be read after a row's blocks, and written after its packets.
pub const margin = 64

// How many bytes of the stream a packet takes, by its header.
const lengths = List.filled_by(256, byte => u8(1 + Header.from_byte(u8(byte)).payload_size()))

// Writes the first row's packets to `out` from `start` on, and returns where they end.
pub inline fn write<words>(
  packets: Plan<words, 1>,
  pattern: ProofOnly<Pattern>,
  row: [u8],
  row_size: Int,
  edit out: [u8],
  start: Int,
) -> Int {
  require row.size == 64 * words + margin
  proved require blocks.fits<words>(row_size) and pattern.size() == row_size
  proved require packets.layout(0).is_best(pattern)
  proved require 0 <= start and start + pattern.fewest(0) + margin <= out.size

  claim terminates
  claim never panics
  claim result == start + pattern.fewest(0) and out[..start] == (old out)[..start]
  claim spells_in_fewest(out[start..result], row[..row_size], pattern)

  spec planned = packets.layout(0)
  spec dots = row[..row_size]
  headers = headers_from_start(packets)
  ends = Marks<words, 1>.whole_row(row_size).without(packets.starts.others().before())
  prove every at in 0..64 * words { ends.at(0, at) == is_end(planned, row_size, at) }

  var size = start, from = 0
  spec var packed: [u8] = []

  for w in 0..words {
    invariant 0 <= from <= min(64 * w, row_size) and every at in from..64 * w { not ends.at(0, at) }
    invariant size == start + packed.size
      and size <= out.size
      and out[..size] == (old out)[..start] + packed
    invariant is_written(packed, planned, dots, pattern, from)

    var left = ends.bits[w][0]

    while left != 0 {
      invariant 0 <= from <= min(64 * w + 64, row_size)
        and every at in from..64 * w { not ends.at(0, at) }
      invariant every at in 64 * w..64 * w + 64 {
        has_bit(left, at - 64 * w) == (at >= from and ends.at(0, at))
      }

      invariant size == start + packed.size
        and size <= out.size
        and out[..size] == (old out)[..start] + packed
      invariant is_written(packed, planned, dots, pattern, from)
      decreases left

      end = 64 * w + left.trailing_zeros()
      proof {
        clear_first(left)
        prove every at in from..end { not ends.at(0, at) }
      }

      left &= left - 1

      header = headers[end] -% u8.wrap(from)
      length = Int(lengths[header])
      prove length == meaning.length(header)
      proof add_planned_packet(packed, planned, dots, pattern, from, end, header)
      spec packed = packed + ([header] + dots[from..from + length - 1])
      put_packet(header, row[from..from + margin], length, edit out, size)
      size += length
      from = end + 1
    }
  }

  prove ends.at(0, row_size - 1) and from == row_size
  size
}

// This may also overwrite the bytes after the packet, up to the margin.
inline fn put_packet(header: u8, payload: [u8], length: Int, edit out: [u8], at: Int) {
  proved require payload.size == margin
    and 1 <= length <= 1 + margin
    and 0 <= at < out.size - margin
  claim out[..at + length] == (old out)[..at] + ([header] + payload[..length - 1])

  edit packet = out[at..at + 1 + margin]
  packet[0] = header
  packet[1..1 + piece].copy_from(payload[..piece])
  if length > 1 + piece { packet[1 + piece..].copy_from(payload[piece..]) }
}

// Returns each position's header, if a packet of its kind went there from the row's start.
inline fn headers_from_start<words>(packets: Plan<words, 1>) -> [u8; 64 * words] {
  proved require words <= 2
  claim every at in 0..64 * words {
    result[at] == (at + first_header(packets.layout(0), at)) % 256
  }

  var headers = [u8(0); 64 * words]
  for w in 0..words {
    invariant every at in 0..64 * w {
      headers[at] == (at + first_header(packets.layout(0), at)) % 256
    }

    literals = with_kind(by_lane(k => u8(64 * w + k)), packets.literal.bits[w][0], :literal)
    blocks.store(edit headers, 64 * w, with_kind(literals, packets.repeat.bits[w][0], :repeat))
  }

  headers
}

inline fn with_kind(counts: Block, marked: u64, kind: Kind) -> Block {
  claim every k in 0..64 {
    result[k] == if has_bit(marked, k) { counts[k] +% kind.first_header } else { counts[k] }
  }

  by_lane(k => if (marked >> k) & 1 == 1 { counts[k] +% kind.first_header } else { counts[k] })
}
