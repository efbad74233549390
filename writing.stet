// Writes the packets of a plan, with no branch on their kinds.

import ./blocks { Block, by_lane }
import ./marks { Marks }
import ./packet { Header, Kind }
import ./plan { Plan }

// Every packet moves this many bytes of the row, whatever it needs, and a long literal moves more.
const piece = 32

// So this much may be read after a row's blocks, and written after its packets.
pub const margin = 64

// How many bytes of the stream a packet takes, by its header.
const lengths = List.filled_by(256, byte => u8(1 + Header.from_byte(u8(byte)).payload_size()))

// Writes the first row's packets to `out` from `start` on, and returns where they end.
pub inline fn write<words>(
  packets: Plan<words, 1>,
  row: [u8],
  row_size: Int,
  edit out: [u8],
  start: Int,
) -> Int {
  require row.size == 64 * words + margin
  proved require blocks.fits<words>(row_size)

  // This is each position's header, if a packet of its kind went there from the row's start.
  var headers = [u8(0); 64 * words]
  for w in 0..words {
    literals = with_kind(by_lane(k => u8(64 * w + k)), packets.literal.bits[w][0], :literal)
    blocks.store(edit headers, 64 * w, with_kind(literals, packets.repeat.bits[w][0], :repeat))
  }

  ends = Marks<words, 1>.whole_row(row_size).without(packets.starts.others().before())
  var size = start, from = 0
  for w in 0..words {
    var left = ends.bits[w][0]
    while left != 0 {
      end = 64 * w + left.trailing_zeros()
      left &= left - 1

      header = headers[end] -% u8.wrap(from)
      length = Int(lengths[header])
      edit packet = out[size..size + 1 + margin]
      payload = row[from..from + margin]
      packet[0] = header
      packet[1..1 + piece].copy_from(payload[..piece])
      if length > 1 + piece { packet[1 + piece..].copy_from(payload[piece..]) }
      size += length
      from = end + 1
    }
  }

  size
}

inline fn with_kind(counts: Block, marked: u64, kind: Kind) -> Block {
  by_lane(k => if (marked >> k) & 1 == 1 { counts[k] +% kind.first_header } else { counts[k] })
}
