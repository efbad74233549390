// A simulated receipt printer, which decodes packets and remembers only the previous row.

// The stream comes from outside, so every index and sum here has to be proved safe.
must only panic explicitly

import ./packet { Header, RowSize }

// The line sends a start bit, eight data bits and a stop bit (8N1).
const bits_per_byte = 10

// The line's speed, in bits a second.
pub type Baud = u32 where it >= 1

pub type Reason = cut_short | past_row_end | row_unfinished | no_row_above

// `offset` is where the bad packet starts in the stream, or where the missing one should have.
pub data Refused { reason: Reason, offset: Size }

pub Refused is Shown {
  fn text(self) -> Text {
    match @reason {
      :cut_short => "the packet at byte {@offset} is cut short"
      :past_row_end => "the packet at byte {@offset} runs past the end of its row"
      :row_unfinished => "the stream ends at byte {@offset}, in the middle of a row"
      :no_row_above => "the packet at byte {@offset} copies from above, but there's no row there"
    }
  }
}

pub type Printer {
  // Each row is decoded on top of the one before, so a copy packet has nothing to move.
  row: List<u8>,
  has_row: Bool = false,
  baud: Baud,
  pub readonly bytes_received: Size = 0,
} where row.size >= 1

pub fn Printer.new(row_size: RowSize, baud: Baud = 9600) -> Printer {
  Printer { row: List.filled(row_size, u8(0)), baud }
}

// How long the line has taken to carry every byte so far, including those of a refused stream.
pub fn Printer.time_on_line(self) -> Duration { time_to_send(@bytes_received, @baud) }

// How long a line takes to carry this many bytes, rounded up to a microsecond.
pub fn time_to_send(bytes: Size, baud: Baud) -> Duration {
  // Whole seconds are taken out first, since the bits times a million could overflow.
  bits = bytes * bits_per_byte
  Duration.from_seconds(bits / baud) + 1us * (bits % baud * 1_000_000).ceil_div(baud)
}

// Decodes a stream of whole rows, and appends their dots to `paper`. The first row may copy from
// the last row of the previous call.
//
// If a packet is refused, the rows before its own have been printed, and nothing else has.
pub fn Printer.print(edit self, stream: [u8], edit paper: List<u8>) fails Refused {
  @bytes_received += stream.size

  var offset: Size = 0
  while offset < stream.size {
    // A refusal leaves the printer with no row. Otherwise a till that carried on would have its
    // copies taken from a row that it didn't mean, and the wrong dots would be printed.
    has_above = replace(edit @has_row, false)
    offset = decode_row(stream, offset, has_above, edit @row)
    @has_row = true
    paper.extend(@row)
  }
}

// Overwrites `row` with the row whose packets begin at `start`, and returns where they end.
fn decode_row(stream: [u8], start: Size, has_above: Bool, edit row: [u8]) -> Size fails Refused {
  require start <= stream.size

  var offset = start, column = 0
  while column < row.size {
    if offset == stream.size { fail Refused { reason: :row_unfinished, offset } }
    header = Header.from_byte(stream[offset])
    end = column + header.count
    next = offset + 1 + header.payload_size()
    if end > row.size { fail Refused { reason: :past_row_end, offset } }
    if next > stream.size { fail Refused { reason: :cut_short, offset } }

    match header.kind {
      :above => if not has_above { fail Refused { reason: :no_row_above, offset } }
      :literal => row[column..end].copy_from(stream[offset + 1..next])
      :repeat => row[column..end].fill(stream[offset + 1])
    }

    offset = next
    column = end
  }

  offset
}
