// A simulated receipt printer, which decodes packets and remembers only the previous row.

// The stream comes from outside, so every index and sum here has to be proved safe.
must only panic explicitly

import ./meaning {
  all_dots, first_fault, is_fault, is_line_time, is_valid, row_dots, row_end, row_fault,
}
import ./packet { Header, RowSize }
import ./proofs/reading { rest_of_stream, size_of_row }
import ./vector_printer

// The line sends a start bit, eight data bits and a stop bit (8N1).
const bits_per_byte = 10

// The line's speed, in bits a second.
pub type Baud = u32 where it >= 1

pub type Reason = cut_short | past_row_end | row_unfinished | no_row_above

// `offset` is where the bad packet starts in the stream, or where the missing one should have.
pub data Refused { reason: Reason, offset: Size }

pub Refused is Shown {
  fn text(self) -> Text {
    match @reason {
      :cut_short => "the packet at byte {@offset} is cut short"
      :past_row_end => "the packet at byte {@offset} runs past the end of its row"
      :row_unfinished => "the stream ends at byte {@offset}, in the middle of a row"
      :no_row_above => "the packet at byte {@offset} copies from above, but there's no row there"
    }
  }
}

pub type Printer {
  // Each row is decoded on top of the one before, so a copy packet has nothing to move.
  row: List<u8>,
  has_row: Bool = false,
  baud: Baud,
  pub readonly bytes_received: Size = 0,
} where row.size >= 1

pub fn Printer.new(row_size: RowSize, baud: Baud = 9600) -> Printer {
  claim result.row == List.filled(row_size, u8(0)) and not result.has_row
  claim result.baud == baud and result.bytes_received == 0

  Printer { row: List.filled(row_size, u8(0)), baud }
}

pub spec fn Printer.width(self) -> Int { @row.size }

// The row that the next one may copy from, which is empty if there's none.
pub spec fn Printer.last_row(self) -> [u8] {
  if @has_row { @row } else { [] }
}

// The row that the next one is decoded on top of, even if it may not be copied.
pub spec fn Printer.held_row(self) -> [u8] { @row }

// How long the line has taken to carry every byte so far, including those of a refused stream.
pub fn Printer.time_on_line(self) -> Duration {
  claim terminates
  claim never panics
  claim is_line_time(result, @bytes_received, @baud)

  time_to_send(@bytes_received, @baud)
}

// How long a line takes to carry this many bytes, rounded up to a microsecond.
pub fn time_to_send(bytes: Size, baud: Baud) -> Duration {
  claim is_line_time(result, bytes, baud)

  // Whole seconds are taken out first, since the bits times a million could overflow.
  bits = bytes * bits_per_byte
  Duration.from_seconds(bits / baud) + 1us * (bits % baud * 1_000_000).ceil_div(baud)
}

// Decodes a stream of whole rows, and appends their dots to `paper`. The first row may copy from
// the last row of the previous call.
//
// If a packet is refused, the rows before its own have been printed, and nothing else has.
pub fn Printer.print(edit self, stream: [u8], edit paper: List<u8>) fails Refused {
  claim terminates
  claim never panics except [count_is_full]
  claim before count_is_full() { old @bytes_received + stream.size > 1 << 56 }
  claim fails == not is_valid(stream, 0, old @row.size, old @has_row)
  claim paper == old paper + all_dots(stream, 0, old @row, old @has_row)
  claim if fails Refused { reason, offset } {
    is_fault(first_fault(stream, 0, old @row.size, old @has_row), reason, offset)
  }

  // Whatever arrives, no part of a row is printed, and a short stream can't use up much paper.
  claim (paper.size - old paper.size) % @row.size == 0
  claim paper.size - old paper.size <= 128 * stream.size

  // The next call starts from the last row that was printed, or from none after a refusal.
  claim @row.size == old @row.size
  claim if stream.is_empty() { @row == old @row and @has_row == old @has_row }
  claim if not stream.is_empty() { @has_row == succeeds }
  claim if not stream.is_empty() and succeeds { paper.ends_with(@row) }

  claim @bytes_received == old @bytes_received + stream.size and @baud == old @baud

  @bytes_received = Size.of(@bytes_received + stream.size) else count_is_full()

  // vector_printer takes a stretch of the stream at a time, and whatever it leaves of one is
  // decoded here. That includes the first row after none, and every row that's refused.
  var offset: Size = 0, next_stretch = 0
  while offset < stream.size {
    invariant is_valid(stream, offset, @row.size, @has_row)
      == is_valid(stream, 0, @row.size, old @has_row)
    invariant first_fault(stream, offset, @row.size, @has_row)
      == first_fault(stream, 0, @row.size, old @has_row)
    invariant paper + all_dots(stream, offset, @row, @has_row)
      == old paper + all_dots(stream, 0, old @row, old @has_row)
    invariant paper.size - old paper.size <= 128 * offset
    invariant (paper.size - old paper.size) % @row.size == 0

    if @has_row
        and offset >= next_stretch
        and vector_printer.suits(stream.size - offset, @row.size) {
      proof rest_of_stream(stream, offset, 0, @row)
      progress = vector_printer.print(stream[offset..], edit @row, edit paper)
      proof rest_of_stream(stream, offset, progress.printed, @row)
      next_stretch = offset + progress.listed
      offset += progress.printed
      if offset == stream.size { break }
    }

    // A refusal leaves the printer with no row. Otherwise a till that carried on would have its
    // copies taken from a row that it didn't mean, and the wrong dots would be printed.
    has_above = replace(edit @has_row, false)
    proof size_of_row(stream, offset, @row, has_above)
    end = decode_row(stream, offset, has_above, edit @row)
    @has_row = true
    paper.extend(@row)

    // Rows that didn't shrink are usually a literal or two, which are quicker to copy than to list.
    if end - offset > @row.size { next_stretch = max(next_stretch, end + 1) }
    offset = end
  }
}

fn count_is_full() -> never { panic("one printer has received more than 2^56 bytes") }

// Overwrites `row` with the row whose packets begin at `start`, and returns where they end.
fn decode_row(stream: [u8], start: Size, has_above: Bool, edit row: [u8]) -> Size fails Refused {
  require start <= stream.size

  claim fails == (row_end(stream, start, row.size, has_above) is none)
  claim if succeeds { row_end(stream, start, row.size, has_above) == result }
  claim if succeeds { row == row_dots(stream, start, old row) }
  claim if fails Refused { reason, offset } {
    is_fault(row_fault(stream, start, row.size, has_above), reason, offset)
  }

  var offset = start, column = 0
  while column < row.size {
    invariant row_end(stream, offset, row.size - column, has_above)
      == row_end(stream, start, row.size, has_above)
    invariant row[..column] + row_dots(stream, offset, row[column..])
      == row_dots(stream, start, old row)
    invariant row_fault(stream, offset, row.size - column, has_above)
      == row_fault(stream, start, row.size, has_above)

    if offset == stream.size { fail Refused { reason: :row_unfinished, offset } }
    header = Header.from_byte(stream[offset])
    end = column + header.count
    next = offset + 1 + header.payload_size()
    if end > row.size { fail Refused { reason: :past_row_end, offset } }
    if next > stream.size { fail Refused { reason: :cut_short, offset } }

    match header.kind {
      :above => if not has_above { fail Refused { reason: :no_row_above, offset } }
      :literal => row[column..end].copy_from(stream[offset + 1..next])
      :repeat => row[column..end].fill(stream[offset + 1])
    }

    offset = next
    column = end
  }

  offset
}
