// Packs rows of dots into as few bytes as its packet format allows, for a receipt printer on a slow
// serial line, and simulates that printer. packet.stet describes the format.

pub module

import ./checked_printer
import ./frame
import ./meaning
import ./packer
import ./packet
import ./printer
import ./sender

pub type RowSize = packet.RowSize

pub type Packer = packer.Packer
pub type PartialRow = packer.PartialRow

pub type Printer = printer.Printer
pub type Refused = printer.Refused
pub type Reason = printer.Reason
pub type Baud = printer.Baud

// The two ends of a line that may lose or damage bytes. frame.stet describes what crosses it.
pub type CheckedRowSize = frame.CheckedRowSize
pub type Sender = sender.Sender
pub type NotConfirmed = sender.NotConfirmed
pub type OutOfStep = sender.OutOfStep
pub type CheckedPrinter = checked_printer.CheckedPrinter
pub type WrongRowSize = checked_printer.WrongRowSize

// Packs a picture whose rows lie end to end in `dots`. The stream doesn't depend on what was
// printed before it, so it can be kept and sent again, or joined to another.
pub fn pack(dots: [u8], row_size: RowSize) -> List<u8> fails PartialRow {
  claim terminates
  claim never panics
  claim fails == (dots.size % row_size != 0)
  claim if fails PartialRow { extra_bytes } { extra_bytes == dots.size % row_size }
  claim if succeeds { meaning.sends_best(result, dots, [], row_size) }

  // The real printer ends up with these dots, and wouldn't for any shorter stream.
  claim if succeeds { unpack(result, row_size) == dots }
  claim every other: List<u8> {
    if succeeds and unpack(other, row_size) returns paper {
      paper != dots or result.size <= other.size
    }
  }

  var stream = List<u8>(), rows = Packer.new(row_size)
  rows.pack(dots, edit stream)
  stream
}

// Returns the dots that a new printer would print for this stream.
pub fn unpack(stream: [u8], row_size: RowSize) -> List<u8> fails Refused {
  claim terminates
  claim never panics
  claim fails == not meaning.is_valid(stream, 0, row_size, false)
  claim if succeeds {
    result == meaning.all_dots(stream, 0, List.filled(row_size, u8(0)), false)
  }

  claim if fails Refused { reason, offset } {
    meaning.is_fault(meaning.first_fault(stream, 0, row_size, false), reason, offset)
  }

  var paper = List<u8>(), device = Printer.new(row_size)
  device.print(stream, edit paper)
  paper
}

// How long a line takes to carry this many bytes, at ten bits each, rounded up to a microsecond.
pub fn time_to_send(bytes: Size, baud: Baud) -> Duration {
  claim terminates
  claim never panics
  claim meaning.is_line_time(result, bytes, baud)

  printer.time_to_send(bytes, baud)
}
