// The printer's end of a checked line. It prints a frame whole or not at all, and only once.

// The bytes come from outside, so every index and sum here has to be proved safe.
must only panic explicitly

import ./frame { CheckedRowSize, Frame }
import ./printer { Baud, Printer, Refused }

pub type CheckedPrinter {
  row_size: CheckedRowSize,
  baud: Baud,

  // Decodes the payloads, and holds the row above.
  decoder: Printer,
  expected: u8 = 0,

  // What has arrived since the last quiet, or none once that's more than any frame.
  arrived: List<u8>? = List<u8>(),

  // Every byte received, and every byte of the answers.
  pub readonly bytes_on_line: Size = 0,
}

pub fn CheckedPrinter.new(row_size: CheckedRowSize, baud: Baud = 9600) -> CheckedPrinter {
  CheckedPrinter { row_size, baud, decoder: Printer.new(row_size) }
}

// How long the line has taken to carry every byte so far, in both directions.
pub fn CheckedPrinter.time_on_line(self) -> Duration { printer.time_to_send(@bytes_on_line, @baud) }

// Takes the next bytes from the line, in a piece of any size. Nothing prints until it goes quiet.
pub fn CheckedPrinter.receive(edit self, piece: [u8]) {
  @count_bytes(piece.size)
  edit arrived = @arrived else return
  if arrived.size + piece.size <= frame.max_size { arrived.extend(piece) } else { @arrived = none }
}

// Treats what has arrived since the last quiet as one frame, and appends its rows to `paper` if
// it's sound and expected. Returns the bytes to send back, which are empty if nothing had arrived.
//
// If the payload is refused, none of its rows have printed, and there's no answer.
pub fn CheckedPrinter.quiet(edit self, edit paper: List<u8>) -> List<u8> fails Refused {
  if replace(edit @arrived, List<u8>()) is some(bytes) {
    if bytes.is_empty() { return [] }
    if frame.decode(bytes) is some(sound) { @handle(sound, edit paper) }
  }

  answer = frame.answer(@expected)
  @count_bytes(answer.size)
  answer
}

fn CheckedPrinter.handle(edit self, sound: Frame, edit paper: List<u8>) fails Refused {
  if sound.payload.is_empty() {
    @decoder = Printer.new(@row_size)
  } else if sound.number == @expected {
    // A Printer that refuses a row keeps the earlier ones and forgets its own, so a copy tries it.
    var trial = copy @decoder, dots = List<u8>()
    trial.print(sound.payload, edit dots)
    @decoder = trial
    paper.append(dots)
  } else {
    return
  }

  @expected = frame.number_after(sound.number)
}

fn CheckedPrinter.count_bytes(edit self, bytes: Size) {
  @bytes_on_line = Size.of(@bytes_on_line + bytes) else count_is_full()
}

fn count_is_full() -> never { panic("one line has carried more than 2^56 bytes") }
