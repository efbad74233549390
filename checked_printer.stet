// The printer's end of a checked line. It prints a frame whole or not at all, and only once.

// The bytes come from outside, so every index and sum here has to be proved safe.
must only panic explicitly

import ./frame { CheckedRowSize }
import ./line_meaning { following, is_sound, names, payload_of, says_out_of_step }
import ./meaning { all_dots, first_fault, is_fault, is_line_time, is_valid }
import ./printer { Baud, Printer, Refused }

// A frame tried to open the line for rows of another size, such as those of another paper roll.
pub data WrongRowSize { sender_size: u8, printer_size: CheckedRowSize }

pub WrongRowSize is Shown {
  fn text(self) -> Text {
    "the sender's row size is {@sender_size}, but the printer's is {@printer_size}"
  }
}

pub type CheckedPrinter {
  row_size: CheckedRowSize,
  baud: Baud,

  // Decodes the payloads, and holds the row above.
  decoder: Printer,

  // None until it has accepted an opening frame, since it may have restarted during any other.
  expected: u8? = none,

  // What has arrived since the last quiet, or none once that's more than any frame.
  arrived: List<u8>? = List<u8>(),

  // All that has arrived since the last quiet, which only the claims keep.
  since_quiet: ProofOnly<List<u8>> = proof_only([]),

  // Every byte received, and every byte of the answers.
  pub readonly bytes_on_line: Size = 0,
}
  // It holds one row and one frame's worth, however much arrives.
  claim @decoder.width() == @row_size
  claim if @arrived is some(bytes) {
    bytes.size <= 259 and bytes == @since_quiet
  } else {
    @since_quiet.size > 259
  }

  // So the decoder's own count can't be the first to fill.
  claim @decoder.bytes_received + @since_quiet.size <= @bytes_on_line

pub fn CheckedPrinter.new(row_size: CheckedRowSize, baud: Baud = 9600) -> CheckedPrinter {
  claim result.row_size == row_size and result.baud == baud and result.bytes_on_line == 0
  claim result.expected is none and result.last_row().is_empty() and result.is_idle()

  CheckedPrinter { row_size, baud, decoder: Printer.new(row_size) }
}

pub spec fn CheckedPrinter.width(self) -> Int { @row_size }

pub spec fn CheckedPrinter.expected_number(self) -> u8? { @expected }

pub spec fn CheckedPrinter.is_idle(self) -> Bool { @since_quiet.is_empty() }

// The row that the next one may copy from, which is empty if there's none.
pub spec fn CheckedPrinter.last_row(self) -> [u8] { @decoder.last_row() }

// How long the line has taken to carry every byte so far, in both directions.
pub fn CheckedPrinter.time_on_line(self) -> Duration {
  claim terminates
  claim never panics
  claim is_line_time(result, @bytes_on_line, @baud)

  printer.time_to_send(@bytes_on_line, @baud)
}

// Takes the next bytes from the line, in a piece of any size. Nothing prints until it goes quiet.
pub fn CheckedPrinter.receive(edit self, piece: [u8]) {
  claim terminates
  claim never panics except [count_is_full]
  claim before count_is_full() { old @bytes_on_line + piece.size > 1 << 56 }
  claim @since_quiet == old @since_quiet + piece
  claim @bytes_on_line == old @bytes_on_line + piece.size and @baud == old @baud
  claim identical(@decoder, old @decoder) and @expected == old @expected

  @count_bytes(piece.size)
  @since_quiet = proof_only(@since_quiet + piece)
  edit arrived = @arrived else return
  if arrived.size + piece.size <= frame.max_size { arrived.extend(piece) } else { @arrived = none }
}

// Treats what has arrived since the last quiet as one frame, and appends its rows to `paper` if
// it's sound and expected. Returns the bytes to send back, which are empty unless it's sound.
//
// If the frame is refused, none of its rows have printed, and there's no answer.
pub fn CheckedPrinter.quiet(edit self, edit paper: List<u8>) -> List<u8>
    fails Refused | WrongRowSize {
  spec sent = old @since_quiet
  spec payload = payload_of(sent)
  spec has_above = not (old self).last_row().is_empty()
  spec is_opening = is_sound(sent) and payload.is_empty()
  spec is_due = is_sound(sent) and not payload.is_empty() and sent[1] == old @expected

  claim terminates
  claim never panics except [count_is_full]
  claim before count_is_full() { old @bytes_on_line + 3 > 1 << 56 }
  claim (fails Refused(_)) == (is_due and not is_valid(payload, 0, @row_size, has_above))
  claim if fails Refused { reason, offset } {
    is_fault(first_fault(payload, 0, @row_size, has_above), reason, offset)
  }

  claim (fails WrongRowSize(_)) == (is_opening and Int(sent[1]) != @row_size)
  claim if fails WrongRowSize { sender_size, printer_size } {
    sender_size == sent[1] and printer_size == @row_size
  }

  claim if is_opening and succeeds {
    paper == old paper and @last_row().is_empty() and @expected == 1
  } else if is_due and succeeds {
    paper == old paper + all_dots(payload, 0, (old @decoder).held_row(), has_above)
      and @last_row() == paper.last_items(@row_size)
      and @expected == following(sent[1])
  } else {
    paper == old paper and identical(@decoder, old @decoder) and @expected == old @expected
  }

  claim if succeeds {
    if not is_sound(sent) {
      result.is_empty()
    } else if is_opening {
      names(result, 1)
    } else if is_due or following(sent[1]) == old @expected {
      names(result, following(sent[1]))
    } else {
      says_out_of_step(result)
    }
  }

  claim @bytes_on_line == old @bytes_on_line + if succeeds { result.size } else { 0 }
  claim @is_idle() and @row_size == old @row_size and @baud == old @baud

  // A damaged frame has no answer, since one could confirm an opening frame of the wrong size.
  @since_quiet = proof_only([])
  bytes = replace(edit @arrived, List<u8>()) else return []
  sound = frame.decode(bytes) else return []
  answer = match sound {
    :opening(row_size) => @open(row_size)
    :rows(number, payload) => @print(number, payload, edit paper)
  }

  @count_bytes(answer.size)
  answer
}

// Starts the line afresh for a new sender, and returns the answer.
fn CheckedPrinter.open(edit self, sender_size: u8) -> List<u8> fails WrongRowSize {
  if sender_size != @row_size { fail WrongRowSize { sender_size, printer_size: @row_size } }

  @decoder = Printer.new(@row_size)
  @expected = frame.first_number
  frame.answer(frame.first_number)
}

// Prints a frame of rows if it has the expected number, and returns the answer.
fn CheckedPrinter.print(edit self, number: u8, payload: [u8], edit paper: List<u8>) -> List<u8>
    fails Refused {
  proved require @is_idle() and @decoder.bytes_received + payload.size <= @bytes_on_line

  next = frame.number_after(number)
  if number == @expected {
    // A Printer that refuses a row keeps the earlier ones and forgets its own, so a copy tries it.
    var trial = copy @decoder, dots = List<u8>()
    trial.print(payload, edit dots)
    @decoder = trial
    paper.append(dots)
    @expected = next
  }

  // The frame before the expected one is confirmed again, since its answer may have been lost.
  if next == @expected { frame.answer(next) } else { frame.out_of_step }
}

fn CheckedPrinter.count_bytes(edit self, bytes: Size) {
  @bytes_on_line = Size.of(@bytes_on_line + bytes) else count_is_full()
}

fn count_is_full() -> never { panic("one line has carried more than 2^56 bytes") }
