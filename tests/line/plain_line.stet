// A plain checked printer, which the real one has to match. Like plain.stet, it shares no code or
// constants with the package.

import crc
import ../plain

const ccitt = crc.HighCrc.of(0x1021, 16)

// For an opening frame, `number` is the row size and the payload is empty.
pub fn frame(number: Int, payload: [u8]) -> List<u8> {
  start = [u8(payload.size), u8(number % 256)] + payload
  start + u16(ccitt.update_raw(0xffff, start)).be_bytes()
}

// What a checked printer has done at a quiet.
pub data Outcome {
  dots: List<u8> = [],
  answer: List<u8> = [],

  // The reason's name, and the packet's offset.
  refusal: (Text, Int)? = none,

  // The sender's row size, and the printer's.
  wrong_sizes: (Int, Int)? = none,
}

pub data PlainPrinter {
  row_size: Size,
  above: List<u8> = [],
  expected: Int? = none,
  bytes_on_line: Int = 0,
}

// Takes all that arrived before a quiet.
pub fn PlainPrinter.deliver(edit self, arrived: [u8]) -> Outcome {
  outcome = @read(arrived)
  @bytes_on_line += arrived.size + outcome.answer.size
  outcome
}

fn PlainPrinter.read(edit self, arrived: [u8]) -> Outcome {
  if not (4 <= arrived.size <= 259) { return Outcome {} }
  (number, payload) = (Int(arrived[1]), arrived[2..arrived.size - 2])
  if arrived != frame(number, payload) { return Outcome {} }
  if payload.is_empty() { @open(number) } else { @print(number, payload) }
}

fn PlainPrinter.open(edit self, sender_size: Int) -> Outcome {
  if sender_size != @row_size { return Outcome { wrong_sizes: (sender_size, @row_size) } }

  @above.clear()
  @expected = 1
  Outcome { answer: [1, 254] }
}

fn PlainPrinter.print(edit self, number: Int, payload: [u8]) -> Outcome {
  next = (number + 1) % 256
  confirming: List<u8> = [u8(next), u8(255 - next)]
  if next == @expected { return Outcome { answer: confirming } }
  if number != @expected { return Outcome { answer: [0x3f, 0x3f, 0x3f] } }

  printed = plain.print(payload, @row_size, @above)
  if printed.refusal is not none { return Outcome { refusal: printed.refusal } }

  @above = printed.dots.last_items(@row_size)
  @expected = next
  Outcome { dots: printed.dots, answer: confirming }
}
