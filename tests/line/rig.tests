// The rig that the checked line's tests share, and the rows and frames that their cases name.

import codec
import rowpack { CheckedPrinter, CheckedRowSize, Sender }

pub fn hex(text: Str) -> List<u8> { codec.from_hex(text.replace(" ", "")) else panic("not hex") }

// Three rows of four bytes.
pub const a = hex("ff ff ff ff")
pub const b = hex("80 18 18 01")
pub const c = hex("55 55 55 55")

// The opening frame for such rows, and the frame that follows it with the rows A, B and B.
pub const open = hex("00 04 5d 8b")
pub const abb = hex("08 01 c3 ff 83 80 18 18 01 03 69 e0")

pub const out_of_step = hex("3f 3f 3f")

pub table opening_frame(row_size: CheckedRowSize) -> List<u8> {
  4    => open
  48   => hex("00 30 2b 5c")
  200  => hex("00 c8 45 4b")
  250  => hex("00 fa 53 5a")
  else => panic("no case has that row size")
}

// Both ends of a checked line, and the printer's paper.
pub data Line { till: Sender, device: CheckedPrinter, paper: List<u8> = [] }

pub fn Line.new(row_size: CheckedRowSize = 4) -> Line {
  Line { till: Sender(row_size), device: CheckedPrinter(row_size) }
}

// Returns the printer's answer to these bytes and a quiet.
pub fn Line.deliver(edit self, bytes: [u8]) -> List<u8> {
  @device.receive(bytes)
  @device.quiet(edit @paper)
}

// One turn on a clean line. Returns the printer's answer.
pub fn Line.turn(edit self) -> List<u8> {
  frame = @till.frame() else panic("there's no frame to send")
  answer = @deliver(frame)
  @till.hear(answer)
  answer
}

// Takes turns on a clean line until there's no frame left.
pub fn Line.send_all(edit self) {
  while @till.frame() is not none { _ = @turn() }
}

// The sender has been given the dots, and its opening frame has been confirmed.
pub fn opened(dots: [u8], row_size: CheckedRowSize = 4) -> Line {
  var line = Line(row_size)
  line.till.add(dots)
  expect line.till.frame() == opening_frame(row_size)
  expect line.turn() == hex("01 fe")
  line
}

// The rows A, B and B have printed and been confirmed, after their frame came a byte at a time.
pub fn after_clean_line() -> Line {
  var line = opened(a + b + b)
  expect line.till.frame() == abb
  for byte in abb { line.device.receive([byte]) }
  expect line.deliver([]) == hex("02 fd")
  line.till.hear(hex("02 fd"))
  line
}
