// Gives one Packer or one Printer a series of calls, and compares each with the plain version.

import random
import rowpack { Packer, Printer }
import ./drawn
import ./plain

// These lie on each side of where a batch begins to pay, and of where one is full.
const rows_in_a_call = [0, 1, 1, 1, 2, 15, 16, 17, 65, 66, 67, 68]

// Whether a packer writes the plain one's stream, however the rows are divided among its calls.
pub fn packer_matches(seed: u64) -> Bool {
  var rng = random.new(seed)
  row_size = drawn.any_row_size(edit rng)
  var packer = Packer.new(row_size), dots = List<u8>(), stream = List<u8>()
  var row = List.filled(row_size, u8(0))
  for _ in 0..6 {
    start = dots.size
    for _ in 0..rows_in_a_call[rng.below(rows_in_a_call.size)] {
      if rng.below(3) > 0 { row = drawn.row_under(row, edit rng) }
      dots.extend(row)
    }

    // A call that fails must leave no trace.
    if row_size > 1 and rng.below(4) == 0 {
      if is_accepted(edit packer, dots[start..] + [0], edit stream) { return false }
    }

    if not is_accepted(edit packer, dots[start..], edit stream) { return false }
  }

  stream == plain.pack(dots, row_size)
}

fn is_accepted(edit packer: Packer, dots: [u8], edit stream: List<u8>) -> Bool {
  packer.pack(dots, edit stream) catch _ { return false }
  true
}

// Whether a printer does what the plain one does with each of several streams. Many begin by
// copying from the last one's final row, even if that one was refused.
pub fn printer_matches(seed: u64) -> Bool {
  var rng = random.new(seed)
  row_size = drawn.any_row_size(edit rng)
  var printer = Printer.new(row_size), paper = List<u8>()
  var above = List<u8>(), expected_paper = List<u8>(), sent = 0
  for _ in 0..5 {
    var stream = drawn.any_stream(row_size, not above.is_empty() or rng.below(4) == 0, edit rng)
    if not stream.is_empty() {
      match rng.below(5) {
        0 => stream.truncate(rng.below(stream.size))
        1 => stream[rng.below(stream.size)] = u8(rng.below(256))
        else => {}
      }
    }

    var refusal: (Text, Int)? = none
    printer.print(stream, edit paper) catch e { refusal = (e.reason.name, e.offset) }
    expected = plain.print(stream, row_size, above)
    expected_paper.extend(expected.dots)
    sent += stream.size
    if refusal != expected.refusal or paper != expected_paper { return false }

    if refusal is not none {
      above.clear()
    } else if not stream.is_empty() {
      above = copy paper.last_items(row_size)
    }
  }

  printer.bytes_received == sent
}
