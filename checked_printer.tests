// These hand frames straight to a printer with rows of two bytes, so they use no sender.

import ./tests/line/rig { Line }

fn opened() -> Line {
  var line = Line(2)
  expect line.deliver(frame.encode_opening(2)) == [1, 0xfe]
  line
}

// It has printed the row [1, 2] and expects number 2, and its line has carried 15 bytes.
fn after_one_row() -> Line {
  var line = opened()
  expect line.deliver(frame.encode_rows(1, [0x81, 1, 2])) == [2, 0xfd]
  line
}

// Checks that nothing has changed since `after_one_row`, by having number 2 copy that row.
fn expect_unchanged(edit line: Line) {
  expect line.paper == [1, 2]
  expect line.deliver(frame.encode_rows(2, [0x01])) == [3, 0xfc]
  expect line.paper == [1, 2, 1, 2]
}

test "a new printer prints no frame of rows, whatever its number" {
  var line = Line(2)
  for number in 0..=255 {
    expect line.deliver(frame.encode_rows(u8(number), [0xc1, 9])) == [0x3f, 0x3f, 0x3f]
  }

  expect line.paper == [] and line.device.bytes_on_line == 256 * (6 + 3)
}

test "a frame prints at the quiet, however it was divided" {
  var line = opened()
  for piece in frame.encode_rows(1, [0x81, 1, 2, 0x01]).chunks(each(1..=8)) {
    line.device.receive(piece)
    line.device.receive([])
  }

  expect line.deliver([]) == [2, 0xfd]
  expect line.paper == [1, 2, 1, 2] and line.device.bytes_on_line == 6 + 10
}

test "a quiet with nothing before it has no answer" {
  var line = after_one_row()
  expect line.deliver([]) == []
  expect line.device.bytes_on_line == 15
  expect_unchanged(edit line)
}

test "a frame with the wrong size or check is dropped, with no answer" {
  var line = after_one_row()
  sound = frame.encode_rows(2, [0xc1, 9])
  expect line.deliver(sound[..5]) == []
  expect line.deliver(sound + sound) == []
  expect line.deliver(sound[..5] + [~sound[5]]) == []
  expect_unchanged(edit line)
}

test "the frame before the expected one is confirmed again, and any other is out of step" {
  var line = after_one_row()
  expect line.deliver(frame.encode_rows(1, [0xc1, 9])) == [2, 0xfd]
  for number in 3..=256 {
    expect line.deliver(frame.encode_rows(u8(number % 256), [0xc1, 9])) == [0x3f, 0x3f, 0x3f]
  }

  expect_unchanged(edit line)
}

test "number 255 comes before 0, and 0 before 1" {
  var line = opened()
  expect line.deliver(frame.encode_rows(0, [0xc1, 9])) == [1, 0xfe]
  for number in 1..=255 { _ = line.deliver(frame.encode_rows(u8(number), [0xc1, 9])) }

  expect line.deliver(frame.encode_rows(255, [0xc1, 9])) == [0, 0xff]
  expect line.deliver(frame.encode_rows(254, [0xc1, 9])) == [0x3f, 0x3f, 0x3f]
  expect line.paper.size == 2 * 255
}

test "a bad payload with the wrong number is dropped, and not refused" {
  var line = after_one_row()
  expect line.deliver(frame.encode_rows(1, [0xc4, 0])) == [2, 0xfd]
  expect line.deliver(frame.encode_rows(5, [0xc4, 0])) == [0x3f, 0x3f, 0x3f]
  expect_unchanged(edit line)
}

test "a refused frame prints none of its rows, and keeps the row above" {
  var line = after_one_row()
  expect line.deliver(frame.encode_rows(2, [0xc1, 9, 0x81, 7])) fails Refused {
    reason: :cut_short,
    offset: 2,
  }

  expect line.device.bytes_on_line == 15 + 8
  expect line.deliver([]) == []
  expect_unchanged(edit line)
}

test "an opening frame forgets the row above, and has number 1 expected" {
  var line = after_one_row()
  expect line.deliver(frame.encode_opening(2)) == [1, 0xfe]
  expect line.deliver(frame.encode_rows(1, [0x01])) fails Refused {
    reason: :no_row_above,
    offset: 0,
  }
}

test "an opening frame of any other row size is refused, and changes nothing" {
  var line = after_one_row()
  size: u8 = each(0, 1, 3, 77, 251, 255)
  expect line.deliver(frame.encode_opening(size)) fails WrongRowSize {
    sender_size,
    printer_size: 2,
  } and sender_size == size

  expect line.device.bytes_on_line == 15 + 4
  expect line.deliver([]) == []
  expect_unchanged(edit line)
}

expect "{WrongRowSize { sender_size: 48, printer_size: 72 }}"
  == "the sender's row size is 48, but the printer's is 72"

test "the longest frame prints, but not with anything before or after it" {
  var line = after_one_row()
  longest = frame.encode_rows(2, List.filled(255, u8(0x01)))
  babble = List.filled(each(1, 259, 260, 1000), u8(0))
  line.device.receive(longest)
  expect line.deliver(babble) == []
  line.device.receive(babble)
  expect line.deliver(longest) == []
  expect line.paper == [1, 2]

  expect line.deliver(longest) == [3, 0xfc]
  expect line.paper.size == 2 * 256
}

test "the time counts the answers too, at the line's speed" {
  var line = Line { ..Line(2), device: CheckedPrinter(2, baud: 100) }
  expect line.deliver(frame.encode_opening(2)) == [1, 0xfe]
  expect line.device.time_on_line() == 600ms
}
