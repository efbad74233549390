// A checked printer with rows of two bytes, and its paper.
type Bench { device: CheckedPrinter = CheckedPrinter(2), paper: List<u8> = [] }

fn Bench.send(edit self, bytes: [u8]) -> List<u8> {
  @device.receive(bytes)
  @device.quiet(edit @paper)
}

fn opened() -> Bench {
  var bench = Bench {}
  expect bench.send(frame.encode_opening(2)) == [1, 0xfe]
  bench
}

// It has printed the row [1, 2] and expects number 2, and its line has carried 15 bytes.
fn after_one_row() -> Bench {
  var bench = opened()
  expect bench.send(frame.encode_rows(1, [0x81, 1, 2])) == [2, 0xfd]
  bench
}

// Checks that nothing has changed since `after_one_row`, by having number 2 copy that row.
fn Bench.expect_unchanged(edit self) {
  expect @paper == [1, 2]
  expect @send(frame.encode_rows(2, [0x01])) == [3, 0xfc]
  expect @paper == [1, 2, 1, 2]
}

test "a new printer prints no frame of rows, whatever its number" {
  var bench = Bench {}
  for number in 0..=255 {
    expect bench.send(frame.encode_rows(u8(number), [0xc1, 9])) == [0x3f, 0x3f, 0x3f]
  }

  expect bench.paper == [] and bench.device.bytes_on_line == 256 * (6 + 3)
}

test "a frame prints at the quiet, however it was divided" {
  var bench = opened()
  for piece in frame.encode_rows(1, [0x81, 1, 2, 0x01]).chunks(each(1..=8)) {
    bench.device.receive(piece)
    bench.device.receive([])
  }

  expect bench.send([]) == [2, 0xfd]
  expect bench.paper == [1, 2, 1, 2] and bench.device.bytes_on_line == 6 + 10
}

test "a quiet with nothing before it has no answer" {
  var bench = after_one_row()
  expect bench.send([]) == []
  expect bench.device.bytes_on_line == 15
  bench.expect_unchanged()
}

test "a frame with the wrong size or check is dropped, with no answer" {
  var bench = after_one_row()
  sound = frame.encode_rows(2, [0xc1, 9])
  expect bench.send(sound[..5]) == []
  expect bench.send(sound + sound) == []
  expect bench.send(sound[..5] + [~sound[5]]) == []
  bench.expect_unchanged()
}

test "the frame before the expected one is confirmed again, and any other is out of step" {
  var bench = after_one_row()
  expect bench.send(frame.encode_rows(1, [0xc1, 9])) == [2, 0xfd]
  for number in 3..=256 {
    expect bench.send(frame.encode_rows(u8(number % 256), [0xc1, 9])) == [0x3f, 0x3f, 0x3f]
  }

  bench.expect_unchanged()
}

test "number 255 comes before 0, and 0 before 1" {
  var bench = opened()
  expect bench.send(frame.encode_rows(0, [0xc1, 9])) == [1, 0xfe]
  for number in 1..=255 { _ = bench.send(frame.encode_rows(u8(number), [0xc1, 9])) }

  expect bench.send(frame.encode_rows(255, [0xc1, 9])) == [0, 0xff]
  expect bench.send(frame.encode_rows(254, [0xc1, 9])) == [0x3f, 0x3f, 0x3f]
  expect bench.paper.size == 2 * 255
}

test "a bad payload with the wrong number is dropped, and not refused" {
  var bench = after_one_row()
  expect bench.send(frame.encode_rows(1, [0xc4, 0])) == [2, 0xfd]
  expect bench.send(frame.encode_rows(5, [0xc4, 0])) == [0x3f, 0x3f, 0x3f]
  bench.expect_unchanged()
}

test "a refused frame prints none of its rows, and keeps the row above" {
  var bench = after_one_row()
  expect bench.send(frame.encode_rows(2, [0xc1, 9, 0x81, 7])) fails Refused {
    reason: :cut_short,
    offset: 2,
  }

  expect bench.device.bytes_on_line == 15 + 8
  expect bench.send([]) == []
  bench.expect_unchanged()
}

test "an opening frame forgets the row above, and has number 1 expected" {
  var bench = after_one_row()
  expect bench.send(frame.encode_opening(2)) == [1, 0xfe]
  expect bench.send(frame.encode_rows(1, [0x01])) fails Refused { reason: :no_row_above, offset: 0 }
}

test "an opening frame of any other row size is refused, and changes nothing" {
  var bench = after_one_row()
  size: u8 = each(0, 1, 3, 77, 251, 255)
  expect bench.send(frame.encode_opening(size)) fails WrongRowSize { sender_size, printer_size: 2 }
    and sender_size == size

  expect bench.device.bytes_on_line == 15 + 4
  expect bench.send([]) == []
  bench.expect_unchanged()
}

expect "{WrongRowSize { sender_size: 48, printer_size: 72 }}"
  == "the sender's row size is 48, but the printer's is 72"

test "the longest frame prints, but not with anything before or after it" {
  var bench = after_one_row()
  longest = frame.encode_rows(2, List.filled(255, u8(0x01)))
  babble = List.filled(each(1, 259, 260, 1000), u8(0))
  bench.device.receive(longest)
  expect bench.send(babble) == []
  bench.device.receive(babble)
  expect bench.send(longest) == []
  expect bench.paper == [1, 2]

  expect bench.send(longest) == [3, 0xfc]
  expect bench.paper.size == 2 * 256
}

test "the time counts the answers too, at the line's speed" {
  var bench = Bench { device: CheckedPrinter(2, baud: 100) }
  expect bench.send(frame.encode_opening(2)) == [1, 0xfe]
  expect bench.device.time_on_line() == 600ms
}
