// A checked printer with rows of two bytes, and its paper.
type Bench { device: CheckedPrinter = CheckedPrinter(2), paper: List<u8> = [] }

fn Bench.send(edit self, bytes: [u8]) -> List<u8> {
  @device.receive(bytes)
  @device.quiet(edit @paper)
}

// It has printed the row [1, 2], and expects number 1.
fn after_one_row() -> Bench {
  var bench = Bench {}
  expect bench.send(frame.encode(0, [0x81, 1, 2])) == [1, 0xfe]
  bench
}

// Checks that nothing has changed since `after_one_row`, by having number 1 copy that row.
fn Bench.expect_unchanged(edit self) {
  expect @paper == [1, 2]
  expect @send(frame.encode(1, [0x01])) == [2, 0xfd]
  expect @paper == [1, 2, 1, 2]
}

test "a frame prints at the quiet, however it was divided" {
  var bench = Bench {}
  for piece in frame.encode(0, [0x81, 1, 2, 0x01]).chunks(each(1..=8)) {
    bench.device.receive(piece)
    bench.device.receive([])
  }

  expect bench.send([]) == [1, 0xfe]
  expect bench.paper == [1, 2, 1, 2] and bench.device.bytes_on_line == 10
}

test "a quiet with nothing before it has no answer" {
  var bench = after_one_row()
  expect bench.send([]) == []
  expect bench.device.bytes_on_line == 9
  bench.expect_unchanged()
}

test "a frame with the wrong size, check or number is dropped, and answered" {
  var bench = after_one_row()
  sound = frame.encode(1, [0xc1, 9])
  expect bench.send(sound[..5]) == [1, 0xfe]
  expect bench.send(sound + sound) == [1, 0xfe]
  expect bench.send(sound[..5] + [~sound[5]]) == [1, 0xfe]
  expect bench.send(frame.encode(each(0, 2), [0xc1, 9])) == [1, 0xfe]
  bench.expect_unchanged()
}

test "a bad payload with the wrong number is dropped, and not refused" {
  var bench = after_one_row()
  expect bench.send(frame.encode(5, [0xc4, 0])) == [1, 0xfe]
  bench.expect_unchanged()
}

test "a refused frame prints none of its rows, and keeps the row above" {
  var bench = after_one_row()
  expect bench.send(frame.encode(1, [0xc1, 9, 0x81, 7])) fails Refused {
    reason: :cut_short,
    offset: 2,
  }

  expect bench.device.bytes_on_line == 9 + 8
  expect bench.send([]) == []
  bench.expect_unchanged()
}

test "an empty frame of any number forgets the row above, and sets the number" {
  var bench = after_one_row()
  (number, following): (u8, u8) = each((0, 1), (1, 2), (77, 78), (255, 0))
  expect bench.send(frame.encode(number, [])) == [following, 255 - following]
  expect bench.send(frame.encode(following, [0x01])) fails Refused {
    reason: :no_row_above,
    offset: 0,
  }
}

test "the longest frame prints, but not with anything before or after it" {
  var bench = after_one_row()
  longest = frame.encode(1, List.filled(255, u8(0x01)))
  babble = List.filled(each(1, 259, 260, 1000), u8(0))
  bench.device.receive(longest)
  expect bench.send(babble) == [1, 0xfe]
  bench.device.receive(babble)
  expect bench.send(longest) == [1, 0xfe]
  expect bench.paper == [1, 2]

  expect bench.send(longest) == [2, 0xfd]
  expect bench.paper.size == 2 * 256
}

test "the time counts the answers too, at the line's speed" {
  var bench = Bench { device: CheckedPrinter(2, baud: 100) }
  expect bench.send([1, 2, 3]) == [0, 0xff]
  expect bench.device.time_on_line() == 500ms
}
