// A till takes back the rows that are waiting, and carries on with the same sender.

import rowpack { PartialRow }
import ./rig { a, abb, b, c, hex, Line, open, opened }

test "a voided sale" {
  var line = opened([])
  line.till.add(a + b + b)
  expect line.till.cancel() == 3
  expect line.till.confirmed_rows == 0 and line.till.unconfirmed_rows() == 0
  expect line.till.frame() is none

  line.till.add(c)
  expect line.till.frame() == hex("02 01 c3 55 17 cf")
  expect line.turn() == hex("02 fd")
  expect line.paper == c
  expect line.device.bytes_on_line == 14 and line.device.time_on_line() == 14_584us
}

test "nothing to cancel" {
  var line = Line()
  expect line.till.cancel() == 0
  line.till.add(a + b + b)
  for frame in [open, abb] {
    expect line.till.frame() == frame
    _ = line.turn()
  }

  expect line.till.cancel() == 0
  expect line.till.confirmed_rows == 3
  expect line.till.frame() is none
}

test "cancelling before the line is open" {
  var line = Line()
  line.till.add(a + b)
  expect line.till.cancel() == 2
  expect line.till.frame() == open
  expect line.turn() == hex("01 fe")
  expect line.till.frame() is none
  expect line.paper == []
}

test "cancelling part of the way through" {
  (blank, black) = (List.filled(600 * 48, u8(0)), List.filled(48, u8(0xff)))
  var line = opened(blank, 48)
  _ = line.turn()
  expect line.till.confirmed_rows == 254
  expect line.till.cancel() == 346

  line.till.add(black)
  expect line.till.frame() == hex("02 02 ef ff 19 b4")
  expect line.turn() == hex("03 fc")
  expect line.paper == blank[..254 * 48] + black and line.till.confirmed_rows == 255
  expect line.device.bytes_on_line == 275 and line.device.time_on_line() == 286_459us
}

// That frame may have printed, and the printer would take other rows under its number for a repeat.
test "cancelling keeps the frame that's out, whether or not it has printed" {
  var line = opened(a + b + b)
  expect line.till.frame() == abb
  if each(false, true) { _ = line.deliver(abb) }
  line.till.add(c + c)
  expect line.till.cancel() == 2
  expect line.till.cancel() == 0
  expect line.till.confirmed_rows == 0 and line.till.unconfirmed_rows() == 3

  line.till.add(c)
  expect line.till.frame() == abb
  expect line.turn() == hex("02 fd")
  expect line.till.frame() == hex("02 02 c3 55 4e 9f")
  expect line.turn() == hex("03 fc")
  expect line.paper == a + b + b + c and line.till.confirmed_rows == 4
}

test "cancelling again and again" {
  var line = opened(a)
  _ = line.turn()
  line.till.add(b)
  expect line.till.add([1, 2, 3, 4, 5]) fails PartialRow { extra_bytes: 1 }
  line.till.add(b)
  expect line.till.cancel() == 2
  expect line.till.cancel() == 0
  line.till.add(b)
  expect line.till.cancel() == 1

  line.till.add(c)
  expect line.till.frame() == hex("02 02 c3 55 4e 9f")
  expect line.turn() == hex("03 fc")
  expect line.till.confirmed_rows == 2 and line.paper == a + c
}

test "cancelling a wide row" {
  blank = List.filled(200, u8(0))
  var line = opened(blank, 200)
  expect line.till.frame() == hex("08 01 ff 00 ff 00 ff 00 c7 00 44 c1")
  expect line.turn() == hex("02 fd")
  line.till.add(List.filled(200, u8(0xff)))
  expect line.till.cancel() == 1

  line.till.add(blank)
  expect line.till.frame() == hex("02 02 7f 47 27 8c")
  expect line.turn() == hex("03 fc")
  expect line.paper == blank + blank
  expect line.device.bytes_on_line == 28 and line.device.time_on_line() == 29_167us
}

test "cancelling many rows" {
  var line = opened([])
  line.till.add(List.filled(100_000, b).join([]))
  expect line.till.cancel() == 100_000
  for _ in 0..100_000 {
    line.till.add(b)
    expect line.till.cancel() == 1
  }

  line.till.add(c)
  expect line.till.frame() == hex("02 01 c3 55 17 cf")
}
