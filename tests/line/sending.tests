// Rows cross a checked line in frames, each of which is sent until it's confirmed.

import rowpack { NotConfirmed, PartialRow, Refused }
import ./rig { a, abb, after_clean_line, b, hex, opened }

test "a clean line" {
  var line = after_clean_line()
  expect line.paper == a + b + b
  expect line.till.confirmed_rows == 3 and line.till.unconfirmed_rows() == 0
  expect line.till.frame() is none
  expect line.device.bytes_on_line == 20 and line.device.time_on_line() == 20_834us
}

test "rows that come while a frame is out" {
  var line = opened([])
  line.till.add(a)
  expect line.till.frame() == hex("02 01 c3 ff 03 6f")
  line.till.add(b)
  expect line.till.add([1, 2, 3, 4, 5]) fails PartialRow { extra_bytes: 1 }
  line.till.add(b)
  expect line.till.frame() == hex("02 01 c3 ff 03 6f")
  expect line.till.unconfirmed_rows() == 3
  line.till.hear(hex("02 fd"))
  expect line.till.frame() == hex("06 02 83 80 18 18 01 03 9e f2")
}

test "full frames" {
  dots = List.filled(600 * 48, u8(0))
  var line = opened(dots, 48), progress = List<(Int, Int)>()
  while line.till.frame() is some(frame) {
    _ = line.turn()
    progress.push((frame.size - 4, line.till.confirmed_rows))
  }

  expect progress == [(255, 254), (255, 509), (91, 600)]
  expect line.paper == dots
  expect line.device.bytes_on_line == 625 and line.device.time_on_line() == 651_042us
}

test "the widest rows, and numbers that wrap" {
  dots = List.filled_by(300 * 250, at => u8.wrap(at / 250 + at % 250))
  var line = opened(dots, 250), sent = List<(u8, List<u8>)>()
  while line.till.frame() is some(frame) {
    sent.push((frame[1], line.turn()))
    expect frame.size == 258 and line.till.confirmed_rows == sent.size
  }

  expect sent.size == 300
  expect sent[254] == (255, hex("00 ff")) and sent[255] == (0, hex("01 fe"))
  expect line.paper == dots
}

test "a damaged frame, and a lost answer" {
  var line = opened(a + b + b)
  expect line.till.frame() == abb
  expect line.deliver(hex("08 01 c3 fe 83 80 18 18 01 03 69 e0")) == []
  expect line.paper == []
  line.till.hear([])

  expect line.till.frame() == abb
  expect line.deliver(abb) == hex("02 fd")
  line.till.hear([])
  expect line.paper == a + b + b and line.till.confirmed_rows == 0

  expect line.till.frame() == abb
  expect line.deliver(abb) == hex("02 fd")
  line.till.hear(hex("02 fd"))
  expect line.paper == a + b + b and line.till.confirmed_rows == 3
  expect line.device.bytes_on_line == 46 and line.device.time_on_line() == 47_917us
}

test "a pulled cable" {
  var line = opened(a + b + b)
  expect line.till.frame() == abb
  for answer in ["01 fe", "02", "02 fc", "02 fd 00", "03 fc", "", ""] {
    line.till.hear(hex(answer))
  }

  expect line.till.hear([]) fails NotConfirmed { confirmed_rows: 0 }

  expect line.till.frame() == abb
  for _ in 0..7 { line.till.hear([]) }
  line.till.hear(hex("02 fd"))
  expect line.till.confirmed_rows == 3
}

test "a sound frame with a bad packet" {
  var line = after_clean_line()
  expect line.deliver(hex("03 02 03 c4 00 91 76")) fails Refused {
    reason: :past_row_end,
    offset: 1,
  }

  expect line.paper == a + b + b
  expect line.deliver(hex("01 02 03 ad ad")) == hex("03 fc")
  expect line.paper == a + b + b + b
}
