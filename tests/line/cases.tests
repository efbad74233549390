// Both ends of a checked line together, in cases whose bytes were worked out by the owner.

import rowpack {
  CheckedPrinter, NotConfirmed, OutOfStep, PartialRow, Refused, Sender, WrongRowSize,
}
import ./rig { a, abb, after_clean_line, b, c, hex, Line, open, opened, opening_frame, out_of_step }

test "a clean line" {
  var line = after_clean_line()
  expect line.paper == a + b + b
  expect line.till.confirmed_rows == 3 and line.till.unconfirmed_rows() == 0
  expect line.till.frame() is none
  expect line.device.bytes_on_line == 20 and line.device.time_on_line() == 20_834us
}

test "a damaged frame, and a lost answer" {
  var line = opened(a + b + b)
  expect line.till.frame() == abb
  expect line.deliver(hex("08 01 c3 fe 83 80 18 18 01 03 69 e0")) == []
  expect line.paper == []
  line.till.hear([])

  expect line.till.frame() == abb
  expect line.deliver(abb) == hex("02 fd")
  line.till.hear([])
  expect line.paper == a + b + b and line.till.confirmed_rows == 0

  expect line.till.frame() == abb
  expect line.deliver(abb) == hex("02 fd")
  line.till.hear(hex("02 fd"))
  expect line.paper == a + b + b and line.till.confirmed_rows == 3
  expect line.device.bytes_on_line == 46 and line.device.time_on_line() == 47_917us
}

test "rows that come while a frame is out" {
  var line = opened([])
  line.till.add(a)
  expect line.till.frame() == hex("02 01 c3 ff 03 6f")
  line.till.add(b)
  expect line.till.add([1, 2, 3, 4, 5]) fails PartialRow { extra_bytes: 1 }
  line.till.add(b)
  expect line.till.frame() == hex("02 01 c3 ff 03 6f")
  expect line.till.unconfirmed_rows() == 3
  line.till.hear(hex("02 fd"))
  expect line.till.frame() == hex("06 02 83 80 18 18 01 03 9e f2")
}

test "full frames" {
  dots = List.filled(600 * 48, u8(0))
  var line = opened(dots, 48), progress = List<(Int, Int)>()
  while line.till.frame() is some(frame) {
    _ = line.turn()
    progress.push((frame.size - 4, line.till.confirmed_rows))
  }

  expect progress == [(255, 254), (255, 509), (91, 600)]
  expect line.paper == dots
  expect line.device.bytes_on_line == 625 and line.device.time_on_line() == 651_042us
}

test "the widest rows, and numbers that wrap" {
  dots = List.filled_by(300 * 250, at => u8.wrap(at / 250 + at % 250))
  var line = opened(dots, 250), sent = List<(u8, List<u8>)>()
  while line.till.frame() is some(frame) {
    sent.push((frame[1], line.turn()))
    expect frame.size == 258 and line.till.confirmed_rows == sent.size
  }

  expect sent.size == 300
  expect sent[254] == (255, hex("00 ff")) and sent[255] == (0, hex("01 fe"))
  expect line.paper == dots
}

test "a pulled cable" {
  var line = opened(a + b + b)
  expect line.till.frame() == abb
  for answer in ["01 fe", "02", "02 fc", "02 fd 00", "03 fc", "", ""] {
    line.till.hear(hex(answer))
  }

  expect line.till.hear([]) fails NotConfirmed { confirmed_rows: 0 }

  expect line.till.frame() == abb
  for _ in 0..7 { line.till.hear([]) }
  line.till.hear(hex("02 fd"))
  expect line.till.confirmed_rows == 3
}

test "a sound frame with a bad packet" {
  var line = after_clean_line()
  expect line.deliver(hex("03 02 03 c4 00 91 76")) fails Refused {
    reason: :past_row_end,
    offset: 1,
  }

  expect line.paper == a + b + b
  expect line.deliver(hex("01 02 03 ad ad")) == hex("03 fc")
  expect line.paper == a + b + b + b
}

test "babble, and a till that restarts" {
  var line = after_clean_line()
  expect line.deliver(List.filled(1_000_000, u8(0xff))) == []
  expect line.paper == a + b + b
  expect line.deliver([]) == []

  line.till = Sender(4)
  line.till.add(b)
  for (frame, answer) in [(open, "01 fe"), (hex("05 01 83 80 18 18 01 ac ca"), "02 fd")] {
    expect line.till.frame() == frame
    expect line.turn() == hex(answer)
  }

  expect line.paper == a + b + b + b
  expect line.device.bytes_on_line == 1_000_037
}

test "a voided sale" {
  var line = opened([])
  line.till.add(a + b + b)
  expect line.till.cancel() == 3
  expect line.till.confirmed_rows == 0 and line.till.unconfirmed_rows() == 0
  expect line.till.frame() is none

  line.till.add(c)
  expect line.till.frame() == hex("02 01 c3 55 17 cf")
  expect line.turn() == hex("02 fd")
  expect line.paper == c
  expect line.device.bytes_on_line == 14 and line.device.time_on_line() == 14_584us
}

test "nothing to cancel" {
  var line = Line()
  expect line.till.cancel() == 0
  line.till.add(a + b + b)
  for frame in [open, abb] {
    expect line.till.frame() == frame
    _ = line.turn()
  }

  expect line.till.cancel() == 0
  expect line.till.confirmed_rows == 3
  expect line.till.frame() is none
}

test "cancelling before the line is open" {
  var line = Line()
  line.till.add(a + b)
  expect line.till.cancel() == 2
  expect line.till.frame() == open
  expect line.turn() == hex("01 fe")
  expect line.till.frame() is none
  expect line.paper == []
}

test "cancelling part of the way through" {
  (blank, black) = (List.filled(600 * 48, u8(0)), List.filled(48, u8(0xff)))
  var line = opened(blank, 48)
  _ = line.turn()
  expect line.till.confirmed_rows == 254
  expect line.till.cancel() == 346

  line.till.add(black)
  expect line.till.frame() == hex("02 02 ef ff 19 b4")
  expect line.turn() == hex("03 fc")
  expect line.paper == blank[..254 * 48] + black and line.till.confirmed_rows == 255
  expect line.device.bytes_on_line == 275 and line.device.time_on_line() == 286_459us
}

test "cancelling again and again" {
  var line = opened(a)
  _ = line.turn()
  line.till.add(b)
  expect line.till.add([1, 2, 3, 4, 5]) fails PartialRow { extra_bytes: 1 }
  line.till.add(b)
  expect line.till.cancel() == 2
  expect line.till.cancel() == 0
  line.till.add(b)
  expect line.till.cancel() == 1

  line.till.add(c)
  expect line.till.frame() == hex("02 02 c3 55 4e 9f")
  expect line.turn() == hex("03 fc")
  expect line.till.confirmed_rows == 2 and line.paper == a + c
}

test "cancelling many rows" {
  var line = opened([])
  line.till.add(List.filled(100_000, b).join([]))
  expect line.till.cancel() == 100_000
  for _ in 0..100_000 {
    line.till.add(b)
    expect line.till.cancel() == 1
  }

  line.till.add(c)
  expect line.till.frame() == hex("02 01 c3 55 17 cf")
}

// The owner's cases never cancel while a frame is out. NOTES.md says why that frame stays.
test "cancelling keeps the frame that's out, whether or not it has printed" {
  var line = opened(a + b + b)
  expect line.till.frame() == abb
  if each(false, true) { _ = line.deliver(abb) }
  line.till.add(c + c)
  expect line.till.cancel() == 2
  expect line.till.cancel() == 0
  expect line.till.confirmed_rows == 0 and line.till.unconfirmed_rows() == 3

  line.till.add(c)
  expect line.till.frame() == abb
  expect line.turn() == hex("02 fd")
  expect line.till.frame() == hex("02 02 c3 55 4e 9f")
  expect line.turn() == hex("03 fc")
  expect line.paper == a + b + b + c and line.till.confirmed_rows == 4
}

test "the wrong roll" {
  var line = Line { till: Sender(48), device: CheckedPrinter(72) }
  line.till.add(List.filled_by(6 * 24, at => u8(at / 24 + 1)))
  for sending in 1..=8 {
    expect line.till.frame() == opening_frame(48)
    expect line.deliver(opening_frame(48)) fails WrongRowSize { sender_size: 48, printer_size: 72 }
    if sending < 8 { line.till.hear([]) }
  }

  expect line.till.hear([]) fails NotConfirmed { confirmed_rows: 0 }
  expect line.till.confirmed_rows == 0 and line.paper == []
  expect line.till.unconfirmed_rows() == 3
  expect line.device.bytes_on_line == 32 and line.device.time_on_line() == 33_334us
  expect line.deliver(hex("00 00 1d 0f")) fails WrongRowSize { sender_size: 0, printer_size: 72 }
}

test "the wrong roll, on a line that's open" {
  var line = Line(72)
  expect line.deliver(hex("00 48 d4 c3")) == hex("01 fe")
  expect line.deliver(hex("00 30 2b")) == []
  expect line.deliver(hex("00 30 2b 5c")) fails WrongRowSize { sender_size: 48, printer_size: 72 }
  expect line.deliver(hex("04 01 ff 00 c7 00 66 80")) == hex("02 fd")
  expect line.paper == List.filled(72, u8(0)) and line.device.bytes_on_line == 23
}

test "a restart at frame 255" {
  var line = opened([])
  for _ in 0..254 {
    line.till.add(a)
    _ = line.turn()
  }

  line.till.add(b)
  last = hex("05 ff 83 80 18 18 01 bd d5")
  expect line.till.frame() == last

  line.device = CheckedPrinter(4)
  line.paper.clear()
  expect line.deliver(last) == out_of_step
  expect line.till.hear(out_of_step) fails OutOfStep { confirmed_rows: 254 }
  expect line.paper == []
  expect line.till.confirmed_rows == 254 and line.till.unconfirmed_rows() == 1
  expect line.till.frame() == last

  line.till = Sender(4)
  line.till.add(b)
  for frame in [open, hex("05 01 83 80 18 18 01 ac ca")] {
    expect line.till.frame() == frame
    _ = line.turn()
  }

  expect line.paper == b
  expect line.device.bytes_on_line == 29 and line.device.time_on_line() == 30_209us
}

test "other numbers" {
  var line = Line()
  stray = hex("02 00 c3 ff 34 5f")
  expect line.deliver(stray) == out_of_step
  expect line.paper == []

  expect line.deliver(open) == hex("01 fe")
  for _ in 0..2 { expect line.deliver(abb) == hex("02 fd") }
  expect line.deliver(stray) == out_of_step
  expect line.paper == a + b + b
  expect line.deliver(hex("01 02 03 ad ad")) == hex("03 fc")
  expect line.paper == a + b + b + b
}

test "a sender that's ahead of the printer" {
  var line = opened(b)
  _ = line.till.frame()
  line.till.hear(hex("02 fd"))
  expect line.till.confirmed_rows == 1

  line.till.add(c)
  expect line.till.frame() == hex("02 02 c3 55 4e 9f")
  expect line.deliver(hex("02 02 c3 55 4e 9f")) == out_of_step
  expect line.paper == []
  expect line.till.hear(out_of_step) fails OutOfStep { confirmed_rows: 1 }
}

test "only that exact answer" {
  var line = opened(a + b + b)
  line.till.hear(out_of_step)
  expect line.till.frame() == abb
  for answer in ["3f", "3f 3f", "3f 3f 3e", "3f 3f 3f 3f", "", "", ""] {
    line.till.hear(hex(answer))
  }

  expect line.till.hear(out_of_step) fails OutOfStep { confirmed_rows: 0 }
  expect line.till.hear([]) fails NotConfirmed { confirmed_rows: 0 }
  line.till.hear(hex("02 fd"))
  expect line.till.confirmed_rows == 3
}

// This is README.md's sending loop.
test "a till that makes a new sender whenever it's out of step prints the whole receipt" {
  dots = List.filled_by(6 * 250, at => u8.wrap(at / 250 + at % 250))
  var line = Line(250), turns = 0, senders = 1
  line.till.add(dots)
  while line.till.frame() is not none {
    turns += 1
    if turns % 4 == 0 { line.device = CheckedPrinter(250) }
    _ = line.turn() catch OutOfStep(_) {
      unconfirmed = dots.last_items(line.till.unconfirmed_rows() * 250)
      line.till = Sender(250)
      line.till.add(unconfirmed)
      senders += 1
    }
  }

  expect line.paper == dots and senders == 3
}

// README.md gives this as a limit.
test "two senders that take turns print wrong dots and lose rows, and confirm them" {
  var line = Line(), other_till = Sender(4)
  for row in [a, b, a, c] {
    line.till.add(row)
    line.send_all()
    swap(edit line.till, edit other_till)
  }

  expect line.paper == a + b + b
  expect line.till.confirmed_rows == 2 and other_till.confirmed_rows == 2
}

test "a restart can have a new sender print one frame's rows twice" {
  var line = opened(a + b + b)
  expect line.till.frame() == abb
  expect line.deliver(abb) == hex("02 fd")
  line.till.hear([])
  line.till.add(c)

  line.device = CheckedPrinter(4)
  expect line.till.frame() == abb
  expect line.deliver(abb) == out_of_step
  expect line.till.hear(out_of_step) fails OutOfStep { confirmed_rows: 0 }
  expect line.till.unconfirmed_rows() == 4
  expect line.till.cancel() == 1
  expect line.till.frame() == abb
  expect line.till.hear(out_of_step) fails OutOfStep { confirmed_rows: 0 }

  line.till = Sender(4)
  line.till.add(a + b + b)
  expect line.turn() == hex("01 fe")
  expect line.turn() == hex("02 fd")
  expect line.till.confirmed_rows == 3 and line.paper == a + b + b + a + b + b
  expect line.device.bytes_on_line == 35 and line.device.time_on_line() == 36_459us
}

test "a restart with another roll" {
  var line = opened(a + b + b)
  line.device = CheckedPrinter(8)
  expect line.till.frame() == abb
  expect line.deliver(abb) == out_of_step
  expect line.till.hear(out_of_step) fails OutOfStep { confirmed_rows: 0 }

  line.till = Sender(4)
  expect line.till.frame() == open
  expect line.deliver(open) fails WrongRowSize { sender_size: 4, printer_size: 8 }
  expect line.paper == [] and line.device.bytes_on_line == 19
}

test "a late answer can confirm the wrong roll's opening frame, and its rows then print" {
  var line = Line { till: Sender(4), device: CheckedPrinter(8) }
  late = line.deliver(hex("00 08 9c 07"))
  expect late == hex("01 fe")

  line.till.add(a + c)
  expect line.till.frame() == open
  expect line.deliver(open) fails WrongRowSize { sender_size: 4, printer_size: 8 }
  line.till.hear(late)

  expect line.till.frame() == hex("04 01 c3 ff c3 55 0c ac")
  expect line.turn() == hex("02 fd")
  expect line.paper == hex("ff ff ff ff 55 55 55 55") and line.till.confirmed_rows == 2
}

test "cancelling a wide row" {
  blank = List.filled(200, u8(0))
  var line = opened(blank, 200)
  expect line.till.frame() == hex("08 01 ff 00 ff 00 ff 00 c7 00 44 c1")
  expect line.turn() == hex("02 fd")
  line.till.add(List.filled(200, u8(0xff)))
  expect line.till.cancel() == 1

  line.till.add(blank)
  expect line.till.frame() == hex("02 02 7f 47 27 8c")
  expect line.turn() == hex("03 fc")
  expect line.paper == blank + blank
  expect line.device.bytes_on_line == 28 and line.device.time_on_line() == 29_167us
}
