// A printer that has restarted, or that expects another number, says that it's out of step.

import rowpack { CheckedPrinter, NotConfirmed, OutOfStep, Sender, WrongRowSize }
import ./rig { a, abb, b, c, hex, Line, open, opened, out_of_step }

test "other numbers" {
  var line = Line()
  stray = hex("02 00 c3 ff 34 5f")
  expect line.deliver(stray) == out_of_step
  expect line.paper == []

  expect line.deliver(open) == hex("01 fe")
  for _ in 0..2 { expect line.deliver(abb) == hex("02 fd") }
  expect line.deliver(stray) == out_of_step
  expect line.paper == a + b + b
  expect line.deliver(hex("01 02 03 ad ad")) == hex("03 fc")
  expect line.paper == a + b + b + b
}

test "a sender that's ahead of the printer" {
  var line = opened(b)
  _ = line.till.frame()
  line.till.hear(hex("02 fd"))
  expect line.till.confirmed_rows == 1

  line.till.add(c)
  expect line.till.frame() == hex("02 02 c3 55 4e 9f")
  expect line.deliver(hex("02 02 c3 55 4e 9f")) == out_of_step
  expect line.paper == []
  expect line.till.hear(out_of_step) fails OutOfStep { confirmed_rows: 1 }
}

test "only that exact answer" {
  var line = opened(a + b + b)
  line.till.hear(out_of_step)
  expect line.till.frame() == abb
  for answer in ["3f", "3f 3f", "3f 3f 3e", "3f 3f 3f 3f", "", "", ""] {
    line.till.hear(hex(answer))
  }

  expect line.till.hear(out_of_step) fails OutOfStep { confirmed_rows: 0 }
  expect line.till.hear([]) fails NotConfirmed { confirmed_rows: 0 }
  line.till.hear(hex("02 fd"))
  expect line.till.confirmed_rows == 3
}

test "a restart at frame 255" {
  var line = opened([])
  for _ in 0..254 {
    line.till.add(a)
    _ = line.turn()
  }

  line.till.add(b)
  last = hex("05 ff 83 80 18 18 01 bd d5")
  expect line.till.frame() == last

  line.device = CheckedPrinter(4)
  line.paper.clear()
  expect line.deliver(last) == out_of_step
  expect line.till.hear(out_of_step) fails OutOfStep { confirmed_rows: 254 }
  expect line.paper == []
  expect line.till.confirmed_rows == 254 and line.till.unconfirmed_rows() == 1
  expect line.till.frame() == last

  line.till = Sender(4)
  line.till.add(b)
  for frame in [open, hex("05 01 83 80 18 18 01 ac ca")] {
    expect line.till.frame() == frame
    _ = line.turn()
  }

  expect line.paper == b
  expect line.device.bytes_on_line == 29 and line.device.time_on_line() == 30_209us
}

test "a restart with another roll" {
  var line = opened(a + b + b)
  line.device = CheckedPrinter(8)
  expect line.till.frame() == abb
  expect line.deliver(abb) == out_of_step
  expect line.till.hear(out_of_step) fails OutOfStep { confirmed_rows: 0 }

  line.till = Sender(4)
  expect line.till.frame() == open
  expect line.deliver(open) fails WrongRowSize { sender_size: 4, printer_size: 8 }
  expect line.paper == [] and line.device.bytes_on_line == 19
}

// This is README.md's sending loop.
test "a till that makes a new sender whenever it's out of step prints the whole receipt" {
  dots = List.filled_by(6 * 250, at => u8.wrap(at / 250 + at % 250))
  var line = Line(250), turns = 0, senders = 1
  line.till.add(dots)
  while line.till.frame() is not none {
    turns += 1
    if turns % 4 == 0 { line.device = CheckedPrinter(250) }
    _ = line.turn() catch OutOfStep(_) {
      unconfirmed = dots.last_items(line.till.unconfirmed_rows() * 250)
      line.till = Sender(250)
      line.till.add(unconfirmed)
      senders += 1
    }
  }

  expect line.paper == dots and senders == 3
}
