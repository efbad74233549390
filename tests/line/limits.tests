// What can go wrong beyond the checked line's limits, just as README.md warns.

import rowpack { CheckedPrinter, OutOfStep, Sender, WrongRowSize }
import ./plain_line
import ./rig { a, abb, b, c, hex, Line, open, opened, out_of_step }

test "a late answer can confirm the wrong roll's opening frame, and its rows then print" {
  var line = Line { till: Sender(4), device: CheckedPrinter(8) }
  late = line.deliver(hex("00 08 9c 07"))
  expect late == hex("01 fe")

  line.till.add(a + c)
  expect line.till.frame() == open
  expect line.deliver(open) fails WrongRowSize { sender_size: 4, printer_size: 8 }
  line.till.hear(late)

  expect line.till.frame() == hex("04 01 c3 ff c3 55 0c ac")
  expect line.turn() == hex("02 fd")
  expect line.paper == hex("ff ff ff ff 55 55 55 55") and line.till.confirmed_rows == 2
}

test "two senders that take turns print wrong dots and lose rows, and confirm them" {
  var line = Line(), other_till = Sender(4)
  for row in [a, b, a, c] {
    line.till.add(row)
    line.send_all()
    swap(edit line.till, edit other_till)
  }

  expect line.paper == a + b + b
  expect line.till.confirmed_rows == 2 and other_till.confirmed_rows == 2
}

test "a restart can have a new sender print one frame's rows twice" {
  var line = opened(a + b + b)
  expect line.till.frame() == abb
  expect line.deliver(abb) == hex("02 fd")
  line.till.hear([])
  line.till.add(c)

  line.device = CheckedPrinter(4)
  expect line.till.frame() == abb
  expect line.deliver(abb) == out_of_step
  expect line.till.hear(out_of_step) fails OutOfStep { confirmed_rows: 0 }
  expect line.till.unconfirmed_rows() == 4
  expect line.till.cancel() == 1
  expect line.till.frame() == abb
  expect line.till.hear(out_of_step) fails OutOfStep { confirmed_rows: 0 }

  line.till = Sender(4)
  line.till.add(a + b + b)
  expect line.turn() == hex("01 fe")
  expect line.turn() == hex("02 fd")
  expect line.till.confirmed_rows == 3 and line.paper == a + b + b + a + b + b
  expect line.device.bytes_on_line == 35 and line.device.time_on_line() == 36_459us
}

test "four flipped bits can get past a frame's check" {
  var line = Line(3), frame = plain_line.frame(1, [0x82, 0, 0, 0])
  _ = line.turn()

  frame[3..6].copy_from([0x01, 0x10, 0x21])
  expect line.deliver(frame) == [2, 0xfd]
  expect line.paper == [0x01, 0x10, 0x21]
}

test "an answer that's both cut short and changed can confirm a dropped frame" {
  var line = Line(1)
  for _ in 0..61 {
    line.till.add([7])
    line.send_all()
  }

  line.till.add([7])
  line.device = CheckedPrinter(1)
  frame = line.till.frame() else []
  answer = line.deliver(frame)
  line.till.hear([answer[0], ~answer[1]])
  expect line.till.confirmed_rows == 62 and line.paper.size == 61
}
