// The opening frame starts the line afresh, but only for a sender of the printer's row size.

import rowpack { CheckedPrinter, NotConfirmed, Sender, WrongRowSize }
import ./plain_line
import ./rig { a, after_clean_line, b, hex, Line, open, opening_frame }

test "babble, and a till that restarts" {
  var line = after_clean_line()
  expect line.deliver(List.filled(1_000_000, u8(0xff))) == []
  expect line.paper == a + b + b
  expect line.deliver([]) == []

  line.till = Sender(4)
  line.till.add(b)
  for (frame, answer) in [(open, "01 fe"), (hex("05 01 83 80 18 18 01 ac ca"), "02 fd")] {
    expect line.till.frame() == frame
    expect line.turn() == hex(answer)
  }

  expect line.paper == a + b + b + b
  expect line.device.bytes_on_line == 1_000_037
}

test "a damaged opening frame isn't confirmed, even where the printer already expects number 1" {
  var line = Line(2)
  _ = line.deliver(plain_line.frame(2, []))

  line.till.add([1, 2, 1, 3])
  _ = line.till.frame()
  answer = line.deliver([0])
  line.till.hear(answer)
  expect line.till.frame() == plain_line.frame(2, [])

  line.send_all()
  expect line.paper == [1, 2, 1, 3] and line.till.confirmed_rows == 2
}

test "the wrong roll" {
  var line = Line { till: Sender(48), device: CheckedPrinter(72) }
  line.till.add(List.filled_by(6 * 24, at => u8(at / 24 + 1)))
  for sending in 1..=8 {
    expect line.till.frame() == opening_frame(48)
    expect line.deliver(opening_frame(48)) fails WrongRowSize { sender_size: 48, printer_size: 72 }
    if sending < 8 { line.till.hear([]) }
  }

  expect line.till.hear([]) fails NotConfirmed { confirmed_rows: 0 }
  expect line.till.confirmed_rows == 0 and line.paper == []
  expect line.till.unconfirmed_rows() == 3
  expect line.device.bytes_on_line == 32 and line.device.time_on_line() == 33_334us
  expect line.deliver(hex("00 00 1d 0f")) fails WrongRowSize { sender_size: 0, printer_size: 72 }
}

test "the wrong roll, on a line that's open" {
  var line = Line(72)
  expect line.deliver(hex("00 48 d4 c3")) == hex("01 fe")
  expect line.deliver(hex("00 30 2b")) == []
  expect line.deliver(hex("00 30 2b 5c")) fails WrongRowSize { sender_size: 48, printer_size: 72 }
  expect line.deliver(hex("04 01 ff 00 c7 00 66 80")) == hex("02 fd")
  expect line.paper == List.filled(72, u8(0)) and line.device.bytes_on_line == 23
}
