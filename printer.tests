fn printed(row_size: RowSize, stream: [u8]) -> List<u8> {
  var printer = Printer(row_size), paper = List<u8>()
  printer.print(stream, edit paper)
  paper
}

test "each kind of packet, worked by hand" {
  expect printed(4, []) == []
  expect printed(4, [0x83, 1, 2, 3, 4]) == [1, 2, 3, 4]
  expect printed(4, [0xc3, 7]) == [7, 7, 7, 7]
  expect printed(4, [0x83, 1, 2, 3, 4, 0xc0, 9, 0x01, 0x80, 8, 0x03])
    == [1, 2, 3, 4, 9, 2, 3, 8, 9, 2, 3, 8]
}

test "the longest packet of each kind" {
  literal = List.filled_by(64, i => u8(i))
  row = literal + List.filled(64, u8(0xaa))
  expect printed(128, concat([[0xbf], literal, [0xff, 0xaa, 0x7f]])) == row + row
}

test "a packet that's cut short is refused" {
  expect printed(4, [0x83, 1, 2, 3]) fails Refused { reason: :cut_short, offset: 0 }
  expect printed(4, [0x83]) fails Refused { reason: :cut_short, offset: 0 }
  expect printed(4, [0x80, 1, 0xc2]) fails Refused { reason: :cut_short, offset: 2 }
}

test "a packet that runs past the row's end is refused" {
  expect printed(2, [0x82, 1, 2, 3]) fails Refused { reason: :past_row_end, offset: 0 }
  expect printed(2, [0x80, 1, 0xc1, 5]) fails Refused { reason: :past_row_end, offset: 2 }

  // It's refused even though it would fill two rows exactly.
  expect printed(2, [0xc1, 5, 0x03]) fails Refused { reason: :past_row_end, offset: 2 }
}

test "a packet that runs past the row's end is refused for that, whatever else is wrong" {
  expect printed(2, [0x82, 1]) fails Refused { reason: :past_row_end, offset: 0 }
  expect printed(2, [0x02]) fails Refused { reason: :past_row_end, offset: 0 }
}

test "a stream that ends between two packets of a row is refused" {
  expect printed(4, [0xc2, 7]) fails Refused { reason: :row_unfinished, offset: 2 }
}

test "a new printer has no row to copy from" {
  expect printed(2, [0x80, 1, 0x00]) fails Refused { reason: :no_row_above, offset: 2 }
}

test "the previous row is remembered from one call to the next" {
  var printer = Printer(2), paper = List<u8>()
  printer.print([0x81, 1, 2], edit paper)
  printer.print([], edit paper)
  printer.print([0x00, 0x80, 3], edit paper)
  expect paper == [1, 2, 1, 3]
}

test "after a refusal, the good rows stay printed and nothing can be copied" {
  var printer = Printer(2), paper = List<u8>()
  expect printer.print([0x81, 1, 2, 0x80, 9, 0xc0], edit paper) fails Refused {
    reason: :cut_short,
    offset: 5,
  }

  expect printer.print([0x01], edit paper) fails Refused { reason: :no_row_above, offset: 0 }
  expect paper == [1, 2]

  printer.print([0xc1, 4, 0x01], edit paper)
  expect paper == [1, 2, 4, 4, 4, 4]
}

fn message(reason: Reason) -> Text { "{Refused { reason, offset: 7 }}" }

test message {
  :cut_short      => "the packet at byte 7 is cut short"
  :past_row_end   => "the packet at byte 7 runs past the end of its row"
  :row_unfinished => "the stream ends at byte 7, in the middle of a row"
  :no_row_above   => "the packet at byte 7 copies from above, but there's no row there"
}

test time_to_send {
  0, 9600                   => 0s
  1, 9600                   => 1042us
  960, 9600                 => 1s
  961, 9600                 => 1_001_042us
  11_520, 115_200           => 1s
  1, 1                      => 10s
  1, 4_294_967_295          => 1us
  960_000_000_000_000, 9600 => 1_000_000_000_000s
}

test "rounding doesn't build up over many calls" {
  var printer = Printer(1), paper = List<u8>()
  for _ in 0..480 { printer.print([0x80, 1], edit paper) }
  expect printer.bytes_received == 960
  expect printer.time_on_line() == 1s
}

test "a refused stream has still taken its time on the line" {
  var printer = Printer(1, baud: 100), paper = List<u8>()
  expect printer.print([0x80, 1, 0x05, 0, 0], edit paper) fails Refused { .. }
  expect printer.time_on_line() == 500ms
}
