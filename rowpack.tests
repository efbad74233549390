// With only three values, bytes often match their neighbors and the row above.
type Dots = u8 where it <= 2
type NarrowRow = RowSize where it <= 12

fn whole_rows(bytes: [Dots], row_size: RowSize) -> List<u8> {
  bytes[..bytes.size - bytes.size % row_size].map(byte => u8(byte))
}

test "the packets, worked by hand" {
  expect pack([], 4) == []
  expect pack([1, 2, 3, 4], 4) == [0x83, 1, 2, 3, 4]
  expect pack([7, 7, 7, 7], 4) == [0xc3, 7]
  expect pack([1, 2, 3, 4, 1, 2, 3, 4], 4) == [0x83, 1, 2, 3, 4, 0x03]
  expect pack([1, 2, 3, 4, 5, 6, 7, 8, 1, 2, 3, 9, 9, 9, 0, 1], 8)[9..]
    == [0x02, 0xc2, 9, 0x81, 0, 1]
}

test "a short run or match stays in its literal, where leaving would cost two headers" {
  expect pack([1, 2, 5, 5, 3, 4], 6) == [0x85, 1, 2, 5, 5, 3, 4]
  expect pack([0, 0, 0, 0, 0, 1, 2, 0, 3, 4], 5) == [0xc4, 0, 0x84, 1, 2, 0, 3, 4]
}

test "the printer ends up with the dots that were packed" (bytes: List<Dots>, row_size: NarrowRow) {
  dots = whole_rows(bytes, row_size)
  expect unpack(pack(dots, row_size), row_size) == dots
}

test "packing and printing a row at a time changes nothing" (
  bytes: List<Dots>,
  row_size: NarrowRow,
) {
  dots = whole_rows(bytes, row_size)
  var till = Packer.new(row_size), device = Printer.new(row_size)
  var sent = List<u8>(), paper = List<u8>()
  for row in dots.chunks(row_size) {
    start = sent.size
    till.pack(row, edit sent)
    till.pack([], edit sent)
    device.print(sent[start..], edit paper)
  }

  expect sent == pack(dots, row_size)
  expect paper == dots
}

test "streams can be joined" (first: List<Dots>, second: List<Dots>, row_size: NarrowRow) {
  (logo, body) = (whole_rows(first, row_size), whole_rows(second, row_size))
  expect unpack(pack(logo, row_size) + pack(body, row_size), row_size) == logo + body
}

test "a partial row is refused, and changes nothing" {
  var till = Packer.new(2), stream = List<u8>()
  till.pack([1, 2], edit stream)
  expect till.pack([3, 4, 5], edit stream) fails PartialRow { extra_bytes: 1 }
  till.pack([1, 2], edit stream)
  expect stream == [0x81, 1, 2, 0x01]
  expect "{PartialRow { extra_bytes: 1 }}" == "the last row is incomplete, with only 1 byte"
}

test "the time to send stops at the longest Duration" {
  expect time_to_send(960, 9600) == 1s
  expect time_to_send(115_292_150_460, 1) == 1_152_921_504_600s
  expect time_to_send(each(115_292_150_461, 1 << 56), 1).micros() == 1 << 60
}
