// With only three values, bytes often match their neighbors and the row above.
type Dots = u8 where it <= 2
type NarrowRow = RowSize where it <= 12

fn whole_rows(bytes: [Dots], row_size: RowSize) -> List<u8> {
  bytes[..bytes.size - bytes.size % row_size].map(byte => u8(byte))
}

test "the packets, worked by hand" {
  expect pack([], 4) == []
  expect pack([1, 2, 3, 4], 4) == [0x83, 1, 2, 3, 4]
  expect pack([7, 7, 7, 7], 4) == [0xc3, 7]
  expect pack([1, 2, 3, 4, 1, 2, 3, 4], 4) == [0x83, 1, 2, 3, 4, 0x03]
  expect pack([1, 2, 3, 4, 5, 6, 7, 8, 1, 2, 3, 9, 9, 9, 0, 1], 8)[9..]
    == [0x02, 0xc2, 9, 0x81, 0, 1]
}

test "a short run or match stays in its literal, where leaving would cost two headers" {
  expect pack([1, 2, 5, 5, 3, 4], 6) == [0x85, 1, 2, 5, 5, 3, 4]
  expect pack([0, 0, 0, 0, 0, 1, 2, 0, 3, 4], 5) == [0xc4, 0, 0x84, 1, 2, 0, 3, 4]
}

test "a tie goes to a copy, and then to a repeat" {
  expect pack([1, 9, 9, 1, 2, 3], 3) == [0xc0, 1, 0xc1, 9, 0x00, 0x81, 2, 3]
  expect pack(List.filled(65, u8(0)), 65) == [0xff, 0, 0xc0, 0]

  rising = List.filled_by(65, at => u8(at))
  expect pack(rising, 65) == [0xc0, 0, 0xbf] + rising[1..]
}

test "the printer ends up with the dots that were packed" (bytes: List<Dots>, row_size: NarrowRow) {
  dots = whole_rows(bytes, row_size)
  expect unpack(pack(dots, row_size), row_size) == dots
}

test "packing and printing a row at a time changes nothing" (
  bytes: List<Dots>,
  row_size: NarrowRow,
) {
  dots = whole_rows(bytes, row_size)
  var till = Packer.new(row_size), device = Printer.new(row_size)
  var sent = List<u8>(), paper = List<u8>()
  for row in dots.chunks(row_size) {
    start = sent.size
    till.pack(row, edit sent)
    till.pack([], edit sent)
    device.print(sent[start..], edit paper)
  }

  expect sent == pack(dots, row_size)
  expect paper == dots
}

test "streams can be joined" (first: List<Dots>, second: List<Dots>, row_size: NarrowRow) {
  (logo, body) = (whole_rows(first, row_size), whole_rows(second, row_size))
  expect unpack(pack(logo, row_size) + pack(body, row_size), row_size) == logo + body
}

const a: List<u8> = [0xff, 0xff, 0xff, 0xff]
const b: List<u8> = [0x80, 0x18, 0x18, 0x01]
const c: List<u8> = [0x55, 0x55, 0x55, 0x55]

fn packed_by(edit till: Packer, dots: [u8]) -> List<u8> {
  var stream = List<u8>()
  till.pack(dots, edit stream)
  stream
}

test "a kept stream between one packer's calls has the next row copy the wrong one" {
  var till = Packer.new(4), device = Printer.new(4), paper = List<u8>()
  streams = [packed_by(edit till, a), pack(c, 4), packed_by(edit till, a)]
  expect streams[0] == [0xc3, 0xff] and streams[1] == [0xc3, 0x55] and streams[2] == [0x03]

  for stream in streams { device.print(stream, edit paper) }
  expect paper == a + c + c
}

test "a packer that carries on after a refusal is refused until a row needs no copy" {
  var till = Packer.new(4), device = Printer.new(4), paper = List<u8>()
  streams = [a, b, b, c].map(row => packed_by(edit till, row))
  expect streams == [[0xc3, 0xff], [0x83, 0x80, 0x18, 0x18, 0x01], [0x03], [0xc3, 0x55]]

  device.print(streams[0], edit paper)
  expect device.print(streams[1][..4], edit paper) fails Refused { reason: :cut_short, offset: 0 }
  expect device.print(streams[2], edit paper) fails Refused { reason: :no_row_above, offset: 0 }
  device.print(streams[3], edit paper)
  expect paper == a + c
  expect device.bytes_received == 9 and device.time_on_line() == 9375us
}

test "a partial row is refused, and changes nothing" {
  var till = Packer.new(2), stream = List<u8>()
  till.pack([1, 2], edit stream)
  expect till.pack([3, 4, 5], edit stream) fails PartialRow { extra_bytes: 1 }
  till.pack([1, 2], edit stream)
  expect stream == [0x81, 1, 2, 0x01]
  expect "{PartialRow { extra_bytes: 1 }}" == "the last row is incomplete, with only 1 byte"
}

test "the time to send stops at the longest Duration" {
  expect time_to_send(960, 9600) == 1s
  expect time_to_send(115_292_150_460, 1) == 1_152_921_504_600s
  expect time_to_send(each(115_292_150_461, 1 << 56), 1).micros() == 1 << 60
}
