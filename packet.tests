test Header.from_byte {
  0x00 => Header { kind: :above, count: 1 }
  0x7f => Header { kind: :above, count: 128 }
  0x80 => Header { kind: :literal, count: 1 }
  0xbf => Header { kind: :literal, count: 64 }
  0xc0 => Header { kind: :repeat, count: 1 }
  0xff => Header { kind: :repeat, count: 64 }
}

test "a header reads back as it was written" (header: Header) {
  expect Header.from_byte(header.byte()) == header
}
