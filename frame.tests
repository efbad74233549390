import crc

const ccitt = crc.HighCrc.of(0x1021, 16)

expect check_of("123456789") == 0x29b1

test "the check is the one that std works out" (bytes: List<u8>) {
  expect u32(check_of(bytes)) == ccitt.update_raw(0xffff, bytes)
}

test "frames and answers, worked by hand" {
  expect encode(0, []) == [0x00, 0x00, 0x1d, 0x0f]
  expect encode(1, [0xc3, 0xff]) == [0x02, 0x01, 0xc3, 0xff, 0x03, 0x6f]
  expect answer(number_after(1)) == [0x02, 0xfd]
  expect answer(number_after(255)) == [0x00, 0xff]
}

test "a frame of any size reads back" (number: u8, size: u8) {
  payload = List.filled_by(size, i => u8(i))
  bytes = encode(number, payload)
  expect decode(bytes) is some(found) and found.number == number and found.payload == payload
}

test "a frame that's cut short, too long or changed in one byte isn't sound" {
  bytes = encode(7, List.filled(each(0, 1, 9), u8(0)))
  expect decode(bytes + [0]) is none
  for at in 0..bytes.size {
    expect decode(bytes[..at]) is none
    for flips in 1..=255 {
      var changed = copy bytes
      changed[at] ^= u8(flips)
      expect decode(changed) is none
    }
  }
}

test "a checked line takes rows of 1 to 250 bytes" {
  expect CheckedRowSize.of(each(1, 250)) is not none
  expect CheckedRowSize.of(each(0, 251)) is none
}
