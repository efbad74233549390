import crc

const ccitt = crc.HighCrc.of(0x1021, 16)

expect check_of("123456789") == 0x29b1

test "the check is the one that std works out" (bytes: List<u8>) {
  expect u32(check_of(bytes)) == ccitt.update_raw(0xffff, bytes)
}

test "frames and answers, worked by hand" {
  expect encode_opening(4) == [0x00, 0x04, 0x5d, 0x8b]
  expect encode_opening(48) == [0x00, 0x30, 0x2b, 0x5c]
  expect encode_rows(1, [0xc3, 0xff]) == [0x02, 0x01, 0xc3, 0xff, 0x03, 0x6f]
  expect answer(first_number) == [0x01, 0xfe]
  expect answer(number_after(1)) == [0x02, 0xfd]
  expect answer(number_after(255)) == [0x00, 0xff]
}

test "an opening frame for any row size reads back" (row_size: u8) {
  bytes = encode_opening(row_size)
  expect decode(bytes) is some(:opening(found)) and found == row_size
}

type PayloadSize = u8 where it >= 1

test "a frame of rows of any size reads back" (number: u8, size: PayloadSize) {
  payload = List.filled_by(size, i => u8(i))
  bytes = encode_rows(number, payload)
  expect decode(bytes) is some(:rows(found_number, found_payload))
    and found_number == number
    and found_payload == payload
}

test "a frame that's cut short, too long or changed in one byte isn't sound" {
  bytes = each(encode_opening(7), encode_rows(7, [0]), encode_rows(7, List.filled(9, u8(0))))
  expect decode(bytes + [0]) is none
  for at in 0..bytes.size {
    expect decode(bytes[..at]) is none
    for flips in 1..=255 {
      var changed = copy bytes
      changed[at] ^= u8(flips)
      expect decode(changed) is none
    }
  }
}

test "a checked line takes rows of 1 to 250 bytes" {
  expect CheckedRowSize.of(each(1, 250)) is not none
  expect CheckedRowSize.of(each(0, 251)) is none
}
