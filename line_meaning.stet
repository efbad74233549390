// What frames and answers mean and what a bad line may do to them, for the claims on the checked
// line. Like meaning.stet, it shares no code or constants with what it judges.

// CRC-16/CCITT-FALSE, a bit at a time.
pub spec fn crc(bytes: [u8]) -> u16 {
  decreases bytes.size

  last = bytes.last() else return 0xffff
  crc_step(crc(bytes[..bytes.size - 1]), last)
}

pub spec fn crc_step(register: u16, byte: u8) -> u16 {
  opaque

  shift_four(shift_four(register ^ (u16(byte) <<% 8)))
}

pub spec fn shift_four(register: u16) -> u16 { shift(shift(shift(shift(register)))) }

spec fn shift(register: u16) -> u16 {
  (register <<% 1) ^ (if register >= 0x8000 { 0x1021 } else { 0 })
}

// Whether the bytes are a frame whose size and check are right.
pub spec fn is_sound(bytes: [u8]) -> Bool {
  end = bytes.size - 2
  bytes.size >= 4
    and bytes.size == Int(bytes[0]) + 4
    and 256 * Int(bytes[end]) + Int(bytes[end + 1]) == Int(crc(bytes[..end]))
}

pub spec fn payload_of(bytes: [u8]) -> [u8] {
  if bytes.size >= 4 { bytes[2..bytes.size - 2] } else { [] }
}

// Whether the bytes are a sound opening frame, for rows of this size.
pub spec fn opens_line(bytes: [u8], row_size: Int) -> Bool {
  is_sound(bytes) and payload_of(bytes).is_empty() and Int(bytes[1]) == row_size
}

// Whether the bytes are a sound frame of rows, with this number.
pub spec fn carries_rows(bytes: [u8], number: u8) -> Bool {
  is_sound(bytes) and not payload_of(bytes).is_empty() and bytes[1] == number
}

pub spec fn following(number: u8) -> u8 {
  if number == 255 { 0 } else { number + 1 }
}

// Whether the bytes are exactly the answer that names this number.
pub spec fn names(bytes: [u8], number: u8) -> Bool {
  bytes.size == 2 and bytes[0] == number and Int(bytes[0]) + Int(bytes[1]) == 255
}

pub spec fn says_out_of_step(bytes: [u8]) -> Bool {
  bytes.size == 3 and bytes[0] == 0x3f and bytes[1] == 0x3f and bytes[2] == 0x3f
}

// Whether what was sent has arrived intact, lost, cut short or with one byte changed.
pub spec fn may_arrive_as(sent: [u8], arrived: [u8]) -> Bool {
  arrived.is_prefix_of(sent)
    or (arrived.size == sent.size and any at in 0..sent.size { differs_only_at(sent, arrived, at) })
}

pub spec fn differs_only_at(a: [u8], b: [u8], at: Int) -> Bool {
  a.size == b.size and every i in 0..a.size { (a[i] != b[i]) == (i == at) }
}
