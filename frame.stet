// The checked line's frames and answers, which the sender and the checked printer share.
//
//   an opening frame   0, the sender's row size, and two bytes of check
//   a frame of rows    the payload's length, the frame's number, the payload, and two bytes of check
//   an answer          the number that the printer now expects, and 255 minus that
//   or else            `3f 3f 3f`, which means "out of step"

import ./line_meaning { carries_rows, crc, crc_step, is_sound, opens_line, payload_of }
import ./packet { RowSize }

pub const max_payload = 255

// The two bytes before the payload, and the two after it.
const overhead = 4

pub const max_size = max_payload + overhead

// A row that's this narrow fits in one frame, even if it doesn't shrink.
pub type CheckedRowSize = RowSize where it <= 250

// The number of the frame of rows that follows an opening frame.
pub const first_number: u8 = 1

pub type Frame = opening(row_size: u8) | rows(number: u8, payload: [u8])

pub fn encode_opening(row_size: u8) -> List<u8> {
  claim opens_line(result, row_size)

  var bytes: List<u8> = [0, row_size]
  bytes.put_be16(check_of(bytes))
  bytes
}

pub fn encode_rows(number: u8, payload: [u8]) -> List<u8> {
  require 1 <= payload.size <= max_payload

  claim carries_rows(result, number) and payload_of(result) == payload

  var bytes: List<u8> = [u8(payload.size), number]
  bytes.extend(payload)
  bytes.put_be16(check_of(bytes))
  bytes
}

// Returns none if the size or the check is wrong.
pub fn decode(bytes: [u8]) -> Frame? {
  claim (result is not none) == is_sound(bytes)
  claim if result is some(:opening(row_size)) { opens_line(bytes, row_size) }
  claim if result is some(:rows(number, payload)) {
    carries_rows(bytes, number) and payload == payload_of(bytes)
  }

  length = try bytes.first()
  if bytes.size != Int(length) + overhead { return none }

  end = bytes.size - 2
  if bytes.be16(end) != check_of(bytes[..end]) { return none }
  if length == 0 { :opening(bytes[1]) } else { :rows(bytes[1], bytes[2..end]) }
}

pub fn number_after(number: u8) -> u8 { number +% 1 }

pub fn answer(expected: u8) -> List<u8> { [expected, 255 - expected] }

// It's longer than any other answer, and no two of its bytes add up to 255. So neither kind becomes
// the other by being cut short or having one byte changed.
pub const out_of_step: [u8] = [0x3f, 0x3f, 0x3f]

// CRC-16/CCITT-FALSE. std's HighCrc gives the same, but nothing is proved of it, and the line
// depends on every changed byte being caught.
fn check_of(bytes: [u8]) -> u16 {
  claim result == crc(bytes)

  var check: u16 = 0xffff
  for byte in bytes { check = add_to_check(check, byte) }

  check
}

// Divides by x^16 + x^12 + x^5 + 1, which is 0x1021, eight bits at once.
fn add_to_check(check: u16, byte: u8) -> u16 {
  claim result == crc_step(check, byte) by bits

  top = (check >> 8) ^ u16(byte)
  quotient = top ^ (top >> 4)
  (check <<% 8) ^ (quotient <<% 12) ^ (quotient <<% 5) ^ quotient
}
