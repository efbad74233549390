// The damage that the checked line allows for is always caught.

import ../line_meaning { crc, crc_step, differs_only_at, is_sound, may_arrive_as, shift_four }

pub proof fn damage_shows(sent: [u8], arrived: [u8]) {
  require is_sound(sent), may_arrive_as(sent, arrived)
  claim is_sound(arrived) == (arrived == sent)

  prove every at in 0..sent.size {
    if differs_only_at(sent, arrived, at) { not is_sound(arrived) }
  } by {
    change_shows(sent, arrived, at)
  }
}

proof fn change_shows(sent: [u8], arrived: [u8], at: Int) {
  require is_sound(sent), 0 <= at < sent.size, differs_only_at(sent, arrived, at)
  claim not is_sound(arrived)

  end = sent.size - 2
  if at < end { crc_changes(sent[..end], arrived[..end], at) }
}

// The registers part at the changed byte, and no later byte brings them together again.
proof fn crc_changes(a: [u8], b: [u8], at: Int) {
  require 0 <= at < a.size, differs_only_at(a, b, at)
  decreases a.size
  claim crc(a) != crc(b)

  last = a.size - 1
  if at < last { crc_changes(a[..last], b[..last], at) } else { prove a[..last] == b[..last] }
  step_keeps_apart(crc(a[..last]), a[last], crc(b[..last]), b[last])
}

proof fn step_keeps_apart(register: u16, byte: u8, other_register: u16, other_byte: u8) {
  require (register == other_register) != (byte == other_byte)
  claim crc_step(register, byte) != crc_step(other_register, other_byte)

  (a, b) = (register ^ (u16(byte) <<% 8), other_register ^ (u16(other_byte) <<% 8))
  shifts_keep_apart(a, b)
  shifts_keep_apart(shift_four(a), shift_four(b))
}

proof fn shifts_keep_apart(a: u16, b: u16) {
  require a != b
  claim shift_four(a) != shift_four(b) by bits
}
