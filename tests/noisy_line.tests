// The checked line's rules, on drawn rows and drawn damage, and the damage that it can't catch.

import crc
import random
import rowpack {
  CheckedPrinter, CheckedRowSize, NotConfirmed, OutOfStep, Refused, Sender, WrongRowSize,
}
import ../demo/noise
import ./drawn { row_under }
import ./plain

const ccitt = crc.HighCrc.of(0x1021, 16)

fn plain_frame(number: Int, payload: [u8]) -> List<u8> {
  start = [u8(payload.size), u8(number % 256)] + payload
  start + u16(ccitt.update_raw(0xffff, start)).be_bytes()
}

// The rows that are taken back count as never given.
fn cancel(edit till: Sender, edit given: List<u8>, row_size: CheckedRowSize) {
  given.truncate(given.size - till.cancel() * row_size)
  expect (till.confirmed_rows + till.unconfirmed_rows()) * row_size == given.size
}

// Sends rows that come a few at a time, over a line that damages half of what it carries. The
// printer may have been used before. The till may cancel before each sending, and before each
// answer. It's never told that it's out of step, which would fail the test.
fn check_noisy_line(
  row_size: CheckedRowSize,
  cancel_chance: F64,
  edit device: CheckedPrinter,
  edit rng: random.Rng,
) {
  var till = Sender(row_size), row = rng.bytes(row_size)
  var given = List<u8>(), paper = List<u8>(), frames = List<List<u8>>()
  while given.size < 20 * row_size or till.unconfirmed_rows() > 0 {
    if given.size < 20 * row_size {
      start = given.size
      for _ in 0..rng.below(5) {
        if rng.chance(0.7) {
          row = if rng.chance(0.2) { rng.bytes(row_size) } else { row_under(row, edit rng) }
        }

        given.extend(row)
      }

      till.add(given[start..])
    }

    if rng.chance(cancel_chance) { cancel(edit till, edit given, row_size) }
    frame = till.frame() else continue
    if frames.last() != frame { frames.push(frame) }
    for piece in noise.carry(frame, 0.5, edit rng).chunks(rng.between(1, 300)) {
      device.receive(piece)
    }

    answer = device.quiet(edit paper)
    if rng.chance(cancel_chance) { cancel(edit till, edit given, row_size) }
    till.hear(noise.carry(answer, 0.5, edit rng)) catch NotConfirmed(e) {
      expect e.confirmed_rows == till.confirmed_rows
    }

    expect given.starts_with(paper) and paper.size % row_size == 0
    expect paper.size >= till.confirmed_rows * row_size
    expect (till.confirmed_rows + till.unconfirmed_rows()) * row_size == given.size
  }

  payloads = frames.map(frame => copy frame[2..frame.size - 2])
  expect payloads.join([]) == rowpack.pack(given, row_size)
  for number, frame in frames {
    expect frame == plain_frame(if number == 0 { row_size } else { number }, payloads[number])
  }
}

fn any_checked_size(edit rng: random.Rng) -> CheckedRowSize {
  [1, 64, 128, 129, 250].get(rng.below(15)) else rng.between(1, 250)
}

test "the paper is right at every step, for one till and then another" (seed: u64) {
  var rng = random.new(seed)
  row_size = any_checked_size(edit rng)
  var device = CheckedPrinter(row_size)
  for _ in 0..2 { check_noisy_line(row_size, 0.0, edit device, edit rng) }
}

test "the paper and the payloads are right whenever a till cancels" (seed: u64) {
  var rng = random.new(seed)
  row_size = any_checked_size(edit rng)
  var device = CheckedPrinter(row_size)
  for cancel_chance in [0.1, 0.4] {
    check_noisy_line(row_size, cancel_chance, edit device, edit rng)
  }
}

test "the paper is right at every step, however often the printer restarts" (seed: u64) {
  var rng = random.new(seed)
  row_size = rng.between(1, 4)
  var till = Sender(row_size), device = CheckedPrinter(row_size)
  var given = List<u8>(), paper = List<u8>()

  // Each frame has one row, and the restarts begin either early or as the numbers wrap.
  calm_rows = if rng.chance(0.2) { rng.between(252, 257) } else { rng.below(3) }
  var rough_turns = 0
  while rough_turns < 30 {
    if till.unconfirmed_rows() == 0 {
      given.extend(rng.bytes(row_size))
      till.add(given.last_items(row_size))
    }

    if till.confirmed_rows >= calm_rows { rough_turns += 1 }
    chance = if rough_turns > 0 { 0.3 } else { 0.0 }
    device.receive(noise.carry(till.frame() else [], chance, edit rng))
    if rng.chance(chance / 2.0) { device = CheckedPrinter(row_size) }
    answer = device.quiet(edit paper)
    if rng.chance(chance / 2.0) { device = CheckedPrinter(row_size) }
    till.hear(noise.carry(answer, chance, edit rng)) catch e {
      match e {
        NotConfirmed(missed) => expect missed.confirmed_rows == till.confirmed_rows
        OutOfStep(stuck) => expect stuck.confirmed_rows == till.confirmed_rows
      }
    }

    expect given.starts_with(paper) and paper.size % row_size == 0
    expect paper.size >= till.confirmed_rows * row_size
  }
}

test "a sender of another row size has nothing printed or confirmed" (seed: u64) {
  var rng = random.new(seed)

  // Narrow rows often fit a whole number of times into another size, and then their packets parse.
  widest = if rng.chance(0.5) { 6 } else { 250 }
  row_size = rng.between(1, widest)
  other_size = (row_size + rng.below(widest - 1)) % widest + 1
  var till = Sender(other_size), device = CheckedPrinter(row_size), paper = List<u8>()

  // The printer may have been opened, and then have printed, for a till of its own size.
  var earlier_till = Sender(row_size)
  for _ in 0..rng.below(4) {
    earlier_till.add(rng.bytes(row_size))
    device.receive(earlier_till.frame() else [])
    earlier_till.hear(device.quiet(edit paper))
  }

  paper.clear()
  till.add(rng.bytes(other_size * rng.between(1, 12)))
  for _ in 0..20 {
    device.receive(noise.carry(till.frame() else [], 0.5, edit rng))
    answer = device.quiet(edit paper) catch WrongRowSize(_) { [] }
    till.hear(noise.carry(answer, 0.5, edit rng)) catch NotConfirmed(_) {}
    expect paper == [] and till.confirmed_rows == 0
  }
}

test "a damaged opening frame isn't confirmed, even where the printer already expects number 1" {
  var till = Sender(2), device = CheckedPrinter(2), paper = List<u8>()
  device.receive(plain_frame(2, []))
  _ = device.quiet(edit paper)

  till.add([1, 2, 1, 3])
  _ = till.frame()
  device.receive([0])
  till.hear(device.quiet(edit paper))
  expect till.frame() == plain_frame(2, [])

  while till.frame() is some(frame) {
    device.receive(frame)
    till.hear(device.quiet(edit paper))
  }

  expect paper == [1, 2, 1, 3] and till.confirmed_rows == 2
}

test "the checked printer does what a plain one does, whatever arrives" (seed: u64) {
  var rng = random.new(seed)
  row_size = rng.between(1, 4)
  var device = CheckedPrinter(row_size), above = List<u8>(), carried = 0
  var expected: Int? = none
  for _ in 0..60 {
    // These bytes often make whole rows, and often don't.
    likely: [u8] = [0x00, 0xc0, u8(row_size - 1), u8(0xbf + row_size), u8(0xbf + row_size), 0x81]
    payload = List.filled_by(rng.below(6), _ => likely[rng.below(likely.size)])
    right_number = if payload.is_empty() { some(row_size) } else { expected }
    off_by = if rng.chance(0.7) { 0 } else { [255, rng.below(256)][rng.below(2)] }
    number = ((right_number else rng.below(2)) + off_by) % 256
    sent = plain_frame(number, payload)
    arrived = noise.carry(sent, 0.2, edit rng) + rng.bytes(if rng.chance(0.05) { 300 } else { 0 })

    var wanted = plain.Printed { dots: [] }
    is_wrong_size = arrived == sent and payload.is_empty() and number != row_size
    if arrived == sent and number == right_number {
      wanted = plain.print(payload, row_size, above)
      if wanted.refusal is none {
        above = wanted.dots.last_items(row_size)
        expected = if payload.is_empty() { 1 } else { (number + 1) % 256 }
      } else {
        wanted.dots.clear()
      }
    }

    var printed = plain.Printed { dots: [] }, sizes: (Int, Int)? = none
    device.receive(arrived)
    answer = device.quiet(edit printed.dots) catch e {
      match e {
        Refused(bad) => printed.refusal = (bad.reason.name, bad.offset)
        WrongRowSize(bad) => sizes = (bad.sender_size, bad.printer_size)
      }

      []
    }

    is_answered = arrived == sent and wanted.refusal is none and not is_wrong_size
    carried += arrived.size + answer.size
    expect printed == wanted and device.bytes_on_line == carried
    expect sizes == if is_wrong_size { (number, row_size) } else { none }
    expect answer
      == if not is_answered {
        []
      } else if expected is some(next) and (payload.is_empty() or (number + 1) % 256 == next) {
        [u8(next), u8(255 - next)]
      } else {
        [0x3f, 0x3f, 0x3f]
      }
  }
}

// README.md warns of these.

test "four flipped bits can get past a frame's check" {
  var device = CheckedPrinter(3), paper = List<u8>(), frame = plain_frame(1, [0x82, 0, 0, 0])
  device.receive(plain_frame(3, []))
  _ = device.quiet(edit paper)

  frame[3..6].copy_from([0x01, 0x10, 0x21])
  device.receive(frame)
  expect device.quiet(edit paper) == [2, 0xfd]
  expect paper == [0x01, 0x10, 0x21]
}

test "an answer that's both cut short and changed can confirm a dropped frame" {
  var till = Sender(1), device = CheckedPrinter(1), paper = List<u8>()
  for number in 0..=62 {
    if number > 0 { till.add([7]) }
    if number == 62 { device = CheckedPrinter(1) }
    device.receive(till.frame() else [])
    answer = device.quiet(edit paper)
    till.hear(if number == 62 { [answer[0], ~answer[1]] } else { answer })
  }

  expect till.confirmed_rows == 62 and paper.size == 61
}
