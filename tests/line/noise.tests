// The checked line's rules, on drawn rows and drawn damage.

import random
import rowpack { CheckedPrinter, CheckedRowSize, NotConfirmed, OutOfStep, Sender, WrongRowSize }
import ../../demo/noise
import ../drawn { row_under }
import ./plain_line
import ./rig { Line }

// How likely each kind of trouble is, at each point of a turn where it can happen.
data Chances { damage: F64, cancel: F64 = 0.0, restart: F64 = 0.0 }

// A line with one sender, and what the rules about its paper depend on.
type NoisyLine {
  line: Line,
  till_size: CheckedRowSize,
  printer_size: CheckedRowSize,

  // The rows that are taken back count as never given.
  given: List<u8> = [],

  // Each frame that the sender has made, once.
  frames: List<List<u8>> = [],
  has_restarted: Bool = false,
}

fn NoisyLine.new(row_size: CheckedRowSize) -> NoisyLine {
  NoisyLine { line: Line(row_size), till_size: row_size, printer_size: row_size }
}

// Another till takes over the printer, with fresh paper.
fn NoisyLine.change_till(edit self, till_size: CheckedRowSize) {
  line = Line { till: Sender(till_size), device: @line.device }
  self = NoisyLine { line, till_size, printer_size: @printer_size }
}

fn NoisyLine.give(edit self, dots: [u8]) {
  @given.extend(dots)
  @line.till.add(dots)
}

fn NoisyLine.cancel(edit self) {
  @given.truncate(@given.size - @line.till.cancel() * @till_size)
  @expect_paper_is_right()
}

fn NoisyLine.restart_printer(edit self) {
  @line.device = CheckedPrinter(@printer_size)
  @has_restarted = true
}

fn NoisyLine.expect_paper_is_right(self) {
  (till, paper) = (@line.till, @line.paper)
  expect @given.starts_with(paper) and paper.size % @till_size == 0
  expect paper.size >= till.confirmed_rows * @till_size
  expect (till.confirmed_rows + till.unconfirmed_rows()) * @till_size == @given.size
}

// The till may cancel before the sending and before the answer, and the printer may restart on
// either side of the quiet. A failure that the rules don't allow for fails the test.
fn NoisyLine.turn(edit self, chances: Chances, edit rng: random.Rng) {
  if rng.chance(chances.cancel) { @cancel() }
  frame = @line.till.frame() else return
  if @frames.last() != frame { @frames.push(frame) }
  for piece in noise.carry(frame, chances.damage, edit rng).chunks(rng.between(1, 300)) {
    @line.device.receive(piece)
  }

  if rng.chance(chances.restart) { @restart_printer() }
  answer = @line.deliver([]) catch WrongRowSize(_) {
    expect @till_size != @printer_size
    []
  }

  if rng.chance(chances.restart) { @restart_printer() }
  if rng.chance(chances.cancel) { @cancel() }
  @line.till.hear(noise.carry(answer, chances.damage, edit rng)) catch e {
    confirmed_rows = @line.till.confirmed_rows
    match e {
      NotConfirmed(missed) => expect missed.confirmed_rows == confirmed_rows
      OutOfStep(stuck) => expect @has_restarted and stuck.confirmed_rows == confirmed_rows
    }
  }

  @expect_paper_is_right()
}

// Sends rows that come a few at a time, over a line that damages half of what it carries.
fn NoisyLine.send_receipt(edit self, cancel_chance: F64, edit rng: random.Rng) {
  row_size = @till_size
  var row = rng.bytes(row_size)
  while @given.size < 20 * row_size or @line.till.unconfirmed_rows() > 0 {
    if @given.size < 20 * row_size {
      var rows = List<u8>()
      for _ in 0..rng.below(5) {
        if rng.chance(0.7) {
          row = if rng.chance(0.2) { rng.bytes(row_size) } else { row_under(row, edit rng) }
        }

        rows.extend(row)
      }

      @give(rows)
    }

    @turn(Chances { damage: 0.5, cancel: cancel_chance }, edit rng)
  }

  payloads = @frames.map(frame => copy frame[2..frame.size - 2])
  expect payloads.join([]) == rowpack.pack(@given, row_size)
  for number, frame in @frames {
    expect frame == plain_line.frame(if number == 0 { row_size } else { number }, payloads[number])
  }
}

fn any_checked_size(edit rng: random.Rng) -> CheckedRowSize {
  [1, 64, 128, 129, 250].get(rng.below(15)) else rng.between(1, 250)
}

test "the paper is right at every step, for one till and then another" (seed: u64) {
  var rng = random.new(seed)
  row_size = any_checked_size(edit rng)
  var noisy = NoisyLine(row_size)
  for _ in 0..2 {
    noisy.send_receipt(0.0, edit rng)
    noisy.change_till(row_size)
  }
}

test "the paper and the payloads are right whenever a till cancels" (seed: u64) {
  var rng = random.new(seed)
  row_size = any_checked_size(edit rng)
  var noisy = NoisyLine(row_size)
  for cancel_chance in [0.1, 0.4] {
    noisy.send_receipt(cancel_chance, edit rng)
    noisy.change_till(row_size)
  }
}

test "the paper is right at every step, however often the printer restarts" (seed: u64) {
  var rng = random.new(seed)
  row_size = rng.between(1, 4)
  var noisy = NoisyLine(row_size)

  // Each frame has one row, and the restarts begin either early or as the numbers wrap.
  calm_rows = if rng.chance(0.2) { rng.between(252, 257) } else { rng.below(3) }
  (calm, rough) = (Chances { damage: 0.0 }, Chances { damage: 0.3, restart: 0.15 })
  var rough_turns = 0
  while rough_turns < 30 {
    if noisy.line.till.unconfirmed_rows() == 0 { noisy.give(rng.bytes(row_size)) }
    if noisy.line.till.confirmed_rows >= calm_rows { rough_turns += 1 }
    noisy.turn(if rough_turns > 0 { rough } else { calm }, edit rng)
  }
}

test "a sender of another row size has nothing printed or confirmed" (seed: u64) {
  var rng = random.new(seed)

  // Narrow rows often fit a whole number of times into another size, and then their packets parse.
  widest = if rng.chance(0.5) { 6 } else { 250 }
  row_size = rng.between(1, widest)
  other_size = (row_size + rng.below(widest - 1)) % widest + 1

  // The printer may have been opened, and then have printed, for a till of its own size.
  var noisy = NoisyLine(row_size)
  for _ in 0..rng.below(4) {
    noisy.give(rng.bytes(row_size))
    _ = noisy.line.turn()
  }

  noisy.change_till(other_size)
  noisy.give(rng.bytes(other_size * rng.between(1, 12)))
  for _ in 0..20 {
    noisy.turn(Chances { damage: 0.5 }, edit rng)
    expect noisy.line.paper == [] and noisy.line.till.confirmed_rows == 0
  }
}
