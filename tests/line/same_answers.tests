// The checked printer prints, answers and refuses exactly as the plain one does.

import random
import rowpack { Refused, WrongRowSize }
import ../../demo/noise
import ./plain_line { Outcome, PlainPrinter }
import ./rig { Line }

// A sound frame of either kind, usually with the row size or the number that the printer wants.
fn any_frame(printer: PlainPrinter, edit rng: random.Rng) -> List<u8> {
  row_size = printer.row_size

  // These bytes often make whole rows, and often don't.
  likely: [u8] = [0x00, 0xc0, u8(row_size - 1), u8(0xbf + row_size), u8(0xbf + row_size), 0x81]
  payload = List.filled_by(rng.below(6), _ => likely[rng.below(likely.size)])
  wanted = if payload.is_empty() { row_size } else { printer.expected else rng.below(2) }
  off_by = if rng.chance(0.7) { 0 } else { [255, rng.below(256)][rng.below(2)] }
  plain_line.frame(wanted + off_by, payload)
}

// What the real printer does with these bytes and a quiet.
fn outcome_of(edit line: Line, arrived: [u8]) -> Outcome {
  var outcome = Outcome {}
  outcome.answer = line.deliver(arrived) catch e {
    match e {
      Refused(bad) => outcome.refusal = (bad.reason.name, bad.offset)
      WrongRowSize(bad) => outcome.wrong_sizes = (bad.sender_size, bad.printer_size)
    }

    []
  }

  outcome.dots = line.paper.take()
  outcome
}

test "the checked printer does what a plain one does, whatever arrives" (seed: u64) {
  var rng = random.new(seed)
  row_size = rng.between(1, 4)
  var line = Line(row_size), model = PlainPrinter { row_size }
  for _ in 0..60 {
    sent = any_frame(model, edit rng)
    arrived = noise.carry(sent, 0.2, edit rng) + rng.bytes(if rng.chance(0.05) { 300 } else { 0 })

    outcome = outcome_of(edit line, arrived)
    expect outcome == model.deliver(arrived)
    expect line.device.bytes_on_line == model.bytes_on_line

    // Neither printer takes a damaged frame for a sound one.
    expect arrived == sent or outcome == Outcome {}
  }
}
