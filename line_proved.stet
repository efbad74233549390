// Laws about a sender and a checked printer together, which only proofs use.

import ./frame
import ./line_meaning { may_arrive_as, names }
import ./proofs/damage { damage_shows }
import ./rowpack {
  Baud, CheckedPrinter, CheckedRowSize, NotConfirmed, OutOfStep, PartialRow, Refused, Sender,
  WrongRowSize,
}

// A frame that's lost, cut short or changed in one byte is never taken for a sound one.
pub proof fn damage_is_caught(sent: [u8], arrived: [u8]) {
  require frame.decode(sent) is not none, may_arrive_as(sent, arrived)
  claim (frame.decode(arrived) is not none) == (arrived == sent)

  damage_shows(sent, arrived)
}

// Whether the printer has restarted since it last accepted this sender's opening frame.
pub spec fn has_forgotten(device: CheckedPrinter, till: Sender) -> Bool {
  till.has_opened() and device.expected_number() is none
}

// Whether the two ends of a checked line agree with each other and with the paper, which held
// `earlier` before this sender began. The printer is a frame ahead when its answer hasn't got back.
pub spec fn are_linked(till: Sender, device: CheckedPrinter, paper: [u8], earlier: [u8]) -> Bool {
  if not device.is_idle() { return false }
  if not till.has_opened() { return paper == earlier }
  if has_forgotten(device, till) {
    return paper == earlier + till.confirmed_dots() or paper == earlier + till.framed_dots()
  }

  if till.width() != device.width() { return false }

  is_ahead = till.has_frame_out() and device.expected_number() == till.confirming_number()
  printed = if is_ahead { till.framed_dots() } else { till.confirmed_dots() }
  (is_ahead or device.expected_number() == till.frame_number())
    and paper == earlier + printed
    and (printed.is_empty() or device.last_row() == printed.last_items(till.width()))
}

// A sender whose row size isn't the printer's has no row printed or confirmed. It never opens the
// line, so that's still so if the printer restarts.
pub proof fn wrong_roll_prints_nothing(
  till: Sender,
  device: CheckedPrinter,
  paper: [u8],
  earlier: [u8],
) {
  require are_linked(till, device, paper, earlier), not has_forgotten(device, till)
  require till.width() != device.width()
  claim paper == earlier and till.confirmed_rows == 0 and not till.has_opened()
}

// While they're linked, the paper has gained exactly the first rows that the sender was given and
// hasn't taken back, including every confirmed one. The next five laws say that they start linked,
// and stay so.
pub proof fn paper_is_right(till: Sender, device: CheckedPrinter, paper: [u8], earlier: [u8]) {
  require are_linked(till, device, paper, earlier)

  claim earlier.is_prefix_of(paper) and paper[earlier.size..].is_prefix_of(till.given_dots())
  claim (paper.size - earlier.size) % till.width() == 0
  claim paper.size - earlier.size >= till.confirmed_rows * till.width()
}

// The printer may have any row size, and be new or have been left after any quiet by another till.
pub fn start_till(row_size: CheckedRowSize, device: CheckedPrinter, paper: [u8]) -> Sender {
  proved require device.is_idle()
  claim are_linked(result, device, paper, paper) and result.given_dots().is_empty()
  claim not has_forgotten(device, result)

  Sender.new(row_size)
}

pub fn give(edit till: Sender, dots: [u8], device: CheckedPrinter, paper: [u8], earlier: [u8]) {
  proved require are_linked(till, device, paper, earlier)
  claim are_linked(till, device, paper, earlier)
  claim has_forgotten(device, till) == has_forgotten(device, old till)

  till.add(dots) catch PartialRow(_) {}
}

// Cancelling takes back the last rows given, just as many as it says, and none that has printed.
pub fn cancel(edit till: Sender, device: CheckedPrinter, paper: [u8], earlier: [u8]) -> Size {
  proved require are_linked(till, device, paper, earlier)

  spec given = (old till).given_dots()
  claim are_linked(till, device, paper, earlier)
  claim has_forgotten(device, till) == has_forgotten(device, old till)
  claim till.given_dots() == given[..given.size - result * till.width()]
  claim paper.is_prefix_of(earlier + till.given_dots())

  till.cancel()
}

// The printer may restart at any time, even with another roll. One that restarts just before a
// quiet has lost that frame, and `hear` doesn't touch it, so this covers restarts within a turn.
pub fn restart_printer(
  till: Sender,
  edit device: CheckedPrinter,
  row_size: CheckedRowSize,
  baud: Baud,
  paper: [u8],
  earlier: [u8],
) {
  proved require are_linked(till, device, paper, earlier)
  claim are_linked(till, device, paper, earlier)
  claim has_forgotten(device, till) == till.has_opened()

  device = CheckedPrinter.new(row_size, baud)
}

// One turn of the till's loop, in which the printer gets `arrived`, and the sender may cancel and
// is given `more` dots before it hears `heard`. Returns none if there's no frame to send.
pub fn exchange(
  edit till: Sender,
  edit device: CheckedPrinter,
  arrived: [u8],
  should_cancel: Bool,
  more: [u8],
  heard: [u8],
  edit paper: List<u8>,
  earlier: [u8],
) -> Turn? {
  proved require are_linked(till, device, paper, earlier)

  claim if result is none {
    are_linked(till, device, paper, earlier)
      and has_forgotten(device, till) == has_forgotten(old device, old till)
      and paper == earlier + till.given_dots()
  }

  claim till.width() == (old till).width() and device.width() == (old device).width()
  claim if result is some(turn)
      and may_arrive_as(turn.frame, arrived)
      and may_arrive_as(turn.answer, heard) {
    are_linked(till, device, paper, earlier)
      and has_forgotten(device, till) == has_forgotten(old device, old till)
      and (till.width() != device.width() or not turn.was_refused)
      and (has_forgotten(old device, old till) or not turn.was_out_of_step)
  }

  // With the same row size and no restart, a turn with no damage always confirms its frame.
  claim if result is some(turn)
      and till.width() == device.width()
      and not has_forgotten(old device, old till)
      and arrived == turn.frame
      and heard == turn.answer {
    till.has_opened()
      and not till.has_frame_out()
      and (not (old till).has_opened() or till.confirmed_rows > old till.confirmed_rows)
  }

  // After a restart, such a turn always tells the till that it's out of step.
  claim if result is some(turn)
      and has_forgotten(old device, old till)
      and arrived == turn.frame
      and heard == turn.answer {
    turn.was_out_of_step
  }

  var turn = Turn { frame: try till.frame() }
  spec is_fair = may_arrive_as(turn.frame, arrived)
  proof {
    if is_fair { damage_shows(turn.frame, arrived) }
  }

  device.receive(arrived)
  turn.answer = device.quiet(edit paper) catch _ {
    turn.was_refused = true
    []
  }

  prove if is_fair and till.width() == device.width() { not turn.was_refused }
  prove if is_fair { are_linked(till, device, paper, earlier) }
  if should_cancel { _ = till.cancel() }
  prove if is_fair { are_linked(till, device, paper, earlier) }
  till.add(more) catch PartialRow(_) {}
  prove if is_fair { are_linked(till, device, paper, earlier) }
  prove if may_arrive_as(turn.answer, heard) and names(heard, till.confirming_number()) {
    device.expected_number() == till.confirming_number()
  }

  till.hear(heard) catch e { turn.was_out_of_step = e is OutOfStep(_) }
  turn
}

// What each end sent in one turn, and how each failed.
pub data Turn {
  frame: List<u8>,
  answer: List<u8> = [],
  was_refused: Bool = false,
  was_out_of_step: Bool = false,
}

// On a clean line, whatever either end has been through, a frame that the printer doesn't refuse is
// confirmed, or else the till is told to make a new sender.
pub fn clean_turn(edit till: Sender, edit device: CheckedPrinter, edit paper: List<u8>)
    fails NotConfirmed | OutOfStep | Refused | WrongRowSize {
  proved require device.is_idle()
  claim never fails NotConfirmed(_)
  claim if succeeds { not till.has_frame_out() }

  sent = till.frame() else return
  device.receive(sent)
  till.hear(device.quiet(edit paper))
}
