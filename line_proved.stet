// Laws about a sender and a checked printer together, which only proofs use.
//
// A Line is the two ends and the paper. Its methods are all that can happen to them, and each has
// to preserve its claim. Each law after those is a promise that README.md makes by its name.

import ./frame
import ./line_meaning { may_arrive_as, names }
import ./proofs/damage { damage_shows }
import ./rowpack {
  Baud, CheckedPrinter, CheckedRowSize, NotConfirmed, OutOfStep, PartialRow, Refused, Sender,
  WrongRowSize,
}

pub type Line {
  till: Sender,
  device: CheckedPrinter,
  paper: List<u8>,

  // What the paper held before this sender began.
  earlier: List<u8>,

  // Whether each frame and answer so far has arrived intact, lost, cut short or with one byte
  // changed.
  is_fair: ProofOnly<Bool> = proof_only(true),

  // Whether the printer has restarted since this sender's opening frame was confirmed.
  has_restarted: ProofOnly<Bool> = proof_only(false),
}
  claim if @is_fair { are_linked(@till, @device, @paper, @earlier, @has_restarted) }

// Whether the two ends agree with each other and with the paper. The printer is a frame ahead when
// its answer hasn't got back.
spec fn are_linked(
  till: Sender,
  device: CheckedPrinter,
  paper: [u8],
  earlier: [u8],
  has_restarted: Bool,
) -> Bool {
  if not device.is_idle() { return false }
  if not till.has_opened() { return paper == earlier and not has_restarted }
  if has_restarted {
    return device.expected_number() is none
      and (paper == earlier + till.confirmed_dots() or paper == earlier + till.framed_dots())
  }

  if till.width() != device.width() { return false }

  is_ahead = till.has_frame_out() and device.expected_number() == till.confirming_number()
  printed = if is_ahead { till.framed_dots() } else { till.confirmed_dots() }
  (is_ahead or device.expected_number() == till.frame_number())
    and paper == earlier + printed
    and (printed.is_empty() or device.last_row() == printed.last_items(till.width()))
}

spec fn Line.has_right_roll(self) -> Bool { @till.width() == @device.width() }

// The printer may have any row size, and be new or have been left after any quiet by another till.
pub fn Line.new(row_size: CheckedRowSize, take device: CheckedPrinter, paper: [u8]) -> Line {
  proved require device.is_idle()
  claim result.is_fair and not result.has_restarted
  claim result.earlier == paper and result.till.given_dots().is_empty()

  Line { till: Sender.new(row_size), device, paper, earlier: paper }
}

pub fn Line.give(edit self, dots: [u8]) {
  @till.add(dots) catch PartialRow(_) {}
}

pub fn Line.cancel(edit self) -> Size { @till.cancel() }

// The printer may restart at any time, even with another roll. One that restarts just before a
// quiet has lost that frame, and `hear` doesn't touch it, so this covers restarts within a turn.
pub fn Line.restart_printer(edit self, row_size: CheckedRowSize, baud: Baud) {
  @device = CheckedPrinter.new(row_size, baud)
  @has_restarted = proof_only(@till.has_opened())
}

// What happens in one turn. The printer gets `arrived`, and then the till may cancel, and gives
// `more` dots, before its sender hears `heard`.
pub data Events { arrived: List<u8>, should_cancel: Bool, more: List<u8>, heard: List<u8> }

// What each end sent in one turn, and how each failed.
pub data Turn {
  frame: List<u8>,
  answer: List<u8> = [],
  was_refused: Bool = false,
  was_out_of_step: Bool = false,
}

spec fn Turn.is_fair(self, events: Events) -> Bool {
  may_arrive_as(@frame, events.arrived) and may_arrive_as(@answer, events.heard)
}

spec fn Turn.is_clean(self, events: Events) -> Bool {
  events.arrived == @frame and events.heard == @answer
}

// One turn of the till's loop. Returns none if there's no frame to send.
pub fn Line.take_turn(edit self, events: Events) -> Turn? {
  claim @is_fair
    == (old @is_fair and if result is some(turn) { turn.is_fair(events) } else { true })
  claim @till.width() == (old @till).width() and @device.width() == (old @device).width()

  var turn = Turn { frame: try @till.frame() }
  spec is_fair_so_far = @is_fair and may_arrive_as(turn.frame, events.arrived)
  proof {
    if is_fair_so_far { damage_shows(turn.frame, events.arrived) }
  }

  @device.receive(events.arrived)
  turn.answer = @device.quiet(edit @paper) catch _ {
    turn.was_refused = true
    []
  }

  prove if is_fair_so_far and @till.width() == @device.width() { not turn.was_refused }
  prove if is_fair_so_far and not @has_restarted { turn.answer.size <= 2 }
  prove if is_fair_so_far { are_linked(@till, @device, @paper, @earlier, @has_restarted) }
  if events.should_cancel { _ = @till.cancel() }
  prove if is_fair_so_far { are_linked(@till, @device, @paper, @earlier, @has_restarted) }
  @till.add(events.more) catch PartialRow(_) {}
  prove if is_fair_so_far { are_linked(@till, @device, @paper, @earlier, @has_restarted) }
  prove if is_fair_so_far
      and may_arrive_as(turn.answer, events.heard)
      and names(events.heard, @till.confirming_number()) {
    @device.expected_number() == @till.confirming_number()
  }

  @till.hear(events.heard) catch e { turn.was_out_of_step = e is OutOfStep(_) }
  @is_fair = proof_only(@is_fair and turn.is_fair(events))
  turn
}

// The paper has gained exactly the first rows that the sender was given and hasn't taken back,
// including every confirmed one.
pub proof fn paper_is_right(line: Line) {
  require line.is_fair

  spec gained = line.paper.size - line.earlier.size
  claim line.earlier.is_prefix_of(line.paper)
    and line.paper[line.earlier.size..].is_prefix_of(line.till.given_dots())
  claim gained % line.till.width() == 0 and gained >= line.till.confirmed_rows * line.till.width()
}

// When there's no frame left, the paper has every row.
pub fn all_rows_print(edit line: Line, events: Events) -> Turn? {
  proved require line.is_fair
  claim if result is none { line.paper == line.earlier + line.till.given_dots() }

  line.take_turn(events)
}

// Cancelling takes back the last rows given, just as many as it says, and none that has printed.
pub fn cancelled_rows_never_printed(edit line: Line) -> Size {
  proved require line.is_fair

  spec given = (old line).till.given_dots()
  claim line.till.given_dots() == given[..given.size - result * line.till.width()]
  claim line.paper.is_prefix_of(line.earlier + line.till.given_dots())

  line.cancel()
}

// A sender whose row size isn't the printer's has no row printed or confirmed. It never opens the
// line, so that's still so if the printer restarts.
pub proof fn wrong_roll_prints_nothing(line: Line) {
  require line.is_fair, not line.has_restarted, not line.has_right_roll()
  claim line.paper == line.earlier and line.till.confirmed_rows == 0 and not line.till.has_opened()
}

// A printer never refuses a frame from a sender of its own row size.
pub fn right_roll_is_never_refused(edit line: Line, events: Events) -> Turn? {
  proved require line.is_fair and line.has_right_roll()
  claim if result is some(turn) and turn.is_fair(events) { not turn.was_refused }

  line.take_turn(events)
}

// With the same row size and no restart, a turn with no damage always confirms its frame.
pub fn clean_turn_confirms(edit line: Line, events: Events) -> Turn? {
  proved require line.is_fair and line.has_right_roll() and not line.has_restarted
  claim if result is some(turn) and turn.is_clean(events) {
    line.till.has_opened()
      and not line.till.has_frame_out()
      and (not (old line).till.has_opened()
        or line.till.confirmed_rows > old line.till.confirmed_rows)
  }

  line.take_turn(events)
}

// The till is never told that it's out of step unless the printer has restarted.
pub fn in_step_until_restart(edit line: Line, events: Events) -> Turn? {
  proved require line.is_fair and not line.has_restarted
  claim if result is some(turn) and turn.is_fair(events) { not turn.was_out_of_step }

  line.take_turn(events)
}

// After a restart, a turn with no damage always tells it so.
pub fn restart_is_reported(edit line: Line, events: Events) -> Turn? {
  proved require line.is_fair and line.has_restarted
  claim if result is some(turn) and turn.is_clean(events) { turn.was_out_of_step }

  line.take_turn(events)
}

// The last two laws need no Line, so they hold whatever either end has been through.

// On a clean line, a frame that the printer doesn't refuse is confirmed, or else the till is told
// to make a new sender.
pub fn clean_turn_never_misses(edit till: Sender, edit device: CheckedPrinter, edit paper: List<u8>)
    fails NotConfirmed | OutOfStep | Refused | WrongRowSize {
  proved require device.is_idle()
  claim never fails NotConfirmed(_)
  claim if succeeds { not till.has_frame_out() }

  sent = till.frame() else return
  device.receive(sent)
  till.hear(device.quiet(edit paper))
}

// A frame that's lost, cut short or changed in one byte is never taken for a sound one.
pub proof fn damage_is_caught(sent: [u8], arrived: [u8]) {
  require frame.decode(sent) is not none, may_arrive_as(sent, arrived)
  claim (frame.decode(arrived) is not none) == (arrived == sent)

  damage_shows(sent, arrived)
}
