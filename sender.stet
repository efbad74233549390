// The till's end of a checked line. It keeps each row until it's confirmed or taken back.

// The answers come from outside, so every index and sum here has to be proved safe.
must only panic explicitly

part proofs/sender

import ./frame { CheckedRowSize }
import ./line_meaning { carries_rows, following, names, opens_line, payload_of, says_out_of_step }
import ./meaning { sends_best }
import ./packer { Packer, PartialRow }
import ./proofs/fewest { at_most_literals, pattern_of }
import ./proofs/packing { add_rows, packs, row_before }
import ./proofs/round_trip { packed_is_best }

const max_misses = 8

// A frame has missed eight times. Its rows may have printed or not, and the Sender still has them.
pub data NotConfirmed { confirmed_rows: Size }

pub NotConfirmed is Shown {
  fn text(self) -> Text {
    "a frame missed {max_misses} times, with {@confirmed_rows.with_noun("row", "rows")} confirmed"
  }
}

// The printer has restarted, or expects another number, so this Sender can't get through. The rows
// of the frame that's out may have printed or not.
pub data OutOfStep { confirmed_rows: Size }

pub OutOfStep is Shown {
  fn text(self) -> Text {
    rows = @confirmed_rows.with_noun("row", "rows")
    "the printer is out of step, with {rows} confirmed, so a new sender is needed"
  }
}

// Rows that are waiting to go in one frame. `end` counts them and all the rows before them.
type Payload { packets: List<u8>, end: Size, last_row: List<u8> }

// A frame that the till has asked for, and the printer hasn't confirmed.
type FrameOut { bytes: List<u8>, rows: Size, misses: Size = 0 }

pub type Sender {
  row_size: CheckedRowSize,
  packer: Packer,

  // The rows that aren't in a frame yet. Only the last payload can still gain any.
  waiting: Deque<Payload> = Deque(),

  // The last row that was put in a frame, which is empty if there's none.
  last_framed_row: List<u8> = [],

  // The number of the frame of rows that's out, or else of the next one. It's none until the
  // opening frame has been confirmed.
  number: u8? = none,

  out: FrameOut? = none,
  given_rows: Size = 0,
  pub readonly confirmed_rows: Size = 0,

  // All the dots that it was given and hasn't taken back, which only the claims keep.
  given: ProofOnly<List<u8>> = proof_only([]),
}
  claim @packer.width() == @row_size and @packer.last_row() == @given.last_items(@row_size)
  claim @last_framed_row == @framed_dots().last_items(@row_size)
  claim @number is not none or @confirmed_rows == 0

  // No row is lost. The confirmed ones come first, then the frame's, and then those that wait.
  claim @given.size == @given_rows * @row_size
  claim are_payloads(@waiting, @given, @row_size, @framed_rows(), @given_rows)
  claim if @out is some(out) {
    out.misses < 8
      and if @number is some(number) {
        carries_rows(out.bytes, number)
          and out.rows > 0
          and packs_rows(payload_of(out.bytes), @given, @row_size, @confirmed_rows, @framed_rows())
      } else {
        opens_line(out.bytes, @row_size) and out.rows == 0
      }
  }

spec fn Sender.framed_rows(self) -> Int { @confirmed_rows + (@out?.rows else 0) }

pub spec fn Sender.width(self) -> Int { @row_size }
pub spec fn Sender.has_opened(self) -> Bool { @number is not none }
pub spec fn Sender.has_frame_out(self) -> Bool { @out is not none }
pub spec fn Sender.frame_number(self) -> u8? { @number }
pub spec fn Sender.given_dots(self) -> [u8] { @given }
pub spec fn Sender.confirmed_dots(self) -> [u8] { @given.first_items(@confirmed_rows * @row_size) }

// The number in the answer that confirms the frame that's out.
pub spec fn Sender.confirming_number(self) -> u8 {
  if @number is some(number) { following(number) } else { 1 }
}

// The confirmed rows, and those of the frame that's out.
pub spec fn Sender.framed_dots(self) -> [u8] { @given.first_items(@framed_rows() * @row_size) }

pub fn Sender.new(row_size: CheckedRowSize) -> Sender {
  claim result.row_size == row_size and result.given.is_empty()
  claim not result.has_opened() and result.out is none

  Sender { row_size, packer: Packer.new(row_size) }
}

// How many rows are waiting, or in the frame that's out.
pub fn Sender.unconfirmed_rows(self) -> Size {
  claim never panics
  claim (@confirmed_rows + result) * @row_size == @given.size

  @given_rows - @confirmed_rows
}

// Adds any number of whole rows to those that are waiting. If it fails, nothing has changed.
pub fn Sender.add(edit self, dots: [u8]) fails PartialRow {
  claim terminates
  claim never panics except [count_is_full]
  claim before count_is_full() { old @given_rows + dots.size / old @row_size > 1 << 56 }
  claim fails == (dots.size % @row_size != 0)
  claim if fails PartialRow { extra_bytes } { extra_bytes == dots.size % @row_size }
  claim if fails { identical(self, old self) } else { @given == old @given + dots }
  claim @has_sent_same(old self)

  extra_bytes = dots.size % @row_size
  if extra_bytes > 0 { fail PartialRow { extra_bytes } }

  // The packer needs much more room than it fills, so each row is copied out of one list.
  var scratch = List<u8>()
  row_size = @row_size
  for row in 0..dots.size / row_size {
    @add_row(dots[row * row_size..(row + 1) * row_size], edit scratch)
  }
}

// Whether the two differ only in the rows that are waiting.
spec fn Sender.has_sent_same(self, other: Sender) -> Bool {
  @row_size == other.row_size
    and @number == other.number
    and identical(@out, other.out)
    and @confirmed_rows == other.confirmed_rows
}

fn Sender.add_row(edit self, row: [u8], edit packets: List<u8>) fails PartialRow {
  proved require row.size == @row_size

  claim succeeds and @has_sent_same(old self)
  claim @given == old @given + row and @given_rows == old @given_rows + 1

  packets.clear()
  @packer.pack(row, edit packets)
  proof {
    row_fits_frame(packets, row, @given.last_items(@row_size))
    later_rows_are_ignored(@given, row, @row_size)
  }

  prove packs_rows(packets, @given + row, @row_size, @given_rows, @given_rows + 1)
  end = Size.of(@given_rows + 1) else count_is_full()
  if edit @waiting.last() is some(last) and last.packets.size + packets.size <= frame.max_payload {
    spec start = start_of(old @waiting, old @waiting.size - 1, (old self).framed_rows())
    proof add_row_to_payload(last.packets, packets, @given + row, @row_size, start, @given_rows)
    last.packets.extend(packets)
    last.end = end
    last.last_row.copy_from(row)
  } else {
    proof {
      if @waiting.last() is some(full) {
        no_room_for_row(full.packets.size, packets, @given + row, @row_size, @given_rows)
      }
    }

    @waiting.push_back(Payload { packets, end, last_row: row })
  }

  @given_rows = end
  @given = proof_only(@given + row)
}

// Returns the bytes to send, which stay the same until they're confirmed, or none if all is sent.
pub fn Sender.frame(edit self) -> List<u8>? {
  claim terminates
  claim never panics
  claim (result is none) == (@has_opened() and @confirmed_rows == @given_rows)
  claim if @out is some(out) { result == out.bytes } else { result is none }
  claim identical(self, Sender {
    ..old self,
    waiting: @waiting,
    last_framed_row: @last_framed_row,
    out: @out,
  })

  claim if old @out is not none { identical(self, old self) }

  // The payload is a shortest stream for the frame's rows, under the last confirmed one.
  claim if result is some(sent) {
    confirmed = @confirmed_dots()
    dots = @framed_dots()[confirmed.size..]
    sends_best(payload_of(sent), dots, confirmed.last_items(@row_size), @row_size)
      and payload_of(sent).is_empty() == not @has_opened()
  } by {
    if @has_opened() and @out is some(last) {
      rows_are_best(payload_of(last.bytes), @given, @row_size, @confirmed_rows, @framed_rows())
    }
  }

  // A new frame has eight tries, and no room for the next row.
  claim if old @out is none and @out is some(out) {
    out.misses == 0
      and (not @has_opened()
        or @framed_rows() == @given_rows
        or is_full(payload_of(out.bytes).size, @given, @row_size, @framed_rows()))
  }

  if @out is some(out) { return out.bytes }

  number = @number else {
    opening = frame.encode_opening(u8(@row_size))
    @out = FrameOut { bytes: opening, rows: 0 }
    return opening
  }

  payload = try @waiting.pop_front()
  prove holds_rows(payload, @given, @row_size, @confirmed_rows)
  prove every i in 0..@waiting.size { @waiting[i] == (old @waiting)[i + 1] }

  bytes = frame.encode_rows(number, payload.packets)
  @out = FrameOut { bytes, rows: payload.end - @confirmed_rows }
  @last_framed_row = payload.last_row
  bytes
}

// Takes all that came back after a frame was sent, which may be nothing. It fails on a frame's
// eighth miss, and the till may then go on, with eight more tries. It also fails if the printer is
// out of step, and the till then needs a new Sender.
pub fn Sender.hear(edit self, answer: [u8]) fails NotConfirmed | OutOfStep {
  claim terminates
  claim never panics
  claim @given == old @given and @row_size == old @row_size
  claim if fails NotConfirmed { confirmed_rows } { confirmed_rows == @confirmed_rows }
  claim if fails OutOfStep { confirmed_rows } { confirmed_rows == @confirmed_rows }
  claim (fails OutOfStep(_)) == (old @out is not none and says_out_of_step(answer))
  claim if old @out is some(sent) {
    if names(answer, (old self).confirming_number()) {
      succeeds
        and @out is none
        and @number == (old self).confirming_number()
        and @confirmed_rows == old @confirmed_rows + sent.rows
    } else if says_out_of_step(answer) {
      identical(self, old self)
    } else {
      fails == (sent.misses == 7) and identical(self, Sender {
        ..old self,
        out: FrameOut { ..sent, misses: (sent.misses + 1) % 8 },
      })
    }
  } else {
    succeeds and identical(self, old self)
  }

  edit out = @out else return
  next = if @number is some(number) { frame.number_after(number) } else { frame.first_number }
  if answer == frame.answer(next) {
    @confirmed_rows += out.rows
    @number = next
    @out = none
  } else if answer == frame.out_of_step {
    fail OutOfStep { confirmed_rows: @confirmed_rows }
  } else if out.misses + 1 < max_misses {
    out.misses += 1
  } else {
    out.misses = 0
    fail NotConfirmed { confirmed_rows: @confirmed_rows }
  }
}

// Takes back the rows that are waiting, as if they'd never been given, and returns how many.
//
// A frame that's out stays out until it's confirmed, since it may have printed already. If so, the
// printer would take other rows under its number for a repeat, and confirm them without printing.
pub fn Sender.cancel(edit self) -> Size {
  claim terminates
  claim never panics
  claim @given == (old self).framed_dots() and @has_sent_same(old self)
  claim @unconfirmed_rows() == (old self).unconfirmed_rows() - result
  claim @unconfirmed_rows() == (@out?.rows else 0)

  taken_back = @unconfirmed_rows() - (@out?.rows else 0)
  @given = proof_only(@framed_dots())
  @given_rows -= taken_back
  @waiting = Deque()
  @packer.rewind(@last_framed_row)
  taken_back
}

fn count_is_full() -> never { panic("one sender has been given more than 2^56 rows") }
