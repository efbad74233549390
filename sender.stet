// The till's end of a checked line. It keeps each row until the printer has confirmed it.

// The answers come from outside, so every index and sum here has to be proved safe.
must only panic explicitly

import ./frame { CheckedRowSize }
import ./packer { Packer, PartialRow }

const max_misses = 8

// A frame has missed eight times. Its rows may have printed or not, and the Sender still has them.
pub data NotConfirmed { confirmed_rows: Size }

pub NotConfirmed is Shown {
  fn text(self) -> Text {
    "a frame missed {max_misses} times, with {@confirmed_rows.with_noun("row", "rows")} confirmed"
  }
}

// A frame that the till has asked for, and the printer hasn't confirmed.
type FrameOut { bytes: List<u8>, rows: Size, misses: Size = 0 }

pub type Sender {
  row_size: CheckedRowSize,
  packer: Packer,

  // The packets of each row that isn't in a frame yet.
  waiting: Deque<List<u8>> = Deque(),

  // Whether the empty frame that comes first has been confirmed.
  is_open: Bool = false,

  // The number of the frame that's out, or else of the next one.
  number: u8 = 0,
  out: FrameOut? = none,
  pub readonly confirmed_rows: Size = 0,
}

pub fn Sender.new(row_size: CheckedRowSize) -> Sender {
  Sender { row_size, packer: Packer.new(row_size) }
}

// How many rows are waiting, or in the frame that's out.
pub fn Sender.unconfirmed_rows(self) -> Size { @waiting.size + (@out?.rows else 0) }

// Adds any number of whole rows to those that are waiting. If it fails, nothing has changed.
pub fn Sender.add(edit self, dots: [u8]) fails PartialRow {
  extra_bytes = dots.size % @row_size
  if extra_bytes > 0 { fail PartialRow { extra_bytes } }

  // The packer needs much more room than it fills, so each row is copied out of one list.
  var packets = List<u8>()
  for row in dots.chunks(@row_size) {
    packets.clear()
    @packer.pack(row, edit packets)
    @waiting.push_back(packets)
  }
}

// Returns the bytes to send, which stay the same until they're confirmed, or none if all is sent.
pub fn Sender.frame(edit self) -> List<u8>? {
  if @out is some(out) { return out.bytes }
  if @is_open and @waiting.is_empty() { return none }

  var payload = List<u8>(), rows: Size = 0
  while @is_open
      and @waiting.first() is some(row)
      and payload.size + row.size <= frame.max_payload {
    payload.extend(row)
    @waiting.pop_front()
    rows += 1
  }

  bytes = frame.encode(@number, payload)
  @out = FrameOut { bytes, rows }
  bytes
}

// Takes all that came back after a frame was sent, which may be nothing. It fails on a frame's
// eighth miss, and the till may then go on, with eight more tries.
pub fn Sender.hear(edit self, answer: [u8]) fails NotConfirmed {
  edit out = @out else return
  following = frame.number_after(@number)
  if answer == frame.answer(following) {
    @confirmed_rows = Size.of(@confirmed_rows + out.rows) else count_is_full()
    @number = following
    @is_open = true
    @out = none
  } else if out.misses + 1 < max_misses {
    out.misses += 1
  } else {
    out.misses = 0
    fail NotConfirmed { confirmed_rows: @confirmed_rows }
  }
}

fn count_is_full() -> never { panic("one sender has sent more than 2^56 rows") }
