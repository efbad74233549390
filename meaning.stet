// What a stream means and how long it takes, for the claims on the packer and the printer. It
// shares no code or constants with them, so that one slip can't change both.

import ./printer { Reason }

// How many bytes of the row a packet covers.
pub spec fn covered(header: u8) -> Int {
  if header < 128 { Int(header) + 1 } else { Int(header) % 64 + 1 }
}

// How many bytes of the stream a packet takes, with its header.
pub spec fn length(header: u8) -> Int {
  if header < 128 { 1 } else if header < 192 { 1 + covered(header) } else { 2 }
}

// Where the packets that start at `offset` fill the row's last `room` bytes, or none if they don't.
pub spec fn row_end(stream: [u8], offset: Int, room: Int, has_above: Bool) -> Int? {
  decreases max(room, 0)
  claim if result is some(end) and room > 0 { offset < end <= stream.size }

  if room <= 0 { return offset }
  header = try stream.get(offset)
  if covered(header) > room or offset + length(header) > stream.size { return none }
  if header < 128 and not has_above { return none }
  row_end(stream, offset + length(header), room - covered(header), has_above)
}

// The dots that those packets stand for, where `above` is the same part of the previous row.
pub spec fn row_dots(stream: [u8], offset: Int, above: [u8]) -> [u8] {
  decreases above.size

  header = stream.get(offset) else return []
  count = covered(header)
  next = offset + length(header)
  if count > above.size or next > stream.size { return [] }

  dots = if header < 128 {
    above[..count]
  } else if header < 192 {
    stream[offset + 1..next]
  } else {
    List.filled(count, stream[offset + 1])
  }

  dots + row_dots(stream, next, above[count..])
}

// Whether the stream, from `offset` on, is nothing but whole rows.
pub spec fn is_valid(stream: [u8], offset: Int, row_size: Int, has_above: Bool) -> Bool {
  decreases max(stream.size - offset, 0)

  if offset >= stream.size or row_size <= 0 { return offset == stream.size }
  row_end(stream, offset, row_size, has_above) is some(end)
    and is_valid(stream, end, row_size, true)
}

// The dots of each row from `offset` on, up to the first one that isn't valid.
pub spec fn all_dots(stream: [u8], offset: Int, above: [u8], has_above: Bool) -> [u8] {
  decreases max(stream.size - offset, 0)

  if above.size == 0 { return [] }
  end = row_end(stream, offset, above.size, has_above) else return []
  row = row_dots(stream, offset, above)
  row + all_dots(stream, end, row, true)
}

// Whether a printer that holds the row `above` accepts the stream, and prints just these dots.
pub spec fn prints(stream: [u8], dots: [u8], above: [u8], has_above: Bool) -> Bool {
  is_valid(stream, 0, above.size, has_above) and all_dots(stream, 0, above, has_above) == dots
}

// Whether it does, and wouldn't for any shorter stream.
pub spec fn is_shortest(stream: [u8], dots: [u8], above: [u8], has_above: Bool) -> Bool {
  prints(stream, dots, above, has_above) and every other: List<u8> {
    not prints(other, dots, above, has_above) or stream.size <= other.size
  }
}

// Whether the stream is a shortest one for these dots, under the row `above`. If that's empty, the
// stream has to be a shortest one for a printer with no row, and print the same on any other.
pub spec fn sends_best(stream: [u8], dots: [u8], above: [u8], row_size: Int) -> Bool {
  if above.size > 0 { return is_shortest(stream, dots, above, true) }
  every held: List<u8> {
    held.size != row_size
      or (is_shortest(stream, dots, held, false) and prints(stream, dots, held, true))
  }
}

pub spec data Fault { reason: Reason, offset: Int }

// What's first wrong with the packets that should fill the row's last `room` bytes.
pub spec fn row_fault(stream: [u8], offset: Int, room: Int, has_above: Bool) -> Fault? {
  decreases max(room, 0)

  if room <= 0 { return none }
  header = stream.get(offset) else return Fault { reason: :row_unfinished, offset }
  if covered(header) > room { return Fault { reason: :past_row_end, offset } }
  if offset + length(header) > stream.size { return Fault { reason: :cut_short, offset } }
  if header < 128 and not has_above { return Fault { reason: :no_row_above, offset } }
  row_fault(stream, offset + length(header), room - covered(header), has_above)
}

// What's wrong with the first row from `offset` on that isn't valid.
pub spec fn first_fault(stream: [u8], offset: Int, row_size: Int, has_above: Bool) -> Fault? {
  decreases max(stream.size - offset, 0)

  if offset >= stream.size or row_size <= 0 { return none }
  end = row_end(stream, offset, row_size, has_above)
    else return row_fault(stream, offset, row_size, has_above)
  first_fault(stream, end, row_size, true)
}

pub spec fn is_fault(fault: Fault?, reason: Reason, offset: Int) -> Bool {
  fault is some(found) and found.reason == reason and found.offset == offset
}

// Whether this is how long the bytes take at ten bits each, rounded up to a microsecond. A time
// that's too long for a Duration has to be the longest one, which is about 36,000 years.
pub spec fn is_line_time(time: Duration, bytes: Int, baud: Int) -> Bool {
  micros = (bytes * 10 * 1_000_000).ceil_div(max(baud, 1))
  time.micros() == min(micros, 1 << 60)
}
