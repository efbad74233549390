// What a stream means and how long it takes, for the printer's claims. It shares no code or
// constants with the printer, so that one slip can't change both.

// How many bytes of the row a packet covers.
spec fn covered(header: u8) -> Int {
  if header < 128 { Int(header) + 1 } else { Int(header) % 64 + 1 }
}

// How many bytes of the stream a packet takes, with its header.
spec fn length(header: u8) -> Int {
  if header < 128 { 1 } else if header < 192 { 1 + covered(header) } else { 2 }
}

// Where the packets that start at `offset` fill the row's last `room` bytes, or none if they don't.
pub spec fn row_end(stream: [u8], offset: Int, room: Int, has_above: Bool) -> Int? {
  decreases max(room, 0)
  claim if result is some(end) and room > 0 { offset < end <= stream.size }

  if room <= 0 { return offset }
  header = try stream.get(offset)
  if covered(header) > room or offset + length(header) > stream.size { return none }
  if header < 128 and not has_above { return none }
  row_end(stream, offset + length(header), room - covered(header), has_above)
}

// The dots that those packets stand for, where `above` is the same part of the previous row.
pub spec fn row_dots(stream: [u8], offset: Int, above: [u8]) -> [u8] {
  decreases above.size

  header = stream.get(offset) else return []
  count = covered(header)
  next = offset + length(header)
  if count > above.size or next > stream.size { return [] }

  dots = if header < 128 {
    above[..count]
  } else if header < 192 {
    stream[offset + 1..next]
  } else {
    List.filled(count, stream[offset + 1])
  }

  dots + row_dots(stream, next, above[count..])
}

// Whether the stream, from `offset` on, is nothing but whole rows.
pub spec fn is_valid(stream: [u8], offset: Int, row_size: Int, has_above: Bool) -> Bool {
  decreases max(stream.size - offset, 0)

  if offset >= stream.size or row_size <= 0 { return offset == stream.size }
  row_end(stream, offset, row_size, has_above) is some(end)
    and is_valid(stream, end, row_size, true)
}

// The dots of each row from `offset` on, up to the first one that isn't valid.
pub spec fn all_dots(stream: [u8], offset: Int, above: [u8], has_above: Bool) -> [u8] {
  decreases max(stream.size - offset, 0)

  if above.size == 0 { return [] }
  end = row_end(stream, offset, above.size, has_above) else return []
  row = row_dots(stream, offset, above)
  row + all_dots(stream, end, row, true)
}

// Whether this is how long the bytes take at ten bits each, rounded up to a microsecond. It allows
// any answer beyond a thousand years, since a Duration's range is limited.
pub spec fn is_line_time(time: Duration, bytes: Int, baud: Int) -> Bool {
  micros = (bytes * 10 * 1_000_000).ceil_div(max(baud, 1))
  time.micros() == micros or micros > 1000 * 366 * 86_400 * 1_000_000
}
