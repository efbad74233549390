part of sender

// Whether the bytes are the packets for the rows numbered `from..to`, of all that were given.
spec fn packs_rows(bytes: [u8], given: [u8], row_size: Int, from: Int, to: Int) -> Bool {
  opaque

  (start, end) = (from * row_size, to * row_size)
  0 < row_size
    and 0 <= start <= end <= given.size
    and packs(bytes, given[start..end], row_before(given, [], row_size, start), row_size)
}

// Whether there's a row numbered `next`, and no encoding of it fits in a frame after `size` bytes.
spec fn is_full(size: Int, given: [u8], row_size: Int, next: Int) -> Bool {
  opaque

  start = next * row_size
  if not (0 <= start < start + row_size <= given.size) { return false }
  row = pattern_of(given[start..start + row_size], row_before(given, [], row_size, start))
  size + row.fewest(0) > 255
}

// How many rows come before the payload at `at`, where `first` come before them all.
spec fn start_of(waiting: Deque<Payload>, at: Int, first: Int) -> Int {
  if 0 < at <= waiting.size { waiting[at - 1].end } else { first }
}

// Whether the payload has the rows from the one numbered `start`, and fits in a frame.
spec fn holds_rows(payload: Payload, given: [u8], row_size: Int, start: Int) -> Bool {
  opaque

  start < payload.end
    and payload.packets.size <= 255
    and packs_rows(payload.packets, given, row_size, start, payload.end)
    and payload.last_row == given.first_items(payload.end * row_size).last_items(row_size)
}

// Whether the payloads hold the rows numbered `from..to` in order, and each but the last has no
// room for the next row.
spec fn are_payloads(
  waiting: Deque<Payload>,
  given: [u8],
  row_size: Int,
  from: Int,
  to: Int,
) -> Bool {
  from <= to and start_of(waiting, waiting.size, from) == to and every i in 0..waiting.size {
    payload = waiting[i]
    payload.end <= to
      and payload.last_row.size == row_size
      and holds_rows(payload, given, row_size, start_of(waiting, i, from))
      and (i == waiting.size - 1 or is_full(payload.packets.size, given, row_size, payload.end))
  }
}

proof fn later_rows_are_ignored(given: [u8], more: [u8], row_size: Int) {
  claim every bytes: List<u8>, from: Int, to: Int {
    if packs_rows(bytes, given, row_size, from, to) {
      packs_rows(bytes, given + more, row_size, from, to)
    }
  }

  claim every payload: Payload, start: Int {
    if holds_rows(payload, given, row_size, start) {
      holds_rows(payload, given + more, row_size, start)
    }
  }

  claim every size: Int, next: Int {
    if is_full(size, given, row_size, next) { is_full(size, given + more, row_size, next) }
  }
}

proof fn add_row_to_payload(
  bytes: [u8],
  row: [u8],
  given: [u8],
  row_size: Int,
  from: Int,
  to: Int,
) {
  require packs_rows(bytes, given, row_size, from, to), packs_rows(row, given, row_size, to, to + 1)
  claim packs_rows(bytes + row, given, row_size, from, to + 1)

  (start, end) = (from * row_size, to * row_size)
  above = row_before(given, [], row_size, start)
  add_rows(bytes, row, given[start..], above, row_size, end - start, end - start + row_size)
}

proof fn no_room_for_row(size: Int, row: [u8], given: [u8], row_size: Int, next: Int) {
  require packs_rows(row, given, row_size, next, next + 1), size + row.size > 255
  claim is_full(size, given, row_size, next)
}

proof fn rows_are_best(bytes: [u8], given: [u8], row_size: Int, from: Int, to: Int) {
  require packs_rows(bytes, given, row_size, from, to)

  spec start = from * row_size
  claim sends_best(
    bytes,
    given[start..to * row_size],
    given[..start].last_items(row_size),
    row_size,
  )
  claim bytes.is_empty() == (from == to)

  packed_is_best(
    bytes,
    given[start..to * row_size],
    row_before(given, [], row_size, start),
    row_size,
  )
}

// At worst, the widest row takes four literals.
proof fn row_fits_frame(bytes: [u8], row: [u8], above: [u8]) {
  require 1 <= row.size <= 250, packs(bytes, row, above, row.size)
  claim 1 <= bytes.size <= 255

  at_most_literals(pattern_of(row, above), 0)
}
