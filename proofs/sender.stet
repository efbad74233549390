part of sender

// Whether the bytes are the packets for the rows numbered `from..to`, of all that were given.
spec fn packs_rows(bytes: [u8], given: [u8], row_size: Int, from: Int, to: Int) -> Bool {
  opaque

  (start, end) = (from * row_size, to * row_size)
  0 < row_size
    and 0 <= start <= end <= given.size
    and packs(bytes, given[start..end], row_before(given, [], row_size, start), row_size)
}

// The fewest bytes that the row with this number can take, or 0 if there's no such row.
spec fn row_cost(given: [u8], row_size: Int, row: Int) -> Int {
  opaque

  start = row * row_size
  if not (0 <= start < start + row_size <= given.size) { return 0 }
  pattern_of(given[start..start + row_size], row_before(given, [], row_size, start)).fewest(0)
}

// How many rows come before the payload at `at`, where `first` come before them all.
spec fn start_of(waiting: Deque<Payload>, at: Int, first: Int) -> Int {
  if 0 < at <= waiting.size { waiting[at - 1].end } else { first }
}

// Whether the payloads hold the rows in order from the one numbered `first`, and each but the last
// has no room for the next row.
spec fn are_payloads(waiting: Deque<Payload>, given: [u8], row_size: Int, first: Int) -> Bool {
  every i in 0..waiting.size {
    (packets, start, end) = (waiting[i].packets, start_of(waiting, i, first), waiting[i].end)
    start < end
      and packets.size <= 255
      and packs_rows(packets, given, row_size, start, end)
      and (i == waiting.size - 1 or packets.size + row_cost(given, row_size, end) > 255)
  }
}

proof fn later_rows_are_ignored(given: [u8], more: [u8], row_size: Int) {
  claim every bytes: List<u8>, from: Int, to: Int {
    if packs_rows(bytes, given, row_size, from, to) {
      packs_rows(bytes, given + more, row_size, from, to)
    }
  }
}

proof fn one_more_row(bytes: [u8], row: [u8], given: [u8], row_size: Int, from: Int, to: Int) {
  require packs_rows(bytes, given, row_size, from, to), packs_rows(row, given, row_size, to, to + 1)
  claim packs_rows(bytes + row, given, row_size, from, to + 1)

  (start, end) = (from * row_size, to * row_size)
  above = row_before(given, [], row_size, start)
  add_rows(bytes, row, given[start..], above, row_size, end - start, end - start + row_size)
}

proof fn rows_are_best(bytes: [u8], given: [u8], row_size: Int, from: Int, to: Int) {
  require packs_rows(bytes, given, row_size, from, to)

  spec start = from * row_size
  claim sends_best(
    bytes,
    given[start..to * row_size],
    given[..start].last_items(row_size),
    row_size,
  )
  claim bytes.is_empty() == (from == to)

  packed_is_best(
    bytes,
    given[start..to * row_size],
    row_before(given, [], row_size, start),
    row_size,
  )
}

// At worst, the widest row takes four literals.
proof fn row_fits_frame(bytes: [u8], row: [u8], above: [u8]) {
  require 1 <= row.size <= 250, packs(bytes, row, above, row.size)
  claim 1 <= bytes.size <= 255

  at_most_literals_from(pattern_of(row, above), 0)
}

proof fn at_most_literals_from(row: Pattern, at: Int) {
  require 0 <= at <= row.size()
  decreases row.size() - at
  claim row.fewest(at) <= row.size() - at + (row.size() - at + 63) / 64

  if at < row.size() {
    count = min(row.size() - at, 64)
    no_header_beats(row, at, u8(127 + count))
    at_most_literals_from(row, at + count)
  }
}
