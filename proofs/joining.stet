// What follows from meaning.stet about a stream that comes after another, or after a refusal.

import ../meaning { all_dots, covered, is_valid, length, prints, row_dots, row_end, sends_best }
import ./reading { rest_of_stream, size_of_row }

pub proof fn joined_prints(first: [u8], logo: [u8], second: [u8], body: [u8], row_size: Int) {
  require row_size > 0
  require sends_best(first, logo, [], row_size), sends_best(second, body, [], row_size)
  claim every held: List<u8> {
    if held.size == row_size { prints(first + second, logo + body, held, false) }
  } by {
    joined_under(first, logo, second, body, held)
  }
}

proof fn joined_under(first: [u8], logo: [u8], second: [u8], body: [u8], held: [u8]) {
  require held.size > 0
  require sends_best(first, logo, [], held.size), sends_best(second, body, [], held.size)
  claim prints(first + second, logo + body, held, false)

  reads_both(first, second, body, 0, held, false)
}

// Reads what's left of `first` from `at` on, and then `second`, which prints `dots`.
proof fn reads_both(first: [u8], second: [u8], dots: [u8], at: Int, above: [u8], has_above: Bool) {
  require above.size > 0, 0 <= at, is_valid(first, at, above.size, has_above)
  require has_above or at == 0, sends_best(second, dots, [], above.size)
  decreases max(first.size - at, 0)
  claim is_valid(first + second, at, above.size, has_above)
  claim all_dots(first + second, at, above, has_above)
    == all_dots(first, at, above, has_above) + dots

  if row_end(first, at, above.size, has_above) is some(end) {
    size_of_row(first, at, above, has_above)
    row_ignores_rest(first, second, at, above, has_above)
    reads_both(first, second, dots, end, row_dots(first, at, above), true)
  } else {
    // The first stream has ended, and the second doesn't depend on the row that it left.
    prove prints(second, dots, above, has_above)
    rest_of_stream(first + second, first.size, 0, above)
  }
}

// A whole row is read the same whatever comes after it.
proof fn row_ignores_rest(stream: [u8], rest: [u8], at: Int, above: [u8], has_above: Bool) {
  require row_end(stream, at, above.size, has_above) is not none
  decreases above.size
  claim row_end(stream + rest, at, above.size, has_above)
    == row_end(stream, at, above.size, has_above)
  claim row_dots(stream + rest, at, above) == row_dots(stream, at, above)

  if above.size > 0 {
    header = stream[at]
    row_ignores_rest(stream, rest, at + length(header), above[covered(header)..], has_above)
  }
}

// A printer with no row prints all of a stream that was packed under `above`, or else none of it.
pub proof fn all_or_nothing(stream: [u8], dots: [u8], above: [u8], row_size: Int) {
  require row_size > 0, above.size == 0 or above.size == row_size
  require sends_best(stream, dots, above, row_size)
  claim every held: List<u8> {
    if held.size == row_size { is_all_or_nothing(stream, dots, held) }
  } by {
    if above.size > 0 { without_row(stream, dots, above, held) }
  }
}

pub spec fn is_all_or_nothing(stream: [u8], dots: [u8], held: [u8]) -> Bool {
  all_dots(stream, 0, held, false) == if is_valid(stream, 0, held.size, false) { dots } else { [] }
}

proof fn without_row(stream: [u8], dots: [u8], above: [u8], held: [u8]) {
  require above.size > 0, held.size == above.size, prints(stream, dots, above, true)
  claim is_all_or_nothing(stream, dots, held)

  if row_end(stream, 0, held.size, false) is not none { row_ignores_above(stream, 0, above, held) }
}

// A row with no copies is read the same whatever is above it.
proof fn row_ignores_above(stream: [u8], at: Int, above: [u8], held: [u8]) {
  require held.size == above.size, row_end(stream, at, held.size, false) is not none
  decreases above.size
  claim row_end(stream, at, above.size, true) == row_end(stream, at, held.size, false)
  claim row_dots(stream, at, above) == row_dots(stream, at, held)

  if above.size > 0 {
    header = stream[at]
    row_ignores_above(
      stream,
      at + length(header),
      above[covered(header)..],
      held[covered(header)..],
    )
  }
}
