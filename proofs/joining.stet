// What follows from meaning.stet about a stream that comes after another.

import ../meaning { all_dots, covered, is_valid, length, prints, row_dots, row_end, sends_best }
import ./reading { rest_of_stream, size_of_row }

pub proof fn joined_prints(first: [u8], logo: [u8], second: [u8], body: [u8], row_size: Int) {
  require row_size > 0
  require sends_best(first, logo, [], row_size), sends_best(second, body, [], row_size)
  claim every held: List<u8> {
    if held.size == row_size { prints(first + second, logo + body, held, false) }
  } by {
    joined_under(first, logo, second, body, held)
  }
}

proof fn joined_under(first: [u8], logo: [u8], second: [u8], body: [u8], held: [u8]) {
  require held.size > 0
  require sends_best(first, logo, [], held.size), sends_best(second, body, [], held.size)
  claim prints(first + second, logo + body, held, false)

  prove prints(first, logo, held, false)

  reads_both(first, second, body, 0, held, false)
}

// Reads what's left of `first` from `at` on, and then `second`, which prints `dots`.
proof fn reads_both(first: [u8], second: [u8], dots: [u8], at: Int, above: [u8], has_above: Bool) {
  require above.size > 0, 0 <= at, is_valid(first, at, above.size, has_above)
  require has_above or at == 0, sends_best(second, dots, [], above.size)
  decreases max(first.size - at, 0)
  claim is_valid(first + second, at, above.size, has_above)
  claim all_dots(first + second, at, above, has_above)
    == all_dots(first, at, above, has_above) + dots

  if row_end(first, at, above.size, has_above) is some(end) {
    size_of_row(first, at, above, has_above)
    row_ignores_rest(first, second, at, above, has_above)
    reads_both(first, second, dots, end, row_dots(first, at, above), true)
  } else {
    prove prints(second, dots, above, has_above)
    prove (first + second)[first.size..] == second
    rest_of_stream(first + second, first.size, 0, above)
  }
}

// A whole row is read the same whatever comes after it.
proof fn row_ignores_rest(stream: [u8], rest: [u8], at: Int, above: [u8], has_above: Bool) {
  require row_end(stream, at, above.size, has_above) is not none
  decreases above.size
  claim row_end(stream + rest, at, above.size, has_above)
    == row_end(stream, at, above.size, has_above)
  claim row_dots(stream + rest, at, above) == row_dots(stream, at, above)

  if above.size > 0 {
    header = stream[at]
    row_ignores_rest(stream, rest, at + length(header), above[covered(header)..], has_above)
  }
}
