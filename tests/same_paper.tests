// The printer does just what the plain one does, with streams that no packer would write too.

import random
import rowpack
import ../demo/picture { Roll }
import ../demo/receipt
import ./drawn { any_row_size, any_stream }
import ./in_turn
import ./plain { Printed }

fn check(stream: [u8], row_size: rowpack.RowSize) {
  var printer = rowpack.Printer.new(row_size), printed = Printed { dots: [] }
  printer.print(stream, edit printed.dots) catch e { printed.refusal = (e.reason.name, e.offset) }
  expect printed == plain.print(stream, row_size)
  if printed.refusal is not none or stream.is_empty() { return }

  // The last row is still there to be copied.
  var copied = List<u8>()
  printer.print(List.filled(row_size, u8(0)), edit copied)
  expect copied == printed.dots.last_items(row_size)
}

test "any valid stream" (seed: u64) {
  set_time_limit(120s)
  var rng = random.new(seed)
  row_size = any_row_size(edit rng)
  check(any_stream(row_size, false, edit rng), row_size)
}

test "a stream that's cut off or has a wrong byte" (seed: u64) {
  set_time_limit(120s)
  var rng = random.new(seed)
  row_size = any_row_size(edit rng)
  var stream = any_stream(row_size, false, edit rng)
  if stream.is_empty() { return }

  check(stream[..rng.below(stream.size)], row_size)
  stream[rng.below(stream.size)] = u8(rng.below(256))
  check(stream, row_size)
}

test "one printer takes several long streams in turn, and some are damaged" (seed: u64) {
  set_time_limit(120s)
  expect in_turn.printer_matches(seed)
}

test "the longest literal, starting at each place in a block" {
  set_time_limit(120s)
  row_size = each(64, 128)

  // Its first byte would be a valid row, if it were mistaken for a header.
  literal = concat([[u8(0xbf)], List.filled_by(64, i => u8(row_size - 1 - i))])

  // Rows that don't shrink aren't listed, so some that do come first.
  blank = [u8(0xff), 0].repeat(row_size / 64) + List.filled(each(0..64), u8(row_size - 1))
  check(blank + literal.repeat(6), row_size)
}

test "receipts with a coupon" {
  set_time_limit(120s)
  roll = each(Roll.all)
  var rng = random.new(1)
  dots = receipt.of_height(roll, 700, true, edit rng).dots
  check(rowpack.pack(dots, roll.row_size()), roll.row_size())
}
