// The printer does just what the plain one does, with streams that no packer would write too.

import random
import rowpack
import ../demo/picture { Roll }
import ../demo/receipt
import ./plain { Printed }

fn check(stream: [u8], row_size: rowpack.RowSize) {
  var printer = rowpack.Printer.new(row_size), printed = Printed { dots: [] }
  printer.print(stream, edit printed.dots) catch e { printed.refusal = (e.reason.name, e.offset) }
  expect printed == plain.print(stream, row_size)
  if printed.refusal is not none or stream.is_empty() { return }

  // The last row is still there to be copied.
  var copied = List<u8>()
  printer.print(List.filled(row_size, u8(0)), edit copied)
  expect copied == printed.dots.last_items(row_size)
}

// Adds a row of packets that each cover at most `longest` bytes.
fn add_row(edit stream: List<u8>, row_size: Size, longest: Int, edit rng: random.Rng) {
  is_first = stream.is_empty()
  var room = row_size
  while room > 0 {
    kind = if is_first { rng.between(1, 2) } else { rng.below(3) }
    most = min(min(room, longest), if kind == 0 { 128 } else { 64 })
    count = if rng.below(2) == 0 { most } else { rng.between(1, most) }
    stream.push(u8([0, 0x80, 0xc0][kind] + count - 1))
    stream.extend(rng.bytes([0, count, 1][kind]))
    room -= count
  }
}

fn any_stream(row_size: Size, edit rng: random.Rng) -> List<u8> {
  size = rng.below([200, 600, 6000][rng.below(3)])
  shortest = [1, 2, 4, 16][rng.below(4)]
  var stream = List<u8>()
  while stream.size < size {
    add_row(edit stream, row_size, shortest << rng.below(6), edit rng)
    if row_size <= 128 and rng.below(4) == 0 {
      stream.grow_by([1, 2, 70][rng.below(3)], u8(row_size - 1))
    }
  }

  stream
}

fn any_row_size(edit rng: random.Rng) -> Int {
  if rng.below(3) == 0 {
    [1, 48, 63, 64, 65, 72, 127, 128][rng.below(8)]
  } else {
    rng.between(1, 140)
  }
}

test "any valid stream" (seed: u64) {
  set_time_limit(120s)
  var rng = random.new(seed)
  row_size = any_row_size(edit rng)
  check(any_stream(row_size, edit rng), row_size)
}

test "a stream that's cut off or has a wrong byte" (seed: u64) {
  set_time_limit(120s)
  var rng = random.new(seed)
  row_size = any_row_size(edit rng)
  var stream = any_stream(row_size, edit rng)
  if stream.is_empty() { return }

  check(stream[..rng.below(stream.size)], row_size)
  stream[rng.below(stream.size)] = u8(rng.below(256))
  check(stream, row_size)
}

test "the longest literal, starting at each place in a block" {
  set_time_limit(120s)
  row_size = each(64, 128)

  // Its first byte would be a valid row, if it were mistaken for a header.
  literal = concat([[u8(0xbf)], List.filled_by(64, i => u8(row_size - 1 - i))])

  // Rows that don't shrink aren't listed, so some that do come first.
  blank = [u8(0xff), 0].repeat(row_size / 64) + List.filled(each(0..64), u8(row_size - 1))
  check(blank + literal.repeat(6), row_size)
}

test "receipts with a coupon" {
  set_time_limit(120s)
  roll = each(Roll.all)
  var rng = random.new(1)
  dots = receipt.of_height(roll, 700, true, edit rng).dots
  check(rowpack.pack(dots, roll.row_size()), roll.row_size())
}
