// The packer writes exactly the plain packer's bytes, and not just as few of them.

import random
import rowpack
import ../demo/picture { Roll }
import ../demo/receipt
import ./drawn { stretches }
import ./in_turn
import ./plain

fn check(dots: [u8], row_size: rowpack.RowSize) {
  expected = plain.pack(dots, row_size)
  expect rowpack.pack(dots, row_size) == expected

  var packer = rowpack.Packer.new(row_size), stream = List<u8>()
  for row in dots.chunks(row_size) { packer.pack(row, edit stream) }
  expect stream == expected
}

// Checks a row whose bytes equal the next one and the one above just where these lists say.
fn check_pattern(is_as_next: [Bool], is_as_above: [Bool]) {
  var row = List<u8>(), above = List<u8>(), byte = u8(0)
  for at in 0..is_as_above.size {
    row.push(byte)
    above.push(if is_as_above[at] { byte } else { ~byte })
    if not is_as_next[at] { byte = byte +% 1 }
  }

  check(above + row, row.size)

  // With enough rows after it, it's searched in a batch.
  if row.size <= 128 {
    expected = rowpack.pack(above + row, row.size) + List.filled(70, u8(row.size - 1))
    expect rowpack.pack(above + row.repeat(71), row.size) == expected
  }
}

fn bits_of(number: Int, count: Size) -> List<Bool> {
  List.filled_by(count, bit => (number >> bit) & 1 == 1)
}

test "every tiny row" {
  set_time_limit(120s)
  size = each(1..=7)
  for runs in 0..1 << (size - 1) {
    for matches in 0..1 << size { check_pattern(bits_of(runs, size), bits_of(matches, size)) }
  }
}

test "rows of every width up to 140 bytes" (seed: u64) {
  set_time_limit(120s)
  var rng = random.new(seed)
  for _ in 0..20 {
    size = rng.between(1, 140)
    check_pattern(stretches(size, edit rng), stretches(size, edit rng))
  }
}

// What's best depends on the few bytes around each end of the run, and 64 bytes in from each.
test "a run that's too long for one repeat" (seed: u64) {
  set_time_limit(120s)
  var rng = random.new(seed)
  for _ in 0..20 {
    (before, after) = (rng.below(4), rng.below(4))
    length = if rng.below(4) == 0 {
      rng.between(65, 128 - before - after)
    } else {
      rng.between(65, 68)
    }

    var is_as_next = List.filled_by(before + length + after, _ => rng.below(3) == 0)
    is_as_next[before..before + length - 1].fill(true)

    var is_as_above = List.filled_by(is_as_next.size, _ => rng.below(2) == 0)
    is_as_above[before..before + length].fill(true)
    for _ in 0..rng.below(5) {
      near = [0, 1, length - 65, 62, length - 3][rng.below(5)]
      is_as_above[before + min(near + rng.below(3), length - 1)] = false
    }

    check_pattern(is_as_next, is_as_above)
  }
}

test "a long run whose ends both join literals" {
  size = each(67, 68, 69, 72, 128)
  is_as_next = List.filled_by(size, at => 1 <= at < size - 2)
  check_pattern(is_as_next, List.filled_by(size, at => 2 <= at < size - 2))
}

// A literal can pass over lone matches and lone pairs, and may have to be cut at any of them.
test "a stretch that's too long for one literal" (seed: u64) {
  set_time_limit(120s)
  var rng = random.new(seed)
  for _ in 0..20 {
    size = rng.between(65, 128)
    var is_as_next = List.filled(size, false), is_as_above = List.filled(size, false)
    for at in rng.below(3)..size - 1 by 3 {
      is_as_next[at] = rng.below(2) == 0
      if rng.below(2) == 0 { is_as_above[at + rng.below(2)] = true }
    }

    check_pattern(is_as_next, is_as_above)
  }
}

test "pictures whose rows change a little at a time" (seed: u64) {
  set_time_limit(120s)
  var rng = random.new(seed)
  size = rng.between(1, 140)
  var row = List.filled(size, u8(0)), dots = List<u8>()
  for _ in 0..rng.below(80) {
    for _ in 0..rng.below(3) * rng.below(8) { row[rng.below(size)] = u8(rng.below(3)) }
    dots.extend(row)
  }

  check(dots, size)
}

test "one packer takes a mix of single rows and batches" (seed: u64) {
  set_time_limit(120s)
  expect in_turn.packer_matches(seed)
}

test "receipts with a coupon" {
  set_time_limit(120s)
  roll = each(Roll.all)
  var rng = random.new(1)
  check(receipt.of_height(roll, 700, true, edit rng).dots, roll.row_size())
}
