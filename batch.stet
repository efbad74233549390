// Packs up to 64 rows in three passes, so that the search can take eight rows at a time.

part proofs/batch

import ./blocks { Block }
import ./long_packet
import ./marks { clear_first, Marks, outer_bits }
import ./packet { Header }
import ./plan { Likeness, Plan }
import ./proofs/fewest { at_most_literals, Pattern }
import ./proofs/layout { best_if_short, cut_pattern }
import ./proofs/packing { add_later_rows, packs_later }
import ./proofs/batch_rows { add_copies, add_row, row_at, Rows }
import ./proofs/search { Search }
import ./writing { margin }

const max_rows = 64

// How many rows' words fill a vector.
const group = 8

// How far ahead to ask for the dots, which are seldom in the nearest caches.
const read_ahead = 4096

// The rows of a batch that differ from the one above. The others need no search, since a copy is
// both the cheapest packet and the longest.
data Changed<words> {
  count: Size,

  // Where each comes in the batch.
  numbers: [u8; max_rows],
  same: Marks<words, max_rows>,
  joins: Marks<words, max_rows>,
  plans: Plan<words, max_rows>,
}

// Packs rows from the second on, and returns where it stopped. It reads whole blocks, so it leaves
// the last few rows, where those would run past the end of `dots`.
pub fn pack<words>(dots: [u8], row_size: Size, edit stream: List<u8>) -> Size {
  require blocks.fits<words>(row_size)
  proved require row_size <= dots.size

  claim terminates
  claim never panics
  claim result % row_size == 0
  claim (old stream).is_prefix_of(stream)
    and packs_later(stream[old stream.size..], dots, row_size, row_size, result)

  empty = Marks<words, max_rows>.empty()
  plans = Plan<words, max_rows>.empty()
  var changed = Changed { count: 0, numbers: [0; max_rows], same: empty, joins: empty, plans }

  // A row takes at most a byte more for each block.
  var packed = [u8(0); max_rows * 65 * words + margin]
  var start = row_size, rows_left = (dots.size - 64 * words - margin) / row_size
  spec var bytes: [u8] = []
  while rows_left > 0 {
    invariant rows_left <= 0
      or start + (rows_left - 1) * row_size + 64 * words + margin <= dots.size
    invariant stream == old stream + bytes and packs_later(bytes, dots, row_size, row_size, start)

    rows = min(rows_left, max_rows)
    batch: ProofOnly<Rows> = proof_only(Rows { dots: dots[start - row_size..], size: row_size })
    changed.find(dots[start - row_size..], row_size, rows)
    changed.search(row_size)
    size = changed.write(batch, dots[start..], row_size, rows, edit packed)
    proof {
      end = start + rows * row_size
      add_later_rows(bytes, packed[..size], dots, row_size, start, end)
    }

    spec bytes = bytes + packed[..size]
    stream.extend(packed[..size])
    start += rows * row_size
    rows_left -= rows
  }

  start
}

// Compares `rows` rows with those above them. `dots` begins with the row above the first.
simd fn Changed.find(edit self, dots: [u8], row_size: Size, rows: Size) {
  require blocks.fits<words>(row_size), rows <= max_rows
  proved require rows * row_size + 64 * words < dots.size

  claim terminates
  claim never panics
  claim @lists(Rows { dots, size: row_size }, @count, rows)

  spec batch = Rows { dots, size: row_size }
  inside = Marks<words, 1>.whole_row(row_size)
  var above = blocks.load_row<words>(dots, 0), start = 0, count = 0
  for number in 0..rows {
    invariant start == number * row_size and is_loaded(above, dots, start)
    invariant @lists(batch, count, number)

    prove start + row_size + 64 * words < dots.size
    dots.prefetch(start + read_ahead)
    start += row_size
    window = dots[start..start + 64 * words + 1]
    row = blocks.load_row<words>(window, 0)
    same = blocks.equal(row, above)
    joins = blocks.equal(row, blocks.load_row<words>(window, 1))
    proof compared_row(batch, number, start, same.flags(0), joins.flags(0))

    above = row

    // Every row is noted, and the next one overwrites it if it hasn't changed.
    @same.set_part(count, same)
    @joins.set_part(count, joins)
    @numbers[count] = u8(number)
    count += Int(not inside.without(same).is_empty())
  }

  @count = count
}

simd fn Changed.search(edit self, row_size: Size) {
  require blocks.fits<words>(row_size), @count <= max_rows

  claim terminates
  claim never panics
  claim @count == old @count
    and @numbers == old @numbers
    and @same == old @same
    and @joins == old @joins
  claim every r in 0..@count { @is_best(r, row_size) }

  inside = Marks<words, group>.whole_row(row_size)
  var too_long: u64 = 0
  for number in 0..@count.ceil_div(group) {
    invariant @same == old @same and @joins == old @joins
    invariant every r in 0..max_rows {
      if r < group * number {
        @is_planned(r, row_size, has_bit(too_long, r))
      } else {
        not has_bit(too_long, r)
      }
    }

    first = group * number
    packets =
      plan.cheapest(@likeness(first, inside, proof_only(row_size)), Marks<words, group>.empty())
    @plans.set_part(first, packets)

    flags = long_packet.rows_with_one(packets)
    proof add_flags(too_long, flags, first)
    too_long |= u64(flags) << first
    prove every r in first..first + group { @is_planned(r, row_size, has_bit(too_long, r)) } by {
      prove packets.layout(r - first).follows(Search { pattern: @pattern(r, row_size) })
    }
  }

  prove every r in 0..@count { has_bit(too_long, r) or @is_best(r, row_size) } by {
    best_if_short(@plans.layout(r), @pattern(r, row_size))
  }

  // The last group may have rows that were left from before.
  while too_long.trailing_zeros() < @count {
    invariant @same == old @same and @joins == old @joins
    invariant every r in 0..@count {
      if has_bit(too_long, r) { @is_planned(r, row_size, true) } else { @is_best(r, row_size) }
    }

    decreases too_long

    r = too_long.trailing_zeros()
    proof clear_first(too_long)
    too_long &= too_long - 1
    row = @likeness(r, Marks<words, 1>.whole_row(row_size), proof_only(row_size))
    @plans.set_part(r, long_packet.find(@plans.row(r), proof_only(row.search(0, -1))).avoid(row))
  }

  proof outer_bits(too_long)
}

inline fn Changed.likeness<words, rows>(
  self,
  first: Int,
  inside: Marks<words, rows>,
  size: ProofOnly<Int>,
) -> Likeness<words, rows> {
  proved require blocks.fits<words>(size) and 0 <= first and first + rows <= max_rows
  proved require every r in 0..rows {
    every at in 0..64 * words { inside.at(r, at) == (at < size) }
  }

  claim result.size == size and result.is_confined()
  claim every r in 0..rows { result.pattern(r) == @pattern(first + r, size) }

  Likeness<words, rows> { same: @same.part(first), joins: @joins.part(first), size }.confined(
    inside
  )
}

// Writes all the batch's rows to `packed`, and returns how many bytes they took.
simd fn Changed.write(
  self,
  batch: ProofOnly<Rows>,
  dots: [u8],
  row_size: Size,
  rows: Size,
  edit packed: [u8],
) -> Size {
  require blocks.fits<words>(row_size), @count <= max_rows
  proved require batch.size == row_size and batch.has(rows) and dots == batch.dots[row_size..]
  proved require rows * row_size + 64 * words + margin <= batch.dots.size
  proved require packed.size == max_rows * 65 * words + margin
  proved require @lists(batch, @count, rows) and every r in 0..@count { @is_best(r, row_size) }

  claim terminates
  claim never panics
  claim result <= packed.size and batch.are_packed(packed[..result], rows)

  copies = [Header { kind: :above, count: row_size }.byte(); max_rows]
  var done = 0, size = 0
  for r in 0..@count {
    invariant done == number_after(@numbers, r) and done <= rows and 0 <= size <= 65 * words * done

    // The unchanged rows are written along with the changed one that follows them.
    invariant batch.are_packed(packed[..size], done)

    number = Int(@numbers[r])
    spec before = packed[..size] + batch.copies(number - done)
    proof {
      row_at(batch, number, rows)
      add_copies(batch, packed[..size], done, number)
      at_most_literals(batch.pattern(number), 0)
    }

    blocks.store(edit packed, size, copies)
    size += number - done
    done = number + 1
    prove packed[..size] == before

    row = dots[number * row_size..][..64 * words + margin]
    prove row[..row_size] == batch.row(number)
    size = writing.write(
      @plans.row(r),
      proof_only(batch.pattern(number)),
      row,
      row_size,
      edit packed,
      size,
    )
    proof {
      more = packed[before.size..size]
      add_row(batch, before, more, number)
    }
  }

  blocks.store(edit packed, size, copies)
  size + rows - done
}
