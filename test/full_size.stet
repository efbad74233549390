// Packs and prints a hundred thousand rows of each of several kinds, and says how long it took.
// It fails if any dot is wrong, if a stream isn't the shortest, or if packing takes more than a few
// seconds.

import random
import rowpack
import ../demo/picture { Roll }
import ../demo/receipt

const row_count = 100_000
const time_limit = 5s

// An 80 mm printer's 576 dots, which is more than one literal or repeat can cover.
const wide_row = 72

fn main() -> u8 {
  var rng = random.new(1)
  size = row_count * wide_row
  results = [
    run("receipts", receipts(), Roll.narrow.row_size(), 880_943),
    run("blank", List.filled(size, u8(0)), wide_row, 100_003),
    run("noise", rng.bytes(size), wide_row, 7_399_824),
    // Every kind of packet is in the running at every position, and no branch can be predicted.
    run("speckle", List.filled_by(size, _ => u8(rng.below(2))), wide_row, 5_235_767),
    // Every row is a run that's too long for one repeat.
    run("stripes", List.filled_by(size, i => u8(i / wide_row % 2)), wide_row, 400_000),
    // The time has to stay linear in a row's width too.
    run("two huge rows", List.filled_by(size, _ => u8(rng.below(2))), size / 2, 5_580_271),
  ]

  if results.all(passed => passed) { 0 } else { 1 }
}

fn receipts() -> List<u8> {
  heading = receipt.heading(:narrow)
  size = row_count * Roll.narrow.row_size()
  var dots = List<u8>(), seed = 0
  while dots.size < size {
    dots.extend(heading.dots)
    dots.append(receipt.sale(:narrow, seed).dots)
    seed += 1
  }

  dots.truncate(size)
  dots
}

// `fewest` is the size that the search a position at a time found.
fn run(name: Str, dots: [u8], row_size: rowpack.RowSize, fewest: Size) -> Bool {
  start = Clock.monotonic()
  stream = rowpack.pack(dots, row_size)
  packed = Clock.monotonic()
  paper = rowpack.unpack(stream, row_size)
  printed = Clock.monotonic()

  var packer = rowpack.Packer.new(row_size), by_row = List<u8>()
  for row in dots.chunks(row_size) { packer.pack(row, edit by_row) }
  (whole_time, by_row_time) = (packed - start, Clock.monotonic() - printed)

  packing = "packed in {whole_time.ms()} ms, or {by_row_time.ms()} ms by the row"
  times = "{packing}, printed in {(printed - packed).ms()} ms"
  Console.print("{name}: {dots.size.with_commas()} bytes to {stream.size.with_commas()}, {times}")
  if paper != dots { Log.line("{name}: the printer got the wrong dots") }

  is_shortest = stream.size == fewest and by_row == stream
  if not is_shortest {
    Log.line("{name}: the stream isn't the one expected, whole or by the row")
  }

  is_in_time = max(whole_time, by_row_time) <= time_limit
  if not is_in_time { Log.line("{name}: packing took more than {time_limit}") }
  paper == dots and is_shortest and is_in_time
}
