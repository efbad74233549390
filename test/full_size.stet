// Packs and prints a hundred thousand rows of each of several kinds, and says how long it took.
// It fails if any dot is wrong, or if packing takes more than a few seconds.

import random
import rowpack
import ../demo/picture { Roll }
import ../demo/receipt

const row_count = 100_000
const time_limit = 5s

// An 80 mm printer's 576 dots, which is more than one literal or repeat can cover.
const wide_row = 72

fn main() -> u8 {
  var rng = random.new(1)
  size = row_count * wide_row
  results = [
    run("receipts", receipts(), Roll.narrow.row_size()),
    run("blank", List.filled(size, u8(0)), wide_row),
    run("noise", rng.bytes(size), wide_row),
    // Every kind of packet is in the running at every position, and no branch can be predicted.
    run("speckle", List.filled_by(size, _ => u8(rng.below(2))), wide_row),
    // The time has to stay linear in a row's width too.
    run("two huge rows", List.filled_by(size, _ => u8(rng.below(2))), size / 2),
  ]

  if results.all(passed => passed) { 0 } else { 1 }
}

fn receipts() -> List<u8> {
  heading = receipt.heading(:narrow)
  size = row_count * Roll.narrow.row_size()
  var dots = List<u8>(), seed = 0
  while dots.size < size {
    dots.extend(heading.dots)
    dots.append(receipt.sale(:narrow, seed).dots)
    seed += 1
  }

  dots.truncate(size)
  dots
}

fn run(name: Str, dots: [u8], row_size: rowpack.RowSize) -> Bool {
  start = Clock.monotonic()
  stream = rowpack.pack(dots, row_size)
  packed = Clock.monotonic()
  paper = rowpack.unpack(stream, row_size)
  printed = Clock.monotonic()

  times = "packed in {(packed - start).ms()} ms, printed in {(printed - packed).ms()} ms"
  Console.print("{name}: {dots.size.with_commas()} bytes to {stream.size.with_commas()}, {times}")
  if paper != dots { Log.line("{name}: the printer got the wrong dots") }
  if packed - start > time_limit { Log.line("{name}: packing took more than {time_limit}") }
  paper == dots and packed - start <= time_limit
}
