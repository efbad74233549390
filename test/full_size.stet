// Packs and prints a hundred thousand rows of each of several kinds, and says how long it took.
// It fails if any dot is wrong, if a stream isn't the shortest, or if packing, crossing a checked
// line or cancelling takes more than a few seconds.

import random
import rowpack
import ../demo/picture { Roll }
import ../demo/receipt

const row_count = 100_000
const time_limit = 5s

// An 80 mm printer's 576 dots, which is more than one literal or repeat can cover.
const wide_row = 72

fn main() -> u8 {
  var rng = random.new(1)
  size = row_count * wide_row
  results = [
    run("receipts", receipts(), Roll.narrow.row_size(), 880_943),
    run("blank", List.filled(size, u8(0)), wide_row, 100_003),
    run("noise", rng.bytes(size), wide_row, 7_399_824),
    // Every kind of packet is in the running at every position, and no branch can be predicted.
    run("speckle", List.filled_by(size, _ => u8(rng.below(2))), wide_row, 5_235_767),
    // Every row is a run that's too long for one repeat.
    run("stripes", List.filled_by(size, i => u8(i / wide_row % 2)), wide_row, 400_000),
    // The time has to stay linear in a row's width too.
    run("two huge rows", List.filled_by(size, _ => u8(rng.below(2))), size / 2, 5_580_271),
    cross("receipts", receipts(), Roll.narrow.row_size()),
    // Each of the widest rows takes a frame of its own, and the narrowest take the most to fill
    // one.
    cross("widest noise", rng.bytes(row_count * 250), 250),
    cross("widest speckle", List.filled_by(row_count * 250, _ => u8(rng.below(2))), 250),
    cross("narrowest blank", List.filled(row_count, u8(0)), 1),
    cancel("receipts", receipts(), Roll.narrow.row_size()),
    cancel("widest noise", rng.bytes(row_count * 250), 250),
    cancel("narrowest blank", List.filled(row_count, u8(0)), 1),
  ]

  if results.all(passed => passed) { 0 } else { 1 }
}

fn receipts() -> List<u8> {
  heading = receipt.heading(:narrow)
  size = row_count * Roll.narrow.row_size()
  var dots = List<u8>(), seed = 0
  while dots.size < size {
    dots.extend(heading.dots)
    dots.append(receipt.sale(:narrow, seed).dots)
    seed += 1
  }

  dots.truncate(size)
  dots
}

// `fewest` is the size that the search a position at a time found.
fn run(name: Str, dots: [u8], row_size: rowpack.RowSize, fewest: Size) -> Bool {
  start = Clock.monotonic()
  stream = rowpack.pack(dots, row_size)
  packed = Clock.monotonic()
  paper = rowpack.unpack(stream, row_size)
  printed = Clock.monotonic()

  var packer = rowpack.Packer.new(row_size), by_row = List<u8>()
  for row in dots.chunks(row_size) { packer.pack(row, edit by_row) }
  (whole_time, by_row_time) = (packed - start, Clock.monotonic() - printed)

  packing = "packed in {whole_time.ms()} ms, or {by_row_time.ms()} ms by the row"
  times = "{packing}, printed in {(printed - packed).ms()} ms"
  Console.print("{name}: {dots.size.with_commas()} bytes to {stream.size.with_commas()}, {times}")
  if paper != dots { Log.line("{name}: the printer got the wrong dots") }

  is_shortest = stream.size == fewest and by_row == stream
  if not is_shortest {
    Log.line("{name}: the stream isn't the one expected, whole or by the row")
  }

  is_in_time = max(whole_time, by_row_time) <= time_limit
  if not is_in_time { Log.line("{name}: packing took more than {time_limit}") }
  paper == dots and is_shortest and is_in_time
}

// How a till gives its rows to the sender. With `in_turn`, each is sent before the next is given.
type Giving = at_once | singly | in_turn

fn cross(name: Str, dots: [u8], row_size: rowpack.CheckedRowSize) -> Bool {
  var has_passed = true
  for giving in Giving.all {
    start = Clock.monotonic()
    var till = rowpack.Sender.new(row_size), device = rowpack.CheckedPrinter.new(row_size)
    var paper = List<u8>(), payloads = List<u8>()
    step = if giving is :at_once { dots.size } else { row_size }
    for at in 0..dots.size by step {
      till.add(dots[at..at + step])
      if giving is :singly and at + step < dots.size { continue }
      while till.frame() is some(frame) {
        payloads.extend(frame[2..frame.size - 2])
        device.receive(frame)
        till.hear(device.quiet(edit paper))
      }
    }

    time = Clock.monotonic() - start
    label = "{name}, given {giving.name}"
    Console.print("{label}: crossed a checked line in {time.ms()} ms")
    is_right = paper == dots and payloads == rowpack.pack(dots, row_size)
    if not is_right { Log.line("{label}: the paper or the payloads are wrong") }
    if time > time_limit { Log.line("{label}: crossing took more than {time_limit}") }
    has_passed = has_passed and is_right and time <= time_limit
  }

  has_passed
}

// One sender is given the rows and cancels them, first at once and then singly.
fn cancel(name: Str, dots: [u8], row_size: rowpack.CheckedRowSize) -> Bool {
  var till = rowpack.Sender.new(row_size), has_passed = true
  for rows in [row_count, 1] {
    start = Clock.monotonic()
    var is_right = true
    for piece in dots.chunks(rows * row_size) {
      till.add(piece)
      if till.cancel() != rows { is_right = false }
    }

    time = Clock.monotonic() - start
    label = "{name}, given {rows.with_commas()} at a time"
    Console.print("{label}: cancelled in {time.ms()} ms")
    if not is_right { Log.line("{label}: the wrong number of rows was taken back") }
    if time > time_limit {
      Log.line("{label}: giving and cancelling took more than {time_limit}")
    }

    has_passed = has_passed and is_right and time <= time_limit
  }

  has_passed
}
