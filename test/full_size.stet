// Packs, prints, sends and cancels a hundred thousand rows of each of several kinds, and says how
// long each job took. It fails if an answer is wrong, or if a job takes more than a few seconds.

import random
import rowpack
import ../demo/picture { Roll }
import ../demo/receipt

const row_count = 100_000
const time_limit = 5s

// An 80 mm printer's 576 dots, which is more than one literal or repeat can cover.
const wide_row = 72

fn main() -> u8 {
  var rng = random.new(1), report = Report {}
  (receipts, receipt_row) = (made_up_receipts(), Roll.narrow.row_size())
  size = row_count * wide_row
  report.pack_and_print("receipts", receipts, receipt_row, 880_943)
  report.pack_and_print("blank", List.filled(size, u8(0)), wide_row, 100_003)
  report.pack_and_print("noise", rng.bytes(size), wide_row, 7_399_824)

  // Every kind of packet is in the running at every position, and no branch can be predicted.
  report.pack_and_print("speckle", speckle(size, edit rng), wide_row, 5_235_767)

  // Every row is a run that's too long for one repeat.
  stripes = List.filled_by(size, i => u8(i / wide_row % 2))
  report.pack_and_print("stripes", stripes, wide_row, 400_000)

  // The time has to stay linear in a row's width too.
  report.pack_and_print("two huge rows", speckle(size, edit rng), size / 2, 5_580_271)

  // Each of the widest rows takes a frame of its own, and the narrowest take the most to fill one.
  report.cross_line("receipts", receipts, receipt_row)
  report.cross_line("widest noise", rng.bytes(row_count * 250), 250)
  report.cross_line("widest speckle", speckle(row_count * 250, edit rng), 250)
  report.cross_line("narrowest blank", List.filled(row_count, u8(0)), 1)

  report.give_and_cancel("receipts", receipts, receipt_row)
  report.give_and_cancel("widest noise", rng.bytes(row_count * 250), 250)
  report.give_and_cancel("narrowest blank", List.filled(row_count, u8(0)), 1)

  if report.has_passed { 0 } else { 1 }
}

fn speckle(size: Size, edit rng: random.Rng) -> List<u8> {
  List.filled_by(size, _ => u8(rng.below(2)))
}

fn made_up_receipts() -> List<u8> {
  heading = receipt.heading(:narrow)
  size = row_count * Roll.narrow.row_size()
  var dots = List<u8>(), seed = 0
  while dots.size < size {
    dots.extend(heading.dots)
    dots.append(receipt.sale(:narrow, seed).dots)
    seed += 1
  }

  dots.truncate(size)
  dots
}

type Report { has_passed: Bool = true }

fn Report.check(edit self, is_right: Bool, problem: Str) {
  if not is_right {
    Log.line("{problem}")
    @has_passed = false
  }
}

// Runs the job, says how long it took, and checks that against the limit.
fn Report.time<E>(edit self, label: Str, job: fn() fails E) fails E {
  start = Clock.monotonic()
  job()
  time = Clock.monotonic() - start
  Console.print("{label} in {time.ms()} ms")
  @check(time <= time_limit, "{label} in more than {time_limit}")
}

// `fewest` is the size that the search a position at a time found.
fn Report.pack_and_print(
  edit self,
  name: Str,
  dots: [u8],
  row_size: rowpack.RowSize,
  fewest: Size,
) {
  var stream = List<u8>(), by_row = List<u8>(), paper = List<u8>()
  @time("{name}: packed whole", () => { stream = rowpack.pack(dots, row_size) })
  @time("{name}: printed", () => { paper = rowpack.unpack(stream, row_size) })
  @time("{name}: packed by the row", () => {
    var packer = rowpack.Packer.new(row_size)
    for row in dots.chunks(row_size) { packer.pack(row, edit by_row) }
  })

  Console.print("{name}: {dots.size.with_commas()} bytes to {stream.size.with_commas()}")
  @check(paper == dots, "{name}: the printer got the wrong dots")
  @check(stream.size == fewest, "{name}: the stream isn't the shortest")
  @check(by_row == stream, "{name}: the stream differs when it's packed by the row")
}

// How a till gives its rows to the sender. With `in_turn`, each is sent before the next is given.
type Giving = at_once | singly | in_turn

fn Report.cross_line(edit self, name: Str, dots: [u8], row_size: rowpack.CheckedRowSize) {
  for giving in Giving.all {
    label = "{name}, given {giving.name}"
    var paper = List<u8>(), payloads = List<u8>()
    @time("{label}: crossed a checked line", () => {
      var till = rowpack.Sender.new(row_size), device = rowpack.CheckedPrinter.new(row_size)
      step = if giving is :at_once { dots.size } else { row_size }
      for at in 0..dots.size by step {
        till.add(dots[at..at + step])
        if giving is :singly and at + step < dots.size { continue }
        while till.frame() is some(frame) {
          payloads.extend(frame[2..frame.size - 2])
          device.receive(frame)
          till.hear(device.quiet(edit paper))
        }
      }
    })

    @check(paper == dots, "{label}: the printer got the wrong dots")
    @check(payloads == rowpack.pack(dots, row_size), "{label}: the payloads are wrong")
  }
}

// One sender is given the rows and cancels them, first at once and then singly.
fn Report.give_and_cancel(edit self, name: Str, dots: [u8], row_size: rowpack.CheckedRowSize) {
  var till = rowpack.Sender.new(row_size)
  for rows in [row_count, 1] {
    label = "{name}, given {rows.with_commas()} at a time"
    var is_right = true
    @time("{label}: cancelled", () => {
      for piece in dots.chunks(rows * row_size) {
        till.add(piece)
        if till.cancel() != rows { is_right = false }
      }
    })

    @check(is_right, "{label}: the wrong number of rows was taken back")
  }
}
