// Times a busy shop's day: 100,000 rows of receipts, half on each width of paper. Three receipts in
// four are packed whole and the rest a row at a time, and then each is printed and checked.

import random
import rowpack { Packer, Printer }
import ../demo/picture { Picture, Roll }
import ../demo/receipt

const rows_per_roll = 50_000
const usual_days = 1000

// The time that each kind of work has taken.
data Times { whole: Duration = 0s, by_row: Duration = 0s, printing: Duration = 0s }

fn main() -> u8 {
  days = match Env.args() {
    [] => usual_days
    [arg] if arg.to_int() is some(count) and count >= 1 => count
    else => {
      Log.line("usage: day [DAYS]")
      return 2
    }
  }

  receipts = days_receipts()
  var times = Times {}, sent = 0
  for _ in 0..days { sent = run_day(receipts, edit times) }

  Console.print("{receipts.size} receipts, {sent.with_commas()} bytes on the line")
  Log.line("a day takes {(times.whole + times.by_row + times.printing) / days}")
  Log.line("  packing whole receipts   {times.whole / days}")
  Log.line("  packing a row at a time  {times.by_row / days}")
  Log.line("  printing                 {times.printing / days}")
  0
}

fn days_receipts() -> List<Picture> {
  var rng = random.new(1), receipts = List<Picture>()
  for roll in Roll.all {
    var left = rows_per_roll
    while left > 0 {
      has_coupon = receipts.size % 10 == 5 and left >= 1000

      // Each leaves room for one more receipt, or for none.
      fewest = if has_coupon { 600 } else { 400 }
      height = if left <= 1000 { left } else { rng.between(fewest, min(1000, left - 400)) }
      var paper = receipt.of_height(roll, height, has_coupon, edit rng)
      paper.dots.shrink_to_fit()
      receipts.push(paper)
      left -= height
    }
  }

  rng.shuffle(edit receipts)
  receipts
}

// Returns how many bytes were sent.
fn run_day(receipts: [Picture], edit times: Times) -> Int {
  var sent = 0, paper = List<u8>()
  for i, picture in receipts {
    row_size = picture.roll.row_size()
    is_by_row = i % 4 == 3

    start = Clock.monotonic()
    stream = if is_by_row {
      pack_by_row(picture.dots, row_size)
    } else {
      rowpack.pack(picture.dots, row_size)
    }

    packed = Clock.monotonic()
    var printer = Printer.new(row_size)
    paper.clear()
    printer.print(stream, edit paper)
    printed = Clock.monotonic()

    if is_by_row { times.by_row += packed - start } else { times.whole += packed - start }
    times.printing += printed - packed
    if paper != picture.dots { panic("the printer got the wrong dots") }
    sent += printer.bytes_received
  }

  sent
}

fn pack_by_row(dots: [u8], row_size: rowpack.RowSize) -> List<u8> {
  var packer = Packer.new(row_size), stream = List<u8>()
  for row in dots.chunks(row_size) { packer.pack(row, edit stream) }
  stream
}
