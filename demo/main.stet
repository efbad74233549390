// Sends a made-up receipt to the simulated printer, and says how much waiting the packing saved.
// Then it says what the same receipt takes over a checked line, once clean and once noisy.
// Given a file's name, it also saves what the printer printed there, as a PBM picture.

import io
import random
import rowpack { CheckedPrinter, Printer, Sender }
import ./noise
import ./picture { Picture, Roll }
import ./receipt

const baud = 9600
const roll = Roll.narrow
const row_size = roll.row_size()

// The share of frames and answers that the noisy line damages.
const noisy = 0.2

fn main() -> u8 {
  args = Env.args()
  if args.size > 1 {
    Log.line("usage: demo [PICTURE.pbm]")
    return 2
  }

  // The heading never changes, so a till could pack it once and keep the stream.
  heading = receipt.heading(roll)
  sale = receipt.sale(roll, 1)
  heading_stream = rowpack.pack(heading.dots, row_size)
  sale_stream = rowpack.pack(sale.dots, row_size)

  var printer = Printer.new(row_size, baud), paper = Picture { roll }
  printer.print(heading_stream, edit paper.dots)
  printer.print(sale_stream, edit paper.dots)
  if paper.dots != heading.dots + sale.dots { panic("the printer got the wrong dots") }

  Console.print("Printed {paper.height()} rows of {roll.width} dots at {baud} baud.")
  report("unpacked", paper.dots.size, rowpack.time_to_send(paper.dots.size, baud))
  report("packed", printer.bytes_received, printer.time_on_line())
  send_checked("checked, clean", paper.dots, 0.0)
  send_checked("checked, noisy", paper.dots, noisy)
  if args is [path] { io.save("{path}", paper.to_pbm()) }
  0
}

fn send_checked(label: Str, dots: [u8], chance_of_damage: F64) {
  var till = Sender.new(row_size), printer = CheckedPrinter.new(row_size, baud)
  var paper = List<u8>(), rng = random.new(1)
  till.add(dots)
  while till.frame() is some(frame) {
    printer.receive(noise.carry(frame, chance_of_damage, edit rng))
    answer = printer.quiet(edit paper)
    till.hear(noise.carry(answer, chance_of_damage, edit rng))
  }

  if paper != dots { panic("the checked printer got the wrong dots") }
  report(label, printer.bytes_on_line, printer.time_on_line())
}

fn report(label: Str, bytes: Size, time: Duration) {
  seconds = time.float_seconds().to_fixed(1)
  Console.print(
    "{label.pad_end(14)} {bytes.with_commas().pad_start(7)} bytes {seconds.pad_start(5)} s"
  )
}
