# rowpack
Shrinks rows of dots for a receipt printer on a slow serial line. Each row is sent as the cheapest mix of three kinds of packet: literal bytes, one byte repeated, and a stretch copied from the row above. The package also has a simulated printer, which decodes the stream while remembering only the previous row, and reports the time spent on the line. For a line that loses or damages bytes, it has a sender and a checked printer.

## Using it
Add it to a Stet program with `stet add PATH/TO/THIS/FOLDER till/rowpack`.

```stet
import till/rowpack

fn main() {
  // Three rows of 32 dots. A row is a whole number of bytes, with eight dots in each.
  dots: List<u8> = [0xff, 0xff, 0xff, 0xff, 0x80, 0x18, 0x18, 0x01, 0x80, 0x18, 0x18, 0x01]
  stream = rowpack.pack(dots, 4)

  var printer = rowpack.Printer.new(4, baud: 9600), paper = List<u8>()
  printer.print(stream, edit paper)
  Console.print("{stream.size} bytes in {printer.time_on_line()}, same dots: {paper == dots}")
}
```

This prints `8 bytes in 8.334ms, same dots: true`.

| Call | What it does |
|-|-|
| `pack(dots, row_size)` | Returns the stream for rows that lie end to end, each of `row_size` bytes. It fails with `PartialRow` if bytes are left over. The stream can be kept and sent again, or joined to another. |
| `Packer.new(row_size)`, `packer.pack(dots, edit stream)` | Does the same a few rows at a time. The printer has to get all that one Packer writes, in order, with no other rows in between. |
| `Printer.new(row_size, baud)`, `printer.print(stream, edit paper)` | Decodes a stream of whole rows and appends their dots to `paper`, or fails with `Refused`. The line's speed is 9600 baud unless you give another. |
| `printer.time_on_line()`, `printer.bytes_received` | How long the line has been busy, and with how many bytes. |
| `unpack(stream, row_size)` | Returns what a new printer would print, or fails with `Refused`. |
| `time_to_send(bytes, baud)` | How long any number of bytes would take, at ten bits each (8N1). |

A printer reserves memory for a whole row as it's made, so check a row size that comes from outside before you give it to `Printer.new` or `unpack`.

## A checked line
A `Sender` puts packed rows in numbered frames, and gives each one again until a `CheckedPrinter` confirms it. This is a till's sending loop:

```stet
import till/rowpack

fn main() {
  dots: List<u8> = [0xff, 0xff, 0xff, 0xff, 0x80, 0x18, 0x18, 0x01, 0x80, 0x18, 0x18, 0x01]
  var sender = rowpack.Sender.new(4)
  var printer = rowpack.CheckedPrinter.new(4, baud: 9600), paper = List<u8>()

  sender.add(dots)
  while sender.frame() is some(frame) {
    // A real till first throws away any unread bytes, since an old answer could confirm this frame.
    // Then it writes the frame to its port, and reads whatever comes back before a timeout.
    printer.receive(frame)
    answer = printer.quiet(edit paper)

    sender.hear(answer) catch e {
      match e {
        rowpack.NotConfirmed(_) => {
          // Nothing is lost. To go on, run this loop again with the same sender.
          Log.line("check the printer's cable and its paper roll: {e}")
          break
        }
        rowpack.OutOfStep(_) => {
          // This sender can't get through. The rows of its last frame may now print twice.
          Log.line("starting again: {e}")
          unconfirmed = dots.last_items(sender.unconfirmed_rows() * 4)
          sender = rowpack.Sender.new(4)
          sender.add(unconfirmed)
        }
      }
    }
  }

  Console.print("{paper.size / 4} rows in {printer.time_on_line()}")
}
```

This prints `3 rows in 20.834ms`.

| Call | What it does |
|-|-|
| `Sender.new(row_size)`, `CheckedPrinter.new(row_size, baud)` | Make the two ends, for rows of 1 to 250 bytes. Any other size panics, so test one from outside with `CheckedRowSize.of`. |
| `sender.add(dots)` | Takes more rows, at any time. It fails with `PartialRow` if bytes are left over, and then takes none. |
| `sender.frame()` | Returns the bytes to send, or none once every row is confirmed. The first frame has no rows, and opens the line. Each later one is filled when it's first asked for, with as many rows as fit. |
| `sender.hear(answer)` | Takes all that came back, which may be nothing. If a frame is out and the answer is exactly "out of step", it fails at once with `OutOfStep`, and changes nothing. Anything else but the confirming answer is a miss, and every eighth miss of one frame fails with `NotConfirmed`. Both failures have `confirmed_rows`. |
| `sender.cancel()` | Takes back every unconfirmed row but those of a frame that's out, and returns how many, which may be 0. It never fails. |
| `sender.confirmed_rows`, `sender.unconfirmed_rows()` | How many rows are known to have printed, and how many aren't yet. |
| `printer.receive(piece)` | Takes bytes from the line, in pieces of any size. |
| `printer.quiet(edit paper)` | Says that the line has gone quiet, which ends a frame. It prints that frame if it's sound and expected, and returns the answer, which is empty if nothing had arrived, or if the frame's size or check is wrong. If the payload breaks the packet format, it prints nothing and fails with `Refused`, whose offset is within the payload. If an opening frame is for another row size, it fails with `WrongRowSize`, which has `sender_size` and `printer_size`. A refused frame has no answer. |
| `printer.time_on_line()`, `printer.bytes_on_line` | The time and the count of every byte received and every answer's bytes. They leave out bytes that never arrived, and the waits for a quiet. |

A frame is its payload's length (one byte), its number (one byte), up to 255 bytes of whole packed rows, and the CRC-16/CCITT-FALSE of all those (two bytes, high first). Frames of rows count from 1, and 0 follows 255. An answer is the number that the printer now expects, and 255 minus that.

The frame that opens the line is empty, and has the sender's row size in place of a number. If that's the printer's size too, the printer forgets its row above and expects number 1. If it isn't, the till hears nothing, and gets `NotConfirmed` as for a pulled cable.

A new printer expects no number until it has accepted an opening frame. After that, it prints a frame of rows that has the expected number, and confirms one with the number before without printing it. It drops any other, and answers `3f 3f 3f`, which means "out of step".

### Cancelling a receipt
A till may cancel at any time, and carry on with the same sender. Rows that are taken back count as never given, and nothing is added to the line.

```stet
import till/rowpack

fn main() {
  var sender = rowpack.Sender.new(48)
  var printer = rowpack.CheckedPrinter.new(48), paper = List<u8>()

  // Two turns into a receipt of 600 rows, the sale is voided.
  sender.add(List.filled(600 * 48, u8(0)))
  for _ in 0..2 { take_turn(edit sender, edit printer, edit paper) }
  taken_back = sender.cancel()

  // The next customer's receipt goes to the same sender.
  sender.add(List.filled(48, u8(0xff)))
  while sender.unconfirmed_rows() > 0 { take_turn(edit sender, edit printer, edit paper) }

  Console.print("{taken_back} rows taken back, {sender.confirmed_rows} printed")
}

fn take_turn(edit sender: rowpack.Sender, edit printer: rowpack.CheckedPrinter, edit paper: List<u8>) {
  frame = sender.frame() else return
  printer.receive(frame)
  sender.hear(printer.quiet(edit paper))
}
```

This prints `346 rows taken back, 255 printed`.

**A frame that's out isn't taken back,** since it may have printed, with only its answer lost. A frame is out from when `sender.frame()` first returns it until it's confirmed, even after `NotConfirmed`. The sender goes on giving it, so up to 255 rows of the cancelled receipt can still print ahead of the next one. Just after cancelling, `sender.unconfirmed_rows()` says how many.

### What the check can miss
A frame or an answer that's lost, cut short or changed in one byte does no harm. Worse damage can get through:
- **A frame with two or more changed bytes** passes about once in 65,536 times, if the damage is random. It can then print wrong dots, which later rows may copy, and still be confirmed. Four flipped bits can be enough. The same goes for babble of just the right size, for a frame that's cut short and also has its length changed to match, and for the end of a frame whose start was lost, as when a printer restarts partway through one.
- **An answer that's both cut short and changed,** or noise where there was no answer, can look like the confirming one. That confirms a frame that never printed, so its rows are missing.
- **Deliberate changes,** since anyone can work out a CRC.

### Old answers
**Throw away any unread bytes before each sending,** including a new Sender's first. An answer doesn't say which sending it's for, so a sender takes an old one for its own.

An answer that's so late that it arrives after that is still a limit, so wait long enough for each one:
- It can confirm a frame that never printed, whose rows are then missing. The next frame normally fails with `OutOfStep`, but those rows still count as confirmed.
- It can confirm an opening frame that the printer refused, so that rows of the wrong size may print and be confirmed.
- An old "out of step" fails a sender that could have got through.

### One sender at a time
**Once a new Sender has sent anything, no earlier one may use that printer again.** The bytes can't say who sent them, so the printer takes the earlier one's frames for the new one's. Even on a clean line, it can then print wrong dots and lose rows, and confirm them all. If two senders take turns to send the rows A, B, A and C, the paper is A, B, B, and neither till sees a failure.

### Limits after a restart
- **After a till restarts,** it has to make a new Sender, and throw away the answers that it hadn't read.
- **After a printer restarts, the till has to make a new Sender.** A sender never opens the line again by itself. It fails with `OutOfStep` once a frame of rows and its answer get through.
- **A till that gives its unconfirmed rows to a new Sender may print one frame's rows twice.** The frame that was out may have printed, with only its answers lost. So go on with the same Sender until it fails with `OutOfStep`.

## The demo
It makes up a receipt with a logo, lettering and a bar code, and sends it to the printer. Then it sends it over a checked line, once clean and once with a fifth of the frames and answers damaged. Given a file's name, it saves the printed receipt there as a picture.

    $ stet build demo/main.stet -o tmp/demo
    $ tmp/demo tmp/receipt.pbm
    Printed 549 rows of 384 dots at 9600 baud.
    unpacked        26,352 bytes  27.4 s
    packed           4,898 bytes   5.1 s
    checked, clean   5,023 bytes   5.2 s
    checked, noisy   5,881 bytes   6.1 s

## The format
A row is a series of packets that fill it exactly, and rows follow each other with nothing between them. Both ends have to know the row's size. A plain stream has no checksum, so a flipped bit can print wrong dots unless it's sent over a checked line.

| Header | Followed by | Stands for |
|-|-|-|
| `0nnnnnnn` | nothing | n + 1 bytes (up to 128) from the same place in the row above |
| `10nnnnnn` | n + 1 bytes | those bytes (up to 64) |
| `11nnnnnn` | one byte | that byte, n + 1 times (up to 64) |

`Refused` has the `offset` of the bad packet in the stream, and one of these as its `reason`:
- `:cut_short`: the stream ends inside the packet.
- `:past_row_end`: the packet covers more than is left of its row.
- `:row_unfinished`: the stream ends between two packets of a row.
- `:no_row_above`: the packet is a copy, and the printer is new or hasn't printed a row since a refusal.

The rows before the bad one stay printed. To carry on, pack the remaining rows afresh, with `pack` or a new Packer.

## Speed
bench/day.stet is a busy shop's day: 100,000 rows of receipts, half 384 dots wide and half 576, with three receipts in four packed whole and the rest a row at a time.

    $ stet build bench/day.stet -o tmp/day && tmp/day

| One core of a Xeon | Packing | Printing | The day |
|-|-|-|-|
| With AVX-512 | 2.2 ms | 1.2 ms | 3.4 ms |
| With only AVX2 | 2.4 ms | 4.5 ms | 6.9 ms |

Rows of up to 1,024 dots are searched and decoded by vector code, with at most about 20 KB of scratch space on the stack. plan.stet explains the search. The code is much slower where vectors are emulated, as in a development build or JavaScript.

Wider rows are searched a position at a time, at up to about 15 ns a byte, so the time is in proportion to the bytes however wide they are. test/full_size.stet times those, and noise and other hard cases.

A hundred thousand rows of receipts cross a checked line in about 50 ms of the processor's time, and as many of the widest and hardest rows in about a second. Giving and cancelling them takes less.

## What's proved
These hold for every input and every width of row, in the vector code as well as the plain code.

**Packing,** where both ends have the same row size, and every byte arrives unchanged
- **The printer ends up with the dots that were packed.** `unpack` undoes `pack`. If a printer is given each call's bytes from one Packer in turn, with nothing in between, it accepts them and prints just those dots, however the rows are divided among the calls. A new Packer's stream prints the same whatever the printer did before (proved.stet).
- If a till carries on with the same Packer after a refusal, its later calls print no wrong dot. Each is refused whole until one prints just its dots, and from then on they all do (proved.stet). The refused rows are missing from the paper, and a damaged stream may have printed wrong rows before it was refused.
- If two streams from `pack` are joined into one, `unpack` gives both pictures (proved.stet).
- **No row has a shorter encoding.** No shorter stream makes a printer that has the same row above print the same dots. That's so for each call of `pack` or `Packer.pack`, whether it's given one row or many. `pack` and a new Packer or Sender start with no row above, so their first row never copies, whatever was printed before.
- `pack` and `Packer.pack` fail exactly when the dots don't divide into whole rows. They then say how many bytes were left over, and neither the Packer nor the stream has changed.

**Printing**
- **`print` and `unpack` accept exactly the streams that follow the format, and give exactly their dots.** `print` keeps the whole rows before the first bad one, and prints nothing else.
- A refusal has the reason and the offset of the stream's first fault.
- `print` adds at most 128 bytes to the paper for each byte that it gets. The row that it remembers is the last that it printed, or none after a refusal.
- The time on the line is that of every byte received, rounded up to a microsecond, and `time_to_send` gives the same for any number of bytes. Both stop at the longest Duration, which is about 36,000 years.

`pack`, `Packer.pack`, `unpack`, `print`, `time_on_line` and `time_to_send` always end. They never panic, unless memory runs out or one printer has been sent more than 2^56 bytes. The build still checks some indexes and sums at run time, but those checks can't fail.

**The checked line,** for rows of 1 to 250 bytes

The rules about the paper are proved for one sender's turns, in a loop like the one above (line_proved.stet). They start afresh with each new sender, so they don't cover rows that are given again to one. They assume that:
- Each frame and answer arrives intact, is lost, loses its end, or has one byte changed.
- Each sending is followed by one quiet, and the sender hears that quiet's answer before it sends again. Late answers aren't covered.
- No other sender uses the printer once this one has begun. It may have served others before, if the line has gone quiet since.

Then:
- **After every turn, the paper has gained exactly the first rows given to the sender, including every confirmed one.** When there's no frame left, it has them all. The printer may restart, and the till may add or cancel rows, at any time. Rows that were taken back count as never given.
- No row that `cancel` takes back has printed.
- **A sender whose row size isn't the printer's has no row printed or confirmed.**
- With the same row size and no restart, a turn with no damage always confirms its frame.
- **The till is never told that it's out of step unless the printer has restarted.** If it restarts once the opening frame is confirmed, every undamaged turn after that says so.

The rest hold whatever the line does:
- Each payload is a shortest stream for its rows. The first frame is empty, and each later one is filled until the next waiting row wouldn't fit. A frame stays the same until it's confirmed.
- `cancel` takes back every unconfirmed row but those of a frame that's out, and returns how many. It leaves alone the confirmed rows, whether the line is open, its numbers, and the frame that's out with its tries.
- Only the exact answer confirms a frame. `hear` fails with `NotConfirmed` on every eighth miss of one frame and at no other time, and a miss changes nothing else. It fails with `OutOfStep` exactly when a frame is out and it's handed that answer, and then changes nothing. `add` fails exactly when the dots aren't whole rows, and then changes nothing.
- Whatever arrives, the checked printer keeps at most 259 bytes of it. It prints exactly the frames that have the right size and CRC, have the expected number and follow the packet format. A refusal has the payload's first fault, or both row sizes. A frame that's dropped or refused leaves the paper, the row above and the expected number alone.
- Whatever either end has been through, an undamaged turn is never a miss unless the printer refuses the frame. The frame is confirmed, or the till is told that it's out of step.
- Every sound frame that isn't refused is answered, and nothing else is. The answer confirms an opening frame, or one with the expected number or the one before, and is otherwise "out of step". The time is that of every byte received or answered.
- `add`, `frame`, `hear`, `cancel`, `receive`, `quiet` and `time_on_line` always end. They never panic, unless memory runs out or a count of rows or bytes passes 2^56.

### Where the proofs stop
The claims are stated against meaning.stet and line_meaning.stet, separate statements of the formats that share no code with what they judge. That they say what this page says is for a reader to check, with the help of the tests that are worked by hand. The proofs take the compiler and std on trust, including the vector instructions that the loops become. Nothing is proved of the demo or the benchmark.

A program that imports the package proves some of its helpers' claims again, which adds about half a minute to that program's first `stet prove`.

You needn't read proofs/ to rely on the claims. If you change the packer or the checked line, this is where the argument is:

| In proofs/ | What it shows |
|-|-|
| fewest.stet | The fewest bytes that a row can take, by trying every header at every position. |
| search.stet, floor.stet | The table in plan.stet finds the cheapest packets, if they may be of any length. |
| long_literal.stet, long_repeat.stet | Where one is too long, the breaks in long_packet.stet give the cheapest that fit. |
| layout.stet, packing.stet, batch_rows.stet | What it takes for a plan, a row's bytes and a batch's bytes to be right. |
| round_trip.stet | Such bytes print the dots, and no fewer do. |
| joining.stet | What they print after another stream, or after a refusal. |
| damage.stet | A frame's size and check show any cut, and any one changed byte. |
| sender.stet | Every row fits in a frame, and rows that were packed singly join into a payload. |

## What's only tested
- **Which of several equally short encodings is sent,** and so that packing a row at a time gives the very same bytes as packing all at once. Every pattern of up to seven bytes, drawn rows of up to 140, and receipts are compared byte for byte with a plain packer. So is one Packer that's given a mix of single rows and batches.
- **That a sender's payloads are together the very bytes that `pack` gives,** which rests on the same choice. tests/line/noise.tests compares them on drawn rows, with and without cancelling, and test/full_size.stet on a hundred thousand.
- **The real vector instructions.** test/real_vectors.stet compares them with a plain packer and a plain printer. Each printer gets several long streams in turn, which no packer would write, and some are cut or damaged. test/without_avx512.sh does the same without AVX-512. The AVX-512 versions are only tried on a processor that has it.
- **The speed.** test/full_size.stet fails if a hundred thousand rows take more than five seconds to pack, to cross a checked line or to be given and cancelled, whole or a row at a time.
- The wording of the failures' messages.

Tests that don't rest on meaning.stet also check the two main rules. For instance, every row of up to seven bytes of two values, under every such row, is compared with every possible series of packets.
