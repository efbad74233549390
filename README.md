# rowpack
A till prints its receipts as rows of dots, and the serial line to its printer is slow. This Stet package shrinks each row, so that a receipt crosses the line sooner. It sends a row as the cheapest mix of three kinds of packet: literal bytes, one byte repeated, and a stretch copied from the row above.

The package also has a simulated printer, which decodes the packets and reports the time spent on the line. For a line that loses or damages bytes, it has a sender and a checked printer, which send each frame of rows until it's confirmed.

It's [proved](#whats-proved) that the printer ends up with the dots that were packed, and that no row could be sent in fewer bytes. The speed, and the choice among equally short encodings, are [only tested](#whats-only-tested).

## Packing and printing
Make a program, and add this package to it:

    $ stet new shop tool empty
    $ cd shop
    $ stet add PATH/TO/THIS/FOLDER till/rowpack

Put this in its src/main.stet:

```stet
import till/rowpack

fn main() {
  // Three rows of 32 dots. A row is a whole number of bytes, with eight dots in each.
  dots: List<u8> = [0xff, 0xff, 0xff, 0xff, 0x80, 0x18, 0x18, 0x01, 0x80, 0x18, 0x18, 0x01]
  stream = rowpack.pack(dots, 4)

  var printer = rowpack.Printer.new(4, baud: 9600), paper = List<u8>()
  printer.print(stream, edit paper)
  Console.print("{stream.size} bytes in {printer.time_on_line()}, same dots: {paper == dots}")
}
```

Then `stet run` prints `8 bytes in 8.334ms, same dots: true`.

| Call | What it does |
|-|-|
| `pack(dots, row_size)` | Returns the stream for rows that lie end to end, each of `row_size` bytes. It fails with `PartialRow` if bytes are left over. The stream can be kept and sent again, or joined to another. |
| `Packer.new(row_size)`, `packer.pack(dots, edit stream)` | Do the same a few rows at a time. |
| `Printer.new(row_size, baud)`, `printer.print(stream, edit paper)` | Decodes a stream of whole rows and appends their dots to `paper`, or fails with `Refused`. The line's speed is 9600 baud unless you give another. |
| `printer.time_on_line()`, `printer.bytes_received` | Say how long the line has been busy, and with how many bytes. |
| `unpack(stream, row_size)` | Returns what a new printer would print, or fails with `Refused`. |
| `time_to_send(bytes, baud)` | Returns how long any number of bytes would take, at ten bits each (8N1). |

Before you use these with a real printer, read [what a till must do](#what-a-till-must-do).

## A checked line
A `Sender` puts packed rows in numbered frames, and gives each one again until a `CheckedPrinter` confirms it. This is a till's sending loop:

```stet
import till/rowpack

fn main() {
  dots: List<u8> = [0xff, 0xff, 0xff, 0xff, 0x80, 0x18, 0x18, 0x01, 0x80, 0x18, 0x18, 0x01]
  var sender = rowpack.Sender.new(4)
  var printer = rowpack.CheckedPrinter.new(4, baud: 9600), paper = List<u8>()

  sender.add(dots)
  while sender.frame() is some(frame) {
    // A real till first throws away any unread bytes, since an old answer could confirm this frame.
    // Then it writes the frame to its port, and reads whatever comes back before a timeout.
    printer.receive(frame)
    answer = printer.quiet(edit paper)

    sender.hear(answer) catch e {
      match e {
        rowpack.NotConfirmed(_) => {
          // Nothing is lost. To go on, run this loop again with the same sender.
          Log.line("check the printer's cable and its paper roll: {e}")
          break
        }
        rowpack.OutOfStep(_) => {
          // This sender can't get through. The rows of its last frame may now print twice.
          Log.line("starting again: {e}")
          unconfirmed = dots.last_items(sender.unconfirmed_rows() * 4)
          sender = rowpack.Sender.new(4)
          sender.add(unconfirmed)
        }
      }
    }
  }

  Console.print("{paper.size / 4} rows in {printer.time_on_line()}")
}
```

This prints `3 rows in 20.834ms`.

| Call | What it does |
|-|-|
| `Sender.new(row_size)`, `CheckedPrinter.new(row_size, baud)` | Make the two ends, for rows of 1 to 250 bytes. |
| `sender.add(dots)` | Takes more rows, at any time. It fails with `PartialRow` if bytes are left over, and then takes none. |
| `sender.frame()` | Returns the bytes to send, or none once every row is confirmed. |
| `sender.hear(answer)` | Takes all that came back, which may be nothing. It can fail with `NotConfirmed` or `OutOfStep`. |
| `sender.cancel()` | Takes back the rows that are waiting, and returns how many, which may be 0. It never fails. |
| `sender.confirmed_rows`, `sender.unconfirmed_rows()` | Say how many rows are known to have printed, and how many aren't yet. |
| `printer.receive(piece)` | Takes bytes from the line, in pieces of any size. |
| `printer.quiet(edit paper)` | Ends a frame, as the line has gone quiet, and returns the answer. It can fail with `Refused` or `WrongRowSize`. |
| `printer.time_on_line()`, `printer.bytes_on_line` | Give the time and the count of every byte received or answered. |

That time leaves out bytes that never arrived, and the waits for a quiet.

### Frames and answers
There are two kinds of frame. Each ends with a check, which is the CRC-16/CCITT-FALSE of the bytes before it (two bytes, high first). A frame is *sound* if its size and its check are right.
- **The opening frame** comes first. It's a zero byte, the sender's row size (one byte), and the check.
- **A frame of rows** is its payload's length (one byte), its number (one byte), up to 255 bytes of whole packed rows, and the check. These count from 1, and 0 follows 255. Each is filled when it's first asked for, with as many rows as fit.

A frame is *out* from when `sender.frame()` first returns it until it's confirmed, even after `NotConfirmed`. The answer that confirms it is the number that the printer now expects, and 255 minus that. The answer `3f 3f 3f` means "out of step".

This is what `printer.quiet` does. A new printer expects no number until it has accepted an opening frame.

| What has arrived | What the printer does | Its answer |
|-|-|-|
| Nothing, or a frame that isn't sound | It drops it. | None |
| An opening frame for its own row size | It forgets its row above, and expects number 1. | Confirming |
| An opening frame for another size | It fails with `WrongRowSize`, which has `sender_size` and `printer_size`. | None |
| Rows with the expected number | It prints them. | Confirming |
| The same, but they break the packet format | It prints nothing, and fails with `Refused`, whose offset is within the payload. | None |
| Rows with the number before | It doesn't print them again. | Confirming |
| Rows with any other number | It drops them. | Out of step |

This is what `sender.hear` does while a frame is out. Both of its failures have `confirmed_rows`.

| What came back | What the sender does |
|-|-|
| Exactly the confirming answer | It counts the frame's rows as confirmed, and goes on to the next. |
| Exactly "out of step" | It fails at once with `OutOfStep`, and changes nothing. |
| Anything else, or nothing | It counts a miss. Every eighth miss of one frame fails with `NotConfirmed`. |

A refused frame has no answer, so a till with the wrong row size gets `NotConfirmed`, as for a pulled cable.

### Cancelling a receipt
A till may cancel at any time, and carry on with the same sender. Rows that are taken back count as never given, and nothing is added to the line.

```stet
import till/rowpack

fn main() {
  var sender = rowpack.Sender.new(48)
  var printer = rowpack.CheckedPrinter.new(48), paper = List<u8>()

  // Two turns into a receipt of 600 rows, the sale is voided.
  sender.add(List.filled(600 * 48, u8(0)))
  for _ in 0..2 { take_turn(edit sender, edit printer, edit paper) }
  taken_back = sender.cancel()

  // The next customer's receipt goes to the same sender.
  sender.add(List.filled(48, u8(0xff)))
  while sender.unconfirmed_rows() > 0 { take_turn(edit sender, edit printer, edit paper) }

  Console.print("{taken_back} rows taken back, {sender.confirmed_rows} printed")
}

fn take_turn(edit sender: rowpack.Sender, edit printer: rowpack.CheckedPrinter, edit paper: List<u8>) {
  frame = sender.frame() else return
  printer.receive(frame)
  sender.hear(printer.quiet(edit paper))
}
```

This prints `346 rows taken back, 255 printed`.

**A frame that's out isn't taken back,** since it may have printed, with only its answer lost. The sender goes on giving it, so up to 255 rows of the cancelled receipt can still print ahead of the next one. Just after cancelling, `sender.unconfirmed_rows()` says how many.

## What a till must do
**Check a row size that comes from outside.** A printer reserves memory for a whole row as it's made, in `Printer.new` or `unpack`. `Sender.new` and `CheckedPrinter.new` panic for any size but 1 to 250, so test one with `CheckedRowSize.of`.

On a plain line:
1. **Give both ends the same row size.** The stream doesn't say what it is.
2. **Send the printer all that one Packer writes,** in order, with no other rows in between. Otherwise its copies are taken from the wrong row.
3. **Use it only where every byte arrives unchanged.** A plain stream has no checksum, so a flipped bit can print wrong dots.

On a checked line:
1. **Hear each sending's answer before the next sending, and wait long enough for it.** An answer doesn't say which sending it's for, so a sender takes an old one for its own. Each sending has to be followed by one quiet.
2. **Throw away any unread bytes before each sending,** including a new Sender's first, for the same reason.
3. **Once a new Sender has sent anything, never let an earlier one use that printer again.** The bytes can't say who sent them, so the printer takes the earlier one's frames for the new one's. Even on a clean line, it can then print wrong dots and lose rows, and confirm them all. If two senders take turns to send the rows A, B, A and C, the paper is A, B, B, and neither till sees a failure.
4. **Make a new Sender after the till or the printer restarts.** A sender never opens the line again by itself. After the printer restarts, it fails with `OutOfStep` once a frame of rows and its answer get through.
5. **Otherwise go on with the same Sender, even after `NotConfirmed`.** A till that gives its unconfirmed rows to a new Sender may print one frame's rows twice, since the frame that was out may have printed, with only its answers lost.

### What can still go wrong
On a checked line, a frame or an answer that's lost, cut short or changed in one byte does no harm. These can:
- **A frame with two or more changed bytes** passes about once in 65,536 times, if the damage is random. It can then print wrong dots, which later rows may copy, and still be confirmed. Four flipped bits can be enough. The same goes for babble of just the right size, for a frame that's cut short and also has its length changed to match, and for the end of a frame whose start was lost, as when a printer restarts partway through one.
- **An answer that's both cut short and changed,** or noise where there was no answer, can look like the confirming one. That confirms a frame that never printed, so its rows are missing.
- **An answer that's so late that it arrives after the next sending** is taken for that one's:
  - It can confirm a frame that never printed, whose rows are then missing. The next frame normally fails with `OutOfStep`, but those rows still count as confirmed.
  - It can confirm an opening frame that the printer refused, so that rows of the wrong size may print and be confirmed.
  - An old "out of step" fails a sender that could have got through.
- **Deliberate changes** get through, since anyone can work out a CRC.

## The demo
The demo makes up a receipt with a logo, lettering and a bar code, and sends it to the printer. Then it sends it over a checked line, once clean and once with a fifth of the frames and answers damaged. Given a file's name, it saves the printed receipt there as a picture.

    $ stet build demo/main.stet -o tmp/demo
    $ tmp/demo tmp/receipt.pbm
    Printed 549 rows of 384 dots at 9600 baud.
    unpacked        26,352 bytes  27.4 s
    packed           4,898 bytes   5.1 s
    checked, clean   5,023 bytes   5.2 s
    checked, noisy   5,881 bytes   6.1 s

## The format
A row is a series of packets that fill it exactly, and rows follow each other with nothing between them.

| Header | Followed by | Stands for |
|-|-|-|
| `0nnnnnnn` | nothing | n + 1 bytes (up to 128) from the same place in the row above |
| `10nnnnnn` | n + 1 bytes | those bytes (up to 64) |
| `11nnnnnn` | one byte | that byte, n + 1 times (up to 64) |

`Refused` has the `offset` of the bad packet in the stream, and one of these as its `reason`:
- `:cut_short`: the stream ends inside the packet.
- `:past_row_end`: the packet covers more than is left of its row.
- `:row_unfinished`: the stream ends between two packets of a row.
- `:no_row_above`: the packet is a copy, and the printer is new or hasn't printed a row since a refusal.

The rows before the bad one stay printed. To carry on, pack the remaining rows afresh, with `pack` or a new Packer.

## Speed
bench/day.stet is a busy shop's day: 100,000 rows of receipts, half 384 dots wide and half 576, with three receipts in four packed whole and the rest a row at a time.

    $ stet build bench/day.stet -o tmp/day && tmp/day

| One core of a Xeon | Packing | Printing | The day |
|-|-|-|-|
| With AVX-512 | 2.2 ms | 1.2 ms | 3.4 ms |
| With only AVX2 | 2.4 ms | 4.5 ms | 6.9 ms |

Rows of up to 1,024 dots are searched and decoded by vector code, with at most about 20 KB of scratch space on the stack. plan.stet explains the search. The code is much slower where vectors are emulated, as in a development build or JavaScript.

Wider rows are searched a position at a time, at up to about 15 ns a byte, so the time is in proportion to the bytes however wide they are. test/full_size.stet times those, and noise and other hard cases.

A hundred thousand rows of receipts cross a checked line in about 50 ms of the processor's time, and as many of the widest and hardest rows in about a second. Giving and cancelling them takes less.

## What's proved
These hold for every input and every width of row, in the vector code as well as the plain code. A promise is stated by the law that's named beside it, or else by the claims of the call that it's about.

### Packing
Where these speak of a printer, the till does [what it must](#what-a-till-must-do) on a plain line. The laws are in proved.stet, `pack` is in rowpack.stet, and `Packer.pack` is in packer.stet.
- **The printer ends up with the dots that were packed.** `unpack` undoes `pack`. If a printer is given each call's bytes from one Packer in turn, with nothing in between, it accepts them and prints just those dots, however the rows are divided among the calls (`send`). A new Packer's stream prints the same whatever the printer did before (`send`).
- If a till carries on with the same Packer after a refusal, its later calls print no wrong dot. Each is refused whole until one prints just its dots, and from then on they all do (`carry_on`). The refused rows are missing from the paper, and a damaged stream may have printed wrong rows before it was refused.
- If two streams from `pack` are joined into one, `unpack` gives both pictures (`print_joined`).
- **No row has a shorter encoding.** No shorter stream makes a printer that has the same row above print the same dots. That's so for each call of `pack` or `Packer.pack`, whether it's given one row or many. `pack` and a new Packer or Sender start with no row above, so their first row never copies, whatever was printed before.
- `pack` and `Packer.pack` fail exactly when the dots don't divide into whole rows. They then say how many bytes were left over, and neither the Packer nor the stream has changed.

### Printing
These are the claims of `Printer.print` and `Printer.time_on_line` in printer.stet, and of `unpack` and `time_to_send` in rowpack.stet.
- **`print` and `unpack` accept exactly the streams that follow the format, and give exactly their dots.** `print` keeps the whole rows before the first bad one, and prints nothing else.
- A refusal has the reason and the offset of the stream's first fault.
- `print` adds at most 128 bytes to the paper for each byte that it gets. The row that it remembers is the last that it printed, or none after a refusal.
- The time on the line is that of every byte received, rounded up to a microsecond, and `time_to_send` gives the same for any number of bytes. Both stop at the longest Duration, which is about 36,000 years.

`pack`, `Packer.pack`, `unpack`, `print`, `time_on_line` and `time_to_send` always end. They never panic, unless memory runs out or one printer has been sent more than 2^56 bytes. The build still checks some indexes and sums at run time, but those checks can't fail.

### The checked line
The laws in line_proved.stet follow one sender's turns, for rows of 1 to 250 bytes. They assume that the till does [what it must](#what-a-till-must-do), and that each frame and answer arrives intact, is lost, loses its end, or has one byte changed. The printer may have served other senders before, if the line has gone quiet since. It may restart, and the till may add or cancel rows, at any time. The laws start afresh with each new sender, so they don't cover rows that are given again to one.

| Promise | Law |
|-|-|
| **After every turn, the paper has gained exactly the first rows given to the sender, including every confirmed one.** Rows that were taken back count as never given. | `paper_is_right` |
| When there's no frame left, the paper has every row. | `all_rows_print` |
| No row that `cancel` takes back has printed. | `cancelled_rows_never_printed` |
| **A sender whose row size isn't the printer's has no row printed or confirmed.** This leaves out one that opened the line before the printer restarted. | `wrong_roll_prints_nothing` |
| With the same row size, the printer refuses no frame. | `right_roll_is_never_refused` |
| With the same row size and no restart, a turn with no damage always confirms its frame. | `clean_turn_confirms` |
| **The till is never told that it's out of step unless the printer has restarted.** | `in_step_until_restart` |
| If it restarts once the opening frame is confirmed, every undamaged turn after that says so. | `restart_is_reported` |
| A frame with such damage is never taken for a sound one. | `damage_is_caught` |

The rest hold whatever the line does. Their calls are in sender.stet and checked_printer.stet.
- Each payload that `frame` gives is a shortest stream for its rows. The opening frame comes first, and each later one is filled until the next waiting row wouldn't fit. A frame stays the same until it's confirmed.
- `cancel` takes back every unconfirmed row but those of a frame that's out, and returns how many. It leaves alone the confirmed rows, whether the line is open, its numbers, and the frame that's out with its tries.
- Only the exact answer confirms a frame. `hear` fails with `NotConfirmed` on every eighth miss of one frame and at no other time, and a miss changes nothing else. It fails with `OutOfStep` exactly when a frame is out and it's handed that answer, and then changes nothing. `add` fails exactly when the dots aren't whole rows, and then changes nothing.
- Whatever arrives, the checked printer keeps at most 259 bytes of it. `quiet` prints exactly the frames that have the right size and CRC, have the expected number and follow the packet format. A refusal has the payload's first fault, or both row sizes. A frame that's dropped or refused leaves the paper, the row above and the expected number alone.
- Whatever either end has been through, an undamaged turn is never a miss unless the printer refuses the frame. The frame is confirmed, or the till is told that it's out of step (`clean_turn_never_misses`).
- `quiet` answers every sound frame that it doesn't refuse, and nothing else. The answer confirms an opening frame, or one with the expected number or the one before, and is otherwise "out of step". The time is that of every byte received or answered.
- `add`, `frame`, `hear`, `cancel`, `receive`, `quiet` and `time_on_line` always end. They never panic, unless memory runs out or a count of rows or bytes passes 2^56.

### Where the proofs stop
The claims are stated against meaning.stet and line_meaning.stet, separate statements of the formats that share no code with what they judge. That they say what this page says is for a reader to check, with the help of the tests that are worked by hand. The proofs take the compiler and std on trust, including the vector instructions that the loops become. Nothing is proved of the demo or the benchmark.

A program that imports the package proves some of its helpers' claims again, which adds about half a minute to that program's first `stet prove`.

You needn't read proofs/ to rely on the claims. If you change the code, this is where the argument is:

| In proofs/ | What it shows |
|-|-|
| fewest.stet | The fewest bytes that a row can take, by trying every header at every position. |
| search.stet, floor.stet | The table in plan.stet finds the cheapest packets, if they may be of any length. |
| long_literal.stet, long_repeat.stet | Where one is too long, the breaks in long_packet.stet give the cheapest that fit. |
| layout.stet, packing.stet, batch_rows.stet | What it takes for a plan, a row's bytes and a batch's bytes to be right. |
| plan.stet, long_packet.stet, batch.stet, writing.stet | The vector packer's words and blocks follow those arguments. |
| wide_packer.stet | The search for wide rows has to try only one length of each kind of packet. |
| round_trip.stet | A packer's bytes print the dots, and no fewer do. |
| reading.stet | A stream can be read a part at a time, as the printer reads it. |
| numbering.stet | Where each packet starts in the stream and in its row, for the vector printer. |
| packet_list.stet, vector_printer.stet | The vector printer finds just those packets, and takes each dot from the right one. |
| joining.stet | What a stream prints after another, or after a refusal. |
| damage.stet | A frame's size and check show any cut, and any one changed byte. |
| sender.stet | Every row fits in a frame, and rows that were packed singly join into a payload. |

## What's only tested
- **Which of several equally short encodings is sent,** and so that packing a row at a time gives the very same bytes as packing all at once. Every pattern of up to seven bytes, drawn rows of up to 140, and receipts are compared byte for byte with a plain packer. So is one Packer that's given a mix of single rows and batches.
- **That a sender's payloads are together the very bytes that `pack` gives,** which rests on the same choice. tests/line/noise.tests compares them on drawn rows, with and without cancelling, and test/full_size.stet on a hundred thousand.
- **The real vector instructions.** test/real_vectors.stet compares them with a plain packer and a plain printer. Each printer gets several long streams in turn, which no packer would write, and some are cut or damaged. test/without_avx512.sh does the same without AVX-512. The AVX-512 versions are only tried on a processor that has it.
- **The speed.** test/full_size.stet fails if a hundred thousand rows take more than five seconds to pack, to cross a checked line or to be given and cancelled, whole or a row at a time. Printing them has the same limit.
- The wording of the failures' messages.

Tests that don't rest on meaning.stet also check the two main rules. For instance, every row of up to seven bytes of two values, under every such row, is compared with every possible series of packets.

The checked line's tests are in tests/line/, with a file for each subject, and they share rig.tests. They compare the checked printer with a plain one, and limits.tests shows some of what can still go wrong.

To check everything, run these in this folder:

    $ stet prove --thorough
    $ stet test --thorough --scripts
