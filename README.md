# rowpack
Shrinks rows of dots for a receipt printer on a slow serial line. Each row is sent as the cheapest mix of three kinds of packet: literal bytes, one byte repeated, and a stretch copied from the row above. The package also has a simulated printer, which decodes the stream while remembering only the previous row, and reports the time spent on the line.

## Using it
Add it to a Stet program with `stet add PATH/TO/THIS/FOLDER till/rowpack`.

```stet
import till/rowpack

fn main() {
  // Three rows of 32 dots. A row is a whole number of bytes, with eight dots in each.
  dots: List<u8> = [0xff, 0xff, 0xff, 0xff, 0x80, 0x18, 0x18, 0x01, 0x80, 0x18, 0x18, 0x01]
  stream = rowpack.pack(dots, 4)

  var printer = rowpack.Printer.new(4, baud: 9600), paper = List<u8>()
  printer.print(stream, edit paper)
  Console.print("{stream.size} bytes in {printer.time_on_line()}, same dots: {paper == dots}")
}
```

This prints `8 bytes in 8.334ms, same dots: true`.

| Call | What it does |
|-|-|
| `pack(dots, row_size)` | Returns the stream for rows that lie end to end, each of `row_size` bytes. It fails with `PartialRow` if bytes are left over. The stream can be kept and sent again, or joined to another. |
| `Packer.new(row_size)`, `packer.pack(dots, edit stream)` | Does the same a few rows at a time. The printer has to get all that one Packer writes, in order, with no other rows in between. |
| `Printer.new(row_size, baud)`, `printer.print(stream, edit paper)` | Decodes a stream of whole rows and appends their dots to `paper`, or fails with `Refused`. The line's speed is 9600 baud unless you give another. |
| `printer.time_on_line()`, `printer.bytes_received` | How long the line has been busy, and with how many bytes. |
| `unpack(stream, row_size)` | Returns what a new printer would print, or fails with `Refused`. |
| `time_to_send(bytes, baud)` | How long any number of bytes would take, at ten bits each (8N1). |

A printer reserves memory for a whole row as it's made, so check a row size that comes from outside before you give it to `Printer.new` or `unpack`.

## The demo
It makes up a receipt with a logo, lettering and a bar code, and sends it to the printer. Given a file's name, it saves the printed receipt there as a picture.

    $ stet build demo/main.stet -o tmp/demo
    $ tmp/demo tmp/receipt.pbm
    Printed 549 rows of 384 dots at 9600 baud.
    unpacked  26,352 bytes  27.4 s
    packed     4,898 bytes   5.1 s

## The format
A row is a series of packets that fill it exactly, and rows follow each other with nothing between them. Both ends have to know the row's size. There's no checksum, so a flipped bit can print wrong dots.

| Header | Followed by | Stands for |
|-|-|-|
| `0nnnnnnn` | nothing | n + 1 bytes (up to 128) from the same place in the row above |
| `10nnnnnn` | n + 1 bytes | those bytes (up to 64) |
| `11nnnnnn` | one byte | that byte, n + 1 times (up to 64) |

`Refused` has the `offset` of the bad packet in the stream, and one of these as its `reason`:
- `:cut_short`: the stream ends inside the packet.
- `:past_row_end`: the packet covers more than is left of its row.
- `:row_unfinished`: the stream ends between two packets of a row.
- `:no_row_above`: the packet is a copy, and the printer is new or hasn't printed a row since a refusal.

The rows before the bad one stay printed. To carry on, pack the remaining rows afresh, with `pack` or a new Packer.

## Speed
bench/day.stet is a busy shop's day: 100,000 rows of receipts, half 384 dots wide and half 576, with three receipts in four packed whole and the rest a row at a time.

    $ stet build bench/day.stet -o tmp/day && tmp/day

| One core of a Xeon | Packing | Printing | The day |
|-|-|-|-|
| With AVX-512 | 2.2 ms | 1.2 ms | 3.4 ms |
| With only AVX2 | 2.4 ms | 4.5 ms | 6.9 ms |

Rows of up to 1,024 dots are searched and decoded by vector code, with at most about 20 KB of scratch space on the stack. plan.stet explains the search. The code is much slower where vectors are emulated, as in a development build or JavaScript.

Wider rows are searched a position at a time, at up to about 15 ns a byte, so the time is in proportion to the bytes however wide they are. test/full_size.stet times those, and noise and other hard cases.

## What's proved
These hold for every input and every width of row, in the vector code as well as the plain code.

**Packing**
- **The printer ends up with the dots that were packed.** `unpack` undoes `pack`. If a printer is given each call's bytes from one Packer in turn, it accepts them and prints just those dots, however the rows are divided among the calls. A new Packer's stream prints the same whatever the printer did before (proved.stet).
- If a till carries on with the same Packer after a refusal, no wrong dot is printed. Each call is refused whole until one prints just its dots, and from then on they all do (proved.stet). The refused rows are missing from the paper.
- If two streams from `pack` are joined into one, `unpack` gives both pictures (proved.stet).
- **No row has a shorter encoding.** No shorter stream makes a printer that has the same row above print the same dots. That's so for each call of `pack` or `Packer.pack`, whether it's given one row or many.
- Those two fail exactly when the dots don't divide into whole rows. They then say how many bytes were left over, and neither the Packer nor the stream has changed.

**Printing**
- **`print` and `unpack` accept exactly the streams that follow the format, and give exactly their dots.** `print` keeps the whole rows before the first bad one, and prints nothing else.
- A refusal has the reason and the offset of the stream's first fault.
- `print` adds at most 128 bytes to the paper for each byte that it gets. The row that it remembers is the last that it printed, or none after a refusal.
- The time on the line is that of every byte received, rounded up to a microsecond, and `time_to_send` gives the same for any number of bytes. Both stop at the longest Duration, which is about 36,000 years.

`pack`, `Packer.pack`, `unpack`, `print`, `time_on_line` and `time_to_send` always end. They never panic, unless memory runs out or one printer has been sent more than 2^56 bytes. The build still checks some indexes and sums at run time, but those checks can't fail.

### Where the proofs stop
The claims are stated against meaning.stet, a separate statement of the format that shares no code with the packer or the printer. That it says what this page says is for a reader to check, with the help of the tests that are worked by hand. The proofs take the compiler and std on trust, including the vector instructions that the loops become. Nothing is proved of the demo or the benchmark.

A program that imports the package proves some of its helpers' claims again, which adds about half a minute to that program's first `stet prove`.

You needn't read proofs/ to rely on the claims. If you change the packer, this is where its argument is:

| In proofs/ | What it shows |
|-|-|
| fewest.stet | The fewest bytes that a row can take, by trying every header at every position. |
| search.stet, floor.stet | The table in plan.stet finds the cheapest packets, if they may be of any length. |
| long_literal.stet, long_repeat.stet | Where one is too long, the breaks in long_packet.stet give the cheapest that fit. |
| layout.stet, packing.stet, batch_rows.stet | What it takes for a plan, a row's bytes and a batch's bytes to be right. |
| round_trip.stet | Such bytes print the dots, and no fewer do. |
| joining.stet | What they print after another stream, or after a refusal. |

## What's only tested
- **Which of several equally short encodings is sent,** and so that packing a row at a time gives the very same bytes as packing all at once. Every pattern of up to seven bytes, drawn rows of up to 140, and receipts are compared byte for byte with a plain packer. So is one Packer that's given a mix of single rows and batches.
- **The real vector instructions.** test/real_vectors.stet compares them with a plain packer and a plain printer. Each printer gets several long streams in turn, which no packer would write, and some are cut or damaged. test/without_avx512.sh does the same without AVX-512. The AVX-512 versions are only tried on a processor that has it.
- **The speed.** test/full_size.stet fails if a hundred thousand rows take more than five seconds to pack, whole or a row at a time.
- The wording of the failures' messages.

Tests that don't rest on meaning.stet also check the two main rules. For instance, every row of up to seven bytes of two values, under every such row, is compared with every possible series of packets.
