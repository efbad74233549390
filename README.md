# rowpack
Shrinks rows of dots for a receipt printer on a slow serial line. Each row is sent as the cheapest mix of three kinds of packet: literal bytes, one byte repeated, and a stretch copied from the row above. The package also has a simulated printer, which decodes the stream while remembering only the previous row, and reports the time spent on the line.

## Using it
Add it to a Stet program with `stet add PATH/TO/THIS/FOLDER till/rowpack`.

```stet
import till/rowpack

fn main() {
  // Three rows of 32 dots. A row is a whole number of bytes, with eight dots in each.
  dots: List<u8> = [0xff, 0xff, 0xff, 0xff, 0x80, 0x18, 0x18, 0x01, 0x80, 0x18, 0x18, 0x01]
  stream = rowpack.pack(dots, 4)

  var printer = rowpack.Printer.new(4, baud: 9600), paper = List<u8>()
  printer.print(stream, edit paper)
  Console.print("{stream.size} bytes in {printer.time_on_line()}, same dots: {paper == dots}")
}
```

This prints `8 bytes in 8.334ms, same dots: true`.

| Call | What it does |
|-|-|
| `pack(dots, row_size)` | Returns the stream for rows that lie end to end, each of `row_size` bytes. It fails with `PartialRow` if bytes are left over. The stream can be kept and sent again, or joined to another. |
| `Packer.new(row_size)`, `packer.pack(dots, edit stream)` | Does the same a few rows at a time. The printer has to get all that one Packer writes, in order, with no other rows in between. |
| `Printer.new(row_size, baud)`, `printer.print(stream, edit paper)` | Decodes a stream of whole rows and appends their dots to `paper`, or fails with `Refused`. The line's speed is 9600 baud unless you give another. |
| `printer.time_on_line()`, `printer.bytes_received` | How long the line has been busy, and with how many bytes. |
| `unpack(stream, row_size)` | Returns what a new printer would print, or fails with `Refused`. |
| `time_to_send(bytes, baud)` | How long any number of bytes would take, at ten bits each (8N1). |

## The demo
It makes up a receipt with a logo, lettering and a bar code, and sends it to the printer. Given a file's name, it saves the printed receipt there as a picture.

    $ stet build demo/main.stet -o tmp/demo
    $ tmp/demo tmp/receipt.pbm
    Printed 549 rows of 384 dots at 9600 baud.
    unpacked  26,352 bytes  27.4 s
    packed     4,898 bytes   5.1 s

## The format
A row is a series of packets that fill it exactly, and rows follow each other with nothing between them. Both ends have to know the row's size. There's no checksum, so a flipped bit can print wrong dots.

| Header | Followed by | Stands for |
|-|-|-|
| `0nnnnnnn` | nothing | n + 1 bytes (up to 128) from the same place in the row above |
| `10nnnnnn` | n + 1 bytes | those bytes (up to 64) |
| `11nnnnnn` | one byte | that byte, n + 1 times (up to 64) |

`Refused` has the `offset` of the bad packet in the stream, and one of these as its `reason`:
- `:cut_short`: the stream ends inside the packet.
- `:past_row_end`: the packet covers more than is left of its row.
- `:row_unfinished`: the stream ends between two packets of a row.
- `:no_row_above`: the packet is a copy, and the printer is new or hasn't printed a row since a refusal.

The rows before the bad one stay printed. To carry on, pack the remaining rows afresh, with `pack` or a new Packer.

## Speed
bench/day.stet is a busy shop's day: 100,000 rows of receipts, half 384 dots wide and half 576, with three receipts in four packed whole and the rest a row at a time.

    $ stet build bench/day.stet -o tmp/day && tmp/day

| One core of a Xeon | Packing | Printing | The day |
|-|-|-|-|
| With AVX-512 | 2.2 ms | 1.2 ms | 3.4 ms |
| With only AVX2 | 2.4 ms | 4.5 ms | 6.9 ms |

Rows of up to 1,024 dots are searched and decoded by vector code, with at most about 20 KB of scratch space on the stack. plan.stet explains the search. The code is much slower where vectors are emulated, as in a development build or JavaScript.

Wider rows are searched a position at a time, at up to 15 ns a byte, so the time is in proportion to the bytes however wide they are. test/full_size.stet times those, and noise and other hard cases.

## What's proved
These hold for every input.
- `print` always ends, and no stream can make it panic, unless memory runs out or one printer has been sent more than 2^56 bytes.
- It only adds a whole number of rows to the paper, even when it refuses a stream.
- The time on the line is that of every byte received, rounded up to a microsecond, for any total up to a thousand years.
- `pack` fails exactly when the dots don't divide into whole rows.

The printer has two decoders. The plain one takes short streams, wide rows, and whatever the vector one leaves, and it's the only one that refuses. It's proved to accept exactly the rows that follow the format and to give exactly their dots, against a separate statement of the format in meaning.stet. The vector decoder's answers are only tested, and so are those of `print` and `unpack` as a whole.

## What's only tested
- **The printer accepts exactly the streams that follow the format, and prints exactly their dots,** up to the first bad row, and at most 128 bytes for each byte that it gets. It's compared with meaning.stet, and with a plain printer on valid, cut and damaged streams. That includes the reason and the offset in a refusal.
- **The printer ends up with the dots that were packed.** This is tried on generated pictures, on receipts, and at full size.
- **No row has a shorter encoding.** Every row of up to seven bytes of two values, under every such row, is compared with every possible series of packets. At four bytes, the real printer is also given every shorter stream that could fit. Wide rows and receipts are compared, byte for byte, with a plain packer that tries every length of packet.

The packer isn't proved free of panics, and some of its indexes and sums are checked at run time.
