# Reviews

## 2027-01-07, at a56895e
**No bug found.**

### What was tried
All of it went through a separate program that imports the package.
- **11.7 million calls, compared with a model written in Python,** on the AVX-512, AVX2 and development builds. They covered every width from 1 to 260 bytes, ties, runs near 64 and 128, rows that contain frames and answers, damaged streams, streams that no packer would write, and 1 to 2^32 - 1 baud. On the checked line they covered noise, a second till, and adding and cancelling at each point of a turn. Every byte, count, failure and time agreed.
- **1.9 million turns with damage that the proofs leave out:** a byte dropped or inserted, a frame's start lost, a quiet inside a frame, and answers that came late or ran together. The paper stayed right.
- **Size.** At ten widths up to 250 bytes, 100,000 rows took at most 0.7 s to pack, print, cross a checked line or be given and cancelled, and 400,000 took about four times as long. One row of 200 MB packed and printed in 1.9 s.
- README.md's three examples, the demo and its picture, and row sizes and speeds that are out of range.

### For the owner to decide
These gaps are all documented, and each was reproduced. Rows are 4 bytes unless it says otherwise, and A, B and C are `ff ff ff ff`, `80 18 18 01` and `55 55 55 55`.

1. **A voided receipt can print whole, ahead of the next customer's.** Open the line, give A, B, B, and lose that frame eight times, as with a cable pulled out. After `NotConfirmed`, `cancel()` returns 0. Give C and mend the line, and the paper is A, B, B, C. The ticket would have 3 rows taken back, and C alone. This is the open question in NOTES.md. A till that would rather drop those rows has to make a new Sender.
2. **Ends with different row sizes can print wrong dots, and confirm them.** A `Sender.new(48)` sent a `CheckedPrinter.new(72)` three rows, each of two 24-byte runs. They printed as two rows, and all three were confirmed. These are the sizes of the two usual paper rolls.
3. **Damage to two or more bytes can get through.** With A's frame dropped, the answer `01 fe` arriving as `02 fd` confirms it, and A never prints. Four flipped bits in B's frame printed `81 08 39 01`, with a confirming answer.
4. **A plain stream prints wrong dots without warning.** One flipped bit turns `c3 ff 03` into `c3 fe 03`, which prints two wrong rows. And if a kept stream for C is printed between one Packer's A and its next A, the paper is A, C, C.
5. **The limits after a restart,** which the ticket accepts, are as README.md gives them. The worst is a printer that restarts just before frame 255. That frame's rows were confirmed and never printed, and the next frame printed as usual, so the till never saw a miss.

## 2027-01-07, at d4993a6
**No bug found.** This one looked where the review above didn't.

### What was tried
- **Shipping it.** The package's `stet release` passes, and so do `stet add`, `stet prove deps` and `stet release` in a new program that imports it.
- **Other builds.** The release, `--min`, Wasm and JavaScript builds matched the plain packer and printer in tests/, on 1,500 to 30,000 new seeds each. Each also packed, printed, cancelled and sent 100,000 rows of 16 kinds correctly. An arm64 build compiles, but wasn't run.
- **Every order of events on a checked line,** for the first 8 to 11 steps, which came to 99 million states. A step is a frame that arrives, is cut or is lost, a cancel, or a till's restart. The paper stayed right with answers up to three behind, or up to one behind if the till restarts. Gap 2 is what happens beyond that.
- **Memory.** From C, on four threads at once, 212,000 pictures and their streams lay right against unreadable pages, with and without AVX-512, and nothing read past them. Valgrind found nothing. A Sender and a printer that were given 30 million rows held no more memory than after 100,000.
- One list as both a call's input and its output, a line stuck on any one byte, and a line that echoes frames.
- The demo with odd paths and a link, and its bar code read back by a separate decoder.

### For the owner to decide
Each was reproduced, with rows A, B and C as above. In the first three, both ends do just what the checked line's ticket says.

1. **Two Senders that take turns on one printer print wrong dots and lose rows, and confirm both.** On a clean line, the first sends A, the second B, the first A again, and the second C, each until it has no frame. The paper is A, B, B, and each reports 2 rows confirmed. README.md warns against rows in between for a Packer, but not for a Sender.
2. **A restarted till can take late answers for its own.** A till sends OPEN twice and then A's frame, and restarts with `01 fe` and `02 fd` still unread. Its new Sender is given B, sends OPEN and hears the first. B's frame is lost, and it hears the second. B is confirmed and never prints. README.md says that the proofs leave out late answers, and also that such a till "only needs a new Sender". It needs to discard the old answers too.
3. **Answers that slip by a byte can confirm frame 127 or 255, with no byte of them changed.** Frame 127 is cut short twice, and answered `7f 80` each time. The till hears `7f`, and then `80 7f`, which confirms rows that never printed. `ff 00` does the same for frame 255.
4. **After the false confirmation in gap 2, that Sender never gets another frame through.** C's frame missed 8,000 times on a clean line, `cancel()` returned 0, and only a new Sender printed it. The frame after gap 3's missed too. The till sees `NotConfirmed`, as for a pulled cable, where README.md's loop says that nothing is lost and to go on with the same sender.
5. **JavaScript is slow on the usual widths,** as README.md warns. 100,000 rows of receipts took 1.9 s to pack and 3.3 s to give to a Sender. As many rows of noise, 576 dots wide, took 13 s and 19 s, though at 1,032 dots they took 0.3 s and 0.6 s. The time grows in proportion to the rows. In Wasm, that noise packed in 12 ms.
