# Reviews

## 2027-01-07, at a56895e
**No bug found.**

### What was tried
All of it went through a separate program that imports the package.
- **11.7 million calls, compared with a model written in Python,** on the AVX-512, AVX2 and development builds. They covered every width from 1 to 260 bytes, ties, runs near 64 and 128, rows that contain frames and answers, damaged streams, streams that no packer would write, and 1 to 2^32 - 1 baud. On the checked line they covered noise, a second till, and adding and cancelling at each point of a turn. Every byte, count, failure and time agreed.
- **1.9 million turns with damage that the proofs leave out:** a byte dropped or inserted, a frame's start lost, a quiet inside a frame, and answers that came late or ran together. The paper stayed right.
- **Size.** At ten widths up to 250 bytes, 100,000 rows took at most 0.7 s to pack, print, cross a checked line or be given and cancelled, and 400,000 took about four times as long. One row of 200 MB packed and printed in 1.9 s.
- README.md's three examples, the demo and its picture, and row sizes and speeds that are out of range.

### For the owner to decide
These gaps are all documented, and each was reproduced. Rows are 4 bytes unless it says otherwise, and A, B and C are `ff ff ff ff`, `80 18 18 01` and `55 55 55 55`.

1. **A voided receipt can print whole, ahead of the next customer's.** Open the line, give A, B, B, and lose that frame eight times, as with a cable pulled out. After `NotConfirmed`, `cancel()` returns 0. Give C and mend the line, and the paper is A, B, B, C. The ticket would have 3 rows taken back, and C alone. This is the open question in NOTES.md. A till that would rather drop those rows has to make a new Sender.
2. **Ends with different row sizes can print wrong dots, and confirm them.** A `Sender.new(48)` sent a `CheckedPrinter.new(72)` three rows, each of two 24-byte runs. They printed as two rows, and all three were confirmed. These are the sizes of the two usual paper rolls.
3. **Damage to two or more bytes can get through.** With A's frame dropped, the answer `01 fe` arriving as `02 fd` confirms it, and A never prints. Four flipped bits in B's frame printed `81 08 39 01`, with a confirming answer.
4. **A plain stream prints wrong dots without warning.** One flipped bit turns `c3 ff 03` into `c3 fe 03`, which prints two wrong rows. And if a kept stream for C is printed between one Packer's A and its next A, the paper is A, C, C.
5. **The limits after a restart,** which the ticket accepts, are as README.md gives them. The worst is a printer that restarts just before frame 255. That frame's rows were confirmed and never printed, and the next frame printed as usual, so the till never saw a miss.
