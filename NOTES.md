# Notes

## Open questions
- SPEC.md doesn't say what lies above the first row. Here nothing does: a first row never copies, and a printer with no row refuses a copy. A blank row above would save a byte or so on each receipt, but a stream would then print wrongly after any other, so a logo couldn't be packed once and sent many times.
- SPEC.md doesn't say what a printer does after a refusal. Here it keeps the whole rows that came before, prints nothing of the bad row or what follows it, and forgets its previous row.
- SPEC.md sets no widest row, and neither does the package. `Printer.new` and `unpack` reserve a whole row before they read a packet, so a width that's too large for memory stops the program, even if the stream is empty or would be refused. A limit in `RowSize` would rule that out, if the owner names one.

## Rules that must always hold
1. The printer ends up with exactly the dots that the till gave the packer.
2. No row could have been sent in fewer bytes, given the row above it.
3. A packet that's cut short, or that runs past the row's end, is refused, and no part of its row is printed.
4. No bytes on the line can crash the printer, and it accepts every stream that follows the format.
5. The time that the printer reports is what the line takes to carry every byte that was sent.
6. A hundred thousand rows, each a few hundred dots wide, pack in seconds.

## Other rules
- Where several encodings of a row are equally short, the choice is made from the left, and a copy is preferred to a repeat, and a repeat to a literal. Among packets of one kind, the longest copy, the longest repeat or the shortest literal wins.
- A packet that both runs past its row's end and is cut short is refused as `:past_row_end`.
- Every byte of a refused stream counts toward the time on the line, including those after the bad packet.
