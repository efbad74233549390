# Notes

## Open questions
None.

## Rules that must always hold
1. The printer ends up with exactly the dots that the till gave the packer.
2. No row could have been sent in fewer bytes, given the row above it.
3. A packet that's cut short, or that runs past the row's end, is refused, and no part of its row is printed.
4. No bytes on the line can crash either printer or the sender, and the plain printer accepts every stream that follows the format.
5. The time that a printer reports is what the line takes to carry every byte that it received, and every byte of its answers.
6. A hundred thousand rows, each a few hundred dots wide, pack in seconds. They cross a checked line, or are given and cancelled, in seconds too, whether they're given at once or singly.
7. While each frame and answer arrives intact, lost, cut short or with one byte changed, and no answer is late:
   - If no other sender uses the printer, the paper holds exactly the first rows given to the sender, in order, each once, including every confirmed row, however often the printer restarts.
   - If no other sender uses the printer and it doesn't restart, the till is never told that it's out of step.
   - A sender whose row size isn't the printer's has no row printed or confirmed, whatever the printer did before.
8. A sender's payloads, each taken once, are together exactly the bytes that `pack` gives for the same rows.
9. However much arrives, a checked printer holds only one frame's worth, besides its previous row.
10. A frame that's dropped or refused prints nothing, and leaves the row above and the expected number alone.
11. Cancelling never fails, and takes back every unconfirmed row but those of a frame that's out. The rows that it says it took back count as never given, in rules 7 and 8 too, and the confirmed and unconfirmed rows add up to the rest. It adds nothing to the line, which a sender opens just once, and the numbers carry on.

## Other rules
- Where several encodings of a row are equally short, the choice is made from the left, and a copy is preferred to a repeat, and a repeat to a literal. Among packets of one kind, the longest copy, the longest repeat or the shortest literal wins.
- A packet that runs past its row's end is refused as `:past_row_end`, even if it's also cut short or has no row to copy.
- Every answer counts while a frame is out, whether or not the till has asked for the frame again.
- An "out of step" answer fails the opening frame too, and a sender that's out of step still gives its frame and hears answers.
- A sound frame that has anything before or after it, with no quiet between, has the wrong size and is dropped.
