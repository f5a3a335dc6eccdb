# Notes

## Open questions about the spec
- **What tells a retransmission from a new reading?** The spec's four fields can't, since a board may
  well read the same twice. So a meter also sends the time at which it took the reading, and a board
  and a time identify one reading. That needs meters with clocks.
- **Where do a board's species, width and room come from?** A meter doesn't send them, so a board is
  described once beforehand, and again if it moves to another room.
- **How dry is dry enough?** Taken to be at most 2 points above the moisture at which wood settles in
  the destination's air.
- **How far apart must two readings be?** Taken to be 12 hours, so that pressing the button twice
  doesn't make a board ready.
- **No species tables came with the spec.** The server reads them from files. The samples only show
  the format, and the studio has to replace them.
- **Who may send?** The spec names no sign-in, so anyone who can reach the port may.

## Rules that must always hold
1. A board is never called ready on one reading alone, nor while its newest reading is too wet.
2. A reading counts once, however often and in whatever order it arrives.
3. No ready date is promised when the storage air can't dry the board enough.
4. If a board's species is unknown, every answer covers all of its listed candidates.
5. A reading that got an answer is never lost or changed.
6. A higher reading never makes a board look drier.
