# Notes

## Open questions about the spec
None.

## Rules that must always hold
Where a rule judges a board by its readings or visits, it means those that haven't been withdrawn.

1. A board is never READY unless it was dry at two visits that are from 12 hours to 35 days apart,
   with no wet reading since. So it's never called ready on one reading alone, nor while its newest
   reading is too wet.
2. A reading counts once, however often and in whatever order it arrives, until it's withdrawn. READ
   only gets a verdict if its own reading counts.
3. No ready date is promised when the storage air can't dry the board enough, or until the board has
   had two visits in its room that are five days or more apart.
4. If a board's species is unknown, every answer covers all of its listed candidates.
5. A reading, a withdrawal or a piece that was accepted is never lost. A reading is never changed, and
   is kept even once it's withdrawn. A withdrawal is never undone, and is always of a saved reading.
6. A higher reading never makes a board look drier. That is, had any of its readings been higher, at
   the same times and temperatures:
   - neither end of `moisture` would be lower, nor either end of `width-change` higher;
   - it would be READY only if it is now, and CONFIRM only if it's now READY or CONFIRM;
   - DRIER-ROOM would stay DRIER-ROOM.

   The curve is covered for the newest reading alone: a higher one never brings a candidate's date
   forward, or gives it one where it had none. A higher *earlier* reading may do both, and may end a
   stall, since it shows faster drying. So 30 and then 19 gets an earlier date than 20 and then 19.
7. A board is never removed, and only one that has been described has readings or is in a piece. A
   description or a piece is only replaced by a later one. A board counts as moved just when its new
   description names another room.
8. No question (STATUS, CHECK or STOCK) calls a board READY that READ wouldn't, or whose newest
   reading is over 35 days old or over 10 minutes ahead, by the server's clock. Nor does one while
   there's no room for another reading of it.
9. A piece is READY exactly when it has boards and STATUS calls each of them READY.
10. A board is never in two pieces, even when requests arrive together.
11. A question or a refused request changes nothing. A request that's accepted changes no other
    reading, board or piece than its own.
12. A withdrawn reading has no say in whether its board is ready, or when it will be, except that it
    still takes room, and a full board is DUE.
13. A backup of a stopped server that succeeded restores just what the server held, even if `data` was
    a link. One that failed leaves nothing named like a backup, and a restore that fails leaves the
    data as it was.

## Other rules

### Requests
- A datagram gets no reply if it's over 1,200 bytes, isn't UTF-8 or doesn't begin with one of the seven
  requests' words, in capitals. Any run of spaces, tabs or line ends separates fields.
- A reply ends with a newline, and has the number and time as they were written, or `-` for one that
  can't be read.
- A number is at most 999999999, and pieces have their own numbers. A width is from 1 to 5000, a reading
  from 4 to 100 and a temperature from -10 to 70, each with at most one decimal place.
- A name is 1 to 40 of a-z, 0-9 and hyphens, and a board has at most 16 candidates.
- A piece's boards are 1 to 32 different numbers with commas between, in any order, or `-` for none.
  They're compared as numbers, so `3,03` is `bad-boards`.
- A board and a time, in any time zone, identify a reading. So meters need clocks, and a copy counts
  once even if it has another destination.

### Refusals
A malformed field is refused first, as `bad-…`, and then a time that's over 10 minutes ahead of the
server's clock or over 366 days behind it, as `wrong-clock`. After those comes the first of these:

| Request | Reasons, in order |
|-|-|
| BOARD | `no-such-species`, `no-such-room`, `conflict` or `superseded`, `full` |
| READ | `no-such-board`, `conflict`, `withdrawn`, `full`, and then STATUS's |
| WITHDRAW | `no-such-board`, `no-such-reading` |
| PIECE | `no-such-destination`, `no-such-board`, `conflict` or `superseded`, `taken`, `full` |
| STATUS | `no-such-board`, `no-such-species`, `no-such-room`, `no-such-destination`, `future-reading` |
| CHECK | `no-such-piece`, and then STATUS's for each of its boards, lowest first |
| STOCK | `no-such-destination` |

- `conflict` means that something else was sent with that time, even a reading that has been withdrawn.
  `withdrawn` is for a copy of such a reading. `superseded` means that a later BOARD or PIECE was saved,
  and `taken` that a board is in another piece.
- `future-reading` names the board's newest reading that's over 10 minutes ahead and isn't withdrawn.
  Its time is in UTC, with no zeros at the end of its fraction.
- A WITHDRAW of a saved reading may be any way ahead, even if that's withdrawn already. But a reading
  that's over 366 days old can't be withdrawn, and one that arrives after its WITHDRAW counts.
- `full` means that there are 100,000 boards, 100,000 pieces or 1,000,000 readings, or 10,000 of that
  board. Nothing is ever removed, so withdrawn readings and empty pieces take room too, and anyone who
  can reach the port can use it up for good.

### Verdicts and figures
- The verdict is for all the readings that count, even in the reply to a late or repeated one, and
  `readings` is how many those are. `moisture` and `width-change` are for the reading that was sent.
- `limit` is 2 points above where wood settles at the destination, and a reading at the limit is dry.
  A room can dry a board if wood settles under the limit there, and `try` names the driest room.
- `width-change` is positive for a board that will swell. For a `mixed` one, it covers both cuts.
- A visit counts by its wettest reading, and its time is that of its last. So one wet reading makes a
  ready board need two more dry visits.
- If a board's last two visits are dry but over 35 days apart, it's answered as one with a single dry
  visit, even if it was READY before. Only the readings' times decide this, whatever room they're from.
- The air in a place is taken to be constant, and all species to settle at the same moisture in it.
- A reading below a species' corrections is scaled toward zero, and one above keeps the last row's
  offset.

### Dates and stalls
- Dates are in UTC. A ready date is counted from the last visit, so READ may give one that's past.
- The curve uses the visits since the board last changed rooms: those within 60 days of the newest,
  and at least the last five. A visit during which it was moved counts whole, in the new room.
- The curve's rate goes only by the pairs of those visits that are five days or more apart, and they
  all have the same say. If a candidate is still too wet and has no such pair, the answer is
  MEASURE-AGAIN, even if the board had a date before.
- A board has stalled if, as any candidate, it's no drier than at its latest visit of three weeks or
  more before, with or without such a pair. One odd reading at either visit is enough.
- A curve that needs over ten years gives no date. It's a stall if the pairs of visits that are three
  weeks or more apart are that flat too, among the curve's and that one. Otherwise it's MEASURE-AGAIN.

### Questions
- STATUS gets what the board's newest reading would get for that destination, however old it is, and
  then `measured=` with its date. A board with no readings gets just `DUE readings=0`.
- By the server's clock, DUE, which has no `ready=`, replaces:
  - READY, CONFIRM or DRYING, when that reading is over 35 days old;
  - READY or CONFIRM, when it's over 7 days old, and the board has changed rooms since or is in a room
    that can't dry it;
  - READY or CONFIRM, when there's no room for another reading of the board;
  - DRYING, when its last date is before today. Its first may be.
- A move counts even if the board has come back, but not if it was refused as `superseded`. One at the
  very time of a reading isn't after it.
- CHECK gets the first of these that any board's STATUS has, for the piece's destination: DRIER-ROOM,
  STALLED, DUE, MEASURE-AGAIN, DRYING, CONFIRM, READY. Each end of `ready=` is the latest such end among
  the drying boards. `width-change` is the sum of the boards' own, and is left out if one has no
  readings. A piece without boards gets just `EMPTY`, whatever its destination.
- STOCK gives the lowest 50 boards, or `FREE -` for none, and if there are more, `next=` with the number
  to ask from. Its own number needn't be a board's. It leaves out a board whose STATUS is refused.

### Tables and saved data
- A bad table stops the server from starting, with exit code 2.
- New tables and a corrected species also apply to earlier readings. If a board's room or a candidate
  has left the tables, READ, STATUS and CHECK are refused until it's described again, even if it has no
  readings. WITHDRAW and PIECE still take it.
- A folder or a backup holds data if it has both `state.0` and `state.1`, and they aren't both empty.
  So the backup of a server that has run but has no boards is a good one.
- The server can't see README.md's backups, and logs that it knows of none.
- After a kill, data that has lost its end still opens, and only the log says that bytes were dropped.
- A build from before PIECE or WITHDRAW won't start on data that has pieces or withdrawals,
  respectively, so going back to one takes a backup.
