# Notes

## Open questions about the spec
None.

## Rules that must always hold
Where a rule judges a board by its readings or visits, it means those that haven't been withdrawn.

1. A board is never READY unless it was dry at two visits that are from 12 hours to 35 days apart,
   with no wet reading since. So it's never called ready on one reading alone, nor while its newest
   reading is too wet.
2. A reading counts once, however often and in whatever order it arrives, until it's withdrawn.
3. No ready date is promised when the storage air can't dry the board enough.
4. If a board's species is unknown, every answer covers all of its listed candidates.
5. A reading that got an answer is never lost or changed. One that's withdrawn is still kept.
6. A higher reading never makes a board look drier. That is, had any of its readings been higher, at
   the same times and temperatures:
   - neither end of `moisture` would be lower, nor either end of `width-change` higher;
   - it would be READY only if it is now, and CONFIRM only if it's now READY or CONFIRM;
   - DRIER-ROOM would stay DRIER-ROOM.

   The curve is covered for the newest reading alone: a higher one never brings a candidate's date
   forward, or gives it one where it had none. A higher *earlier* reading may do both, and may end a
   stall, since it shows faster drying. So 30 and then 19 gets an earlier date than 20 and then 19.
7. A board is never removed, and every reading belongs to one. Its description is only replaced by a
   later one, and it counts as moved just when that names another room.
8. No ready date is given until a board has had two visits in its room that are five days or more
   apart.
9. No question (STATUS, CHECK or STOCK) calls a board READY that READ wouldn't, or whose newest
   reading is over 35 days old or over 10 minutes ahead, by the server's clock. Nor does one while
   there's no room for another reading of it.
10. A piece is READY exactly when it has boards and STATUS calls each of them READY.
11. A board is never in two pieces, even when requests arrive together.
12. A piece that got OK is never lost, and is only replaced by a later one. Its boards have all been
    described.
13. A question or a refused request changes nothing.
14. A withdrawn reading has no say in whether its board is ready, or when it will be, except that it
    still takes room, and a full board is DUE. READ only gets a verdict if its own reading counts.
15. Withdrawing a reading changes no other reading, and no board or piece.
16. A withdrawal that got OK is never lost or undone. It's always of a reading that was saved.
17. A backup that succeeded restores just what the server held, even if `data` was a link. One that
    failed leaves nothing named like a backup, and a restore that fails leaves the data as it was.

## Other rules
- A board and a time identify a reading, since a board may well read the same twice. So meters need
  clocks.
- A time more than 10 minutes ahead of the server's clock, or more than 366 days behind, is refused
  as `wrong-clock`. Within that, meters' clocks are trusted, so a slow one passes for a late reading.
  Only a WITHDRAW of a saved reading may be further ahead, even if that's withdrawn already.
- A reading that's exactly 10 minutes ahead isn't a `future-reading`. That's STATUS's last reason to
  refuse too. Its time has no zeros at the end of its fraction.
- Ready dates are in UTC. A date is counted from the last visit, so READ may give one that's past.
  STATUS only keeps a range while its last date isn't, so its first may be.
- The verdict is always for all the readings that count, even in the reply to a late or repeated
  one. The moisture and the width change are for the reading that was sent.
- A withdrawn reading keeps its time. So a copy of it is refused as `withdrawn`, and any other reading
  with that time as a `conflict`.
- After its fields, READ is refused for the first of these: `wrong-clock`, `no-such-board`, `conflict`
  or `withdrawn`, `full`, a name that isn't in the tables, `future-reading`.
- After its fields, WITHDRAW is refused for the first of these: `wrong-clock`, `no-such-board`,
  `no-such-reading`. So a reading that's over 366 days old can't be withdrawn, and one that arrives
  after its WITHDRAW was refused counts.
- A visit counts by its wettest reading. One wet reading makes a ready board need two more dry visits.
- If a board's last two visits are dry but over 35 days apart, it's answered as one with a single dry
  visit, even if it was READY before. Exactly 35 days will do. Only the readings' times decide this,
  and not the server's clock or a move.
- For DUE, a reading that's exactly 7 or 35 days old isn't over that age, and a move at the very time
  of a reading isn't after it. A move counts even if the board has come back, unless it was refused
  as `superseded`.
- DRIER-ROOM, STALLED and MEASURE-AGAIN never become DUE. STATUS also answers for a reading that's
  over 366 days old, which could no longer be sent again.
- A board that's drier than its destination is ready too, and its width change is positive.
- A board that's ready is called ready even in a damp room. One with just one dry visit there is told
  that it needs a drier room, since it would take up moisture again.
- A room's and a destination's air are taken to be constant, and all species to settle at the same
  moisture in it.
- The curve uses the visits since the board last changed rooms: those within 60 days of the newest,
  and at least the last five. A visit during which it was moved counts whole, in the new room.
  Readiness uses readings from any room.
- The curve's rate goes only by the pairs of those visits that are five days or more apart, and they
  all have the same say. Exactly five days will do. A candidate that's still too wet and has no such
  pair gets no date, so the answer is MEASURE-AGAIN, even if the board had a date before.
- A board has stalled if it's no drier than at its latest visit of three weeks or more before, with or
  without such a pair. A stall as any candidate counts.
- One odd reading is enough for STALLED, if it's the newest and too high, or was too low three weeks
  before.
- A curve that needs over ten years gives no date. It's a stall if the pairs of visits that are three
  weeks or more apart are that flat too, among the curve's and that one. Otherwise it's MEASURE-AGAIN.
- A reading below a species' corrections is scaled toward zero, and one above keeps the last row's
  offset.
- New tables and a corrected species also apply to earlier readings. If a board's room or one of its
  candidates has left the tables, READ, STATUS and CHECK are refused until it's described again, even
  if it has no readings, and STOCK leaves it out. It can still be put in a piece.
- CHECK is refused as the first of its boards' STATUS is, lowest number first. So that's also how it
  goes if the piece's destination has left the tables, but a piece without boards is still EMPTY.
- After its fields, PIECE is refused for the first of these: `wrong-clock`, `no-such-destination`,
  `no-such-board`, `conflict` or `superseded`, `taken`, `full`. Its boards are compared as numbers, so
  `3,03` is `bad-boards`.
- STOCK's number needn't be a board's. Its destination has to be known, even if there are no boards.
- A datagram that's too long, isn't UTF-8 or doesn't begin with one of the seven requests' words gets
  no reply. A number or a time that can't be read is `-` in the reply.
- There's room for 100,000 boards, 100,000 pieces and 1,000,000 readings, with 10,000 for one board.
  Nothing is ever removed, so a board's number can't be used again, a withdrawn reading or a piece
  without boards still takes room, and anyone who can reach the port can use up that room for good.
  WITHDRAW is never refused as `full`.
- A folder or a backup holds data if it has both `state.0` and `state.1`, and they aren't both empty.
  So the backup of a server that has run but has no boards is a good one.
- A bad table stops the server from starting, with exit code 2.
