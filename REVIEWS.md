# Reviews
The bug below, and gaps 3, 10, 16 and 17, have since been fixed. The other gaps are still open.

## 2027-01-09, at 729a5e3
All of this was tried on the built program. I found one bug, which is in README.md's backup steps, and
no answer that breaks a rule.

### What was tried
- 60,000 random requests of all seven kinds, with late, repeated and withdrawn readings, moves, time
  zones and 24 restarts. Every reply matched a separate model of the rules in Python.
- The edges of the fields, odd numbers and times, and datagrams of 1,200 bytes and more. Tables with a
  byte order mark, CR LF, semicolons, decimal commas, other columns and extreme figures.
- Rival PIECEs, READs and WITHDRAWs at once, 20 kills and stops while busy, and a failing write. No
  answered request was lost, and no board got into two pieces.
- A second server on one folder, and data that was cut short, damaged, removed, replaced or linked.
- A full server. STOCK took 0.5 s, or 1.2 s with 241 corrections for each of 16 candidates. Seventy
  STOCKs at once took 25 s in all, and held up a READ for 4 s.

### Bug: if `data` is a link, the backup holds no data, and nothing says so
**Input.** Keep the data on another disk, as by `mkdir disk; ln -s "$PWD/disk" data`, which the server
accepts. Describe board 1 as `jatoba 240 flat dry-room`, and send 9.0, 9.0 and 30.0 on three days, at
20 °C for `brasilia`. STATUS gets `MEASURE-AGAIN … readings=3`. Stop the server, and back up as
README.md shows. Then do either of these, restore as it shows, start the server and ask STATUS:
1. Empty `disk`, as if it had failed.
2. Withdraw the 30.0 by mistake, and stop the server.

**Right answer.** `MEASURE-AGAIN … readings=3` both times, since that's what was backed up, and the
owner asked for steps that work as shown. Or else the backup should fail and say why.

**What happened.** The backup and the restore both exit with 0 and print nothing. But the backup is
129 bytes, and holds only the link.
1. STATUS gets `ERR no-such-board`. Every board, reading and piece is gone.
2. STATUS gets `READY … readings=2`. Nothing was restored, and `data-before-…` is just another link
   to the live data.

### Known gaps, for the owner to decide
These follow from README.md, NOTES.md or the store's way of starting, so they aren't bugs. Each was
seen, and could hurt. Boards and readings are as above.
1. **A slow meter can leave a wet board READY.** A board read 9.0 yesterday and the day before. It
   reads 30.0 now, on a meter that's three days slow, and gets `READY … moisture=25.8`. STOCK lists
   it. And two meters whose clocks are 12 hours apart make a board READY at one visit. Should a new
   reading that's dated well before it arrives be trusted?
2. **Anyone who can reach the port can make a wet board READY.** After 9.0, 9.0 and 30.0, another
   sender's WITHDRAW of the 30.0 gives READY. So does a BOARD that turns `pinho` into `ipe`, after two
   readings of 11.0. Is a trusted network enough, now that a withdrawal can't be undone?
3. **A withdrawal of the wrong reading can't be put right by sending it again.** That 30.0, sent
   again, gets `READY … moisture=25.8`, with no word that it didn't count. Should the reply say so?
4. **A move that arrives late is forgotten.** A board was READY 30 days ago, spent four weeks in the
   shed, and came back yesterday. STATUS gets DUE. But if the move to the shed arrives after the move
   back, it's `superseded`, and STATUS gets READY. Should such a move still count?
5. **A WITHDRAW that overtakes its READ is forgotten.** It gets `no-such-reading`, and the mistaken 9.0
   then makes a CONFIRM board READY. Should it be remembered?
6. **A wrong room in BOARD costs the curve, even if it's corrected at once.** Four weekly readings gave
   `DRYING ready=2027-02-05`. After `shed`, and `dry-room` 90 seconds later, STATUS gets MEASURE-AGAIN,
   and those visits never count toward a date again. Should a move be open to withdrawal too?
7. **A mistaken reading that's over 366 days old still counts, and can't be withdrawn.** With a 4.0 of
   that age, 20.0 and a week later 17.0 get STALLED instead of DRYING. WITHDRAW gets `wrong-clock`, as
   the ticket asks. Should it be exempt?
8. **Replacing `data` while the server runs goes unnoticed.** After `mv data old; cp -a old data`, a
   READ was answered with `readings=4`, and after a restart the board had 3. README.md says to stop the
   server before restoring, but its commands don't check. Should they?
9. **After a kill, a journal that has lost its end still opens.** With the last byte of its records
   cut off, the 30.0 was gone and the board was READY. Only the log says that bytes were dropped. After
   a clean stop, a cut that loses a reading is refused. Is a line in the log enough?

## 2027-01-09, at 33d17f0
This looked where the review above didn't, and found no new bug. That review's bug is still open, since
the backup commands haven't changed. All was tried on the built program, except for gap 10, which took a
test with a simulated clock.

### What was tried
- 900 boards with known drying curves, read weekly at 22 to 34 °C. On a true curve, dates from the fifth
  visit on were at most 8 days off, or 28 with a meter that's off by up to 0.5. For wood that dries ever
  more slowly, they were up to 47 days early.
- 1,500 boards of unknown species, each beside a twin for each candidate. Every range covered its twins.
- Data from three earlier builds, after a stop and after a kill. It all opened. Earlier builds refused
  data with pieces or withdrawals that they don't know, and left it whole.
- 600,000 replaced descriptions with eight kills. Memory and disk stayed level, and no other board's or
  piece's answer changed.
- README.md's bash meter, IPv6, a port in use, senders that had gone, an empty datagram, two requests in
  one, a leap second, other time zones for the server, SIGHUP, a 40-second pause and closed output.
- A backup after a kill, and restoring from an empty file, a file of zeros and a wrong name.

### More known gaps, for the owner to decide
Each was seen, and could hurt. Boards and readings are as above.

10. **Readings from while the server's clock was fast keep a wet board READY.** The server and the meter
    were both a year fast, as they would be on one machine, and a board read dry twice. With the clock put
    right, 30.0 gets READY. STOCK lists the board, and STATUS still says READY 200 days on. WITHDRAW of
    such a reading gets `wrong-clock`. Should a reading that's dated in the future count?
11. **A number that's used again inherits what it had.** Board 1 is READY. A new beam is described under
    that number as `ipe 150 quarter shed`, and gets OK. STATUS gets READY and STOCK lists it, though it was
    never measured. Likewise, a PIECE under another piece's number gets OK, and puts that piece's boards
    back in stock. Should replacing have to be asked for?
12. **A late reply can pass for another question's.** A board at 12.2% is READY for `santos` only. STATUS
    for `santos` is sent twice, as after a timeout, and then for `brasilia` with the same time. The next
    reply to arrive is the second READY, with the right number and time. README.md only warns of waiting
    for two at once. Should a reply repeat its request's word and destination?
13. **A board can be far too dry, and READY.** Two readings of 7.0 for `santos` get
    `READY limit=16.2 moisture=6.6 width-change=7.2`. So it will swell by 7.2 mm, while one that would
    shrink by 4.2 mm in Brasília is held back. Should there be a lower limit too?
14. **A room that's damper than its table says gets dates for months.** A board in `dry-room` read 26.5,
    and levelled off week by week at 12.5, which is over the limit. It got DRYING 19 weeks running, as its
    date slid from 2026-10-14 to 2028-02-07. Should a date that keeps sliding count as a stall?
15. **A slip in the units is taken at its word.** Two readings of 14.0 at 68, meant as °F, get READY, though
    at 20 °C that's 12.2%. With the shed's humidity written as `0.8`, a board there gets a date instead of
    DRIER-ROOM. A rooms.csv that's cut short to end in `dry-room,30,3` also loads. Should such figures be
    refused?
16. **A full board stays READY after a wet reading.** A reading every five minutes fills a board in 35 days.
    A 30.0 then gets `ERR full`, even after a WITHDRAW, while STATUS gets READY and STOCK lists it. Should
    a board that can't be measured be DUE?
17. **A failed backup leaves a file that passes the restore's check.** Run in the wrong folder, the backup
    fails and says so, but leaves a `backup-….tar.gz` of 45 bytes. Restoring that exits with 0 and prints
    nothing, and the server starts with no boards. The data is still in `data-before-…`. Should the restore
    first check that the file holds data?
