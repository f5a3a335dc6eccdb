# Reviews

## 2027-01-09, at 729a5e3
All of this was tried on the built program. I found one bug, which is in README.md's backup steps, and
no answer that breaks a rule.

### What was tried
- 60,000 random requests of all seven kinds, with late, repeated and withdrawn readings, moves, time
  zones and 24 restarts. Every reply matched a separate model of the rules in Python.
- The edges of the fields, odd numbers and times, and datagrams of 1,200 bytes and more. Tables with a
  byte order mark, CR LF, semicolons, decimal commas, other columns and extreme figures.
- Rival PIECEs, READs and WITHDRAWs at once, 20 kills and stops while busy, and a failing write. No
  answered request was lost, and no board got into two pieces.
- A second server on one folder, and data that was cut short, damaged, removed, replaced or linked.
- A full server. STOCK took 0.5 s, or 1.2 s with 241 corrections for each of 16 candidates. Seventy
  STOCKs at once took 25 s in all, and held up a READ for 4 s.

### Bug: if `data` is a link, the backup holds no data, and nothing says so
**Input.** Keep the data on another disk, as by `mkdir disk; ln -s "$PWD/disk" data`, which the server
accepts. Describe board 1 as `jatoba 240 flat dry-room`, and send 9.0, 9.0 and 30.0 on three days, at
20 °C for `brasilia`. STATUS gets `MEASURE-AGAIN … readings=3`. Stop the server, and back up as
README.md shows. Then do either of these, restore as it shows, start the server and ask STATUS:
1. Empty `disk`, as if it had failed.
2. Withdraw the 30.0 by mistake, and stop the server.

**Right answer.** `MEASURE-AGAIN … readings=3` both times, since that's what was backed up, and the
owner asked for steps that work as shown. Or else the backup should fail and say why.

**What happened.** The backup and the restore both exit with 0 and print nothing. But the backup is
129 bytes, and holds only the link.
1. STATUS gets `ERR no-such-board`. Every board, reading and piece is gone.
2. STATUS gets `READY … readings=2`. Nothing was restored, and `data-before-…` is just another link
   to the live data.

### Known gaps, for the owner to decide
These follow from README.md, NOTES.md or the store's way of starting, so they aren't bugs. Each was
seen, and could hurt. Boards and readings are as above.
1. **A slow meter can leave a wet board READY.** A board read 9.0 yesterday and the day before. It
   reads 30.0 now, on a meter that's three days slow, and gets `READY … moisture=25.8`. STOCK lists
   it. And two meters whose clocks are 12 hours apart make a board READY at one visit. Should a new
   reading that's dated well before it arrives be trusted?
2. **Anyone who can reach the port can make a wet board READY.** After 9.0, 9.0 and 30.0, another
   sender's WITHDRAW of the 30.0 gives READY. So does a BOARD that turns `pinho` into `ipe`, after two
   readings of 11.0. Is a trusted network enough, now that a withdrawal can't be undone?
3. **A withdrawal of the wrong reading can't be put right by sending it again.** That 30.0, sent
   again, gets `READY … moisture=25.8`, with no word that it didn't count. Should the reply say so?
4. **A move that arrives late is forgotten.** A board was READY 30 days ago, spent four weeks in the
   shed, and came back yesterday. STATUS gets DUE. But if the move to the shed arrives after the move
   back, it's `superseded`, and STATUS gets READY. Should such a move still count?
5. **A WITHDRAW that overtakes its READ is forgotten.** It gets `no-such-reading`, and the mistaken 9.0
   then makes a CONFIRM board READY. Should it be remembered?
6. **A wrong room in BOARD costs the curve, even if it's corrected at once.** Four weekly readings gave
   `DRYING ready=2027-02-05`. After `shed`, and `dry-room` 90 seconds later, STATUS gets MEASURE-AGAIN,
   and those visits never count toward a date again. Should a move be open to withdrawal too?
7. **A mistaken reading that's over 366 days old still counts, and can't be withdrawn.** With a 4.0 of
   that age, 20.0 and a week later 17.0 get STALLED instead of DRYING. WITHDRAW gets `wrong-clock`, as
   the ticket asks. Should it be exempt?
8. **Replacing `data` while the server runs goes unnoticed.** After `mv data old; cp -a old data`, a
   READ was answered with `readings=4`, and after a restart the board had 3. README.md says to stop the
   server before restoring, but its commands don't check. Should they?
9. **After a kill, a journal that has lost its end still opens.** With the last byte of its records
   cut off, the 30.0 was gone and the board was READY. Only the log says that bytes were dropped. After
   a clean stop, a cut that loses a reading is refused. Is a line in the log enough?
