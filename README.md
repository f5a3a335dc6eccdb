# Is This Board Ready

A UDP server for a moisture meter. It corrects a reading for species and temperature, says when the
board will be dry enough for its destination, and predicts how much its width will change there. It
also keeps track of which boards are promised to a piece of furniture, and when that can be glued up.

    stet build
    tmp/main --listen 127.0.0.1:9000 --tables tables --data data

**The files in tables/ are samples, not measurements.** Replace them with your meter's and your
rooms' figures. There's no sign-in, so listen only on a network that you trust.

In another terminal, bash can play the meter:

    exec 3<> /dev/udp/127.0.0.1/9000
    ask() { echo "$1 17 $(date -u -d "$2" +%FT%TZ) $3" >&3; head -n 1 <&3; }

    ask BOARD '30 days ago' 'ipe,peroba-rosa 240 flat shed'
    ask READ  '30 days ago' '24.0 28 brasilia'
    ask BOARD '21 days ago' 'ipe,peroba-rosa 240 flat dry-room'
    ask READ  '21 days ago' '23.5 30 brasilia'
    ask READ  'now'         '17.0 30 brasilia'

On 2027-01-09, the answers were:

    17 2026-12-10T03:30:58Z OK
    17 2026-12-10T03:30:58Z DRIER-ROOM try=dry-room limit=9.6 moisture=17.9..20.4 width-change=-9.1..-8.0 readings=1
    17 2026-12-19T03:30:58Z OK
    17 2026-12-19T03:30:58Z MEASURE-AGAIN limit=9.6 moisture=17.4..19.9 width-change=-8.7..-7.7 readings=2
    17 2027-01-09T03:30:58Z DRYING ready=2027-02-04..2027-02-22 limit=9.6 moisture=12.7..14.8 width-change=-4.6..-4.5 readings=3

## The protocol
A request is one datagram of up to 1,200 bytes. Send it again, unchanged, until it's answered.

    BOARD    number time species width cut room
    READ     number time reading temperature destination
    WITHDRAW number time
    PIECE    number time destination boards
    STATUS   number time destination
    CHECK    number time
    STOCK    number time destination

| Field | Is |
|-|-|
| number | the board's or the piece's, up to 999999999 |
| time | when it was described, measured or asked, as in `2027-01-09T07:30:00-03:00` |
| species | a name, or if it's unknown, up to 16 candidates with commas between |
| width | 1 to 5000 mm |
| cut | `flat`, `quarter`, or `mixed` for a range that covers both |
| reading | what the meter shows, 4 to 100 |
| temperature | the wood's, -10 to 70 °C |
| boards | 1 to 32 different board numbers with commas between, in any order, or `-` for none |

Measurements may have one decimal place. Send BOARD before a board's first reading, and again with a
later time to move it or to correct it. A reading that's sent again counts once, even with another
destination.

WITHDRAW takes back a mistaken reading, such as one on a nail or under the wrong number. Its time is
that reading's, in any time zone. From then on, every answer goes by the board's other readings, and
there's no undoing it. A copy of the reading doesn't bring it back, and gets just `ERR withdrawn`. To
replace the reading, measure again.

PIECE promises boards to a piece of furniture. Pieces have their own numbers. Each board has to be
described already, and can only be in one piece. A PIECE with a later time replaces the piece whole,
and frees the boards that it leaves out.

A reply repeats the number and the time, and nothing else of its request, so don't wait for two that
share both, as a READ and its WITHDRAW do. BOARD, WITHDRAW and PIECE are answered by `OK`, and READ by
the first of these that applies:

| Answer | Means |
|-|-|
| `READY` | It was dry enough at its last two visits, which were at most 35 days apart. |
| `DRIER-ROOM try=ROOM` | This room's air can't dry it enough. `try` is left out if no room's can. |
| `CONFIRM` | It looks dry. Measure it again in 12 hours to 35 days. |
| `STALLED` | The room should do, but the board is hardly drier than three weeks before, if at all. |
| `MEASURE-AGAIN` | Its visits in this room don't give a drying curve yet. That takes two, five days or more apart. |
| `DRYING ready=DATE` | It's likely to be dry enough on that date. Two dry visits then make it ready. |

A visit is a reading and any in the 12 hours before it. Its time is that of its last reading.

After the answer come `limit`, the most moisture that the destination allows, in percent;
`moisture`, this reading corrected; `width-change`, in mm from this reading until it settles at the
destination; and `readings`, how many the board has had, less those withdrawn. Where candidates
differ, a value is a range, `low..high`.

`RETRY` means that saving failed or the server is stopping, so send the request again. `ERR word`
means that it was refused and changed nothing. The word is `bad-…` for a malformed field, `no-such-…`
for an unknown board, reading, piece or name, `wrong-clock`, `conflict` if something else was sent
with that time, `superseded` if a later BOARD or PIECE was, `taken` if a board is in another piece,
`withdrawn` for a copy of a withdrawn reading, or `full` or `future-reading`, which have sections below.

## Asking without measuring
A question changes nothing. It goes by all that's saved, and measures ages by the server's clock.

**STATUS** gets what the board's newest reading would get if it were sent again for that destination,
and then `measured=DATE`, that reading's date in UTC. But wood doesn't stay as it was measured, so
`DUE`, which means that it's time to measure again, replaces:
- READY, CONFIRM or DRYING, when that reading is over 35 days old.
- READY or CONFIRM, when it's over 7 days old, and the board has changed rooms since or is in a room
  that can't dry it for that destination.
- READY or CONFIRM, when there's no room for another reading of the board, since a wet one would be
  refused. See "If a board is full".
- DRYING, when its last date is before today.

DUE has no `ready=`. A board with no readings gets just `DUE readings=0`.

**CHECK** goes by the STATUS of each board in a piece, for the piece's destination. The answer is the
first of these that any board has: DRIER-ROOM, STALLED, DUE, MEASURE-AGAIN, DRYING, CONFIRM, READY.
For DRYING, each end of `ready=` is the latest such end among the drying boards. Then come
`width-change`, for the boards glued edge to edge, unless one has no readings, and `boards`, each
number with its answer's word. A piece without boards gets just `EMPTY`.

**STOCK** lists the boards, from that number up, that are in no piece and whose STATUS for that
destination is READY, as in `FREE 3,8,12`, or `FREE -` for none. It gives the lowest 50. If there are
more, it ends with `next=NUMBER`, which is the number to ask from next.

## A table, from STOCK to READY
Here `>` is a request, and `<` is its reply without the number and the time. The studio sees what's
free, and picks two of those boards for table 1, with board 9, which is still drying:

    > STOCK 0 2027-01-09T09:00:00Z brasilia
    < FREE 3,8,12
    > PIECE 1 2027-01-09T09:01:00Z brasilia 3,8,9
    < OK
    > CHECK 1 2027-01-09T09:02:00Z
    < DRYING ready=2027-02-25 width-change=-7.6 boards=3:READY,8:READY,9:DRYING

By that date, nobody has measured them for over 35 days. So each needs two new dry visits:

    > CHECK 1 2027-02-25T08:00:00Z
    < DUE width-change=-7.6 boards=3:DUE,8:DUE,9:DUE
    > READ 3 2027-02-25T09:00:00Z 9.0 20 brasilia       (and boards 8 and 9)
    > CHECK 1 2027-02-25T09:05:00Z
    < CONFIRM width-change=-1.8 boards=3:CONFIRM,8:CONFIRM,9:CONFIRM
    > READ 3 2027-02-26T09:00:00Z 9.0 20 brasilia       (and boards 8 and 9)
    > CHECK 1 2027-02-26T09:05:00Z
    < READY width-change=-1.8 boards=3:READY,8:READY,9:READY

Now it can be glued up. Leave a finished piece as it is, or its boards would go back into stock.

## Getting a good date
- A first date needs two visits in the board's room that are five days or more apart. Between closer
  ones, the difference could be the meter's own error.
- Weekly visits serve best. The curve only uses those within 60 days of the newest, and at least the
  last five. So a run of daily ones after a long gap can push months of drying out of it, and take a
  date away or move it far. Take 26.0 on November 1, and about 17.2 daily from December 27. The date
  is April 1 until the first visit is 61 days old. Then 17.0 gets July 20, and 17.2 MEASURE-AGAIN.
- A date is an estimate, and early on it may be months off. Only READY says that a board is dry.
- A pin on a nail reads too wet, and can give STALLED. A visit counts by its wettest reading, so take
  that one back, as in `WITHDRAW 301 2027-01-05T09:00:00Z`, and measure another spot.
- A board that got wet again can also give STALLED, while it dries back to where it was.

## If the server's clock was fast
Readings that were saved meanwhile may be dated in the future, and the server can't know when they
were really taken. So while a board has one that isn't withdrawn and is over 10 minutes ahead of the
server's clock, STOCK leaves it out, and READ, STATUS and its piece's CHECK are refused:

    > STATUS 401 2027-01-09T09:00:00Z brasilia
    < ERR future-reading board=401 at=2028-01-09T09:00:00Z
    > WITHDRAW 401 2028-01-09T09:00:00Z
    < OK

`at` is the newest such reading's time, in UTC. WITHDRAW takes a saved reading however far ahead it
is. Repeat this until STATUS is answered, and then measure again, since a refused READ wasn't saved.

**Once the server's clock catches up with such a reading, it counts like any other,** and an old dry
one could then make a wet board READY. So withdraw them as soon as the clock is put right.

## If a board is full
There's room for 10,000 readings of a board, and 1,000,000 in all. Withdrawing one doesn't make room.
Beyond that, a new reading gets `ERR full`, and no question calls the board READY or CONFIRM again.

Describe such a board under a new number, and measure it afresh. If it's in a piece, send that PIECE
again with a later time, and the new number in place of the old.

If the new number's first reading gets `ERR full` too, the whole server is full. Stop it, and start it
with a new folder for `--data`, keeping the old one. Then describe and measure the boards that you
still have, and send their pieces again.

## The tables
They're read at startup. Names are made of a-z, 0-9 and hyphens.
- **species.csv** has each species' fiber saturation point, its radial and tangential shrinkage from
  green to oven-dry, and by what share a reading rises for each degree over 20 °C, all in percent.
- **corrections.csv** has each species' true moisture for some readings at 20 °C.
- **rooms.csv** and **destinations.csv** have each place's usual temperature and relative humidity.

## Backing up
All boards, readings, withdrawals and pieces are in the folder that `--data` names, which is `data`
here. The tables aren't, so keep a copy of those too.

**Stop the server before you back up or restore,** by Ctrl-C or SIGTERM, and wait until it has exited.
A copy that's made while it runs may lack readings, and still open. Start it again as usual afterward.

To back up, run this in the folder that holds `data`, and then copy the file to another machine. If
it fails, as when there's no data there, it says why and leaves no file:

    backup=backup-$(date +%F-%H%M%S).tar.gz
    (
      one=data/state.0 other=data/state.1
      [ -f "$one" ] && [ -f "$other" ] && { [ -s "$one" ] || [ -s "$other" ]; } ||
        { echo "No backup was made: $PWD/data holds no data." >&2; exit 1; }
      new=$(mktemp -d unfinished-XXXXXX) || exit
      trap 'rm -rf "$new"' EXIT
      tar -czhf "$new/packed" data && mv "$new/packed" "$backup"
    )

To restore, set `backup` to such a file's name, and run this in the same folder. It keeps the present
data as `data-before-…`. If it fails, as when the file is damaged or holds no data, it says why and
changes nothing:

    (
      new=$(mktemp -d unfinished-XXXXXX) || exit
      trap 'rm -rf "$new"' EXIT
      gzip -t "$backup" && tar -xzf "$backup" -C "$new" || exit
      one=$new/data/state.0 other=$new/data/state.1
      [ ! -L "$new/data" ] && [ ! -L "$one" ] && [ ! -L "$other" ] &&
        [ -f "$one" ] && [ -f "$other" ] && { [ -s "$one" ] || [ -s "$other" ]; } ||
        { echo "Nothing was restored: $backup holds no data." >&2; exit 1; }
      before=data-before-$(date +%F-%H%M%S)-${new#*-}
      if [ -e data ] || [ -L data ]; then mv data "$before" || exit; fi
      mv "$new/data" data || { mv "$before" data; exit 1; }
    )

**The restored data lies in a plain folder `data`, in the folder where you ran this,** even if `data`
was a link to another disk. That link is then `data-before-…`, and what it leads to is left as it was.
To use the other disk again, move `data` to a new folder there, and link `data` to that, before you
start the server.

Whatever was sent after the backup is missing from it, so a board that has read wet since could pass
for dry, and a reading that was withdrawn since counts again. Send those requests again. The server
can't see these backups, and logs that it knows of none.

A build from before PIECE or WITHDRAW won't start on data that has pieces or withdrawals,
respectively, so going back to one takes a backup.

## What's proved
The rules below are proved, within these limits:
- **Most of the physics is only tested.** That's a reading's corrected moisture, the moisture at which
  wood settles, and each candidate's date or stall. The proofs cover what's decided from those figures.
  A reading is "dry" if its corrected moisture is at most `limit`, and otherwise "too wet".
- **Times are the meters' own.** "Newest" goes by them. So a slow clock can make one visit pass for
  two, or a fresh wet reading pass for an old one, which leaves its board READY.
- **Reading a request is only tested, and so is most of writing a reply.** What an answer should say
  is proved, but not how its dates, ranges and lists of boards are written out.
- **Saving is taken to work.** The proofs say nothing of a request that gets `RETRY`, or of one that
  panics and gets no reply.

**Which facts an answer goes by**
- Every answer about a board goes by its history: all of its readings that haven't been withdrawn and
  no others, each once and in order of time. The rules on verdicts and questions mean just those.
- READ only gets a verdict if its own reading is in that history.
- A withdrawn reading has no say. Its board has the verdict, the dates and the STATUS that it would
  have without it. The one exception is that it still takes room, so STATUS may be DUE for a board
  that it helps to fill.
- The candidates and the room are that board's own, and the destination is the one that was asked for.
- `limit` is the one that the verdict went by, 2 points above where wood settles at that destination.
  `readings` is the size of the history that it went by.

**READ's verdict,** which a question may replace by DUE
- A board is READY exactly when it was dry, as every candidate, at its last two visits, and those are
  from 12 hours to 35 days apart. So one reading is never enough, nor is one fresh visit, and the
  newest reading is never too wet.
- No date is given unless wood in the board's room settles under the limit. If it doesn't, a board
  that isn't ready is always told that it needs a drier room.
- `try` names the driest room, and that room can dry the board. It's left out only if no room can.
- The answer is CONFIRM exactly when the board isn't ready, its room can dry it, and no reading of
  its last visit was too wet. One wet spot at that visit rules out both CONFIRM and READY.
- Any other answer comes from the candidates' curves, which get just the visits since the board last
  changed rooms. No visit counts as drier than any of its readings, even one from before the move.
- A board gets a date exactly when every candidate has one, and never until it has had two visits in
  its room that are five days or more apart. It has stalled if any candidate has. That closer pairs of
  visits have no say in the date is only tested.

**The figures**
- The ranges of moisture, width change and date include each candidate's own figure, and each end is
  some candidate's. For a `mixed` board, the width change includes both cuts.
- A board's change in width is worked out to the nearest tenth of a millimeter, taking size to be
  linear in moisture below fiber saturation. A piece's is the sum of those rounded figures.
- At 20 °C, a reading that's in a species' corrections gets that row's moisture.
- Had any readings been higher, at the same times and temperatures, the moisture would be no lower
  and the board would shrink no less. It couldn't gain READY, go from too wet to CONFIRM, or lose
  DRIER-ROOM. This doesn't cover the date or a stall (rule 6 in NOTES.md).

**The questions**
- A question is answered exactly when its time is in range, the board, piece and names that it needs
  are known, and for STATUS or CHECK, none of its boards has a future reading. That's one which isn't
  withdrawn and is over 10 minutes ahead. The code that answers has no way to change the saved data.
- STATUS gets the answer and figures of the board's newest reading, with DUE in just the cases under
  "Asking without measuring".
- No question calls a board READY that READ wouldn't, that has a future reading, or whose newest
  reading is over 35 days old. Nor READY or CONFIRM while there's no room for another reading of it.
- STATUS never gives a date, or a range of them, that has wholly gone by.
- A piece is READY exactly when it has boards and STATUS calls each of them READY for the piece's
  destination. Its other answers, its dates and its width change follow the rules for CHECK above.
- STOCK finds just the boards that are in no piece and that STATUS calls READY, lowest first from its
  number. It skips none, and stops once it has 50 and one more for `next`.

**The saved data**
- BOARD, READ or PIECE is accepted exactly when its time is in range, its boards and names are known,
  it neither conflicts nor is superseded, it takes no board from another piece, and there's room.
  A READ must also not be of a withdrawn reading, or of a board with a future one. Then it's saved as
  it was sent, and no other board, reading or piece changes.
- WITHDRAW is accepted exactly when its time is at most 366 days ago, its board is known and that has
  had a reading at that time. Then that reading is withdrawn, and no other reading, board or piece
  changes. No other request withdraws one.
- Recording a reading that's already there changes nothing, nor does withdrawing one again. A board
  has at most one for each time.
- No request undoes a withdrawal, or saves one without its reading.
- No request changes or removes a reading, or saves one for a board that was never described.
- No request removes a board, or replaces its description by one that isn't later. Its time of moving
  changes just when its room does.
- No request puts a board in two pieces, or one that was never described in any. Nor does one remove
  a piece, or replace it by one that isn't later.

## What's checked as it runs
The four rules above that begin with "No request" are also checked at every change, as is that a
reading is saved under its own time. A change that broke one wouldn't be saved. The proofs about a
history rely on that time being right in the data that the server starts with, which isn't checked
again at startup.

## What's only tested
- The correction between a table's rows and at other temperatures, the moisture at which wood
  settles, and the drying curve. They're tested against worked examples, and the curve against a
  plain version too. None of the figures has been tried on real wood.
- That a board on a true curve isn't called stalled while three weeks' drying would show on the meter.
- That four days of close visits, after five to eight weeks of drying on a true curve, leave the time
  to go right to a tenth, with a meter that's off by up to 0.1.
- That a higher newest reading never brings a candidate's date forward, or gives it one.
- Reading the requests and the tables, which `ERR` word a refusal gets, and the board and time that
  follow `future-reading` in a reply.
- In a reply's text, the number and time, the words OK, STALLED and MEASURE-AGAIN, how the three
  ranges are written, and that there's no `try` when no room would do. Sending it to the meter that
  asked.
- How the answers to questions are written out, apart from whether STATUS begins with READY or DUE,
  and CHECK with READY. That a request is given the server's clock and the latest saved data.
- That a refused request's changes are discarded, that an answered reading, withdrawal or piece
  survives a crash or a power failure, and that requests which arrive at the same moment take effect
  one at a time.
- That a server with room for just one more reading answers STOCK within 5 seconds, and serves
  readings meanwhile. It took about half a second in slow/full_server.py, which is run by hand, and
  the same with every reading withdrawn.
- The commands for backing up and restoring, which a test takes from this page.
