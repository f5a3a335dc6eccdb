# Is This Board Ready

A studio on Brazil's humid coast makes furniture from old beams, for homes in much drier places. This
UDP server tells it when a board is dry enough. It corrects a moisture meter's reading for species and
temperature, and replies with a likely ready date and how much the board's width will change, or says
that the board needs a drier room. It also knows which boards are promised to a piece of furniture.

## Trying it
Build the server and start it. It creates the folder `data`, and saves everything there.

    stet build
    tmp/main --listen 127.0.0.1:9000 --tables tables --data data

In another terminal, bash and GNU date can play the meter. Board 17 is 240 mm wide, and is either ipê
or peroba-rosa. It starts in the shed, moves to the dry room, and is meant for Brasília.

    exec 3<> /dev/udp/127.0.0.1/9000
    ask() { echo "$1 17 $(date -u -d "$2" +%FT%TZ) $3" >&3; head -n 1 <&3 | cut -d ' ' -f 3-; }

    ask BOARD '30 days ago' 'ipe,peroba-rosa 240 flat shed'
    ask READ  '30 days ago' '24.0 28 brasilia'
    ask BOARD '21 days ago' 'ipe,peroba-rosa 240 flat dry-room'
    ask READ  '21 days ago' '23.5 30 brasilia'
    ask READ  'now'         '17.0 30 brasilia'

A new server gives these answers. The two dates are from a run on 2027-01-09.

    OK
    DRIER-ROOM try=dry-room limit=9.6 moisture=17.9..20.4 width-change=-9.1..-8.0 readings=1
    OK
    MEASURE-AGAIN limit=9.6 moisture=17.4..19.9 width-change=-8.7..-7.7 readings=2
    DRYING ready=2027-02-04..2027-02-22 limit=9.6 moisture=12.7..14.8 width-change=-4.6..-4.5 readings=3

So Brasília allows 9.6% moisture, and the board should get there in four to six weeks. It now holds
12.7% to 14.8%, depending on its species, and will shrink by about 4.5 mm before it settles there.

**The files in tables/ are samples, not measurements.** Put your own figures in a copy of that folder,
and start the server with it for `--tables`.
- species.csv has each species' fiber saturation point, its radial and tangential shrinkage from green
  to oven-dry, and by what share a reading rises for each degree over 20 °C, all in percent.
- corrections.csv has each species' true moisture for some readings at 20 °C.
- rooms.csv and destinations.csv have each place's usual temperature and relative humidity.

## Requests and answers
A request is one datagram. Send it again, unchanged, until it's answered, since a copy counts once.

| Request | What it does |
|-|-|
| `BOARD number time species width cut room` | Describes a board. Send it first, and again with a later time to move or correct the board. |
| `READ number time reading temperature destination` | Saves a reading, and says how the board stands. |
| `WITHDRAW number time` | Takes back the reading with that time, for good. |
| `PIECE number time destination boards` | Promises boards to a piece. A later one replaces it, and frees the boards that it leaves out. |
| `STATUS number time destination` | Says how a board stands, without measuring it. |
| `CHECK number time` | Says how a piece stands, which is as its least ready board does. |
| `STOCK number time destination` | Lists the READY boards that are in no piece, from that number up. |

A time looks like `2027-01-09T07:30:00-03:00`. Widths are in mm, and temperatures are the wood's, in
°C. A cut is `flat`, `quarter` or `mixed`. If the species is unknown, list its candidates with commas.
[NOTES.md](NOTES.md) has the fields' limits, and the finer rules.

A reply begins with its request's number and time. BOARD, WITHDRAW and PIECE then get `OK`, and READ
gets the first of these that applies. A visit is a reading and any in the 12 hours before it.

| Answer | What it means |
|-|-|
| `READY` | The board was dry enough at its last two visits, which were at most 35 days apart. |
| `DRIER-ROOM try=ROOM` | This room's air can't dry it enough. `try` is left out if no room's can. |
| `CONFIRM` | It looks dry. Measure it again in 12 hours to 35 days. |
| `STALLED` | The room should do, but the board is hardly drier than three weeks before, if at all. |
| `MEASURE-AGAIN` | Its visits in this room don't give a drying curve yet. |
| `DRYING ready=DATE` | It's likely to be dry enough on that date. |

STATUS and CHECK may also answer `DUE`, which means that it's time to measure again. It replaces READY,
CONFIRM or DRYING 35 days after the last reading, and may do so sooner if the board has been moved, its
room is too damp or its date has gone by.

`RETRY` means that saving failed or the server is stopping, so send the request again. `ERR` and a
reason, such as `no-such-board`, means that the request was refused and changed nothing.

## A table, from STOCK to READY
Here `>` is a request, and `<` is its answer. The studio sees what's free, and picks two of those
boards for table 1, with board 9, which is still drying:

    > STOCK 0 2027-01-09T09:00:00Z brasilia
    < FREE 3,8,12
    > PIECE 1 2027-01-09T09:01:00Z brasilia 3,8,9
    < OK
    > CHECK 1 2027-01-09T09:02:00Z
    < DRYING ready=2027-02-25 width-change=-7.6 boards=3:READY,8:READY,9:DRYING

By that date, nobody has measured them for over 35 days. So each needs two new dry visits:

    > CHECK 1 2027-02-25T08:00:00Z
    < DUE width-change=-7.6 boards=3:DUE,8:DUE,9:DUE
    > READ 3 2027-02-25T09:00:00Z 9.0 20 brasilia       (and boards 8 and 9)
    > CHECK 1 2027-02-25T09:05:00Z
    < CONFIRM width-change=-1.8 boards=3:CONFIRM,8:CONFIRM,9:CONFIRM
    > READ 3 2027-02-26T09:00:00Z 9.0 20 brasilia       (and boards 8 and 9)
    > CHECK 1 2027-02-26T09:05:00Z
    < READY width-change=-1.8 boards=3:READY,8:READY,9:READY

Now it can be glued up. Leave a finished piece as it is, or its boards would go back into stock.

## Getting a good date
- A first date needs two visits in the board's room, five days or more apart.
- Weekly visits serve best. The curve only uses the last 60 days of them, and at least the last five,
  so a run of daily visits after a long gap can take a date away or move it far.
- A date is an estimate, and early on it may be months off. Only READY says that a board is dry.
- A board that got wet again can give STALLED, and so can a pin on a nail, which reads too wet. Take
  that reading back, as in `WITHDRAW 301 2027-01-05T09:00:00Z`, and measure another spot.

## Limits that could mislead you
- A meter whose clock is slow can leave a wet board READY, since its reading passes for an old one. So
  can anyone who can reach the port, since there's no sign-in. Listen only on a network that you trust.
- A wet reading that got `RETRY` or `ERR wrong-clock` leaves its board READY, until one is saved.
- A number that's used again keeps the old board's readings, or replaces the old piece.
- A board that's far too dry is READY, though it will swell.
- A temperature in °F, or a slip in a table, is taken at its word.
- A wrong room in BOARD restarts the drying curve, even once it's corrected.
- A room that's damper than its table says gives dates that keep sliding.
- A late reply can pass for another request's with the same number and time, as a READ and its
  WITHDRAW have.
- Nothing warns that the server is nearly full.

## If a board is held up
**`ERR future-reading board=401 at=TIME`** means that a reading was saved while the server's clock was
fast. WITHDRAW that time, repeat until STATUS is answered, and measure again. Do so as soon as the
clock is put right. Once it catches up with such a reading, that counts like any other, and could make
a wet board READY.

**`ERR full`** means that the board has 10,000 readings, or the server 1,000,000, and no question will
call the board READY or CONFIRM again. Describe it under a new number, measure it afresh, and send its
PIECE again with that number and a later time. If the new number is full too, restart the server with a
new folder for `--data`, keeping the old one, and send your boards, readings and pieces afresh.

## Backing up
All that the server saves is in the folder that `--data` names, which is `data` here. The tables
aren't, so keep a copy of those too.

**Stop the server before you back up or restore,** by Ctrl-C or SIGTERM, and wait until it has exited.
These commands don't check that, and a copy that's made while it runs may lack readings.

To back up, run this in the folder that holds `data`, and then copy the file to another machine. If
it fails, as when there's no data there, it says why and leaves no file:

    backup=backup-$(date +%F-%H%M%S).tar.gz
    (
      one=data/state.0 other=data/state.1
      [ -f "$one" ] && [ -f "$other" ] && { [ -s "$one" ] || [ -s "$other" ]; } ||
        { echo "No backup was made: $PWD/data holds no data." >&2; exit 1; }
      new=$(mktemp -d unfinished-XXXXXX) || exit
      trap 'rm -rf "$new"' EXIT
      tar -czhf "$new/packed" data && mv "$new/packed" "$backup"
    )

To restore, set `backup` to such a file's name, and run this in the same folder. It keeps the present
data as `data-before-…`. If it fails, as when the file is damaged or holds no data, it says why and
changes nothing:

    (
      new=$(mktemp -d unfinished-XXXXXX) || exit
      trap 'rm -rf "$new"' EXIT
      gzip -t "$backup" && tar -xzf "$backup" -C "$new" || exit
      one=$new/data/state.0 other=$new/data/state.1
      [ ! -L "$new/data" ] && [ ! -L "$one" ] && [ ! -L "$other" ] &&
        [ -f "$one" ] && [ -f "$other" ] && { [ -s "$one" ] || [ -s "$other" ]; } ||
        { echo "Nothing was restored: $backup holds no data." >&2; exit 1; }
      before=data-before-$(date +%F-%H%M%S)-${new#*-}
      if [ -e data ] || [ -L data ]; then mv data "$before" || exit; fi
      mv "$new/data" data || { mv "$before" data; exit 1; }
    )

**The restored data lies in a plain folder `data`, in the folder where you ran this,** even if `data`
was a link to another disk. That link is then `data-before-…`, and what it leads to is left as it was.
To use the other disk again, move `data` to a new folder there and link to that, before you start.

Send again whatever was sent after the backup. Until you do, a board that has read wet since could pass
for dry, and a reading that was withdrawn since counts again.

## What's proved
`stet prove` shows that these hold for every input:
- READ answers READY exactly when the board was dry at its last two visits, which were 12 hours to 35
  days apart. One reading is never enough, and one wet spot at the last visit rules out even CONFIRM.
- A board is judged by all of its own readings, each counted once, and for the destination that was
  asked for. A withdrawn reading has no say, though it still takes room.
- No date is given while the room is too damp, or before the board has had two visits there that are
  five days or more apart. A room that's suggested can dry the board.
- If the species is unknown, the board has to be dry as every candidate, and each range covers them all.
- The change in width is right to a tenth of a millimeter, if wood shrinks evenly as it dries below
  fiber saturation.
- A higher reading never lowers a board's moisture, or makes it READY.
- STATUS only calls a board READY if READ would, its newest reading is at most 35 days old, none is
  over 10 minutes ahead, and there's room for another.
- A piece is READY exactly when it has boards and STATUS calls each of them READY. STOCK finds just the
  READY boards that are in no piece.
- Once its fields have been read, a request is only refused for the reasons in NOTES.md. One that's
  accepted saves just what was sent.
- No request changes or removes a reading, undoes a withdrawal, removes a board or a piece, or puts a
  board in two pieces. The server also checks this before it saves.

The proofs cover what's decided from the moisture figures and from each candidate's date, and not
whether those are right. They trust the meters' clocks and the data that the server starts with, and
say nothing of a request that gets `RETRY` or no reply.

## What's only tested
`stet test --scripts` tries the rest:
- The correction of a reading, the moisture at which wood settles, and the drying curve's dates and
  stalls are tested on worked examples, and the curve against a plain version too. None of them has
  been tried on real wood.
- Reading the requests and the tables is only tested. So are the reason that a refusal gives, and how
  most of a reply is written out and sent.
- It's only tested that a refused request changes nothing, that an answered one survives a crash or a
  power failure, and that requests which arrive together take effect one at a time.
- The first example and the backup commands are run just as this page has them.

slow/full_server.py is run by hand. In it, a full server answers STOCK in about half a second.
