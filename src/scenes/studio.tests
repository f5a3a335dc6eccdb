// What the tests in this folder share. Each runs the real main on a simulated network, disk and
// clock, and plays the studio's meters.
import net
import time
import server/scenarios { day, send_sigterm, start, udp_connect_to, write_bytes }
import ../main

// Times

pub fn morning(date: Str) -> Moment { time.parse("{date}T09:00:00Z") else panic("that's no date") }

pub const today = morning("2027-01-09")

// Day 0 is 2027-01-01.
pub fn on_day(number: Int) -> Moment { morning("2027-01-01") + 3h + day * number }

// The server

// The tables that a server starts with, each a file's name and its text, and what its clock shows.
pub data Setup { tables: List<(Text, Text)>, now: Moment }

pub const species_header = "name,percent_per_degree,fiber_saturation,radial,tangential\n"
pub const corrections_header = "species,reading,moisture\n"
pub const places_header = "name,celsius,humidity\n"

// The sample tables' figures. The limit for Brasília is 9.6, and on jatobá a reading of 9.0 is 8.2.
pub const samples = Setup {
  tables: [
    (
      "species.csv",
      "{species_header}ipe,0.75,22,6.6,8.0\njatoba,0.75,23,4.5,8.5\nperoba-rosa,0.75,25,3.8,6.4\n",
    ),
    (
      "corrections.csv",
      "{corrections_header}ipe,7,6.0\nipe,12,9.8\nipe,18,14.4\nipe,24,19.0\nipe,28,22.4\n"
        + "jatoba,7,6.6\njatoba,12,10.6\njatoba,18,15.4\njatoba,24,20.2\njatoba,28,23.8\n"
        + "peroba-rosa,7,7.4\nperoba-rosa,12,11.6\nperoba-rosa,18,16.6\nperoba-rosa,24,21.6\n"
        + "peroba-rosa,28,25.4\n",
    ),
    ("rooms.csv", "{places_header}shed,26,80\nloft,30,60\ndry-room,30,35\n"),
    ("destinations.csv", "{places_header}brasilia,24,40\nsantos,25,75\n"),
  ],
  now: today,
}

// These figures are easy to work out by hand. Wood settles at 15.8% in the shed, at 11.8% in the
// loft, at 6.5% in the dry room and in Brasília, at 13.6% in Santos, 4.5% in Cairo and 2.4% in the
// Atacama. Ipê is a point drier than it reads, and pinho is a point wetter. It's day 100, so that
// readings can be sent from the past.
pub const round_figures = Setup {
  tables: [
    ("species.csv", "{species_header}ipe,0.75,25,6,8\npinho,0.75,30,4,7\n"),
    ("corrections.csv", "{corrections_header}ipe,30,29\nipe,5,4\npinho,5,6\n"),
    ("rooms.csv", "{places_header}shed,26,80\nloft,26,65\ndry-room,26,33\n"),
    (
      "destinations.csv",
      "{places_header}brasilia,26,33\nsantos,26,73\natacama,26,10\ncairo,26,20.5\n",
    ),
  ],
  now: on_day(100),
}

// Pass these to `replace_tables` to take a room, or the other species, out of the samples.
pub const without_loft: List<(Text, Text)> = [
  ("rooms.csv", "{places_header}shed,26,80\ndry-room,30,35\n"),
]

pub const jatoba_alone: List<(Text, Text)> = [
  ("species.csv", "{species_header}jatoba,0.75,23,4.5,8.5\n"),
  ("corrections.csv", "{corrections_header}jatoba,9,8.2\n"),
]

const server_port: net.Port = 8090

pub fn with_server(setup: Setup, scene: fn()) {
  arguments = ["--listen", "127.0.0.1:8090", "--tables", "tables", "--data", "data"]
  scenarios.run(main.main, autostart: false, settings: arguments, () => {
    start_with(setup.tables)
    set_clock(setup.now)
    connect("meter")
    scene()
  })
}

// Restarts the server with these tables replaced.
pub fn replace_tables(tables: [(Text, Text)]) {
  send_sigterm()
  start_with(tables)
}

fn start_with(tables: [(Text, Text)]) {
  for (name, contents) in tables { scenarios.write_file("tables/{name}", contents) }

  start([])
}

// The server's clock runs on by a tenth of a second with each request, so a test of a limit sets it
// just before it asks. It only moves by whole milliseconds, so this sets it to the one before
// `now`. ../status.tests has the exact limits.
pub fn set_clock(now: Moment) {
  scenarios.move_clock(Duration.from_ms(now.ms() - Clock.now().ms() - 1))
}

// Requests

pub fn connect(meter: Str) { udp_connect_to(meter, server_port) }

// Returns the whole reply, which is empty if there wasn't one.
pub fn send(datagram: Str, meter: Str = "meter") -> Text {
  write_bytes(meter, datagram, 10s).bytes().utf8_lossy()
}

// This and the functions below return the reply without its number and time.
pub fn request(
  command: Str,
  number: Int,
  at: Moment,
  fields: Str = "",
  meter: Str = "meter",
) -> Text {
  reply = send("{command} {number} {at} {fields}\n", meter)
  expect reply.starts_with("{number} {at} ")
  reply.trim_prefix("{number} {at} ").trim_end()
}

pub fn describe(number: Int, at: Moment, fields: Str, meter: Str = "meter") -> Text {
  request("BOARD", number, at, fields, meter)
}

pub fn measure(
  number: Int,
  at: Moment,
  value: Str,
  destination: Str = "brasilia",
  celsius: Int = 20,
  meter: Str = "meter",
) -> Text {
  request("READ", number, at, "{value} {celsius} {destination}", meter)
}

pub fn withdraw(number: Int, at: Moment, meter: Str = "meter") -> Text {
  request("WITHDRAW", number, at, "", meter)
}

// Sends a piece for Brasília, whose time is that many minutes into the hour before `today`.
pub fn plan(number: Int, minute: Int, boards: Str, meter: Str = "meter") -> Text {
  request("PIECE", number, today - 1h + 1m * minute, "brasilia {boards}", meter)
}

// A question is dated by the server's clock.
pub fn status(number: Int, destination: Str = "brasilia") -> Text {
  request("STATUS", number, Clock.now(), destination)
}

pub fn check(number: Int) -> Text { request("CHECK", number, Clock.now()) }

pub fn stock(first: Int, destination: Str = "brasilia") -> Text {
  request("STOCK", first, Clock.now(), destination)
}

// Boards for a server that has the sample tables

// Describes a board as of 2026-10-01, and sends its readings, each of which is a date and a value.
pub fn add_board(
  number: Int,
  readings: [(Str, Str)],
  room: Str = "dry-room",
  species: Str = "jatoba",
) {
  expect describe(number, morning("2026-10-01"), "{species} 240 flat {room}") == "OK"
  for (date, value) in readings {
    expect measure(number, morning(date), value).contains(" readings=")
  }
}

// These make a board READY, with these figures.
pub const dry_lately: [(Str, Str)] = [("2027-01-04", "9.0"), ("2027-01-05", "9.0")]
pub const dry_figures = "limit=9.6 moisture=8.2 width-change=-0.6 readings=2"

// These make a jatobá board DRYING, until 2027-02-25.
pub const drying: [(Str, Str)] = [("2026-12-15", "22.0"), ("2027-01-05", "17.0")]

// Adds boards 1 to 9. Each comment gives the board's STATUS at the time `today`.
pub fn add_boards_of_every_kind() {
  add_board(1, dry_lately)  // READY
  add_board(2, [])  // DUE
  add_board(3, [("2026-12-04", "9.0"), ("2026-12-05", "9.0")])  // READY, for the last moment
  add_board(4, [("2027-01-01", "9.0"), ("2027-01-02", "9.0")], room: "shed")  // The same
  add_board(5, [("2026-12-20", "9.0"), ("2026-12-21", "9.0")])  // DUE, since it has been moved
  expect describe(5, morning("2026-12-22"), "jatoba 240 flat shed") == "OK"
  expect describe(5, morning("2027-01-08"), "jatoba 240 flat dry-room") == "OK"
  add_board(6, [("2026-12-06", "20.0"), ("2026-12-20", "12.0")])  // DUE, since its date has gone by
  add_board(7, [("2026-11-01", "26.0")], room: "shed")            // DRIER-ROOM
  add_board(8, drying)                                            // DRYING
  add_board(9, drying, species: "ipe,peroba-rosa")                // DRYING, with a range of dates
}

// Sends a reading of 9.0 while the server's clock is as fast as the meter's, and puts it back.
pub fn measure_with_fast_clock(number: Int, date: Str) {
  set_clock(morning(date))
  expect measure(number, morning(date), "9.0").contains(" readings=")
  set_clock(today)
}
