// These tests run the real main on a simulated network, disk and clock.
import tasks
import time
import server/scenarios {
  checkpoint, day, power_loss, send_sigterm, set_disk_fault, start, udp_connect_to, write_bytes,
}

with scenarios

const server_port: net.Port = 8090

const arguments: [Str] = ["--listen", "127.0.0.1:8090", "--tables", "tables", "--data", "data"]

const species_header = "name,percent_per_degree,fiber_saturation,radial,tangential\n"

// Returns the reply, which is empty if there wasn't one.
fn send(request: Str, meter: Str = "meter") -> Text {
  write_bytes(meter, request, 10s).bytes().utf8_lossy()
}

// The sample tables' figures. The limit for Brasília is 9.6, and on jatobá a reading of 9.0 is 8.2.
const sample_files: [(Str, [u8])] = [
  (
    "tables/species.csv",
    "{species_header}ipe,0.75,22,6.6,8.0\njatoba,0.75,23,4.5,8.5\nperoba-rosa,0.75,25,3.8,6.4\n",
  ),
  (
    "tables/corrections.csv",
    "species,reading,moisture\n"
      + "ipe,7,6.0\nipe,12,9.8\nipe,18,14.4\nipe,24,19.0\nipe,28,22.4\n"
      + "jatoba,7,6.6\njatoba,12,10.6\njatoba,18,15.4\njatoba,24,20.2\njatoba,28,23.8\n"
      + "peroba-rosa,7,7.4\nperoba-rosa,12,11.6\nperoba-rosa,18,16.6\nperoba-rosa,24,21.6\n"
      + "peroba-rosa,28,25.4\n",
  ),
  ("tables/rooms.csv", "name,celsius,humidity\nshed,26,80\nloft,30,60\ndry-room,30,35\n"),
  ("tables/destinations.csv", "name,celsius,humidity\nbrasilia,24,40\nsantos,25,75\n"),
]

fn morning(date: Str) -> Moment { time.parse("{date}T09:00:00Z") else panic("that's no date") }

fn today() -> Moment { morning("2027-01-09") }

fn with_samples(scenario: fn()) {
  scenarios.run(main, settings: arguments, files: sample_files, () => {
    scenarios.move_clock(today() - Clock.now())
    udp_connect_to("meter", server_port)
    scenario()
  })
}

// Sends a request, and returns the reply without its number and time.
fn request(command: Str, number: Int, at: Moment, fields: Str = "", meter: Str = "meter") -> Text {
  reply = send("{command} {number} {at} {fields}\n", meter)
  expect reply.starts_with("{number} {at} ")
  reply.trim_prefix("{number} {at} ").trim_end()
}

// Describes a board as of 2026-10-01, and sends its readings, each of which is a date and a value.
fn add_board(number: Int, readings: [(Str, Str)], room: Str = "dry-room", species: Str = "jatoba") {
  expect request("BOARD", number, morning("2026-10-01"), "{species} 240 flat {room}") == "OK"
  for (date, value) in readings {
    expect request("READ", number, morning(date), "{value} 20 brasilia").contains(" readings=")
  }
}

fn move_board(number: Int, at: Moment, room: Str) {
  expect request("BOARD", number, at, "jatoba 240 flat {room}") == "OK"
}

// A scenario's clock only moves by whole milliseconds, so this sets it to the one before `now`.
// status.tests has the exact limits.
fn question(command: Str, number: Int, fields: Str, now: Moment) -> Text {
  scenarios.move_clock(Duration.from_ms(now.ms() - Clock.now().ms() - 1))
  request(command, number, now, fields)
}

fn status(number: Int, destination: Str = "brasilia", now: Moment = today()) -> Text {
  question("STATUS", number, destination, now)
}

const dry_lately: [(Str, Str)] = [("2027-01-04", "9.0"), ("2027-01-05", "9.0")]
const dry_figures = "limit=9.6 moisture=8.2 width-change=-0.6 readings=2"

fn ask_about_fresh_and_unmeasured_boards() {
  add_board(1, dry_lately)
  for _ in 0..2 {
    expect status(1) == "READY {dry_figures} measured=2027-01-05"
  }

  add_board(2, [])
  expect status(2) == "DUE readings=0"
  expect status(99) == "ERR no-such-board"
}

fn ask_after_35_days() {
  add_board(3, [("2026-12-04", "9.0"), ("2026-12-05", "9.0")])
  expect status(3) == "READY {dry_figures} measured=2026-12-05"

  due = "DUE {dry_figures} measured=2026-12-05"
  expect status(3, now: today() + 1s) == due
  expect request("STATUS", 3, morning("2026-12-06"), "brasilia") == due
  expect request("READ", 3, morning("2026-12-05"), "9.0 20 brasilia") == "READY {dry_figures}"
}

fn ask_after_a_week_in_doubtful_air() {
  add_board(4, [("2027-01-01", "9.0"), ("2027-01-02", "9.0")], room: "shed")
  expect status(4).starts_with("READY ")
  expect status(4, now: today() + 1s).starts_with("DUE ")
  expect status(4, "santos", today() + 1s)
    == "READY limit=16.2 moisture=8.2 width-change=5.6 readings=2 measured=2027-01-02"

  add_board(5, [("2026-12-20", "9.0"), ("2026-12-21", "9.0")])
  expect status(5).starts_with("READY ")
  move_board(5, morning("2026-12-22"), "shed")
  move_board(5, morning("2027-01-08"), "dry-room")
  expect status(5).starts_with("DUE ")
}

fn ask_about_wet_boards() {
  add_board(6, [("2026-12-06", "20.0")])
  expect request("READ", 6, morning("2026-12-20"), "12.0 20 brasilia")
    .starts_with("DRYING ready=2026-12-24 ")
  expect status(6) == "DUE limit=9.6 moisture=10.6 width-change=-2.8 readings=2 measured=2026-12-20"

  add_board(7, [("2026-11-01", "26.0")], room: "shed")
  expect status(7)
    == "DRIER-ROOM try=dry-room limit=9.6 moisture=22.0 width-change=-12.8 readings=1 measured=2026-11-01"
}

fn ask_about_boards_and_make_pieces() {
  ask_about_fresh_and_unmeasured_boards()
  ask_after_35_days()
  ask_after_a_week_in_doubtful_air()
  ask_about_wet_boards()
}

test "the studio asks about its boards" { with_samples(() => ask_about_boards_and_make_pieces()) }

test "CONFIRM lasts 35 days, or 7 if the board was moved after its reading" {
  (moved_after, lasts) = each((0s, day * 35), (1s, day * 7))
  with_samples(() => {
    read_at = morning("2027-01-05")
    add_board(1, [("2027-01-05", "9.0")], room: "loft")
    move_board(1, read_at + moved_after, "dry-room")
    expect status(1, now: read_at + lasts).starts_with("CONFIRM ")
    expect status(1, now: read_at + lasts + 1s).starts_with("DUE limit=")
  })
}

const drying: [(Str, Str)] = [("2026-12-15", "22.0"), ("2027-01-05", "17.0")]

test "DRYING lasts 35 days, or through its last date in UTC if that's sooner" {
  with_samples(() => {
    add_board(1, drying)
    expect status(1, now: morning("2027-02-09")).starts_with("DRYING ready=2027-02-25 ")
    expect status(1, now: morning("2027-02-09") + 1s).starts_with("DUE limit=")

    add_board(2, [("2026-12-15", "22.0"), ("2027-01-05", "13.0")], species: "ipe,peroba-rosa")
    midnight = morning("2027-01-23") - 9h
    expect status(2, now: midnight - 1s).starts_with("DRYING ready=2027-01-11..2027-01-22 ")
    expect status(2, now: midnight + 1ms).starts_with("DUE limit=")
  })
}

test "STALLED and MEASURE-AGAIN are never due, even after a year" {
  with_samples(() => {
    add_board(1, [("2026-11-01", "17.0"), ("2026-12-01", "17.0")])
    add_board(2, [("2026-11-01", "17.0")])
    expect status(1, now: today() + day * 400).starts_with("STALLED ")
    expect status(2, now: today() + day * 400).starts_with("MEASURE-AGAIN ")
  })
}

test "STATUS goes by the newest reading, not the last to arrive, and gives its date in UTC" {
  with_samples(() => {
    add_board(1, [])
    _ = send("READ 1 2027-01-04T22:00:00-03:00 9.0 20 brasilia")
    _ = send("READ 1 2027-01-03T22:00:00-03:00 8.0 20 brasilia")
    expect status(1) == "READY {dry_figures} measured=2027-01-05"
  })
}

// Restarts the server with one table replaced.
fn replace_table(name: Str, contents: Str) {
  send_sigterm()
  scenarios.write_file("tables/{name}", contents)
  start([])
}

const rooms_without_loft = "name,celsius,humidity\nshed,26,80\ndry-room,30,35\n"

test "STATUS is refused as READ is, even for a board with no readings" {
  with_samples(() => {
    add_board(1, [], room: "loft")
    expect request("STATUS", 1, today() + each(11m, day * -367), "brasilia") == "ERR wrong-clock"
    expect status(1, "atlantis") == "ERR no-such-destination"
    replace_table("rooms.csv", rooms_without_loft)
    expect status(1) == "ERR no-such-room"
  })
}

test "a question is answered from what's saved, even while nothing can be" {
  with_samples(() => {
    add_board(1, dry_lately)
    set_disk_fault(:full)
    expect request("READ", 1, today(), "20.0 20 brasilia") == "RETRY"
    expect status(1) == "READY {dry_figures} measured=2027-01-05"
  })
}
