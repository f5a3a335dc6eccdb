// These tests run the real main on a simulated network, disk and clock.
import tasks
import time
import server/scenarios {
  checkpoint, day, power_loss, send_sigterm, set_disk_fault, start, udp_connect_to, write_bytes,
}

with scenarios

const server_port: net.Port = 8090

const arguments: [Str] = ["--listen", "127.0.0.1:8090", "--tables", "tables", "--data", "data"]

const species_header = "name,percent_per_degree,fiber_saturation,radial,tangential\n"

// Returns the reply, which is empty if there wasn't one.
fn send(request: Str, meter: Str = "meter") -> Text {
  write_bytes(meter, request, 10s).bytes().utf8_lossy()
}

// The sample tables' figures. The limit for Brasília is 9.6, and on jatobá a reading of 9.0 is 8.2.
const sample_files: [(Str, [u8])] = [
  (
    "tables/species.csv",
    "{species_header}ipe,0.75,22,6.6,8.0\njatoba,0.75,23,4.5,8.5\nperoba-rosa,0.75,25,3.8,6.4\n",
  ),
  (
    "tables/corrections.csv",
    "species,reading,moisture\n"
      + "ipe,7,6.0\nipe,12,9.8\nipe,18,14.4\nipe,24,19.0\nipe,28,22.4\n"
      + "jatoba,7,6.6\njatoba,12,10.6\njatoba,18,15.4\njatoba,24,20.2\njatoba,28,23.8\n"
      + "peroba-rosa,7,7.4\nperoba-rosa,12,11.6\nperoba-rosa,18,16.6\nperoba-rosa,24,21.6\n"
      + "peroba-rosa,28,25.4\n",
  ),
  ("tables/rooms.csv", "name,celsius,humidity\nshed,26,80\nloft,30,60\ndry-room,30,35\n"),
  ("tables/destinations.csv", "name,celsius,humidity\nbrasilia,24,40\nsantos,25,75\n"),
]

fn morning(date: Str) -> Moment { time.parse("{date}T09:00:00Z") else panic("that's no date") }

fn today() -> Moment { morning("2027-01-09") }

fn with_samples(scenario: fn()) {
  scenarios.run(main, settings: arguments, files: sample_files, () => {
    scenarios.move_clock(today() - Clock.now())
    udp_connect_to("meter", server_port)
    scenario()
  })
}

// Sends a request, and returns the reply without its number and time.
fn request(command: Str, number: Int, at: Moment, fields: Str = "", meter: Str = "meter") -> Text {
  reply = send("{command} {number} {at} {fields}\n", meter)
  expect reply.starts_with("{number} {at} ")
  reply.trim_prefix("{number} {at} ").trim_end()
}

// Describes a board as of 2026-10-01, and sends its readings, each of which is a date and a value.
fn add_board(number: Int, readings: [(Str, Str)], room: Str = "dry-room", species: Str = "jatoba") {
  expect request("BOARD", number, morning("2026-10-01"), "{species} 240 flat {room}") == "OK"
  for (date, value) in readings {
    expect request("READ", number, morning(date), "{value} 20 brasilia").contains(" readings=")
  }
}

fn move_board(number: Int, at: Moment, room: Str) {
  expect request("BOARD", number, at, "jatoba 240 flat {room}") == "OK"
}

// A scenario's clock only moves by whole milliseconds, so this sets it to the one before `now`.
// status.tests has the exact limits.
fn question(command: Str, number: Int, fields: Str, now: Moment) -> Text {
  scenarios.move_clock(Duration.from_ms(now.ms() - Clock.now().ms() - 1))
  request(command, number, now, fields)
}

fn status(number: Int, destination: Str = "brasilia", now: Moment = today()) -> Text {
  question("STATUS", number, destination, now)
}

const dry_lately: [(Str, Str)] = [("2027-01-04", "9.0"), ("2027-01-05", "9.0")]
const dry_figures = "limit=9.6 moisture=8.2 width-change=-0.6 readings=2"

fn ask_about_fresh_and_unmeasured_boards() {
  add_board(1, dry_lately)
  for _ in 0..2 {
    expect status(1) == "READY {dry_figures} measured=2027-01-05"
  }

  add_board(2, [])
  expect status(2) == "DUE readings=0"
  expect status(99) == "ERR no-such-board"
}

fn ask_after_35_days() {
  add_board(3, [("2026-12-04", "9.0"), ("2026-12-05", "9.0")])
  expect status(3) == "READY {dry_figures} measured=2026-12-05"

  due = "DUE {dry_figures} measured=2026-12-05"
  expect status(3, now: today() + 1s) == due
  expect request("STATUS", 3, morning("2026-12-06"), "brasilia") == due
  expect request("READ", 3, morning("2026-12-05"), "9.0 20 brasilia") == "READY {dry_figures}"
}

fn ask_after_a_week_in_doubtful_air() {
  add_board(4, [("2027-01-01", "9.0"), ("2027-01-02", "9.0")], room: "shed")
  expect status(4).starts_with("READY ")
  expect status(4, now: today() + 1s).starts_with("DUE ")
  expect status(4, "santos", today() + 1s)
    == "READY limit=16.2 moisture=8.2 width-change=5.6 readings=2 measured=2027-01-02"

  add_board(5, [("2026-12-20", "9.0"), ("2026-12-21", "9.0")])
  expect status(5).starts_with("READY ")
  move_board(5, morning("2026-12-22"), "shed")
  move_board(5, morning("2027-01-08"), "dry-room")
  expect status(5).starts_with("DUE ")
}

fn ask_about_wet_boards() {
  add_board(6, [("2026-12-06", "20.0")])
  expect request("READ", 6, morning("2026-12-20"), "12.0 20 brasilia")
    .starts_with("DRYING ready=2026-12-24 ")
  expect status(6) == "DUE limit=9.6 moisture=10.6 width-change=-2.8 readings=2 measured=2026-12-20"

  add_board(7, [("2026-11-01", "26.0")], room: "shed")
  expect status(7)
    == "DRIER-ROOM try=dry-room limit=9.6 moisture=22.0 width-change=-12.8 readings=1 measured=2026-11-01"
}

fn check(number: Int, now: Moment = today()) -> Text { question("CHECK", number, "", now) }

fn stock(first: Int, destination: Str = "brasilia", now: Moment = today()) -> Text {
  question("STOCK", first, destination, now)
}

fn plan_a_piece() {
  add_board(8, drying)
  add_board(9, drying, species: "ipe,peroba-rosa")
  expect status(8).starts_with("DRYING ready=2027-02-25 ")
  expect status(9).starts_with("DRYING ready=2027-02-15..2027-03-10 ")

  expect stock(0) == "FREE 1,3,4"
  expect plan(1, 0, "9,1,8") == "OK"
  expect plan(1, 0, "1,8,9") == "OK"
  expect check(1)
    == "DRYING ready=2027-02-25..2027-03-10 width-change=-12.4..-12.2 boards=1:READY,8:DRYING,9:DRYING"
  expect stock(0) == "FREE 3,4"
  expect stock(5) == "FREE -"
}

fn pass_a_board_to_another_piece() {
  expect plan(2, 1, "3,1") == "ERR taken"
  expect plan(2, 2, "3,3") == "ERR bad-boards"
  expect plan(2, 3, "3,99") == "ERR no-such-board"
  expect check(2) == "ERR no-such-piece"

  expect plan(1, 4, "1,2,8") == "OK"
  expect check(1) == "DUE boards=1:READY,2:DUE,8:DRYING"
  expect plan(2, 5, "9,7,6") == "OK"
  expect check(2)
    == "DRIER-ROOM try=dry-room width-change=-21.0..-20.8 boards=6:DUE,7:DRIER-ROOM,9:DRYING"
  expect plan(1, 0, "9,1,8") == "ERR superseded"
}

fn check_a_piece_after_a_kill() {
  expect plan(1, 6, "1,3") == "OK"
  scenarios.kill()
  start([])
  expect check(1) == "READY width-change=-1.2 boards=1:READY,3:READY"
  expect check(1, today() + 1s) == "DUE width-change=-1.2 boards=1:READY,3:DUE"

  expect plan(1, 7, "-") == "OK"
  expect check(1) == "EMPTY"
  expect stock(0) == "FREE 1,3,4"
}

fn fifty_even_numbers(first: Int) -> Text { List.filled_by(50, i => "{first + 2 * i}").join(",") }

fn list_more_boards_than_fit() {
  for number in 100..=200 by 2 { add_board(number, dry_lately) }

  expect stock(100) == "FREE {fifty_even_numbers(100)} next=200"
  expect stock(101) == "FREE {fifty_even_numbers(102)}"
}

fn ask_about_boards_and_make_pieces() {
  ask_about_fresh_and_unmeasured_boards()
  ask_after_35_days()
  ask_after_a_week_in_doubtful_air()
  ask_about_wet_boards()
  plan_a_piece()
  pass_a_board_to_another_piece()
  check_a_piece_after_a_kill()
  list_more_boards_than_fit()
}

test "the studio asks about its boards, and makes pieces of them" {
  with_samples(() => ask_about_boards_and_make_pieces())
}

test "CONFIRM lasts 35 days, or 7 if the board was moved after its reading" {
  (moved_after, lasts) = each((0s, day * 35), (1s, day * 7))
  with_samples(() => {
    read_at = morning("2027-01-05")
    add_board(1, [("2027-01-05", "9.0")], room: "loft")
    move_board(1, read_at + moved_after, "dry-room")
    expect status(1, now: read_at + lasts).starts_with("CONFIRM ")
    expect status(1, now: read_at + lasts + 1s).starts_with("DUE limit=")
  })
}

const drying: [(Str, Str)] = [("2026-12-15", "22.0"), ("2027-01-05", "17.0")]

test "DRYING lasts 35 days, or through its last date in UTC if that's sooner" {
  with_samples(() => {
    add_board(1, drying)
    expect status(1, now: morning("2027-02-09")).starts_with("DRYING ready=2027-02-25 ")
    expect status(1, now: morning("2027-02-09") + 1s).starts_with("DUE limit=")

    add_board(2, [("2026-12-15", "22.0"), ("2027-01-05", "13.0")], species: "ipe,peroba-rosa")
    midnight = morning("2027-01-23") - 9h
    expect status(2, now: midnight - 1s).starts_with("DRYING ready=2027-01-11..2027-01-22 ")
    expect status(2, now: midnight + 1ms).starts_with("DUE limit=")
  })
}

test "STALLED and MEASURE-AGAIN are never due, even after a year" {
  with_samples(() => {
    add_board(1, [("2026-11-01", "17.0"), ("2026-12-01", "17.0")])
    add_board(2, [("2026-11-01", "17.0")])
    expect status(1, now: today() + day * 400).starts_with("STALLED ")
    expect status(2, now: today() + day * 400).starts_with("MEASURE-AGAIN ")
  })
}

test "STATUS goes by the newest reading, not the last to arrive, and gives its date in UTC" {
  with_samples(() => {
    add_board(1, [])
    _ = send("READ 1 2027-01-04T22:00:00-03:00 9.0 20 brasilia")
    _ = send("READ 1 2027-01-03T22:00:00-03:00 8.0 20 brasilia")
    expect status(1) == "READY {dry_figures} measured=2027-01-05"
  })
}

// Restarts the server with one table replaced.
fn replace_table(name: Str, contents: Str) {
  send_sigterm()
  scenarios.write_file("tables/{name}", contents)
  start([])
}

const rooms_without_loft = "name,celsius,humidity\nshed,26,80\ndry-room,30,35\n"

test "STATUS is refused as READ is, even for a board with no readings" {
  with_samples(() => {
    add_board(1, [], room: "loft")
    expect request("STATUS", 1, today() + each(11m, day * -367), "brasilia") == "ERR wrong-clock"
    expect status(1, "atlantis") == "ERR no-such-destination"
    replace_table("rooms.csv", rooms_without_loft)
    expect status(1) == "ERR no-such-room"
  })
}

test "a question is answered from what's saved, even while nothing can be" {
  with_samples(() => {
    add_board(1, dry_lately)
    set_disk_fault(:full)
    expect request("READ", 1, today(), "20.0 20 brasilia") == "RETRY"
    expect status(1) == "READY {dry_figures} measured=2027-01-05"
  })
}

// Sends a piece for Brasília, whose time is that many minutes into the last hour.
fn plan(number: Int, minute: Int, boards: Str, meter: Str = "meter") -> Text {
  request("PIECE", number, today() - 1h + 1m * minute, "brasilia {boards}", meter)
}

test "a piece's time has to be in range, and its destination in the tables" {
  with_samples(() => {
    expect request("PIECE", 1, today() + each(11m, day * -367), "brasilia -") == "ERR wrong-clock"
    expect request("PIECE", 1, today(), "atlantis -") == "ERR no-such-destination"
    expect plan(1, 0, "-") == "OK"
  })
}

test "of pieces that arrive together and want one board, just one gets any of its boards" {
  with_samples(() => {
    for number in [0, 1, 2, 9] { add_board(number, []) }
    for i in 0..3 { udp_connect_to("meter-{i}", server_port) }

    replies = simulate(only: [], () => tasks.map_index(3, i => plan(i, 0, "{i},9", "meter-{i}")))
    expect replies.sorted() == ["ERR taken", "ERR taken", "OK"]
    for i, reply in replies {
      expect plan(10 + i, 0, "{i}") == if reply == "OK" { "ERR taken" } else { "OK" }
    }
  })
}

test "whatever fails, a piece that got OK keeps its boards, and one can be sent again" {
  with_samples(() => {
    add_board(1, [])
    reply = simulate(() => send("PIECE 1 {today() - 1h} brasilia 1"))

    udp_connect_to("other", server_port)
    if not reply.ends_with(" OK\n") { expect plan(1, 0, "1", "other") == "OK" }

    power_loss()
    start([])
    expect plan(2, 1, "1", "other") == "ERR taken"
  })
}

test "a board in a piece is described and read as any other" {
  with_samples(() => {
    add_board(1, [("2027-01-04", "9.0")])
    expect plan(1, 0, "1") == "OK"
    move_board(1, today(), "shed")
    expect request("READ", 1, today(), "9.0 20 brasilia") == "READY {dry_figures}"
    expect plan(2, 0, "1") == "ERR taken"
  })
}

test "CHECK goes by the piece's own destination, and by its boards as they are now" {
  with_samples(() => {
    add_board(10, dry_lately)
    add_board(9, [("2027-01-04", "12.0"), ("2027-01-05", "12.0")])
    expect plan(1, 0, "10,9") == "OK"
    expect check(1) == "MEASURE-AGAIN width-change=-3.4 boards=9:MEASURE-AGAIN,10:READY"

    expect request("PIECE", 1, today(), "santos 10,9") == "OK"
    expect check(1) == "READY width-change=8.9 boards=9:READY,10:READY"
    _ = request("READ", 10, today(), "30.0 20 brasilia")
    expect check(1).ends_with(" boards=9:READY,10:MEASURE-AGAIN")
  })
}

test "CHECK is refused if any board's STATUS is" {
  with_samples(() => {
    add_board(1, dry_lately)
    add_board(2, [], room: "loft")
    expect plan(1, 0, "1,2") == "OK"
    expect plan(2, 0, "-") == "OK"
    expect request("CHECK", 1, today() + each(11m, day * -367)) == "ERR wrong-clock"

    replace_table("rooms.csv", rooms_without_loft)
    expect check(1) == "ERR no-such-room"
    replace_table("destinations.csv", "name,celsius,humidity\nsantos,25,75\n")
    expect check(1) == "ERR no-such-destination"
    expect check(2) == "EMPTY"
  })
}

test "STOCK goes by its destination and the server's clock" {
  with_samples(() => {
    expect stock(0, "atlantis") == "ERR no-such-destination"
    expect request("STOCK", 0, today() + each(11m, day * -367), "brasilia") == "ERR wrong-clock"

    add_board(0, [("2027-01-04", "12.0"), ("2027-01-05", "12.0")])
    add_board(5, dry_lately, room: "shed")
    add_board(999_999_999, dry_lately)
    expect stock(0, "santos") == "FREE 0,5,999999999"
    expect stock(5) == "FREE 5,999999999"
    expect stock(0, now: today() + day * 4) == "FREE 999999999"
    expect request("STOCK", 0, today(), "brasilia") == "FREE 999999999"
  })
}

test "STOCK leaves out a board whose room or candidate has left the tables" {
  with_samples(() => {
    add_board(1, dry_lately, room: "loft")
    add_board(2, dry_lately, species: "ipe,jatoba")
    add_board(3, dry_lately)
    expect stock(0) == "FREE 1,2,3"

    scenarios.write_file("tables/species.csv", "{species_header}jatoba,0.75,23,4.5,8.5\n")
    scenarios.write_file("tables/corrections.csv", "species,reading,moisture\njatoba,9,8.2\n")
    replace_table("rooms.csv", rooms_without_loft)
    expect stock(0) == "FREE 3"
    expect status(2) == "ERR no-such-species"
  })
}

test "a question that arrives with a change sees all of it or none" {
  with_samples(() => {
    for number in 1..=3 { add_board(number, dry_lately) }
    expect plan(1, 0, "1") == "OK"
    udp_connect_to("other", server_port)

    replies = simulate(only: [], () => tasks.map_index(2, i => if i == 0 {
      plan(1, 1, "2,3")
    } else {
      request("STOCK", 0, today(), "brasilia", "other")
    }))

    expect replies[0] == "OK" and replies[1][..] is "FREE 2,3" | "FREE 1"
    expect stock(0) == "FREE 1"
  })
}

test "a table goes from STOCK to READY as README.md shows" {
  with_samples(() => {
    for number in [3, 8, 12] { add_board(number, dry_lately) }
    add_board(9, drying)
    expect stock(0) == "FREE 3,8,12"
    expect plan(1, 0, "3,8,9") == "OK"
    expect check(1) == "DRYING ready=2027-02-25 width-change=-7.6 boards=3:READY,8:READY,9:DRYING"
    expect check(1, morning("2027-02-25")) == "DUE width-change=-7.6 boards=3:DUE,8:DUE,9:DUE"

    for (date, word) in [("2027-02-25", "CONFIRM"), ("2027-02-26", "READY")] {
      scenarios.move_clock(morning(date) - Clock.now())
      for number in [3, 8, 9] {
        _ = request("READ", number, morning(date), "9.0 20 brasilia")
      }

      expect check(1, morning(date)) == "{word} width-change=-1.8 boards=3:{word},8:{word},9:{word}"
    }
  })
}
