// BOARD, which describes a board or moves it.
import tasks
import server/scenarios { power_loss, start }
import ./studio {
  add_board, connect, describe, drying, measure, morning, on_day, round_figures, samples, send,
  status, with_server,
}

with scenarios

test "a board's room and all of its candidates have to be in the tables" {
  with_server(round_figures, () => {
    expect describe(17, on_day(0), "ipe 200 flat attic") == "ERR no-such-room"
    expect describe(17, on_day(0), "ipe,oak 200 flat shed") == "ERR no-such-species"
  })
}

test "BOARD is refused for its clock, its species, its room and then for being superseded" {
  with_server(samples, () => {
    add_board(501, [])
    expect describe(501, morning("2025-10-01"), "oak 240 flat attic") == "ERR wrong-clock"
    earlier = morning("2026-09-01")
    expect describe(501, earlier, "oak 240 flat attic") == "ERR no-such-species"
    expect describe(501, earlier, "jatoba 240 flat attic") == "ERR no-such-room"
    expect describe(501, earlier, "jatoba 240 flat shed") == "ERR superseded"
  })
}

test "naming a board's species applies to its earlier readings" {
  with_server(round_figures, () => {
    expect describe(17, on_day(0), "ipe,pinho 200 flat shed") == "OK"
    _ = measure(17, on_day(0), "9")
    expect measure(17, on_day(1), "9").starts_with("DRIER-ROOM ")
    expect describe(17, on_day(2), "ipe 200 flat shed") == "OK"
    expect measure(17, on_day(1), "9").starts_with("READY ")
  })
}

test "a new width keeps a board's curve, but a wrong room restarts it even once it's corrected" {
  with_server(samples, () => {
    add_board(506, drying)
    figures = "limit=9.6 moisture=14.6 width-change=-5.3 readings=2 measured=2027-01-05"
    expect describe(506, morning("2027-01-06"), "jatoba 200 flat dry-room") == "OK"
    expect status(506) == "DRYING ready=2027-02-25 {figures}"

    expect describe(506, morning("2027-01-07"), "jatoba 200 flat shed") == "OK"
    expect describe(506, morning("2027-01-07") + 1m, "jatoba 200 flat dry-room") == "OK"
    expect status(506) == "MEASURE-AGAIN {figures}"
  })
}

test "a description survives a power failure" {
  with_server(round_figures, () => {
    expect describe(17, on_day(1), "ipe 200 flat shed") == "OK"
    power_loss()
    start([])
    expect describe(17, on_day(0), "ipe 200 flat shed") == "ERR superseded"
  })
}

test "a board's move, and its readings' exact times, survive a power failure" {
  with_server(round_figures, () => {
    expect describe(17, on_day(0), "ipe 200 flat shed") == "OK"
    _ = measure(17, on_day(0), "80")
    expect describe(17, on_day(3), "ipe 200 flat dry-room") == "OK"
    _ = measure(17, on_day(3), "39.5")
    at = "2027-01-14T12:00:00.123456Z"
    answer = send("READ 17 {at} 23.5 20 brasilia")
    expect answer.contains(" DRYING ready=2027-02-13 ") and answer.ends_with(" readings=3\n")

    power_loss()
    start([])
    expect send("READ 17 {at} 23.5 20 brasilia") == answer
    expect send("READ 17 2027-01-14T09:00:00.123456-03:00 23.5 20 brasilia")
      .ends_with(" readings=3\n")
  })
}

test "of descriptions that arrive together, the latest is kept" {
  with_server(round_figures, () => {
    for i in 0..3 { connect("meter-{i}") }

    rooms = ["shed", "loft", "dry-room"]
    replies = simulate(only: [], () => tasks.map_index(3, i => {
      describe(17, on_day(i), "ipe 200 flat {rooms[i]}", meter: "meter-{i}")
    }))

    expect replies[2] == "OK"
    expect describe(17, on_day(1), "ipe 200 flat loft") == "ERR superseded"
    expect measure(17, on_day(3), "20").starts_with("MEASURE-AGAIN ")
  })
}
