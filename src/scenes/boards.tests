// BOARD, which describes a board or moves it.
import tasks
import server/scenarios { power_loss, start }
import ./studio { connect, describe, measure, on_day, round_figures, send, with_server }

with scenarios

test "a board's room and all of its candidates have to be in the tables" {
  with_server(round_figures, () => {
    expect describe(17, on_day(0), "ipe 200 flat attic") == "ERR no-such-room"
    expect describe(17, on_day(0), "ipe,oak 200 flat shed") == "ERR no-such-species"
  })
}

test "naming a board's species applies to its earlier readings" {
  with_server(round_figures, () => {
    expect describe(17, on_day(0), "ipe,pinho 200 flat shed") == "OK"
    _ = measure(17, on_day(0), "9")
    expect measure(17, on_day(1), "9").starts_with("DRIER-ROOM ")
    expect describe(17, on_day(2), "ipe 200 flat shed") == "OK"
    expect measure(17, on_day(1), "9").starts_with("READY ")
  })
}

test "a description survives a power failure" {
  with_server(round_figures, () => {
    expect describe(17, on_day(1), "ipe 200 flat shed") == "OK"
    power_loss()
    start([])
    expect describe(17, on_day(0), "ipe 200 flat shed") == "ERR superseded"
  })
}

test "a board's move, and its readings' exact times, survive a power failure" {
  with_server(round_figures, () => {
    expect describe(17, on_day(0), "ipe 200 flat shed") == "OK"
    _ = measure(17, on_day(0), "80")
    expect describe(17, on_day(3), "ipe 200 flat dry-room") == "OK"
    _ = measure(17, on_day(3), "39.5")
    at = "2027-01-14T12:00:00.123456Z"
    answer = send("READ 17 {at} 23.5 20 brasilia")
    expect answer.contains(" DRYING ready=2027-02-13 ") and answer.ends_with(" readings=3\n")

    power_loss()
    start([])
    expect send("READ 17 {at} 23.5 20 brasilia") == answer
    expect send("READ 17 2027-01-14T09:00:00.123456-03:00 23.5 20 brasilia")
      .ends_with(" readings=3\n")
  })
}

test "of descriptions that arrive together, the latest is kept" {
  with_server(round_figures, () => {
    for i in 0..3 { connect("meter-{i}") }

    rooms = ["shed", "loft", "dry-room"]
    replies = simulate(only: [], () => tasks.map_index(3, i => {
      describe(17, on_day(i), "ipe 200 flat {rooms[i]}", meter: "meter-{i}")
    }))

    expect replies[2] == "OK"
    expect describe(17, on_day(1), "ipe 200 flat loft") == "ERR superseded"
    expect measure(17, on_day(3), "20").starts_with("MEASURE-AGAIN ")
  })
}
