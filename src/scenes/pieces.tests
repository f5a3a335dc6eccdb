// PIECE, which promises boards to a piece of furniture, and CHECK, which asks about one.
import tasks
import server/scenarios { day, kill, power_loss, start }
import ./studio {
  add_board, add_boards_of_every_kind, check, connect, describe, dry_figures, dry_lately, drying,
  measure, morning, places_header, plan, replace_tables, request, samples, send, set_clock, status,
  stock, today, with_server, without_loft,
}

with scenarios

test "a piece's time has to be in range, and its destination in the tables" {
  with_server(samples, () => {
    expect request("PIECE", 1, today + each(11m, day * -367), "brasilia -") == "ERR wrong-clock"
    expect request("PIECE", 1, today, "atlantis -") == "ERR no-such-destination"
    expect request("PIECE", 6, today, "atlantis 599") == "ERR no-such-destination"
    expect plan(1, 0, "-") == "OK"
  })
}

test "a piece that's refused for its boards isn't saved" {
  with_server(samples, () => {
    add_boards_of_every_kind()
    expect plan(1, 0, "1,8,9") == "OK"
    expect plan(2, 1, "3,1") == "ERR taken"
    expect plan(2, 2, "3,3") == "ERR bad-boards"
    expect plan(2, 3, "3,99") == "ERR no-such-board"
    expect check(2) == "ERR no-such-piece"
  })
}

test "a board can pass to another piece once a later PIECE leaves it out" {
  with_server(samples, () => {
    add_boards_of_every_kind()
    expect plan(1, 0, "9,1,8") == "OK"
    expect plan(1, 4, "1,2,8") == "OK"
    expect check(1) == "DUE boards=1:READY,2:DUE,8:DRYING"
    expect plan(2, 5, "9,7,6") == "OK"
    expect check(2)
      == "DRIER-ROOM try=dry-room width-change=-21.0..-20.8 boards=6:DUE,7:DRIER-ROOM,9:DRYING"
    expect plan(1, 0, "9,1,8") == "ERR superseded"
  })
}

test "a board in a piece is described and read as any other" {
  with_server(samples, () => {
    add_board(1, [("2027-01-04", "9.0")])
    expect plan(1, 0, "1") == "OK"
    expect describe(1, today, "jatoba 240 flat shed") == "OK"
    expect measure(1, today, "9.0") == "READY {dry_figures}"
    expect plan(2, 0, "1") == "ERR taken"
  })
}

test "of pieces that arrive together and want one board, just one gets any of its boards" {
  with_server(samples, () => {
    for number in [0, 1, 2, 9] { add_board(number, []) }
    for i in 0..3 { connect("meter-{i}") }

    replies =
      simulate(only: [], () => tasks.map_index(3, i => plan(i, 0, "{i},9", meter: "meter-{i}")))
    expect replies.sorted() == ["ERR taken", "ERR taken", "OK"]
    for i, reply in replies {
      expect plan(10 + i, 0, "{i}") == if reply == "OK" { "ERR taken" } else { "OK" }
    }
  })
}

test "whatever fails, a piece that got OK keeps its boards, and one can be sent again" {
  with_server(samples, () => {
    add_board(1, [])
    reply = simulate(() => send("PIECE 1 {today - 1h} brasilia 1"))

    connect("other")
    if not reply.ends_with(" OK\n") { expect plan(1, 0, "1", meter: "other") == "OK" }

    power_loss()
    start([])
    expect plan(2, 1, "1", meter: "other") == "ERR taken"
  })
}

test "a piece that replaced another survives a kill, and can then be emptied" {
  with_server(samples, () => {
    add_boards_of_every_kind()
    expect plan(1, 4, "1,2,8") == "OK"
    expect plan(1, 6, "1,3") == "OK"
    kill()
    start([])
    set_clock(today)
    expect check(1) == "READY width-change=-1.2 boards=1:READY,3:READY"
    set_clock(today + 1s)
    expect check(1) == "DUE width-change=-1.2 boards=1:READY,3:DUE"

    expect plan(1, 7, "-") == "OK"
    expect check(1) == "EMPTY"
    set_clock(today)
    expect stock(0) == "FREE 1,3,4"
  })
}

test "CHECK gives the latest dates of a piece's boards, in whatever order they were sent" {
  with_server(samples, () => {
    add_boards_of_every_kind()
    expect status(8).starts_with("DRYING ready=2027-02-25 ")
    expect status(9).starts_with("DRYING ready=2027-02-15..2027-03-10 ")
    expect plan(1, 0, "9,1,8") == "OK"
    expect plan(1, 0, "1,8,9") == "OK"
    expect check(1)
      == "DRYING ready=2027-02-25..2027-03-10 width-change=-12.4..-12.2 boards=1:READY,8:DRYING,9:DRYING"
  })
}

test "CHECK goes by the piece's own destination, and by its boards as they are now" {
  with_server(samples, () => {
    add_board(10, dry_lately)
    add_board(9, [("2027-01-04", "12.0"), ("2027-01-05", "12.0")])
    expect plan(1, 0, "10,9") == "OK"
    expect check(1) == "MEASURE-AGAIN width-change=-3.4 boards=9:MEASURE-AGAIN,10:READY"

    expect request("PIECE", 1, today, "santos 10,9") == "OK"
    expect check(1) == "READY width-change=8.9 boards=9:READY,10:READY"
    _ = measure(10, today, "30.0")
    expect check(1).ends_with(" boards=9:READY,10:MEASURE-AGAIN")
  })
}

test "a piece's change in width adds up each end of its boards' ranges" {
  with_server(samples, () => {
    expect describe(502, morning("2026-10-01"), "ipe,peroba-rosa 300 mixed loft") == "OK"
    _ = measure(502, morning("2027-01-04"), "18.0", "santos", celsius: 30)
    expect measure(502, morning("2027-01-05"), "18.0", "santos", celsius: 30)
      == "READY limit=16.2 moisture=13.4..15.5 width-change=-1.0..0.9 readings=2"

    expect describe(503, morning("2026-10-01"), "jatoba 240 quarter dry-room") == "OK"
    _ = measure(503, morning("2027-01-04"), "7.0", "santos")
    expect measure(503, morning("2027-01-05"), "7.0", "santos")
      == "READY limit=16.2 moisture=6.6 width-change=3.7 readings=2"

    expect request("PIECE", 6, today, "santos 503,502") == "OK"
    expect check(6) == "READY width-change=2.7..4.6 boards=502:READY,503:READY"
  })
}

test "a piece with a stalled board is STALLED, and has no change in width if one has no readings" {
  with_server(samples, () => {
    add_board(501, [("2027-01-04", "9.0")])
    add_board(504, [("2026-12-01", "17.0"), ("2027-01-05", "17.0")])
    add_board(505, [])
    expect plan(7, 0, "501,504,505") == "OK"
    expect check(7) == "STALLED boards=501:CONFIRM,504:STALLED,505:DUE"
  })
}

test "CHECK is refused if any board's STATUS is" {
  with_server(samples, () => {
    add_board(1, dry_lately)
    add_board(2, [], room: "loft")
    expect plan(1, 0, "1,2") == "OK"
    expect plan(2, 0, "-") == "OK"
    expect request("CHECK", 1, today + each(11m, day * -367)) == "ERR wrong-clock"

    replace_tables(without_loft)
    expect check(1) == "ERR no-such-room"
    replace_tables([("destinations.csv", "{places_header}santos,25,75\n")])
    expect check(1) == "ERR no-such-destination"
    expect check(2) == "EMPTY"
  })
}

test "a table goes from STOCK to READY as README.md shows" {
  with_server(samples, () => {
    for number in [3, 8, 12] { add_board(number, dry_lately) }
    add_board(9, drying)
    expect stock(0) == "FREE 3,8,12"
    expect plan(1, 0, "3,8,9") == "OK"
    expect check(1) == "DRYING ready=2027-02-25 width-change=-7.6 boards=3:READY,8:READY,9:DRYING"
    set_clock(morning("2027-02-25"))
    expect check(1) == "DUE width-change=-7.6 boards=3:DUE,8:DUE,9:DUE"

    for (date, word) in [("2027-02-25", "CONFIRM"), ("2027-02-26", "READY")] {
      set_clock(morning(date))
      for number in [3, 8, 9] { _ = measure(number, morning(date), "9.0") }

      expect check(1) == "{word} width-change=-1.8 boards=3:{word},8:{word},9:{word}"
    }
  })
}
