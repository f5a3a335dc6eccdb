// STATUS, and when it answers DUE.
import server/scenarios { day, set_disk_fault }
import ./studio {
  add_board, describe, dry_figures, dry_lately, drying, measure, morning, replace_tables, request,
  samples, send, set_clock, status, today, with_server, without_loft,
}

with scenarios

test "STATUS gives a fresh board's answer, however often it's asked" {
  with_server(samples, () => {
    add_board(1, dry_lately)
    for _ in 0..2 {
      expect status(1) == "READY {dry_figures} measured=2027-01-05"
    }
  })
}

test "STATUS goes by the newest reading, not the last to arrive, and gives its date in UTC" {
  with_server(samples, () => {
    add_board(1, [])
    _ = send("READ 1 2027-01-04T22:00:00-03:00 9.0 20 brasilia")
    _ = send("READ 1 2027-01-03T22:00:00-03:00 8.0 20 brasilia")
    expect status(1) == "READY {dry_figures} measured=2027-01-05"
  })
}

test "a board with no readings is DUE, and one that was never described is refused" {
  with_server(samples, () => {
    add_board(2, [])
    expect status(2) == "DUE readings=0"
    expect status(99) == "ERR no-such-board"
    expect status(599, "atlantis") == "ERR no-such-board"
  })
}

test "STATUS is refused as READ is, even for a board with no readings" {
  with_server(samples, () => {
    add_board(1, [], room: "loft")
    expect request("STATUS", 1, today + each(11m, day * -367), "brasilia") == "ERR wrong-clock"
    expect status(1, "atlantis") == "ERR no-such-destination"
    replace_tables(without_loft)
    expect status(1) == "ERR no-such-room"
  })
}

test "a question is answered from what's saved, even while nothing can be" {
  with_server(samples, () => {
    add_board(1, dry_lately)
    set_disk_fault(:full)
    expect measure(1, today, "20.0") == "RETRY"
    expect status(1) == "READY {dry_figures} measured=2027-01-05"
  })
}

test "READY lasts 35 days by the server's clock, and READ is never DUE" {
  with_server(samples, () => {
    add_board(3, [("2026-12-04", "9.0"), ("2026-12-05", "9.0")])
    set_clock(today)
    expect status(3) == "READY {dry_figures} measured=2026-12-05"

    due = "DUE {dry_figures} measured=2026-12-05"
    set_clock(today + 1s)
    expect status(3) == due
    expect request("STATUS", 3, morning("2026-12-06"), "brasilia") == due
    expect measure(3, morning("2026-12-05"), "9.0") == "READY {dry_figures}"
  })
}

test "READY lasts 7 days in a room that's too damp for the destination" {
  with_server(samples, () => {
    add_board(4, [("2027-01-01", "9.0"), ("2027-01-02", "9.0")], room: "shed")
    set_clock(today)
    expect status(4).starts_with("READY ")
    set_clock(today + 1s)
    expect status(4).starts_with("DUE ")
    expect status(4, "santos")
      == "READY limit=16.2 moisture=8.2 width-change=5.6 readings=2 measured=2027-01-02"
  })
}

test "a READY board that has been moved is DUE, even if it has come back" {
  with_server(samples, () => {
    add_board(5, [("2026-12-20", "9.0"), ("2026-12-21", "9.0")])
    expect status(5).starts_with("READY ")
    expect describe(5, morning("2026-12-22"), "jatoba 240 flat shed") == "OK"
    expect describe(5, morning("2027-01-08"), "jatoba 240 flat dry-room") == "OK"
    expect status(5).starts_with("DUE ")
  })
}

test "CONFIRM lasts 35 days, or 7 if the board was moved after its reading" {
  (moved_after, lasts) = each((0s, day * 35), (1s, day * 7))
  with_server(samples, () => {
    read_at = morning("2027-01-05")
    add_board(1, [("2027-01-05", "9.0")], room: "loft")
    expect describe(1, read_at + moved_after, "jatoba 240 flat dry-room") == "OK"
    set_clock(read_at + lasts)
    expect status(1).starts_with("CONFIRM ")
    set_clock(read_at + lasts + 1s)
    expect status(1).starts_with("DUE limit=")
  })
}

test "DRYING lasts 35 days, or through its last date in UTC if that's sooner" {
  with_server(samples, () => {
    add_board(1, drying)
    set_clock(morning("2027-02-09"))
    expect status(1).starts_with("DRYING ready=2027-02-25 ")
    set_clock(morning("2027-02-09") + 1s)
    expect status(1).starts_with("DUE limit=")

    add_board(2, [("2026-12-15", "22.0"), ("2027-01-05", "13.0")], species: "ipe,peroba-rosa")
    midnight = morning("2027-01-23") - 9h
    set_clock(midnight - 1s)
    expect status(2).starts_with("DRYING ready=2027-01-11..2027-01-22 ")
    set_clock(midnight + 1ms)
    expect status(2).starts_with("DUE limit=")
  })
}

test "a board whose date has gone by is DUE, though READ gave that date" {
  with_server(samples, () => {
    add_board(6, [("2026-12-06", "20.0")])
    expect measure(6, morning("2026-12-20"), "12.0").starts_with("DRYING ready=2026-12-24 ")
    expect status(6)
      == "DUE limit=9.6 moisture=10.6 width-change=-2.8 readings=2 measured=2026-12-20"
  })
}

test "DRIER-ROOM isn't due after 35 days" {
  with_server(samples, () => {
    add_board(7, [("2026-11-01", "26.0")], room: "shed")
    expect status(7)
      == "DRIER-ROOM try=dry-room limit=9.6 moisture=22.0 width-change=-12.8 readings=1 measured=2026-11-01"
  })
}

test "STALLED and MEASURE-AGAIN are never due, even after a year" {
  with_server(samples, () => {
    add_board(1, [("2026-11-01", "17.0"), ("2026-12-01", "17.0")])
    add_board(2, [("2026-11-01", "17.0")])
    set_clock(today + day * 400)
    expect status(1).starts_with("STALLED ")
    expect status(2).starts_with("MEASURE-AGAIN ")
  })
}
