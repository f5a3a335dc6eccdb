// WITHDRAW, and copies of a reading that has been withdrawn.
import tasks
import server/scenarios { day, kill, power_loss, start }
import ./studio {
  add_board, check, connect, describe, dry_figures, dry_lately, jatoba_alone, measure,
  measure_with_fast_clock, morning, plan, replace_tables, request, samples, send, set_clock, status,
  stock, today, with_server, withdraw, without_loft,
}

with scenarios

const four_good_weeks: [(Str, Str)] = [
  ("2026-12-08", "24.0"),
  ("2026-12-15", "21.0"),
  ("2026-12-22", "18.5"),
  ("2026-12-29", "16.5"),
]

const after_fifth_week =
  "DRYING ready=2027-02-03 limit=9.6 moisture=13.0 width-change=-5.0 readings=5"

const dry_and_then_wet: [(Str, Str)] = [
  ("2027-01-04", "9.0"),
  ("2027-01-05", "9.0"),
  ("2027-01-06", "30.0"),
]

test "a reading on a nail is withdrawn, and its board gets a date again" {
  with_server(samples, () => {
    add_board(301, four_good_weeks)
    expect measure(301, morning("2027-01-05"), "51.4").starts_with("STALLED ")
    for _ in 0..2 {
      expect send("WITHDRAW 301 2027-01-05T09:00:00Z") == "301 2027-01-05T09:00:00Z OK\n"
    }

    expect status(301)
      == "DRYING ready=2027-02-01 limit=9.6 moisture=14.2 width-change=-6.1 readings=4 measured=2026-12-29"
    expect measure(301, morning("2027-01-06"), "15.0") == after_fifth_week
  })
}

test "a READY board goes back to CONFIRM and then DUE as its readings are withdrawn" {
  with_server(samples, () => {
    add_board(302, dry_lately)
    expect stock(300) == "FREE 302"
    expect send("WITHDRAW 302 2027-01-04T06:00:00-03:00") == "302 2027-01-04T06:00:00-03:00 OK\n"
    expect status(302)
      == "CONFIRM limit=9.6 moisture=8.2 width-change=-0.6 readings=1 measured=2027-01-05"
    expect stock(300) == "FREE -"
    expect withdraw(302, morning("2027-01-05")) == "OK"
    expect status(302) == "DUE readings=0"
  })
}

test "a piece is READY once its one wet reading is withdrawn" {
  with_server(samples, () => {
    add_board(303, dry_and_then_wet)
    expect plan(3, 0, "303") == "OK"
    expect check(3) == "MEASURE-AGAIN width-change=-13.7 boards=303:MEASURE-AGAIN"
    expect withdraw(303, morning("2027-01-06")) == "OK"
    expect check(3) == "READY width-change=-0.6 boards=303:READY"
    expect stock(300) == "FREE -"
  })
}

test "a board is DUE once its only fresh reading is withdrawn" {
  with_server(samples, () => {
    add_board(304, [("2026-12-01", "9.0"), ("2026-12-02", "9.0"), ("2027-01-05", "9.0")])
    expect status(304).starts_with("READY ")
    expect withdraw(304, morning("2027-01-05")) == "OK"
    expect status(304) == "DUE {dry_figures} measured=2026-12-02"
  })
}

// How wet a board read each week, and whether that was a mistake. Only level 0 is dry.
type Weeks = List<(Level, Bool)> where it.size <= 6
type Level = Int where 0 <= it <= 5

test "a board is answered as its twin is, which never had the withdrawn readings" (weeks: Weeks) {
  with_server(samples, () => {
    for number in [1, 2] { add_board(number, [], species: "ipe,jatoba") }
    times = List.filled_by(weeks.size, i => today - day * 7 * (weeks.size - i))
    for i, (level, is_mistaken) in weeks {
      value = "{9 + 3 * level}"
      _ = measure(1, times[i], value)
      if not is_mistaken { _ = measure(2, times[i], value) }
    }

    for i, (_, is_mistaken) in weeks {
      if is_mistaken { expect withdraw(1, times[i]) == "OK" }
    }

    expect status(1) == status(2)
    expect stock(0)[..] is "FREE -" | "FREE 1,2"
    expect measure(1, morning("2027-01-08"), "12.0") == measure(2, morning("2027-01-08"), "12.0")
  })
}

test "a reading can be withdrawn while its board's room or candidate isn't in the tables" {
  with_server(samples, () => {
    add_board(1, dry_lately, room: "loft")
    add_board(2, dry_lately, species: "ipe,jatoba")
    replace_tables(without_loft + jatoba_alone)
    for number in [1, 2] {
      expect withdraw(number, morning("2027-01-04")) == "OK"
      expect describe(number, today, "jatoba 240 flat dry-room") == "OK"
      expect status(number).starts_with("CONFIRM ")
    }
  })
}

test "WITHDRAW is refused for its clock, its board and then its reading, and isn't remembered" {
  with_server(samples, () => {
    expect withdraw(1, today + each(11m, day * -367)) == "ERR wrong-clock"
    expect withdraw(1, morning("2027-01-05")) == "ERR no-such-board"
    add_board(1, [("2027-01-04", "9.0")])
    add_board(2, dry_lately)
    expect withdraw(1, morning("2027-01-05")) == "ERR no-such-reading"
    expect measure(1, morning("2027-01-05"), "9.0") == "READY {dry_figures}"
    expect stock(0) == "FREE 1,2"
  })
}

test "a WITHDRAW that's ahead, and of no saved reading, has the usual 10 minutes" {
  with_server(samples, () => {
    add_board(501, [("2027-01-04", "9.0")])
    for number in [501, 599] { expect withdraw(number, today + 20m) == "ERR wrong-clock" }

    expect withdraw(501, today + 5m) == "ERR no-such-reading"
    expect withdraw(599, today + 5m) == "ERR no-such-board"
  })
}

test "WITHDRAW takes just a reading's exact time, for a board that's known" {
  with_server(samples, () => {
    add_board(301, [("2027-01-06", "15.0")])
    expect withdraw(399, morning("2027-01-05")) == "ERR no-such-board"
    expect withdraw(301, morning("2027-01-06") + 1s) == "ERR no-such-reading"
    expect withdraw(301, morning("2025-01-06")) == "ERR wrong-clock"
    expect request("WITHDRAW", 301, morning("2027-01-06"), "15.0") == "ERR bad-fields"
  })
}

test "a saved reading that's over 366 days old still can't be withdrawn" {
  with_server(samples, () => {
    add_board(1, dry_lately)
    set_clock(morning("2027-01-04") + day * 366 + 1s)
    expect withdraw(1, morning("2027-01-04")) == "ERR wrong-clock"
    expect withdraw(1, morning("2027-01-05")) == "OK"
  })
}

test "a late copy of a withdrawn reading is refused, and doesn't count" {
  with_server(samples, () => {
    add_board(1, dry_lately)
    expect withdraw(1, morning("2027-01-05")) == "OK"
    expect measure(1, morning("2027-01-05"), "9.0") == "ERR withdrawn"
    expect measure(1, morning("2027-01-05"), "8.0") == "ERR conflict"
    expect status(1)
      == "CONFIRM limit=9.6 moisture=8.2 width-change=-0.6 readings=1 measured=2027-01-04"
  })
}

test "a copy of a withdrawn wet reading leaves its board READY, but a new one doesn't" {
  with_server(samples, () => {
    add_board(404, dry_and_then_wet)
    expect withdraw(404, morning("2027-01-06")) == "OK"
    expect measure(404, morning("2027-01-06"), "30.0") == "ERR withdrawn"
    expect measure(404, morning("2027-01-06"), "29.0") == "ERR conflict"
    expect status(404) == "READY {dry_figures} measured=2027-01-05"
    expect measure(404, morning("2027-01-07"), "30.0")
      == "MEASURE-AGAIN limit=9.6 moisture=25.8 width-change=-13.7 readings=3"
  })
}

test "a copy of a withdrawn reading is refused even if the board has no other readings" {
  room = each("dry-room", "shed")
  with_server(samples, () => {
    add_board(1, [("2027-01-05", "9.0")], room)
    expect withdraw(1, morning("2027-01-05")) == "OK"
    expect measure(1, morning("2027-01-05"), "9.0") == "ERR withdrawn"
    expect measure(1, morning("2027-01-06"), "9.0").ends_with(" readings=1")
  })
}

test "ERR withdrawn comes after wrong-clock, and before an unknown name or a future reading" {
  with_server(samples, () => {
    add_board(1, dry_lately, room: "loft")
    expect withdraw(1, morning("2027-01-05")) == "OK"
    measure_with_fast_clock(1, "2027-02-01")
    expect measure(1, morning("2027-01-05"), "9.0") == "ERR withdrawn"
    expect measure(1, morning("2027-01-05"), "9.0", "atlantis") == "ERR withdrawn"
    replace_tables(without_loft)
    expect measure(1, morning("2027-01-05"), "9.0") == "ERR withdrawn"

    expect withdraw(1, morning("2027-02-01")) == "OK"
    expect measure(1, morning("2027-02-01"), "9.0") == "ERR wrong-clock"
  })
}

test "a reading stays withdrawn when copies of it and of its withdrawal arrive together" {
  with_server(samples, () => {
    add_board(1, dry_and_then_wet)
    for i in 0..4 { connect("meter-{i}") }

    replies = simulate(only: [], () => tasks.map_index(4, i => if i < 2 {
      measure(1, morning("2027-01-06"), "30.0", meter: "meter-{i}")
    } else {
      withdraw(1, morning("2027-01-06"), "meter-{i}")
    }))

    counted = "MEASURE-AGAIN limit=9.6 moisture=25.8 width-change=-13.7 readings=3"
    expect replies[..2].all(reply => reply == counted or reply == "ERR withdrawn")
    expect replies[2] == "OK" and replies[3] == "OK"
    expect status(1) == "READY {dry_figures} measured=2027-01-05"
  })
}

test "a withdrawal that races its reading takes effect just if it gets OK" {
  with_server(samples, () => {
    add_board(1, [])
    connect("other")

    replies = simulate(only: [], () => tasks.map_index(2, i => if i == 0 {
      measure(1, morning("2027-01-05"), "9.0")
    } else {
      withdraw(1, morning("2027-01-05"), "other")
    }))

    expect replies[0].starts_with("CONFIRM ")
    if replies[1] == "OK" {
      expect status(1) == "DUE readings=0"
    } else {
      expect replies[1] == "ERR no-such-reading" and status(1).starts_with("CONFIRM ")
    }
  })
}

test "withdrawals survive a kill" {
  with_server(samples, () => {
    add_board(301, four_good_weeks + [("2027-01-05", "51.4"), ("2027-01-06", "15.0")])
    add_board(302, dry_lately)
    add_board(303, dry_and_then_wet)
    expect plan(3, 0, "303") == "OK"
    for (number, date) in [
      (301, "2027-01-05"),
      (302, "2027-01-04"),
      (302, "2027-01-05"),
      (303, "2027-01-06"),
    ] {
      expect withdraw(number, morning(date)) == "OK"
    }

    kill()
    start([])
    expect status(301) == "{after_fifth_week} measured=2027-01-06"
    expect status(302) == "DUE readings=0"
    expect check(3) == "READY width-change=-0.6 boards=303:READY"
  })
}

test "whatever fails, a withdrawal that got OK is kept, and one can be sent again" {
  with_server(samples, () => {
    add_board(1, dry_lately)
    reply = simulate(() => send("WITHDRAW 1 {morning("2027-01-05")}"))

    connect("other")
    if not reply.ends_with(" OK\n") { expect withdraw(1, morning("2027-01-05"), "other") == "OK" }

    power_loss()
    start([])
    expect measure(1, morning("2027-01-05"), "9.0", meter: "other") == "ERR withdrawn"
    expect measure(1, morning("2027-01-04"), "9.0", meter: "other")
      == "CONFIRM limit=9.6 moisture=8.2 width-change=-0.6 readings=1"
  })
}
