// When READ gives a date, and when it answers MEASURE-AGAIN, STALLED or DRIER-ROOM instead.
import time
import server/scenarios { day }
import ./studio { describe, measure, morning, on_day, round_figures, samples, with_server }

with scenarios

// As ipê, the excess over 6.5 halves from 32 to 16 in ten days, and is 2 after thirty more. As
// pinho it goes from 34 to 18, and needs another 34.5 days.
test "the ready date covers every candidate, whichever reading arrives first" {
  (candidates, dates) =
    each(("ipe", "2027-02-10"), ("pinho", "2027-02-15"), ("ipe,pinho", "2027-02-10..2027-02-15"))
  (first, second) = each(((0, "39.5"), (10, "23.5")), ((10, "23.5"), (0, "39.5")))
  with_server(round_figures, () => {
    expect describe(17, on_day(0), "{candidates} 200 flat dry-room") == "OK"
    expect measure(17, on_day(first.0), first.1).starts_with("MEASURE-AGAIN ")
    expect measure(17, on_day(second.0), second.1).starts_with("DRYING ready={dates} ")
  })
}

test "a board that's dry as one candidate has no date until the others do" {
  with_server(round_figures, () => {
    expect describe(17, on_day(0), "ipe,pinho 200 flat dry-room") == "OK"
    expect measure(17, on_day(0), "9.5").starts_with("MEASURE-AGAIN ")
    expect measure(17, on_day(10), "8.5").starts_with("DRYING ready=2027-01-11..2027-01-25 ")
    expect measure(17, on_day(31), "8.5").starts_with("STALLED ")
  })
}

test "two visits 12 hours apart give no date" {
  with_server(samples, () => {
    expect describe(17, morning("2026-11-01"), "jatoba 240 flat dry-room") == "OK"
    _ = measure(17, morning("2026-11-01"), "26.0")
    expect measure(17, morning("2026-11-01") + 12h, "25.5")
      == "MEASURE-AGAIN limit=9.6 moisture=21.6 width-change=-12.5 readings=2"
  })
}

test "a first date takes visits five days apart, to the second" {
  with_server(samples, () => {
    expect describe(17, morning("2026-11-01"), "jatoba 240 flat dry-room") == "OK"
    _ = measure(17, morning("2026-11-01"), "26.0")
    expect measure(17, morning("2026-11-06") - 1s, "25.0").starts_with("MEASURE-AGAIN ")
    expect measure(17, morning("2026-11-06"), "25.0")
      == "DRYING ready=2027-03-18 limit=9.6 moisture=21.1 width-change=-12.1 readings=3"
  })
}

test "daily visits that hardly differ don't outvote eight weeks of drying" {
  with_server(samples, () => {
    expect describe(17, morning("2026-11-01"), "jatoba 240 flat dry-room") == "OK"
    expect measure(17, morning("2026-11-01"), "26.0").starts_with("MEASURE-AGAIN ")
    dates = ["2027-03-27", "2027-03-29", "2027-03-30", "2027-04-01", "2027-04-01"]
    for i, value in ["17.2", "17.3", "17.1", "17.2", "17.1"] {
      answer = measure(17, morning("2026-12-27") + day * i, value)
      expect answer.starts_with("DRYING ready={dates[i]} ")
    }
  })
}

// It shows that the board is drying faster.
test "a higher earlier reading may bring the date forward" {
  (first, days_to_go) = each(("20", 95), ("30", 10))
  with_server(samples, () => {
    expect describe(17, on_day(0), "ipe 200 flat dry-room") == "OK"
    _ = measure(17, on_day(0), first)
    expect measure(17, on_day(7), "19")
      .starts_with("DRYING ready={time.date(on_day(7 + days_to_go))} ")
  })
}

test "a few days without a change aren't a stall, if the board is much drier than weeks before" {
  with_server(round_figures, () => {
    expect describe(17, on_day(0), "ipe 200 flat dry-room") == "OK"
    _ = measure(17, on_day(0), "30")
    for day_number in 60..64 {
      expect measure(17, on_day(day_number), "13").starts_with("DRYING ")
    }

    // The first visit has now left the curve, which has no pair on day 64, and is flat on day 65.
    expect measure(17, on_day(64), "13").starts_with("MEASURE-AGAIN ")
    expect measure(17, on_day(65), "13").starts_with("MEASURE-AGAIN ")
    expect measure(17, on_day(81), "13").starts_with("STALLED ")
  })
}

test "a board that's no drier than months before has stalled, however close its last five visits" {
  with_server(samples, () => {
    expect describe(17, morning("2026-09-01"), "jatoba 240 flat dry-room") == "OK"
    _ = measure(17, morning("2026-09-01"), "17.0")
    for i, value in ["17.4", "17.3", "17.2", "17.1", "17.0"] {
      expect measure(17, morning("2026-12-27") + day * i, value).starts_with("STALLED ")
    }
  })
}

test "whether a room is dry enough depends on the destination" {
  with_server(round_figures, () => {
    expect describe(17, on_day(0), "ipe 200 flat loft") == "OK"
    expect measure(17, on_day(0), "20", "santos").starts_with("MEASURE-AGAIN limit=15.6 ")
    expect measure(17, on_day(0), "20", "brasilia")
      .starts_with("DRIER-ROOM try=dry-room limit=8.5 ")
    expect measure(17, on_day(0), "20", "atacama").starts_with("DRIER-ROOM limit=4.4 ")
  })
}

test "a room whose wood settles exactly at the limit is too damp" {
  with_server(round_figures, () => {
    expect describe(17, on_day(0), "ipe 200 flat dry-room") == "OK"
    _ = measure(17, on_day(0), "39.5")
    expect measure(17, on_day(10), "23.5", "cairo").starts_with("DRIER-ROOM limit=6.5 ")
  })
}

test "a board that's drying fast in damp air gets no date, and starts a new curve when it's moved" {
  with_server(round_figures, () => {
    expect describe(17, on_day(0), "ipe 200 flat shed") == "OK"
    _ = measure(17, on_day(0), "80")
    expect measure(17, on_day(2), "42").starts_with("DRIER-ROOM try=dry-room limit=")
    expect describe(17, on_day(3), "ipe 200 flat dry-room") == "OK"
    expect measure(17, on_day(3), "39.5").starts_with("MEASURE-AGAIN ")
    expect measure(17, on_day(13), "23.5").starts_with("DRYING ready=2027-02-13 ")
  })
}

// The excess over 6.5 is 32 at the first visit, and has halved three times in thirty days.
test "a visit counts by its wettest spot, even if the board is moved partway through" {
  with_server(round_figures, () => {
    expect describe(17, on_day(0), "ipe 200 flat shed") == "OK"
    _ = measure(17, on_day(1), "39.5")
    expect describe(17, on_day(1) + 1h, "ipe 200 flat dry-room") == "OK"
    expect measure(17, on_day(1) + 2h, "9").starts_with("MEASURE-AGAIN ")
    expect measure(17, on_day(31) + 2h, "11.5").starts_with("DRYING ready=2027-02-11 ")
  })
}
