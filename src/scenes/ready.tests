// When READ answers READY or CONFIRM.
import server/scenarios
import ./studio { describe, measure, morning, on_day, round_figures, samples, with_server }

with scenarios

test "a board is ready at its second dry visit, and a retransmission isn't one" {
  with_server(round_figures, () => {
    expect describe(17, on_day(0), "ipe 200 flat dry-room") == "OK"
    first = measure(17, on_day(0), "9.5")
    expect first == "CONFIRM limit=8.5 moisture=8.5 width-change=-1.4 readings=1"
    expect measure(17, on_day(0), "9.5") == first
    expect measure(17, on_day(0) + 5s, "9.5").starts_with("CONFIRM ")
    expect measure(17, on_day(1), "9.5")
      == "READY limit=8.5 moisture=8.5 width-change=-1.4 readings=3"
  })
}

test "one board's dry visit doesn't count for another" {
  with_server(round_figures, () => {
    expect describe(17, on_day(0), "ipe 200 flat dry-room") == "OK"
    _ = measure(17, on_day(0), "9")
    for number in [1, 16, 18, 170] {
      expect describe(number, on_day(0), "ipe 200 flat dry-room") == "OK"
      expect measure(number, on_day(1), "9").starts_with("CONFIRM ")
    }

    expect measure(17, on_day(0), "9").starts_with("CONFIRM ")
  })
}

test "a wet spot keeps a board from being confirmed until its visit is over" {
  with_server(round_figures, () => {
    expect describe(17, on_day(0), "ipe 200 flat dry-room") == "OK"
    _ = measure(17, on_day(0), "9.6")
    expect measure(17, on_day(0) + 12h - 1s, "9.5").starts_with("MEASURE-AGAIN ")
    expect measure(17, on_day(0) + 12h, "9.5").starts_with("CONFIRM ")
  })
}

test "a late copy of a dry reading doesn't hide a newer wet one" {
  with_server(round_figures, () => {
    expect describe(17, on_day(0), "ipe 200 flat shed") == "OK"
    _ = measure(17, on_day(0), "9")
    expect measure(17, on_day(1), "9").starts_with("READY ")
    expect measure(17, on_day(2), "12").starts_with("DRIER-ROOM ")
    expect measure(17, on_day(1), "9").starts_with("DRIER-ROOM ")
  })
}

// Sends a reading of 9.0 for board 17, which is jatobá, and expects this answer and count of
// readings.
fn expect_dry(at: Moment, answer: Str, readings: Int) {
  expect measure(17, at, "9.0")
    == "{answer} limit=9.6 moisture=8.2 width-change=-0.6 readings={readings}"
}

test "a dry visit of eleven months ago doesn't help to make a board ready" {
  with_server(samples, () => {
    expect describe(17, morning("2026-02-09"), "jatoba 240 flat dry-room") == "OK"
    expect_dry(morning("2026-02-09"), "CONFIRM", 1)
    expect describe(17, morning("2026-02-10"), "jatoba 240 flat shed") == "OK"
    expect_dry(morning("2027-01-05"), "DRIER-ROOM try=dry-room", 2)
    expect_dry(morning("2027-01-06"), "READY", 3)
  })
}

test "dry visits just 35 days apart make a board ready, even if it was moved between them" {
  room = each("dry-room", "shed")
  with_server(samples, () => {
    expect describe(17, morning("2026-11-01"), "jatoba 240 flat dry-room") == "OK"
    expect_dry(morning("2026-11-01"), "CONFIRM", 1)
    expect describe(17, morning("2026-11-02"), "jatoba 240 flat {room}") == "OK"
    expect_dry(morning("2026-12-06"), "READY", 2)
  })
}

test "dry visits over 35 days apart don't make a board ready, until a late reading falls between" {
  with_server(samples, () => {
    expect describe(17, morning("2026-11-01"), "jatoba 240 flat dry-room") == "OK"
    expect_dry(morning("2026-11-01"), "CONFIRM", 1)
    expect_dry(morning("2026-12-06") + 1s, "CONFIRM", 2)
    expect_dry(morning("2026-11-01"), "CONFIRM", 2)
    expect_dry(morning("2026-11-20"), "READY", 3)
  })
}

test "the 35 days between two dry visits run to a visit's last reading" {
  with_server(samples, () => {
    expect describe(17, morning("2026-11-01"), "jatoba 240 flat dry-room") == "OK"
    expect_dry(morning("2026-11-01"), "CONFIRM", 1)
    expect_dry(morning("2026-12-06") - 1h, "READY", 2)
    expect_dry(morning("2026-12-06") + 1h, "CONFIRM", 3)
  })
}
