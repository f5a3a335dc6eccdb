// Readings that were saved while the server's clock was fast.
import server/scenarios
import ./studio {
  add_board, check, describe, dry_figures, dry_lately, measure, measure_with_fast_clock, morning,
  plan, replace_tables, samples, send, set_clock, status, stock, today, with_server, withdraw,
  without_loft,
}

with scenarios

// Board 401 reads dry twice while the clocks are a year fast, and then they're put right.
fn add_board_from_next_year() {
  add_board(401, [])
  set_clock(morning("2028-01-09"))
  _ = measure(401, morning("2028-01-08"), "9.0")
  expect measure(401, morning("2028-01-09"), "9.0") == "READY {dry_figures}"
  set_clock(today)
}

test "a board with a future reading isn't judged by READ or by any question" {
  with_server(samples, () => {
    add_board_from_next_year()
    refusal = "ERR future-reading board=401 at=2028-01-09T09:00:00Z"
    expect measure(401, today, "30.0") == refusal
    expect status(401) == refusal
    expect stock(400) == "FREE -"
    expect plan(4, 0, "401") == "OK"
    expect check(4) == refusal
  })
}

test "future readings are withdrawn newest first, and then the board is judged again" {
  with_server(samples, () => {
    add_board_from_next_year()
    expect withdraw(401, morning("2028-01-07")) == "ERR wrong-clock"
    for _ in 0..2 { expect withdraw(401, morning("2028-01-09")) == "OK" }

    expect status(401) == "ERR future-reading board=401 at=2028-01-08T09:00:00Z"
    expect withdraw(401, morning("2028-01-08")) == "OK"
    expect status(401) == "DUE readings=0"
    expect measure(401, today, "30.0")
      == "MEASURE-AGAIN limit=9.6 moisture=25.8 width-change=-13.7 readings=1"
  })
}

test "a reading is a future one just while it's over 10 minutes ahead" {
  with_server(samples, () => {
    add_board(402, [("2027-01-08", "9.0")])
    expect measure(402, today + 9m, "9.0") == "READY {dry_figures}"
    set_clock(today - 2m)
    expect status(402) == "ERR future-reading board=402 at=2027-01-09T09:09:00Z"
    set_clock(today - 30s)
    expect status(402) == "READY {dry_figures} measured=2027-01-09"
  })
}

test "a future reading's time is given in UTC, with its fraction, and will do to withdraw it" {
  (sent, shown) = each(
    ("2028-01-09T06:00:00.000-03:00", "2028-01-09T09:00:00Z"),
    ("2028-01-09T09:00:00.500Z", "2028-01-09T09:00:00.5Z"),
    ("2028-01-09T09:00:00.000001Z", "2028-01-09T09:00:00.000001Z"),
  )
  with_server(samples, () => {
    add_board(1, [])
    set_clock(morning("2028-01-09"))
    expect send("READ 1 {sent} 9.0 20 brasilia").contains(" CONFIRM ")
    set_clock(today)
    expect status(1) == "ERR future-reading board=1 at={shown}"
    expect send("WITHDRAW 1 {shown}") == "1 {shown} OK\n"
  })
}

test "a future reading is the last reason to refuse READ or STATUS, and no reason for BOARD" {
  with_server(samples, () => {
    add_board(1, dry_lately, room: "loft")
    measure_with_fast_clock(1, "2027-02-01")
    expect measure(1, morning("2027-02-01"), "9.0") == "ERR wrong-clock"
    expect measure(1, morning("2027-01-05"), "8.0") == "ERR conflict"
    expect measure(1, today, "9.0", "atlantis") == "ERR no-such-destination"
    expect status(1, "atlantis") == "ERR no-such-destination"

    replace_tables(without_loft)
    expect measure(1, morning("2027-01-06"), "9.0") == "ERR no-such-room"
    expect status(1) == "ERR no-such-room"

    expect describe(1, today, "jatoba 240 flat dry-room") == "OK"
    expect measure(1, morning("2027-01-05"), "9.0")
      == "ERR future-reading board=1 at=2027-02-01T09:00:00Z"
  })
}

test "a future reading holds up just its own board, until the server's clock catches up" {
  with_server(samples, () => {
    for number in 1..=4 { add_board(number, dry_lately) }

    measure_with_fast_clock(2, "2027-01-20")
    measure_with_fast_clock(3, "2027-02-01")
    expect stock(0) == "FREE 1,4"
    expect plan(1, 0, "3,2,1") == "OK"
    expect check(1) == "ERR future-reading board=2 at=2027-01-20T09:00:00Z"
    set_clock(morning("2027-01-20"))
    expect check(1) == "ERR future-reading board=3 at=2027-02-01T09:00:00Z"
    set_clock(morning("2027-02-01"))
    expect check(1).starts_with("READY ")
  })
}
