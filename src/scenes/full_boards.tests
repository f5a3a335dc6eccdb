// A board that has no room for another reading. slow/full_server.py fills a whole server.
import server/scenarios
import ./studio {
  add_board, check, dry_lately, measure, plan, samples, status, stock, today, with_server, withdraw,
}

with scenarios

// Sends readings of 9.0, five minutes apart and ending at 08:50 today.
fn read_every_five_minutes(number: Int, count: Int) {
  for before in reverse 0..count {
    at = today - 10m - 5m * before
    expect measure(number, at, "9.0").ends_with(" readings={count - before}")
  }
}

test "a full board is DUE, even after a withdrawal, and other boards are still READY" {
  set_time_limit(120s)  // Filling a board takes about 15 seconds.
  with_server(samples, () => {
    add_board(402, dry_lately)
    add_board(403, [])
    read_every_five_minutes(403, 9_999)
    expect stock(403) == "FREE 403"

    figures = "limit=9.6 moisture=8.2 width-change=-0.6"
    expect measure(403, today - 5m, "9.0") == "READY {figures} readings=10000"
    expect status(403) == "DUE {figures} readings=10000 measured=2027-01-09"
    expect stock(403) == "FREE -"
    expect measure(403, today, "30.0") == "ERR full"

    expect withdraw(403, today - 5m) == "OK"
    expect status(403) == "DUE {figures} readings=9999 measured=2027-01-09"
    expect plan(5, 0, "403") == "OK"
    expect check(5) == "DUE width-change=-0.6 boards=403:DUE"
    expect status(402).starts_with("READY ")
  })
}
