// Datagrams and their replies, the limits on a request's time, and stopping.
import server/scenarios { checkpoint, day, send_sigterm, set_disk_fault, write_bytes }
import ./studio { add_board, describe, on_day, round_figures, samples, send, with_server }

with scenarios

test "a reply names its request, as far as that can be read" {
  with_server(round_figures, () => {
    at = "2027-01-01T09:00:00-03:00"
    expect send("BOARD 17 {at} ipe 200 flat shed") == "17 {at} OK\n"
    expect send("BOARD 17 noon ipe 200 flat shed") == "17 - ERR bad-time\n"
    expect send("BOARD") == "- - ERR bad-fields\n"
  })
}

test "any whitespace may part the fields, but the first word has to be in capitals" {
  with_server(samples, () => {
    add_board(505, [])
    at = "2027-01-09T09:00:00Z"
    expect send("STATUS  0505\t{at} brasilia\r\n") == "0505 {at} DUE readings=0\n"
    expect send("status 505 {at} brasilia") == ""
  })
}

test "a datagram that isn't a request gets no reply" {
  with_server(round_figures, () => {
    expect send("- - ERR bad-fields\n") == ""
    expect write_bytes("meter", [0xff, 0], 1s).bytes().is_empty()
    expect send("BOARD {"1".repeat(1_200)}") == ""
    expect describe(17, on_day(0), "ipe 200 flat shed") == "OK"
  })
}

test "a time in the future or over a year ago is refused" {
  with_server(round_figures, () => {
    expect describe(17, on_day(100) + 11m, "ipe 200 flat shed") == "ERR wrong-clock"
    expect describe(17, on_day(-267), "ipe 200 flat shed") == "ERR wrong-clock"
    expect describe(17, on_day(-265), "ipe 200 flat shed") == "OK"
    expect describe(17, on_day(100) + 9m, "ipe 200 flat shed") == "OK"
  })
}

test "the limits on a request's time are right to the second" {
  (offset, expected) = each(
    (10m + 1s, "ERR wrong-clock"),
    (10m - 1s, "OK"),
    (1s - day * 366, "OK"),
    (-1s - day * 366, "ERR wrong-clock"),
  )
  with_server(round_figures, () => {
    expect describe(17, Clock.now() + offset, "ipe 200 flat shed") == expected
  })
}

test "a request that can't be saved is to be sent again" {
  with_server(round_figures, () => {
    set_disk_fault(:full)
    expect describe(17, on_day(0), "ipe 200 flat shed") == "RETRY"
    set_disk_fault(:ok)
    expect describe(17, on_day(0), "ipe 200 flat shed") == "OK"
  })
}

test "SIGTERM stops the server cleanly" {
  with_server(round_figures, () => {
    since = checkpoint()
    send_sigterm()
    expect since.exit_codes() == [0]
  })
}
