// Which readings count: each that got an answer, and just once.
import tasks
import server/scenarios { power_loss, start }
import ./studio {
  add_board, connect, describe, measure, morning, on_day, round_figures, samples, send, with_server,
}

with scenarios

test "a refused reading isn't counted" {
  with_server(round_figures, () => {
    expect measure(17, on_day(0), "20") == "ERR no-such-board"
    expect describe(17, on_day(0), "ipe 200 flat shed") == "OK"
    expect measure(17, on_day(1), "20", "atlantis") == "ERR no-such-destination"
    expect measure(17, on_day(each(-300, 101)), "20") == "ERR wrong-clock"
    expect measure(17, on_day(2), "20").ends_with(" readings=1")
    expect measure(17, on_day(2), "21") == "ERR conflict"
  })
}

test "READ is refused for its board or a conflict before its destination" {
  with_server(samples, () => {
    add_board(501, [])
    at = morning("2027-01-04")
    expect measure(501, at, "9.0").starts_with("CONFIRM ")
    expect measure(501, at, "9.0", "atlantis", celsius: 21) == "ERR conflict"
    expect measure(501, at, "9.0", "atlantis") == "ERR no-such-destination"
    expect measure(599, at, "9.0", "atlantis") == "ERR no-such-board"
  })
}

test "copies of a reading that arrive together count once" {
  with_server(round_figures, () => {
    expect describe(17, on_day(0), "ipe 200 flat shed") == "OK"
    for i in 0..3 { connect("meter-{i}") }

    replies = simulate(
      only: [],
      () => tasks.map_index(3, i => measure(17, on_day(0), "20", meter: "meter-{i}")),
    )
    expect replies.all(reply => reply.ends_with(" readings=1"))
  })
}

test "readings that arrive together all count" {
  with_server(round_figures, () => {
    expect describe(17, on_day(0), "ipe 200 flat shed") == "OK"
    for i in 0..3 { connect("meter-{i}") }

    replies = simulate(
      only: [],
      () => tasks.map_index(3, i => measure(17, on_day(i), "20", meter: "meter-{i}")),
    )
    expect replies.map(reply => reply.last_bytes(2)).sorted() == ["=1", "=2", "=3"]
  })
}

test "of different readings that arrive together with one time, just one is kept" {
  with_server(round_figures, () => {
    expect describe(17, on_day(0), "ipe 200 flat shed") == "OK"
    for i in 0..3 { connect("meter-{i}") }

    replies = simulate(
      only: [],
      () => tasks.map_index(3, i => measure(17, on_day(0), "2{i}", meter: "meter-{i}")),
    )
    expect replies.count(reply => reply == "ERR conflict") == 2
    for i, reply in replies { expect measure(17, on_day(0), "2{i}") == reply }
  })
}

test "whatever fails, an answered reading is kept, and one that's sent again counts once" {
  with_server(round_figures, () => {
    expect describe(17, on_day(0), "ipe 200 flat shed") == "OK"
    reply = simulate(() => send("READ 17 {on_day(0)} 20 20 brasilia"))

    connect("other")
    if not reply.ends_with(" readings=1\n") {
      expect measure(17, on_day(0), "20", meter: "other").ends_with(" readings=1")
    }

    power_loss()
    start([])
    expect measure(17, on_day(1), "19", meter: "other").ends_with(" readings=2")
    expect measure(17, on_day(0), "20", meter: "other").ends_with(" readings=2")
  })
}
