// The tables, and the moisture and change in width that are worked out from them.
import server/scenarios { checkpoint }
import ./studio {
  corrections_header, describe, measure, on_day, places_header, replace_tables, round_figures,
  species_header, with_server,
}

with scenarios

test "the server won't start with a bad table, and says where the fault is" {
  corrections = "{corrections_header}ipe,5,5\n"
  (name, contents, problem) = each(
    ("rooms.csv", "{places_header}shed,26,180\n", "humidity: must be 0 to 100, on line 2"),
    ("destinations.csv", "{places_header}rio,26,80\nrio,26,70\n", "is listed twice"),
    ("species.csv", "{species_header}ipe,0.75,25,6,8\nipe,0.75,30,4,7\n", "is listed twice"),
    ("corrections.csv", "{corrections}", "needs rows"),
    ("corrections.csv", "{corrections}pinho,5,5\npinho,6,4\n", "never falls"),
    ("corrections.csv", "{corrections}pinho,5,5\noak,5,5\n", "isn't in species.csv"),
  )
  with_server(round_figures, () => {
    since = checkpoint()
    replace_tables([(name, contents)])
    expect since.exit_codes() == [0, 2]
    expect since.was_logged("tables/{name}") and since.was_logged(problem)
  })
}

test "a board whose candidate has left the tables gets no answer for the others" {
  with_server(round_figures, () => {
    expect describe(17, on_day(0), "ipe,pinho 200 flat shed") == "OK"
    replace_tables([
      ("species.csv", "{species_header}ipe,0.75,25,6,8\n"),
      ("corrections.csv", "{corrections_header}ipe,5,4\n"),
    ])
    expect measure(17, on_day(0), "9") == "ERR no-such-species"
  })
}

test "a reading is corrected for its species and temperature" {
  with_server(round_figures, () => {
    expect describe(17, on_day(0), "ipe 200 flat shed") == "OK"
    expect measure(17, on_day(0), "23", celsius: 40).contains(" moisture=19.0 ")
  })
}

test "each species has its own correction for temperature, which also applies to earlier readings" {
  with_server(round_figures, () => {
    expect describe(17, on_day(0), "ipe,pinho 200 flat shed") == "OK"
    _ = measure(17, on_day(0), "9.5", celsius: 40)
    expect measure(17, on_day(1), "9", celsius: 40).starts_with("DRIER-ROOM ")

    replace_tables([("species.csv", "{species_header}ipe,0,25,6,8\npinho,1.5,30,4,7\n")])
    expect measure(17, on_day(1), "9", celsius: 40)
      .starts_with("READY limit=8.5 moisture=7.9..8.0 ")
  })
}

// From 19% to 6.5%, flat-sawn ipê goes from 98.08% to 94.08% of its green width.
test "the change in width depends on the cut, and covers every candidate" {
  (description, expected) = each(
    ("ipe 200 flat", "moisture=19.0 width-change=-8.2"),
    ("ipe 200 quarter", "moisture=19.0 width-change=-6.1"),
    ("ipe 200 mixed", "moisture=19.0 width-change=-8.2..-6.1"),
    ("pinho 200 flat", "moisture=21.0 width-change=-6.9"),
    ("pinho,ipe 200 flat", "moisture=19.0..21.0 width-change=-8.2..-6.9"),
  )
  with_server(round_figures, () => {
    expect describe(17, on_day(0), "{description} shed") == "OK"
    expect measure(17, on_day(0), "20").ends_with(" {expected} readings=1")
  })
}
