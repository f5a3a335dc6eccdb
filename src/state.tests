fn on_day(day: Int) -> Moment { Moment.epoch() + 24h * day }

fn stored_in(room: units.Name, day: Int) -> Description {
  Description { at: on_day(day), candidates: ["ipe"], width: 200, cut: :flat, room }
}

test "only a change of room counts as a move" {
  var state = State {}
  state.describe(7, stored_in("shed", 1))
  state.describe(7, stored_in("shed", 2))
  expect state.boards.get(7) == Board { description: stored_in("shed", 2) }

  state.describe(7, stored_in("loft", 3))
  state.describe(7, stored_in("loft", 4))
  expect state.boards.get(7) == Board { description: stored_in("loft", 4), moved_at: on_day(3) }
}

test "a repeated, delayed or conflicting description changes nothing" {
  var state = State {}
  state.describe(7, stored_in("loft", 2))
  state.describe(7, stored_in("loft", 2))
  expect state.describe(7, stored_in("shed", 1)) fails :superseded
  expect state.describe(7, stored_in("shed", 2)) fails :conflict
  expect state.boards.get(7) == Board { description: stored_in("loft", 2) }
}
