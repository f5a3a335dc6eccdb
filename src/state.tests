fn on_day(day: Int) -> Moment { Moment.epoch() + 24h * day }

fn stored_in(room: units.Name, day: Int) -> Description {
  Description { at: on_day(day), candidates: ["ipe"], width: 200, cut: :flat, room }
}

test "only a change of room counts as a move" {
  var state = State {}
  state.describe(7, stored_in("shed", 1))
  state.describe(7, stored_in("shed", 2))
  expect state.boards.get(7) == Board { description: stored_in("shed", 2) }

  state.describe(7, stored_in("loft", 3))
  state.describe(7, stored_in("loft", 4))
  expect state.boards.get(7) == Board { description: stored_in("loft", 4), moved_at: on_day(3) }
}

test "a repeated, delayed or conflicting description changes nothing" {
  var state = State {}
  state.describe(7, stored_in("loft", 2))
  state.describe(7, stored_in("loft", 2))
  expect state.describe(7, stored_in("shed", 1)) fails :superseded
  expect state.describe(7, stored_in("shed", 2)) fails :conflict
  expect state.boards.get(7) == Board { description: stored_in("loft", 2) }
}

fn reading_on(day: Int, value: units.MeterValue = 15) -> Reading {
  Reading { at: on_day(day), value, temperature: 20 }
}

type FewDays = Int where 0 <= it <= 5

test "a history has each reading once, however they arrive" (arrivals: List<(Bool, FewDays)>) {
  var state = State {}
  for (is_ours, day) in arrivals {
    state.record(if is_ours { 7 } else { 8 }, reading_on(day))
  }

  days = [0, 1, 2, 3, 4, 5].filter(day => arrivals.any(it => it.0 and it.1 == day))
  expect state.history(7) == days.map(day => reading_on(day))
}

test "a different reading with the same time is refused" {
  var state = State {}
  state.record(7, reading_on(1, 15))
  expect state.record(7, reading_on(1, 16)) fails :conflict
  expect state.history(7) == [reading_on(1, 15)]
}

test "a board whose history is full still accepts a retransmission" {
  var state = State {}
  for day in 0..max_readings_per_board { state.record(7, reading_on(day)) }

  expect state.record(7, reading_on(-1)) fails :full
  state.record(7, reading_on(0))
  state.record(8, reading_on(0))
}

type Step = read_on(FewDays) | withdraw(FewDays)

test "a history has just the readings that weren't withdrawn after they first arrived" (
  steps: List<(Bool, Step)>,
) {
  var state = State {}, arrived = Set<(Int, Int)>(), withdrawn = Set<(Int, Int)>()
  for (is_ours, step) in steps {
    number = if is_ours { 7 } else { 8 }
    match step {
      :read_on(day) if withdrawn.has((number, day)) => {
        expect state.record(number, reading_on(day)) fails :withdrawn
      }
      :read_on(day) => {
        state.record(number, reading_on(day))
        arrived.add((number, day))
      }
      :withdraw(day) if arrived.has((number, day)) => {
        state.withdraw(number, on_day(day))
        withdrawn.add((number, day))
      }
      :withdraw(day) => {
        expect state.withdraw(number, on_day(day)) fails :no_such_reading
      }
    }
  }

  days = [0, 1, 2, 3, 4, 5].filter(day => arrived.has((7, day)) and not withdrawn.has((7, day)))
  expect state.history(7) == days.map(day => reading_on(day))
}

test "a withdrawn reading keeps its time and its room" {
  var state = State {}
  for day in 0..max_readings_per_board { state.record(7, reading_on(day)) }

  state.withdraw(7, on_day(0))
  expect state.record(7, reading_on(0, 16)) fails :conflict
  expect state.record(7, reading_on(0)) fails :withdrawn
  expect state.record(7, reading_on(-1)) fails :full
  expect state.history(7).size == 9_999
}

// Returns whether the rules allow this edit, when board 7 came to the loft on day 1 and was read
// and put in piece 1 then. Its reading of day 0 was withdrawn.
fn is_allowed(make_edit: fn(edit State)) -> Bool {
  var before = State {}
  before.describe(7, stored_in("shed", 0))
  before.describe(7, stored_in("loft", 1))
  before.record(7, reading_on(0))
  before.withdraw(7, on_day(0))
  before.record(7, reading_on(1))
  before.plan(1, piece_of([7], 1))

  var after = copy before, tx = saved_state.fake_tx("", Moment.epoch())
  make_edit(edit after)
  saved_state.run_rules(before, after, edit tx)
  tx.broken_rule is none
}

test "the rules refuse to change, remove or copy a reading" {
  expect is_allowed(state => state.readings.put((7, on_day(2)), reading_on(2)))
  expect not is_allowed(state => state.readings.put((7, on_day(1)), reading_on(1, 16)))
  expect not is_allowed(state => state.readings.remove((7, on_day(1))))
  expect not is_allowed(state => state.readings.put((7, on_day(2)), reading_on(1)))
}

test "the rules refuse a reading that has no board" {
  expect not is_allowed(state => state.record(8, reading_on(2)))
}

test "the rules refuse to undo a withdrawal, or to have one without its reading" {
  expect is_allowed(state => state.withdraw(7, on_day(each(0, 1))))
  expect not is_allowed(state => state.withdrawals.remove((7, on_day(0))))
  expect not is_allowed(state => state.withdrawals.put((7, on_day(2)), ()))
  expect not is_allowed(state => state.readings.remove((7, on_day(0))))
}

test "the rules refuse to remove a board" { expect not is_allowed(state => state.boards.remove(7)) }

// Returns whether the rules allow board 7 to be saved like this.
fn may_become(description: Description, moved_at: Moment?) -> Bool {
  is_allowed(state => state.boards.put(7, Board { description, moved_at }))
}

test "the rules refuse a description that isn't later than the one it replaces" {
  expect may_become(stored_in("loft", each(1, 2)), on_day(1))
  expect not may_become(stored_in("loft", 0), on_day(1))
  expect not may_become(stored_in("shed", 0), on_day(0))
  expect not may_become(Description { ..stored_in("loft", 1), width: 300 }, on_day(1))
}

test "the rules refuse to miss a move, or to make one up" {
  expect may_become(stored_in("shed", 2), on_day(2))
  expect not may_become(stored_in("shed", 2), on_day(1))
  expect not may_become(stored_in("loft", 2), on_day(2))
  expect not may_become(stored_in("loft", each(1, 2)), none)

  first = stored_in("shed", 2)
  expect is_allowed(state => state.boards.put(8, Board { description: first }))
  expect not is_allowed(state => state.boards.put(8, Board {
    description: first,
    moved_at: on_day(2),
  }))
}

fn piece_of(boards: piece.Boards, day: Int) -> Piece {
  Piece { at: on_day(day), destination: "madrid", boards }
}

// Boards 1 to 3 are described. Piece 1 has had boards 1 and 2 since day 1, and piece 2 has board 3.
fn with_two_pieces() -> State {
  var state = State {}
  for number in 1..=3 { state.describe(number, stored_in("shed", 0)) }

  state.plan(1, piece_of([1, 2], 1))
  state.plan(2, piece_of([3], 1))
  state
}

test "a piece is refused for an unknown board first, then for its time, and then for a taken one" {
  var state = with_two_pieces()
  state.plan(1, piece_of([1, 2], 1))
  expect state.plan(1, piece_of([3, 4], 0)) fails :no_such_board
  expect state.plan(1, piece_of([3], 0)) fails :superseded
  expect state.plan(1, piece_of([3], 1)) fails :conflict
  expect state.plan(1, Piece { ..piece_of([1, 2], 1), destination: "cairo" }) fails :conflict
  expect state.plan(1, piece_of([1, 3], 2)) fails :taken
  expect state.pieces.get(1) == piece_of([1, 2], 1)
}

test "a later piece frees just the boards that it leaves out" {
  var state = with_two_pieces()
  state.plan(1, piece_of([2], 2))
  expect state.plan(2, piece_of([2], 2)) fails :taken
  state.plan(2, piece_of([1], 2))
  expect state.piece_with(1) == 2 and state.piece_with(2) == 1 and state.piece_with(3) is none
}

test "when there's no room for another piece, one can still be replaced" {
  var state = with_two_pieces()
  for number in 3..=100_000 { state.plan(number, piece_of([], 1)) }

  expect state.plan(0, piece_of([], 1)) fails :full
  state.plan(1, piece_of([1], 2))
}

test "the rules refuse to lose a piece, or to give it a board that was never described" {
  expect is_allowed(state => state.pieces.put(1, piece_of([], 2)))
  expect not is_allowed(state => state.pieces.put(1, piece_of([], each(0, 1))))
  expect not is_allowed(state => state.pieces.remove(1))
  expect not is_allowed(state => state.pieces.put(each(1, 2), piece_of([8], 2)))
}
