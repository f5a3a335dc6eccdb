// Carries out a request on a draft of the State, which is discarded if the request is refused.
import ./lookup { facts_unless_future_reading, has_future_reading }
import ./protocol { Change }
import ./refusal { Refusal }
import ./report
import ./state { State }
import ./tables { Tables }
import ./timing { check_clock, is_timely, is_too_far_ahead, is_too_old }
import ./units { BoardNumber }

// Returns the answer, which is sent once the changes are on disk.
pub fn run(edit state: State, tables: Tables, change: Change, now: Moment) -> Text fails Refusal {
  // Every request that's in order is accepted, and no other.
  claim if change is :describe(number, description) {
    succeeds
      == (is_timely(description.at, now)
        and tables.knows(description)
        and (old state).may_describe(number, description))
  }

  claim if change is :measure(number, reading, destination) {
    succeeds
      == (is_timely(reading.at, now)
        and (old state).boards.row(number) is some(board)
        and tables.knows(board.description)
        and tables.destinations.has(destination)
        and (old state).may_record(number, reading)
        and not has_future_reading(old state, number, now))
  }

  claim if change is :withdraw(number, at) {
    succeeds
      == (now - at <= 24h * 366
        and (old state).boards.row(number) is not none
        and (old state).readings.row((number, at)) is not none)
  }

  claim if change is :plan(number, piece) {
    succeeds
      == (is_timely(piece.at, now)
        and tables.destinations.has(piece.destination)
        and (old state).may_plan(number, piece))
  }

  // What was sent is saved as it was sent, and nothing else changes.
  claim if succeeds and change is :describe(number, description) {
    state.boards.row(number)?.description == description
      and state.boards.differs_only_at(old state.boards, number)
      and identical(state.readings, old state.readings)
      and identical(state.withdrawals, old state.withdrawals)
      and identical(state.pieces, old state.pieces)
  }

  claim if succeeds and change is :measure(number, reading, _) {
    state.readings.row((number, reading.at)) == reading
      and state.readings.differs_only_at(old state.readings, (number, reading.at))
      and identical(state.boards, old state.boards)
      and identical(state.withdrawals, old state.withdrawals)
      and identical(state.pieces, old state.pieces)
  }

  claim if succeeds and change is :withdraw(number, at) {
    state.is_withdrawn(number, at)
      and state.withdrawals.differs_only_at(old state.withdrawals, (number, at))
      and identical(state.boards, old state.boards)
      and identical(state.readings, old state.readings)
      and identical(state.pieces, old state.pieces)
  }

  claim if succeeds and change is :plan(number, piece) {
    state.pieces.row(number) == piece
      and state.pieces.differs_only_at(old state.pieces, number)
      and identical(state.boards, old state.boards)
      and identical(state.readings, old state.readings)
      and identical(state.withdrawals, old state.withdrawals)
  }

  // A reading only gets a verdict from facts that it's one of.
  claim if succeeds and change is :measure(number, reading, destination) {
    facts_unless_future_reading(state, tables, number, destination, now) returns facts
      and result == protocol.report_text(report.of(reading, facts))
      and if (old state).has_readings_under_own_times() {
        state.has_history(number, facts.history) and facts.history.has(reading)
      }
  }

  // In each case, the order of the steps is the order of the reasons to refuse, as in NOTES.md.
  match change {
    :describe(number, description) => {
      check_clock(description.at, now)
      tables.check_names_in(description)
      state.describe(number, description)
      "OK"
    }
    :measure(number, reading, destination) => {
      check_clock(reading.at, now)
      state.check_described(number)
      state.record(number, reading)
      facts = facts_unless_future_reading(state, tables, number, destination, now)
      protocol.report_text(report.of(reading, facts))
    }
    :withdraw(number, at) => {
      check_withdrawal_time(state, number, at, now)
      state.check_described(number)
      state.withdraw(number, at)
      "OK"
    }
    :plan(number, piece) => {
      check_clock(piece.at, now)
      tables.check_destination(piece.destination)
      state.plan(number, piece)
      "OK"
    }
  }
}

// A reading that was saved while the server's clock was fast can be withdrawn, however far ahead.
fn check_withdrawal_time(state: State, number: BoardNumber, at: Moment, now: Moment) fails Refusal {
  if is_too_old(at, now) { fail :wrong_clock }
  if is_too_far_ahead(at, now) and not state.readings.has((number, at)) { fail :wrong_clock }
}
