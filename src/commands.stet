// Carries out a request on a draft of the State, which is discarded if the request is refused.
import ./lookup { facts_unless_future_reading, has_future_reading }
import ./protocol { Change }
import ./refusal { Refusal }
import ./report
import ./state { State }
import ./tables { Tables }
import ./timing { check_clock, is_timely }

// Returns the answer, which is sent once the changes are on disk.
pub fn run(edit state: State, tables: Tables, change: Change, now: Moment) -> Text fails Refusal {
  // Every request that's in order is accepted, and no other.
  claim if change is :describe(number, description) {
    succeeds
      == (is_timely(description.at, now)
        and tables.knows(description)
        and (old state).may_describe(number, description))
  }

  claim if change is :measure(number, reading, destination) {
    succeeds
      == (is_timely(reading.at, now)
        and (old state).boards.row(number) is some(board)
        and tables.knows(board.description)
        and tables.destinations.has(destination)
        and (old state).may_record(number, reading)
        and not has_future_reading(old state, number, now))
  }

  claim if change is :withdraw(number, at) {
    succeeds
      == (now - at <= 24h * 366
        and (old state).boards.row(number) is not none
        and (old state).readings.row((number, at)) is not none)
  }

  claim if change is :plan(number, piece) {
    succeeds
      == (is_timely(piece.at, now)
        and tables.destinations.has(piece.destination)
        and (old state).may_plan(number, piece))
  }

  // What was sent is saved as it was sent, and nothing else changes.
  claim if succeeds and change is :describe(number, description) {
    state.boards.row(number)?.description == description
      and state.boards.differs_only_at(old state.boards, number)
      and identical(state.readings, old state.readings)
      and identical(state.withdrawals, old state.withdrawals)
      and identical(state.pieces, old state.pieces)
  }

  claim if succeeds and change is :measure(number, reading, _) {
    state.readings.row((number, reading.at)) == reading
      and state.readings.differs_only_at(old state.readings, (number, reading.at))
      and identical(state.boards, old state.boards)
      and identical(state.withdrawals, old state.withdrawals)
      and identical(state.pieces, old state.pieces)
  }

  claim if succeeds and change is :withdraw(number, at) {
    state.is_withdrawn(number, at)
      and state.withdrawals.differs_only_at(old state.withdrawals, (number, at))
      and identical(state.boards, old state.boards)
      and identical(state.readings, old state.readings)
      and identical(state.pieces, old state.pieces)
  }

  claim if succeeds and change is :plan(number, piece) {
    state.pieces.row(number) == piece
      and state.pieces.differs_only_at(old state.pieces, number)
      and identical(state.boards, old state.boards)
      and identical(state.readings, old state.readings)
      and identical(state.withdrawals, old state.withdrawals)
  }

  // A reading only gets a verdict from facts that it's one of.
  claim if succeeds and change is :measure(number, reading, destination) {
    facts_unless_future_reading(state, tables, number, destination, now) returns facts
      and result == protocol.report_text(report.of(reading, facts))
      and if (old state).is_valid() {
        state.has_history(number, facts.history) and facts.history.has(reading)
      }
  }

  match change {
    :describe(number, description) => {
      check_clock(description.at, now)
      _ = tables.species_of(description.candidates)
      _ = tables.room(description.room)
      state.describe(number, description)
      "OK"
    }
    :measure(number, reading, destination) => {
      check_clock(reading.at, now)
      _ = state.board(number)
      state.record(number, reading)
      protocol.report_text(
        report.of(reading, facts_unless_future_reading(state, tables, number, destination, now))
      )
    }
    :withdraw(number, at) => {
      // A reading that was saved while the server's clock was fast may be any way ahead.
      is_saved_ahead = at > now and state.readings.has((number, at))
      if not is_saved_ahead { check_clock(at, now) }
      _ = state.board(number)
      state.withdraw(number, at)
      "OK"
    }
    :plan(number, piece) => {
      check_clock(piece.at, now)
      _ = tables.destination(piece.destination)
      state.plan(number, piece)
      "OK"
    }
  }
}
