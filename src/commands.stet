// Carries out a request on a draft of the State, which is discarded if the request is refused.
part withdrawn_readings

import ./protocol { Change }
import ./refusal { Refusal }
import ./report { Facts }
import ./state { State }
import ./tables { Tables }
import ./units { BoardNumber, Name }

const max_time_ahead = 10m
const max_time_behind = 24h * 366

// Returns the answer, which is sent once the changes are on disk.
pub fn run(edit state: State, tables: Tables, change: Change, now: Moment) -> Text fails Refusal {
  // Every request that's in order is accepted, and no other.
  claim if change is :describe(number, description) {
    succeeds
      == (is_timely(description.at, now)
        and tables.knows(description)
        and (old state).may_describe(number, description))
  }

  claim if change is :measure(number, reading, destination) {
    succeeds
      == (is_timely(reading.at, now)
        and (old state).boards.row(number) is some(board)
        and tables.knows(board.description)
        and tables.destinations.has(destination)
        and (old state).may_record(number, reading)
        and not has_future_reading(old state, number, now))
  }

  claim if change is :withdraw(number, at) {
    succeeds
      == (now - at <= 24h * 366
        and (old state).boards.row(number) is not none
        and (old state).readings.row((number, at)) is not none)
  }

  claim if change is :plan(number, piece) {
    succeeds
      == (is_timely(piece.at, now)
        and tables.destinations.has(piece.destination)
        and (old state).may_plan(number, piece))
  }

  // What was sent is saved as it was sent, and nothing else changes.
  claim if succeeds and change is :describe(number, description) {
    state.boards.row(number)?.description == description
      and state.boards.differs_only_at(old state.boards, number)
      and identical(state.readings, old state.readings)
      and identical(state.withdrawals, old state.withdrawals)
      and identical(state.pieces, old state.pieces)
  }

  claim if succeeds and change is :measure(number, reading, _) {
    state.readings.row((number, reading.at)) == reading
      and state.readings.differs_only_at(old state.readings, (number, reading.at))
      and identical(state.boards, old state.boards)
      and identical(state.withdrawals, old state.withdrawals)
      and identical(state.pieces, old state.pieces)
  }

  claim if succeeds and change is :withdraw(number, at) {
    state.is_withdrawn(number, at)
      and state.withdrawals.differs_only_at(old state.withdrawals, (number, at))
      and identical(state.boards, old state.boards)
      and identical(state.readings, old state.readings)
      and identical(state.pieces, old state.pieces)
  }

  claim if succeeds and change is :plan(number, piece) {
    state.pieces.row(number) == piece
      and state.pieces.differs_only_at(old state.pieces, number)
      and identical(state.boards, old state.boards)
      and identical(state.readings, old state.readings)
      and identical(state.withdrawals, old state.withdrawals)
  }

  // A reading only gets a verdict from facts that it's one of.
  claim if succeeds and change is :measure(number, reading, destination) {
    gather(state, tables, number, destination, now) returns facts
      and result == protocol.report_text(report.of(reading, facts))
      and if (old state).is_valid() {
        state.has_history(number, facts.history) and facts.history.has(reading)
      }
  }

  match change {
    :describe(number, description) => {
      check_clock(description.at, now)
      _ = tables.species_of(description.candidates)
      _ = tables.room(description.room)
      state.describe(number, description)
      "OK"
    }
    :measure(number, reading, destination) => {
      check_clock(reading.at, now)
      _ = state.board(number)
      state.record(number, reading)
      protocol.report_text(report.of(reading, gather(state, tables, number, destination, now)))
    }
    :withdraw(number, at) => {
      // A reading that was saved while the server's clock was fast may be any way ahead.
      is_saved_ahead = at > now and state.readings.has((number, at))
      if not is_saved_ahead { check_clock(at, now) }
      _ = state.board(number)
      state.withdraw(number, at)
      "OK"
    }
    :plan(number, piece) => {
      check_clock(piece.at, now)
      _ = tables.destination(piece.destination)
      state.plan(number, piece)
      "OK"
    }
  }
}

pub fn gather(
  state: State,
  tables: Tables,
  number: BoardNumber,
  destination_name: Name,
  now: Moment,
) -> Facts fails Refusal {
  // The board is the one that was asked about, with its whole history.
  claim if succeeds { state.boards.row(number) == result.board }
  claim if succeeds and state.is_valid() { state.has_history(number, result.history) }
  claim if succeeds { result.is_full == not state.may_add_reading(number) }

  // The candidates and the room are its own.
  claim if succeeds {
    names = result.board.description.candidates
    result.candidates.size == names.size
      and every i in 0..names.size { tables.species.get(names[i]) == result.candidates[i] }
  }

  claim if succeeds {
    tables.rooms.get(result.board.description.room) == result.room
  }

  // The destination is the one that was asked for, and a room is suggested by its limit.
  claim if succeeds {
    tables.destinations.get(destination_name) == result.destination
  }

  claim if succeeds {
    tables.is_best_room(result.best_room, result.destination.settles_at + 2)
  }

  // A future reading is the last reason to refuse, and the board's newest is the one that's named.
  claim if fails Refusal.future_reading(named, newest) {
    named == number
      and state.counts(number, newest)
      and newest - now > 10m
      and (every at: Moment {
        if state.counts(number, at) { at <= newest }
      })
      and state.boards.row(number) is some(board)
      and tables.knows(board.description)
      and tables.destinations.has(destination_name)
  }

  board = state.board(number)
  candidates = tables.species_of(board.description.candidates)
  room = tables.room(board.description.room)
  destination = tables.destination(destination_name)

  // It was saved while the server's clock was fast, so there's no telling which reading is newest.
  if state.newest_after(number, now + max_time_ahead) is some(at) {
    fail :future_reading(number, at)
  }

  Facts {
    board,
    history: state.history(number),
    is_full: state.is_full_for(number),
    candidates,
    room,
    destination,
    best_room: tables.best_room_for(destination),
  }
}

// A time in the future would stay a board's newest, and one from a clock that was reset would pass
// for a much earlier visit.
pub fn check_clock(at: Moment, now: Moment) fails Refusal {
  if at > now + max_time_ahead or at < now - max_time_behind { fail :wrong_clock }
}

pub spec fn is_timely(at: Moment, now: Moment) -> Bool { at - now <= 10m and now - at <= 24h * 366 }

pub spec fn has_future_reading(state: State, number: BoardNumber, now: Moment) -> Bool {
  any at: Moment { state.counts(number, at) and at - now > 10m }
}
