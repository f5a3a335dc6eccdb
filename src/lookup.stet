// Looks up what a board is judged by, for READ and for the questions alike.
import ./refusal { Refusal }
import ./report { Facts }
import ./state { State }
import ./tables { Tables }
import ./timing { max_time_ahead }
import ./units { BoardNumber, Name }

// Refuses for the first of these: an unknown board, species, room or destination, and then a
// reading that's dated in the future.
pub fn facts_unless_future_reading(
  state: State,
  tables: Tables,
  number: BoardNumber,
  destination_name: Name,
  now: Moment,
) -> Facts fails Refusal {
  // The board is the one that was asked about, with its whole history.
  claim if succeeds { state.boards.row(number) == result.board }
  claim if succeeds and state.has_readings_under_own_times() {
    state.has_history(number, result.history)
  }

  claim if succeeds { result.is_full == not state.may_add_reading(number) }

  // The candidates and the room are its own.
  claim if succeeds {
    names = result.board.description.candidates
    result.candidates.size == names.size
      and every i in 0..names.size { tables.species.get(names[i]) == result.candidates[i] }
  }

  claim if succeeds {
    tables.rooms.get(result.board.description.room) == result.room
  }

  // The destination is the one that was asked for, and a room is suggested by its limit.
  claim if succeeds {
    tables.destinations.get(destination_name) == result.destination
  }

  claim if succeeds {
    tables.is_best_room(result.best_room, result.destination.settles_at + 2)
  }

  // A future reading is the last reason to refuse, and the board's newest is the one that's named.
  claim if fails Refusal.future_reading(named, newest) {
    named == number
      and state.counts(number, newest)
      and newest - now > 10m
      and (every at: Moment {
        if state.counts(number, at) { at <= newest }
      })
      and state.boards.row(number) is some(board)
      and tables.knows(board.description)
      and tables.destinations.has(destination_name)
  }

  board = state.board(number)
  candidates = tables.species_of(board.description.candidates)
  room = tables.room(board.description.room)
  destination = tables.destination(destination_name)

  // It was saved while the server's clock was fast, so there's no telling which reading is newest.
  if state.newest_after(number, now + max_time_ahead) is some(at) {
    fail :future_reading(number, at)
  }

  Facts {
    board,
    history: state.history(number),
    is_full: state.is_full_for(number),
    candidates,
    room,
    destination,
    best_room: tables.best_room_for(destination),
  }
}

pub spec fn has_future_reading(state: State, number: BoardNumber, now: Moment) -> Bool {
  any at: Moment { state.counts(number, at) and at - now > 10m }
}
