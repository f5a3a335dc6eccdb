// Answers a question from the saved State, which it can't change.
part withdrawn_readings

import ./lookup { facts_unless_future_reading, has_future_reading }
import ./piece { Piece }
import ./protocol { Question }
import ./refusal { Refusal }
import ./state { State }
import ./status { Status }
import ./tables { Tables }
import ./timing { check_clock, is_timely }
import ./units { BoardNumber, Name, PieceNumber }

// Ages go by `now`. The question's own time only has to be in range.
pub fn answer(state: State, tables: Tables, question: Question, now: Moment) -> Text fails Refusal {
  // Every question that's in order is answered, and no other.
  claim if question is :status(number, at, destination) {
    succeeds == (is_timely(at, now) and can_look_up(state, tables, number, destination, now))
  }

  claim if question is :check(number, at) {
    succeeds
      == (is_timely(at, now)
        and state.pieces.row(number) is some(piece)
        and every it in piece.boards { can_look_up(state, tables, it, piece.destination, now) })
  }

  claim if question is :stock(_, at, destination) {
    succeeds == (is_timely(at, now) and tables.destinations.has(destination))
  }

  claim if succeeds and question is :status(number, _, destination) {
    status_of(state, tables, number, destination, now) returns found
      and result == protocol.status_text(found)
  }

  // A piece is READY exactly when it has boards and STATUS calls each of them READY.
  claim if succeeds and question is :check(number, _) {
    state.pieces.row(number) is some(piece)
      and result.starts_with("READY ")
        == (not piece.boards.is_empty() and every it in piece.boards {
          status_says_ready_spec(state, tables, it, piece.destination, now)
        })
  }

  claim if succeeds and question is :status(number, _, destination) {
    result.starts_with("READY ") == status_says_ready_spec(state, tables, number, destination, now)
  }

  claim if succeeds and question is :check(number, _) {
    state.pieces.row(number) is some(piece)
      and statuses_in(state, tables, piece, now) returns statuses
      and result == protocol.piece_text(piece.boards, statuses)
  }

  claim if succeeds and question is :stock(first, _, destination) {
    result == protocol.stock_text(free_boards(state, tables, first, destination, now))
  }

  match question {
    :status(number, at, destination) => {
      check_clock(at, now)
      protocol.status_text(status_of(state, tables, number, destination, now))
    }
    :check(number, at) => {
      check_clock(at, now)
      piece = state.piece(number)
      protocol.piece_text(piece.boards, statuses_in(state, tables, piece, now))
    }
    :stock(first, at, destination) => {
      check_clock(at, now)
      tables.check_destination(destination)
      protocol.stock_text(free_boards(state, tables, first, destination, now))
    }
  }
}

// Returns the lowest that are free from `first` up, as many as a reply lists and one more.
fn free_boards(
  state: State,
  tables: Tables,
  first: BoardNumber,
  destination: Name,
  now: Moment,
) -> List<BoardNumber> {
  claim result.size <= 51 and piece.are_rising(result)
  claim every number in result {
    number >= first and is_in_stock_spec(state, tables, number, destination, now)
  }

  // None is left out, unless it comes after all 51.
  claim every number: BoardNumber {
    if number >= first and is_in_stock_spec(state, tables, number, destination, now) {
      result.has(number) or (result.size == 51 and number > result[50])
    }
  }

  var found = List<BoardNumber>()
  numbers = state.boards.all().from(first).keys()
  prove every number in numbers { number >= first }
  prove piece.are_rising(numbers)
  prove every number: BoardNumber {
    if number >= first and is_in_stock_spec(state, tables, number, destination, now) {
      numbers.has(number)
    }
  }

  for at, number in numbers {
    invariant found.size <= 50
    invariant every i in 0..at {
      if is_in_stock_spec(state, tables, numbers[i], destination, now) { found.has(numbers[i]) }
    }

    if is_in_stock(state, tables, number, destination, now) { found.push(number) }
    if found.size > protocol.max_listed { break }
  }

  found
}

fn is_in_stock(
  state: State,
  tables: Tables,
  number: BoardNumber,
  destination: Name,
  now: Moment,
) -> Bool {
  claim result == is_in_stock_spec(state, tables, number, destination, now)

  if state.piece_with(number) is not none { return false }

  // STATUS would be refused too, for a future reading or a name that has left the tables.
  facts = facts_unless_future_reading(state, tables, number, destination, now) catch _ {
    return false
  }

  status.is_still_ready(facts, now)
}

fn statuses_in(state: State, tables: Tables, piece: Piece, now: Moment) -> List<Status>
    fails Refusal {
  claim succeeds
    == every it in piece.boards { can_look_up(state, tables, it, piece.destination, now) }
  claim if succeeds {
    result.size == piece.boards.size and every i in 0..result.size {
      status_of(state, tables, piece.boards[i], piece.destination, now) returns found
        and found == result[i]
    }
  }

  piece.boards.map(number => status_of(state, tables, number, piece.destination, now))
}

fn status_of(
  state: State,
  tables: Tables,
  number: BoardNumber,
  destination: Name,
  now: Moment,
) -> Status fails Refusal {
  claim succeeds == can_look_up(state, tables, number, destination, now)
  claim if succeeds {
    facts_unless_future_reading(state, tables, number, destination, now) returns facts
      and result == status.of(facts, now)
  }

  // A board doesn't pass for dry while a wet reading of it would be refused as full.
  claim if succeeds and result.verdict() is :ready | :needs_confirming {
    state.may_add_reading(number)
  }

  status.of(facts_unless_future_reading(state, tables, number, destination, now), now)
}

spec fn can_look_up(
  state: State,
  tables: Tables,
  number: BoardNumber,
  destination: Name,
  now: Moment,
) -> Bool {
  state.boards.row(number) is some(board)
    and tables.knows(board.description)
    and tables.destinations.has(destination)
    and not has_future_reading(state, number, now)
}

// This is `status.is_still_ready_spec` for a saved board, which also has to be one that STATUS
// answers for.
spec fn status_says_ready_spec(
  state: State,
  tables: Tables,
  number: BoardNumber,
  destination: Name,
  now: Moment,
) -> Bool {
  state.may_add_reading(number)
    and not has_future_reading(state, number, now)
    and facts_unless_future_reading(state, tables, number, destination, now) returns facts
    and status.is_still_ready_spec(facts, now)
}

spec fn is_in_stock_spec(
  state: State,
  tables: Tables,
  number: BoardNumber,
  destination: Name,
  now: Moment,
) -> Bool {
  status_says_ready_spec(state, tables, number, destination, now)
    and every holder: PieceNumber { not state.is_in_piece(number, holder) }
}
