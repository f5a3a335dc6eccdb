// Answers a question from the saved State, which it can't change.
import ./commands { check_clock, gather, is_timely }
import ./protocol { Question }
import ./refusal { Refusal }
import ./state { State }
import ./status { Status }
import ./tables { Tables }
import ./units { BoardNumber, Name }

// Ages go by `now`. The question's own time only has to be in range.
pub fn answer(state: State, tables: Tables, question: Question, now: Moment) -> Text fails Refusal {
  // Every question that's in order is answered, and no other.
  claim if question is :status(number, at, destination) {
    succeeds == (is_timely(at, now) and can_look_up(state, tables, number, destination))
  }

  claim if succeeds and question is :status(number, _, destination) {
    status_of(state, tables, number, destination, now) returns found
      and result == protocol.status_text(found)
  }

  match question {
    :status(number, at, destination) => {
      check_clock(at, now)
      protocol.status_text(status_of(state, tables, number, destination, now))
    }
  }
}

fn status_of(
  state: State,
  tables: Tables,
  number: BoardNumber,
  destination: Name,
  now: Moment,
) -> Status fails Refusal {
  claim succeeds == can_look_up(state, tables, number, destination)
  claim if succeeds {
    gather(state, tables, number, destination) returns facts and result == status.of(facts, now)
  }

  status.of(gather(state, tables, number, destination), now)
}

spec fn can_look_up(state: State, tables: Tables, number: BoardNumber, destination: Name) -> Bool {
  state.boards.row(number) is some(board)
    and tables.knows(board.description)
    and tables.destinations.has(destination)
}
