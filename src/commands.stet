// Carries out a request on a draft of the State, which is discarded if the request is refused.
import ./protocol { Request }
import ./refusal { Refusal }
import ./report { Facts }
import ./state { State }
import ./tables { Tables }

const max_time_ahead = 10m
const max_time_behind = 24h * 366

// Returns the answer, which is sent once the changes are on disk.
pub fn run(edit state: State, tables: Tables, request: Request, now: Moment) -> Text fails Refusal {
  match request {
    :describe(number, description) => {
      check_clock(description.at, now)
      _ = tables.species_of(description.candidates)
      _ = tables.room(description.room)
      state.describe(number, description)
      "OK"
    }
    :measure(number, reading, destination_name) => {
      check_clock(reading.at, now)
      board = state.board(number)
      state.record(number, reading)
      candidates = tables.species_of(board.description.candidates)
      room = tables.room(board.description.room)
      destination = tables.destination(destination_name)
      facts = Facts {
        board,
        history: state.history(number),
        candidates,
        room,
        destination,
        best_room: tables.best_room_for(destination),
      }

      protocol.report_text(report.of(reading, facts))
    }
  }
}

// A time in the future would stay a board's newest, and one from a clock that was reset would pass
// for a much earlier visit.
fn check_clock(at: Moment, now: Moment) fails Refusal {
  if at > now + max_time_ahead or at < now - max_time_behind { fail :wrong_clock }
}
