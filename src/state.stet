// The saved data, and the rules that every change to it follows.
import server/saved_state
import server/store
import ./board { Board, Description }
import ./refusal { Refusal }
import ./units { BoardNumber }

const max_boards = 100_000

pub type State { boards: store.Table<BoardNumber, Board> = store.Table() }

pub State is store.Tables

pub const database = saved_state.Database<State>.new()

pub State is saved_state.Stored {
  fn rules(_before: State, _after: State, edit _tx: saved_state.Tx) {}
}

// Adds a board, or replaces its description by a later one. Going by the sender's time, and not by
// the order of arrival, keeps a delayed datagram from moving the board back to an earlier room.
pub fn State.describe(edit self, number: BoardNumber, description: Description) {
  known = @boards.get(number) else {
    if @boards.size() >= max_boards { fail Refusal.full }
    return @boards.insert(number, Board { description })
  }

  if description == known.description { return }
  if description.at == known.description.at { fail Refusal.conflict }
  if description.at < known.description.at { fail Refusal.superseded }

  has_moved = description.room != known.description.room
  moved_at = if has_moved { some(description.at) } else { known.moved_at }
  @boards.put(number, Board { description, moved_at })
}
