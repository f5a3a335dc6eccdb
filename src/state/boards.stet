// The saved boards, each with its latest description.
part of state

const max_boards = 100_000

pub fn State.board(self, number: BoardNumber) -> Board {
  @boards.get(number) else fail Refusal.no_such_board
}

pub fn State.check_described(self, number: BoardNumber) {
  if not @boards.has(number) { fail Refusal.no_such_board }
}

// The board has this description already, or an earlier one, or else it's new and there's room.
pub spec fn State.may_describe(self, number: BoardNumber, description: Description) -> Bool {
  if @boards.row(number) is some(known) {
    known.description == description or known.description.at < description.at
  } else {
    @boards.size() < 100_000
  }
}

// Adds a board, or replaces its description by a later one. Going by the sender's time, and not by
// the order of arrival, keeps a delayed datagram from moving the board back to an earlier room.
pub fn State.describe(edit self, number: BoardNumber, description: Description) {
  known = @boards.get(number) else {
    if @boards.size() >= max_boards { fail Refusal.full }
    return @boards.insert(number, Board { description })
  }

  if description == known.description { return }
  if description.at == known.description.at { fail Refusal.conflict }
  if description.at < known.description.at { fail Refusal.superseded }

  has_moved = description.room != known.description.room
  moved_at = if has_moved { some(description.at) } else { known.moved_at }
  @boards.put(number, Board { description, moved_at })
}

// The rules that a change has to keep, which `rules` in ../state.stet lists

fn keeps_every_board(before: State, after: State) -> Bool {
  after.boards.all_changes(before.boards, (_, _, board) => board is not none)
}

fn keeps_latest_descriptions(before: State, after: State) -> Bool {
  after.boards.all_changes(before.boards, (_, old_row, new_row) => {
    was = old_row else return true
    now = new_row else return true
    now.description == was.description or now.description.at > was.description.at
  })
}

// The time of the move decides which readings are on the board's curve.
fn dates_every_move(before: State, after: State) -> Bool {
  after.boards.all_changes(before.boards, (_, old_row, new_row) => {
    now = new_row else return true
    was = old_row else return now.moved_at is none
    if now.description.room == was.description.room {
      now.moved_at == was.moved_at
    } else {
      now.moved_at == now.description.at
    }
  })
}
