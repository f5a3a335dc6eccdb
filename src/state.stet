// The saved data, and the rules that every change to it follows.
import server/saved_state
import server/store
import ./board { Board, Description, Reading }
import ./piece { Piece }
import ./refusal { Refusal }
import ./units { BoardNumber, PieceNumber }

const max_boards = 100_000
const max_pieces = 100_000
const max_readings = 1_000_000
const max_readings_per_board = 10_000

pub type State {
  pub readonly boards: store.Table<BoardNumber, Board> = store.Table(),
  pub readonly readings: store.Table<(BoardNumber, Moment), Reading> = store.Table(),
  pub readonly pieces: store.Table<PieceNumber, Piece, store.InMemory, PieceIndexes> =
    store.Table(),

  // The keys of the readings that no longer count. Those stay in `readings`, so that a late copy of
  // one isn't taken for a new reading.
  pub readonly withdrawals: store.Table<(BoardNumber, Moment), ()> = store.Table(),
}

pub data PieceIndexes { board: store.Index<BoardNumber> }

pub PieceIndexes is store.Indexes<PieceNumber, Piece> {
  // The keys are unique, so the store refuses any change that leaves a board in two pieces.
  fn add_keys(edit self, _number: PieceNumber, piece: Piece) {
    claim every number: BoardNumber {
      @board.has(number) == ((old @board).has(number) or piece.boards.has(number))
    }

    for number in piece.boards { @board.add_unique(number) }
  }
}

pub State is store.Tables

pub const database = saved_state.Database<State>.new()

pub State is saved_state.Stored {
  fn rules(before: State, after: State, edit tx: saved_state.Tx) {
    are_fixed = after.readings.all_old_rows(before.readings, _ => false)
    kept_fixed = tx.keeps_rule("a reading is never changed or removed", are_fixed)
    proved require kept_fixed

    // Keys are unique, so this leaves no place for a second copy of a reading.
    are_under_own_time =
      after.readings.all_changes(before.readings, (key, _, row) => row?.at == key.1)
    kept_once = tx.keeps_rule("a reading is saved under its own time", are_under_own_time)
    proved require kept_once

    have_boards =
      after.readings.all_changes(before.readings, (key, _, _) => after.boards.has(key.0))
    kept_board = tx.keeps_rule("a reading belongs to a board", have_boards)
    proved require kept_board

    are_final = after.withdrawals.all_old_rows(before.withdrawals, _ => false)
    kept_final = tx.keeps_rule("a withdrawal is never undone", are_final)
    proved require kept_final

    have_readings =
      after.withdrawals.all_changes(before.withdrawals, (key, _, _) => after.readings.has(key))
    kept_reading = tx.keeps_rule("a withdrawal belongs to a reading", have_readings)
    proved require kept_reading

    are_kept = after.boards.all_changes(before.boards, (_, _, board) => board is not none)
    kept_boards = tx.keeps_rule("a board is never removed", are_kept)
    proved require kept_boards

    are_later = after.boards.all_changes(before.boards, (_, was, now) => keeps_latest(was, now))
    kept_latest = tx.keeps_rule("a description is only replaced by a later one", are_later)
    proved require kept_latest

    are_dated = after.boards.all_changes(before.boards, (_, was, now) => dates_its_move(was, now))
    kept_moves = tx.keeps_rule("a board's time of moving changes with its room", are_dated)
    proved require kept_moves

    are_newer = after.pieces.all_changes(before.pieces, (_, was, now) => keeps_piece(was, now))
    kept_pieces = tx.keeps_rule("a piece is never removed, or replaced by an older one", are_newer)
    proved require kept_pieces

    are_described = after.pieces.all_new_values(
      before.pieces,
      piece => piece.boards,
      numbers => numbers.all(number => after.boards.has(number)),
    )
    kept_described = tx.keeps_rule("a piece's boards have been described", are_described)
    proved require kept_described

    if not tx.skips_proof {
      proved require if before.is_valid() { after.is_valid() }
      proved require if before.shares_no_board() { after.shares_no_board() }
    }
  }
}

// Each reading is saved under its own time. That's so in a new server, and every change keeps it
// so.
pub spec fn State.is_valid(self) -> Bool {
  every key: (BoardNumber, Moment) {
    if @readings.row(key) is some(reading) { reading.at == key.1 }
  }
}

// A board is never in two pieces.
pub spec fn State.shares_no_board(self) -> Bool {
  every number: BoardNumber {
    every one: PieceNumber {
      every other: PieceNumber {
        if @is_in_piece(number, one) and @is_in_piece(number, other) { one == other }
      }
    }
  }
}

pub spec fn State.is_in_piece(self, number: BoardNumber, holder: PieceNumber) -> Bool {
  @pieces.row(holder) is some(found) and found.boards.has(number)
}

pub proof fn new_state_is_valid() { claim State {}.is_valid() and State {}.shares_no_board() }

fn keeps_latest(before: Board?, after: Board?) -> Bool {
  was = before else return true
  now = after else return true
  now.description == was.description or now.description.at > was.description.at
}

fn keeps_piece(before: Piece?, after: Piece?) -> Bool {
  was = before else return true
  after is some(now) and (now == was or now.at > was.at)
}

// The time of the move decides which readings are on the board's curve.
fn dates_its_move(before: Board?, after: Board?) -> Bool {
  now = after else return true
  was = before else return now.moved_at is none
  if now.description.room == was.description.room {
    now.moved_at == was.moved_at
  } else {
    now.moved_at == now.description.at
  }
}

pub fn State.board(self, number: BoardNumber) -> Board {
  @boards.get(number) else fail Refusal.no_such_board
}

pub fn State.check_described(self, number: BoardNumber) {
  if not @boards.has(number) { fail Refusal.no_such_board }
}

// The board has this description already, or an earlier one, or else it's new and there's room.
pub spec fn State.may_describe(self, number: BoardNumber, description: Description) -> Bool {
  if @boards.row(number) is some(known) {
    known.description == description or known.description.at < description.at
  } else {
    @boards.size() < 100_000
  }
}

// Adds a board, or replaces its description by a later one. Going by the sender's time, and not by
// the order of arrival, keeps a delayed datagram from moving the board back to an earlier room.
pub fn State.describe(edit self, number: BoardNumber, description: Description) {
  known = @boards.get(number) else {
    if @boards.size() >= max_boards { fail Refusal.full }
    return @boards.insert(number, Board { description })
  }

  if description == known.description { return }
  if description.at == known.description.at { fail Refusal.conflict }
  if description.at < known.description.at { fail Refusal.superseded }

  has_moved = description.room != known.description.room
  moved_at = if has_moved { some(description.at) } else { known.moved_at }
  @boards.put(number, Board { description, moved_at })
}

// The reading hasn't been withdrawn. And it's there already, or else its time is free and there's
// room for it.
pub spec fn State.may_record(self, number: BoardNumber, reading: Reading) -> Bool {
  if @is_withdrawn(number, reading.at) { return false }
  if @readings.row((number, reading.at)) is some(known) {
    known == reading
  } else {
    @may_add_reading(number)
  }
}

// Neither the server nor the board is full. Withdrawn readings take room too.
pub spec fn State.may_add_reading(self, number: BoardNumber) -> Bool {
  @readings.size() < 1_000_000 and @readings.count_under(number) < 10_000
}

// Saves a board's reading, unless it's there already.
pub fn State.record(edit self, number: BoardNumber, reading: Reading) {
  // A reading that's accepted is saved, and no other reading is touched.
  claim if succeeds { @readings.row((number, reading.at)) == reading }
  claim @readings.differs_only_at(old @readings, (number, reading.at))

  // A retransmission changes nothing, and is accepted unless the reading has been withdrawn.
  claim if (old @readings).row((number, reading.at)) == reading {
    identical(self, old self)
      and if (old self).is_withdrawn(number, reading.at) {
        fails Refusal.withdrawn
      } else {
        succeeds
      }
  }

  saved = @readings.get((number, reading.at))
  if saved is some(known) and known != reading { fail Refusal.conflict }
  if @withdrawals.has((number, reading.at)) { fail Refusal.withdrawn }
  if saved is not none { return }

  if @is_full_for(number) { fail Refusal.full }
  @readings.insert((number, reading.at), reading)
}

pub fn State.is_full_for(self, number: BoardNumber) -> Bool {
  @readings.size() >= max_readings or @readings.count_under(number) >= max_readings_per_board
}

// Takes a reading out of its board's history for good, unless it's out already.
pub fn State.withdraw(edit self, number: BoardNumber, at: Moment) {
  // A retransmission changes nothing.
  claim if (old self).is_withdrawn(number, at) { identical(self, old self) }

  if not @readings.has((number, at)) { fail Refusal.no_such_reading }
  if not @withdrawals.has((number, at)) { @withdrawals.insert((number, at), ()) }
}

pub spec fn State.is_withdrawn(self, number: BoardNumber, at: Moment) -> Bool {
  @withdrawals.row((number, at)) is not none
}

// The board has a reading with this time, which hasn't been withdrawn.
pub spec fn State.counts(self, number: BoardNumber, at: Moment) -> Bool {
  @readings.row((number, at)) is not none and not @is_withdrawn(number, at)
}

// Returns the time of a board's newest reading that hasn't been withdrawn, if that's after `limit`.
pub fn State.newest_after(self, number: BoardNumber, limit: Moment) -> Moment? {
  claim if result is some(newest) { @counts(number, newest) and newest > limit }
  claim every at: Moment {
    if @counts(number, at) and at > limit { result is some(newest) and newest >= at }
  }

  later = @readings.all().under(number).after((number, limit)).keys()
  prove every key in later { key.0 == number }
  later.last_where(key => not @withdrawals.has(key)).map(key => key.1)
}

// Returns a board's readings that haven't been withdrawn, oldest first.
pub fn State.history(self, number: BoardNumber) -> List<Reading> {
  claim if @is_valid() { @has_history(number, result) }

  // The proof of their order goes by the keys, which `values` would leave out.
  rows = @readings.all().under(number).to_list()
  prove every j in 0..rows.size {
    every i in 0..j { rows[i].0 < rows[j].0 }
  }

  prove every row in rows { row.0.0 == number }
  prove every row in rows { @readings.row(row.0) == row.1 }

  // Most boards have none withdrawn, and this spares them a lookup for each reading.
  if @withdrawals.count_under(number) == 0 { return rows.map(row => row.1) }

  counted = rows.filter(row => not @withdrawals.has(row.0))
  prove every at: Moment {
    if @readings.row((number, at)) is some(reading) { rows.has(((number, at), reading)) }
  }

  prove every at: Moment {
    if @readings.row((number, at)) is some(reading) and not @is_withdrawn(number, at) {
      counted.has(((number, at), reading))
    }
  }

  counted.map(row => row.1)
}

// These are all of the board's readings that haven't been withdrawn and no others, each once, in
// order of time.
pub spec fn State.has_history(self, number: BoardNumber, history: [Reading]) -> Bool {
  (every at: Moment {
    if @readings.row((number, at)) is some(reading) and not @is_withdrawn(number, at) {
      history.has(reading)
    }
  })
    and (every reading in history { @readings.row((number, reading.at)) == reading })
    and (every reading in history { not @is_withdrawn(number, reading.at) })
    and board.are_in_order(history)
}

pub fn State.piece(self, number: PieceNumber) -> Piece {
  @pieces.get(number) else fail Refusal.no_such_piece
}

// Its boards have been described. And it's there already, or else none of them is in another piece,
// and it's later than the one that it replaces, or it's new and there's room.
pub spec fn State.may_plan(self, number: PieceNumber, planned: Piece) -> Bool {
  are_free = every it in planned.boards {
    every holder: PieceNumber {
      if @is_in_piece(it, holder) { holder == number }
    }
  }

  (every it in planned.boards { @boards.row(it) is not none })
    and if @pieces.row(number) is some(known) {
      known == planned or (known.at < planned.at and are_free)
    } else {
      @pieces.size() < 100_000 and are_free
    }
}

// Adds a piece, or replaces it by a later one, which frees the boards that it leaves out.
pub fn State.plan(edit self, number: PieceNumber, planned: Piece) {
  if not planned.boards.all(it => @boards.has(it)) { fail Refusal.no_such_board }
  if @pieces.get(number) is some(known) {
    if planned == known { return }
    if planned.at == known.at { fail Refusal.conflict }
    if planned.at < known.at { fail Refusal.superseded }
  }

  if planned.boards.any(it => @piece_with(it) is some(holder) and holder != number) {
    fail Refusal.taken
  }

  if not @pieces.has(number) and @pieces.size() >= max_pieces { fail Refusal.full }
  @pieces.put(number, planned)
}

// Returns the piece that a board is in.
pub fn State.piece_with(self, number: BoardNumber) -> PieceNumber? {
  claim every holder: PieceNumber { @is_in_piece(number, holder) == (result == holder) }

  @pieces.find(it => it.board, number).map(row => row.0)
}
