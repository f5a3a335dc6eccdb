// The saved data, and the rules that every change to it follows.
part state/boards, state/pieces, state/readings

import server/saved_state
import server/store
import ./board { Board, Description, Reading }
import ./piece { Piece }
import ./refusal { Refusal }
import ./units { BoardNumber, PieceNumber }

pub type State {
  pub readonly boards: store.Table<BoardNumber, Board> = store.Table(),
  pub readonly readings: store.Table<(BoardNumber, Moment), Reading> = store.Table(),
  pub readonly pieces: store.Table<PieceNumber, Piece, store.InMemory, PieceIndexes> =
    store.Table(),

  // The keys of the readings that no longer count. Those stay in `readings`, so that a late copy of
  // one isn't taken for a new reading.
  pub readonly withdrawals: store.Table<(BoardNumber, Moment), ()> = store.Table(),
}

pub State is store.Tables

pub const database = saved_state.Database<State>.new()

pub State is saved_state.Stored {
  fn rules(before: State, after: State, edit tx: saved_state.Tx) {
    are_fixed = after.readings.all_old_rows(before.readings, _ => false)
    kept_fixed = tx.keeps_rule("a reading is never changed or removed", are_fixed)
    proved require kept_fixed

    // Keys are unique, so this leaves no place for a second copy of a reading.
    are_under_own_time =
      after.readings.all_changes(before.readings, (key, _, row) => row?.at == key.1)
    kept_once = tx.keeps_rule("a reading is saved under its own time", are_under_own_time)
    proved require kept_once

    have_boards =
      after.readings.all_changes(before.readings, (key, _, _) => after.boards.has(key.0))
    kept_board = tx.keeps_rule("a reading belongs to a board", have_boards)
    proved require kept_board

    are_final = after.withdrawals.all_old_rows(before.withdrawals, _ => false)
    kept_final = tx.keeps_rule("a withdrawal is never undone", are_final)
    proved require kept_final

    have_readings =
      after.withdrawals.all_changes(before.withdrawals, (key, _, _) => after.readings.has(key))
    kept_reading = tx.keeps_rule("a withdrawal belongs to a reading", have_readings)
    proved require kept_reading

    are_kept = after.boards.all_changes(before.boards, (_, _, board) => board is not none)
    kept_boards = tx.keeps_rule("a board is never removed", are_kept)
    proved require kept_boards

    are_later = after.boards.all_changes(before.boards, (_, was, now) => keeps_latest(was, now))
    kept_latest = tx.keeps_rule("a description is only replaced by a later one", are_later)
    proved require kept_latest

    are_dated = after.boards.all_changes(before.boards, (_, was, now) => dates_its_move(was, now))
    kept_moves = tx.keeps_rule("a board's time of moving changes with its room", are_dated)
    proved require kept_moves

    are_newer = after.pieces.all_changes(before.pieces, (_, was, now) => keeps_piece(was, now))
    kept_pieces = tx.keeps_rule("a piece is never removed, or replaced by an older one", are_newer)
    proved require kept_pieces

    are_described = after.pieces.all_new_values(
      before.pieces,
      piece => piece.boards,
      numbers => numbers.all(number => after.boards.has(number)),
    )
    kept_described = tx.keeps_rule("a piece's boards have been described", are_described)
    proved require kept_described

    if not tx.skips_proof {
      proved require if before.is_valid() { after.is_valid() }
      proved require if before.shares_no_board() { after.shares_no_board() }
    }
  }
}

pub proof fn new_state_is_valid() { claim State {}.is_valid() and State {}.shares_no_board() }
