// The saved data, and the rules that every change to it follows.
part state/boards, state/pieces, state/readings

import server/saved_state
import server/store
import ./board { Board, Description, Reading }
import ./piece { Piece }
import ./refusal { Refusal }
import ./units { BoardNumber, PieceNumber }

pub type State {
  pub readonly boards: store.Table<BoardNumber, Board> = store.Table(),
  pub readonly readings: store.Table<ReadingKey, Reading> = store.Table(),
  pub readonly pieces: store.Table<PieceNumber, Piece, store.InMemory, PieceIndexes> =
    store.Table(),

  // The keys of the readings that no longer count. Those stay in `readings`, so that a late copy of
  // one isn't taken for a new reading.
  pub readonly withdrawals: store.Table<ReadingKey, ()> = store.Table(),
}

pub State is store.Tables

pub const database = saved_state.Database<State>.new()

pub State is saved_state.Stored {
  // A change that broke a rule wouldn't be saved, and it's proved that no request makes one. Each
  // has its own `keeps_rule` and `proved require`, so that a failed proof or a review can name it.
  fn rules(before: State, after: State, edit tx: saved_state.Tx) {
    var kept =
      tx.keeps_rule("a reading is never changed or removed", keeps_every_reading(before, after))
    proved require kept
    kept =
      tx.keeps_rule("a reading is saved under its own time", keys_readings_by_time(before, after))
    proved require kept
    kept = tx.keeps_rule("a reading belongs to a board", reads_known_boards(before, after))
    proved require kept
    kept = tx.keeps_rule("a withdrawal is never undone", keeps_every_withdrawal(before, after))
    proved require kept
    kept =
      tx.keeps_rule("a withdrawal belongs to a reading", withdraws_saved_readings(before, after))
    proved require kept

    kept = tx.keeps_rule("a board is never removed", keeps_every_board(before, after))
    proved require kept
    kept = tx.keeps_rule(
      "a description is only replaced by a later one",
      keeps_latest_descriptions(before, after),
    )
    proved require kept
    kept = tx.keeps_rule(
      "a board's time of moving changes with its room",
      dates_every_move(before, after),
    )
    proved require kept

    kept = tx.keeps_rule(
      "a piece is never removed, or replaced by an older one",
      keeps_latest_pieces(before, after),
    )
    proved require kept
    kept = tx.keeps_rule("a piece's boards have been described", plans_known_boards(before, after))
    proved require kept

    if not tx.skips_proof {
      proved require if before.has_readings_under_own_times() {
        after.has_readings_under_own_times()
      }

      proved require if before.shares_no_board() { after.shares_no_board() }
    }
  }
}
