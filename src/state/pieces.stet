// The saved pieces, and which one a board is in.
part of state

const max_pieces = 100_000

pub data PieceIndexes { board: store.Index<BoardNumber> }

pub PieceIndexes is store.Indexes<PieceNumber, Piece> {
  // The keys are unique, so the store refuses any change that leaves a board in two pieces.
  fn add_keys(edit self, _number: PieceNumber, piece: Piece) {
    claim every number: BoardNumber {
      @board.has(number) == ((old @board).has(number) or piece.boards.has(number))
    }

    for number in piece.boards { @board.add_unique(number) }
  }
}

pub fn State.piece(self, number: PieceNumber) -> Piece {
  @pieces.get(number) else fail Refusal.no_such_piece
}

// Its boards have been described. And it's there already, or else none of them is in another piece,
// and it's later than the one that it replaces, or it's new and there's room.
pub spec fn State.may_plan(self, number: PieceNumber, planned: Piece) -> Bool {
  are_free = every it in planned.boards {
    every holder: PieceNumber {
      if @is_in_piece(it, holder) { holder == number }
    }
  }

  (every it in planned.boards { @boards.row(it) is not none })
    and if @pieces.row(number) is some(known) {
      known == planned or (known.at < planned.at and are_free)
    } else {
      @pieces.size() < 100_000 and are_free
    }
}

// Adds a piece, or replaces it by a later one, which frees the boards that it leaves out.
pub fn State.plan(edit self, number: PieceNumber, planned: Piece) {
  if not planned.boards.all(it => @boards.has(it)) { fail Refusal.no_such_board }
  if @pieces.get(number) is some(known) {
    if planned == known { return }
    if planned.at == known.at { fail Refusal.conflict }
    if planned.at < known.at { fail Refusal.superseded }
  }

  if planned.boards.any(it => @piece_with(it) is some(holder) and holder != number) {
    fail Refusal.taken
  }

  if not @pieces.has(number) and @pieces.size() >= max_pieces { fail Refusal.full }
  @pieces.put(number, planned)
}

// Returns the piece that a board is in.
pub fn State.piece_with(self, number: BoardNumber) -> PieceNumber? {
  claim every holder: PieceNumber { @is_in_piece(number, holder) == (result == holder) }

  @pieces.find(it => it.board, number).map(((holder, _)) => holder)
}

// The rules that a change has to keep, which `rules` in ../state.stet lists

fn keeps_latest_pieces(before: State, after: State) -> Bool {
  after.pieces.all_changes(before.pieces, (_, old_row, new_row) => {
    was = old_row else return true
    new_row is some(now) and (now == was or now.at > was.at)
  })
}

fn plans_known_boards(before: State, after: State) -> Bool {
  after.pieces.all_new_values(
    before.pieces,
    piece => piece.boards,
    numbers => numbers.all(number => after.boards.has(number)),
  )
}

// A board is never in two pieces.
pub spec fn State.shares_no_board(self) -> Bool {
  every number: BoardNumber {
    every one: PieceNumber {
      every other: PieceNumber {
        if @is_in_piece(number, one) and @is_in_piece(number, other) { one == other }
      }
    }
  }
}

pub spec fn State.is_in_piece(self, number: BoardNumber, holder: PieceNumber) -> Bool {
  @pieces.row(holder) is some(found) and found.boards.has(number)
}

pub proof fn new_state_shares_no_board() { claim State {}.shares_no_board() }
