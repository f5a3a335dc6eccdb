// Why a request was refused. A refused request changes nothing.
pub table Refusal     | word: Str {
  bad_fields          | "bad-fields"
  bad_board           | "bad-board"
  bad_piece           | "bad-piece"
  bad_boards          | "bad-boards"
  bad_time            | "bad-time"
  bad_species         | "bad-species"
  bad_width           | "bad-width"
  bad_cut             | "bad-cut"
  bad_reading         | "bad-reading"
  bad_temperature     | "bad-temperature"
  bad_name            | "bad-name"
  wrong_clock         | "wrong-clock"
  no_such_board       | "no-such-board"
  no_such_reading     | "no-such-reading"
  no_such_piece       | "no-such-piece"
  no_such_species     | "no-such-species"
  no_such_room        | "no-such-room"
  no_such_destination | "no-such-destination"
  conflict            | "conflict"
  superseded          | "superseded"
  taken               | "taken"
  full                | "full"
}
