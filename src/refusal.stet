// Why a request was refused. A refused request changes nothing.
import time
import ./units { BoardNumber }

pub type Refusal =
  | bad_fields
  | bad_board
  | bad_piece
  | bad_boards
  | bad_time
  | bad_species
  | bad_width
  | bad_cut
  | bad_reading
  | bad_temperature
  | bad_name
  | wrong_clock
  | no_such_board
  | no_such_reading
  | no_such_piece
  | no_such_species
  | no_such_room
  | no_such_destination
  | conflict
  | withdrawn
  | superseded
  | taken
  | full
  | future_reading(BoardNumber, at: Moment)

// Returns what follows ERR in a reply.
pub table words_for(refusal: Refusal) -> Text {
  :bad_fields                 => "bad-fields"
  :bad_board                  => "bad-board"
  :bad_piece                  => "bad-piece"
  :bad_boards                 => "bad-boards"
  :bad_time                   => "bad-time"
  :bad_species                => "bad-species"
  :bad_width                  => "bad-width"
  :bad_cut                    => "bad-cut"
  :bad_reading                => "bad-reading"
  :bad_temperature            => "bad-temperature"
  :bad_name                   => "bad-name"
  :wrong_clock                => "wrong-clock"
  :no_such_board              => "no-such-board"
  :no_such_reading            => "no-such-reading"
  :no_such_piece              => "no-such-piece"
  :no_such_species            => "no-such-species"
  :no_such_room               => "no-such-room"
  :no_such_destination        => "no-such-destination"
  :conflict                   => "conflict"
  :withdrawn                  => "withdrawn"
  :superseded                 => "superseded"
  :taken                      => "taken"
  :full                       => "full"
  :future_reading(number, at) => "future-reading board={number} at={time.Timestamp.of(at)}"
}
