// What the studio and its meters tell the server about a board.
import ./units { Celsius, MeterValue, Name, Width }

// How the growth rings lie: along the width, across it, or some way that isn't known.
pub type Cut = flat | quarter | mixed

// The species that a board may be. There's only one if its species is known.
pub type Candidates = List<Name> where 1 <= it.size <= 16

pub data Description { at: Moment, candidates: Candidates, width: Width, cut: Cut, room: Name }

pub data Board {
  description: Description,
  moved_at: Moment? = none,  // When it came to its room, unless it has always been there.
}

pub fn Board.was_in_its_room(self, at: Moment) -> Bool {
  if @moved_at is some(moved_at) { at >= moved_at } else { true }
}

// A reading is kept as the meter sent it, so a better table or a newly identified species also
// applies to the board's past.
pub data Reading { at: Moment, value: MeterValue, temperature: Celsius }

// They're oldest first, and no two have the same time.
pub spec fn are_in_order(readings: [Reading]) -> Bool {
  every j in 0..readings.size {
    every i in 0..j { readings[i].at < readings[j].at }
  }
}
