// The saved readings, and which of them have been withdrawn.
part of state

const max_readings = 1_000_000
const max_readings_per_board = 10_000

// A board and a time identify a reading. The key is a tuple so that `under` finds a board's rows.
pub type ReadingKey = (BoardNumber, Moment)

// The reading hasn't been withdrawn. And it's there already, or else its time is free and there's
// room for it.
pub spec fn State.may_record(self, number: BoardNumber, reading: Reading) -> Bool {
  if @is_withdrawn(number, reading.at) { return false }
  if @readings.row((number, reading.at)) is some(known) {
    known == reading
  } else {
    @may_add_reading(number)
  }
}

// Neither the server nor the board is full. Withdrawn readings take room too.
pub spec fn State.may_add_reading(self, number: BoardNumber) -> Bool {
  @readings.size() < 1_000_000 and @readings.count_under(number) < 10_000
}

// Saves a board's reading, unless it's there already.
pub fn State.record(edit self, number: BoardNumber, reading: Reading) {
  // A reading that's accepted is saved, and no other reading is touched.
  claim if succeeds { @readings.row((number, reading.at)) == reading }
  claim @readings.differs_only_at(old @readings, (number, reading.at))

  // A retransmission changes nothing, and is accepted unless the reading has been withdrawn.
  claim if (old @readings).row((number, reading.at)) == reading {
    identical(self, old self)
      and if (old self).is_withdrawn(number, reading.at) {
        fails Refusal.withdrawn
      } else {
        succeeds
      }
  }

  saved = @readings.get((number, reading.at))
  if saved is some(known) and known != reading { fail Refusal.conflict }
  if @withdrawals.has((number, reading.at)) { fail Refusal.withdrawn }
  if saved is not none { return }

  if @is_full_for(number) { fail Refusal.full }
  @readings.insert((number, reading.at), reading)
}

pub fn State.is_full_for(self, number: BoardNumber) -> Bool {
  @readings.size() >= max_readings or @readings.count_under(number) >= max_readings_per_board
}

// Takes a reading out of its board's history for good, unless it's out already.
pub fn State.withdraw(edit self, number: BoardNumber, at: Moment) {
  // A retransmission changes nothing.
  claim if (old self).is_withdrawn(number, at) { identical(self, old self) }

  if not @readings.has((number, at)) { fail Refusal.no_such_reading }
  if not @withdrawals.has((number, at)) { @withdrawals.insert((number, at), ()) }
}

pub spec fn State.is_withdrawn(self, number: BoardNumber, at: Moment) -> Bool {
  @withdrawals.row((number, at)) is not none
}

// The board has a reading with this time, which hasn't been withdrawn.
pub spec fn State.counts(self, number: BoardNumber, at: Moment) -> Bool {
  @readings.row((number, at)) is not none and not @is_withdrawn(number, at)
}

// Returns the time of a board's newest reading that hasn't been withdrawn, if that's after `limit`.
pub fn State.newest_after(self, number: BoardNumber, limit: Moment) -> Moment? {
  claim if result is some(newest) { @counts(number, newest) and newest > limit }
  claim every at: Moment {
    if @counts(number, at) and at > limit { result is some(newest) and newest >= at }
  }

  later = @readings.all().under(number).after((number, limit)).keys()
  prove every (owner, _) in later { owner == number }
  later.last_where(key => not @withdrawals.has(key)).map(((_, at)) => at)
}

// Returns a board's readings that haven't been withdrawn, oldest first.
pub fn State.history(self, number: BoardNumber) -> List<Reading> {
  claim if @has_readings_under_own_times() { @has_history(number, result) }

  // The proof of their order goes by the keys, which `values` would leave out.
  rows = @readings.all().under(number).to_list()
  prove every j in 0..rows.size {
    every i in 0..j {
      (earlier_key, _) = rows[i]
      (later_key, _) = rows[j]
      earlier_key < later_key
    }
  }

  prove every ((owner, _), _) in rows { owner == number }
  prove every (key, reading) in rows { @readings.row(key) == reading }

  // Most boards have none withdrawn, and this spares them a lookup for each reading.
  if @withdrawals.count_under(number) == 0 { return rows.map(((_, reading)) => reading) }

  counted = rows.filter(((key, _)) => not @withdrawals.has(key))
  prove every at: Moment {
    if @readings.row((number, at)) is some(reading) { rows.has(((number, at), reading)) }
  }

  prove every at: Moment {
    if @readings.row((number, at)) is some(reading) and not @is_withdrawn(number, at) {
      counted.has(((number, at), reading))
    }
  }

  counted.map(((_, reading)) => reading)
}

// These are all of the board's readings that haven't been withdrawn and no others, each once, in
// order of time.
pub spec fn State.has_history(self, number: BoardNumber, history: [Reading]) -> Bool {
  (every at: Moment {
    if @readings.row((number, at)) is some(reading) and not @is_withdrawn(number, at) {
      history.has(reading)
    }
  })
    and (every reading in history { @readings.row((number, reading.at)) == reading })
    and (every reading in history { not @is_withdrawn(number, reading.at) })
    and board.are_in_order(history)
}

// The rules that a change has to keep, which `rules` in ../state.stet lists

fn keeps_every_reading(before: State, after: State) -> Bool {
  after.readings.all_old_rows(before.readings, _ => false)
}

// Keys are unique, so this leaves no place for a second copy of a reading.
fn keys_readings_by_time(before: State, after: State) -> Bool {
  after.readings.all_changes(before.readings, ((_, at), _, reading) => reading?.at == at)
}

fn reads_known_boards(before: State, after: State) -> Bool {
  after.readings.all_changes(before.readings, ((number, _), _, _) => after.boards.has(number))
}

fn keeps_every_withdrawal(before: State, after: State) -> Bool {
  after.withdrawals.all_old_rows(before.withdrawals, _ => false)
}

fn withdraws_saved_readings(before: State, after: State) -> Bool {
  after.withdrawals.all_changes(before.withdrawals, (key, _, _) => after.readings.has(key))
}

// This is so in a new server, and every change keeps it so.
pub spec fn State.has_readings_under_own_times(self) -> Bool {
  every key: ReadingKey {
    (_, at) = key
    if @readings.row(key) is some(reading) { reading.at == at }
  }
}

pub proof fn new_state_has_readings_under_own_times() {
  claim State {}.has_readings_under_own_times()
}
