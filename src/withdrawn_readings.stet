// A withdrawn reading has no say in whether its board is ready, or when it will be. But it still
// takes room, and a board that's full is due.
part of questions

import ./board { Reading }
import ./report { Facts }

// Compares a board on two servers. Each may have withdrawn readings that the other never had, or
// had with other values.
pub proof fn withdrawn_readings_have_no_say(
  one: State,
  other: State,
  tables: Tables,
  number: BoardNumber,
  destination: Name,
  now: Moment,
) {
  require one.has_readings_under_own_times(), other.has_readings_under_own_times()
  require identical(one.boards.row(number), other.boards.row(number))
  require every at: Moment { counted(one, number, at) == counted(other, number, at) }

  claim if facts_unless_future_reading(one, tables, number, destination, now) returns ours
      and facts_unless_future_reading(other, tables, number, destination, now) returns theirs {
    identical(ours, Facts { ..theirs, is_full: ours.is_full })
      and if one.may_add_reading(number) == other.may_add_reading(number) {
        status.of(ours, now) == status.of(theirs, now)
      }
  }

  prove identical(one.history(number), other.history(number)) by {
    same_members_sorted(one.history(number), other.history(number), (a, b) => a.at < b.at)
  }
}

spec fn counted(state: State, number: BoardNumber, at: Moment) -> Reading? {
  if state.is_withdrawn(number, at) { none } else { state.readings.row((number, at)) }
}
