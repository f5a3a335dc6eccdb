// Whether a board is dry enough now.
//
// Readings that are taken close together, as at several spots on a board, are one visit. A visit is
// only as dry as its wettest reading.
import ./air { Destination, Room }
import ./board { Reading }
import ./species { Species }
import ./units { Percent }

// A visit ends with its newest reading, and lasts just under this long.
pub const visit_length = 12h

// An earlier visit than this says nothing about the board now. It allows for a monthly round.
const max_visit_gap = 24h * 35

const margin: Percent = 2

// Returns the most moisture that a board may have.
pub fn limit_for(destination: Destination) -> Percent { destination.settles_at + margin }

// Wood only ever gets close to the moisture at which it settles, so that has to be under the limit.
pub fn can_dry(room: Room, limit: Percent) -> Bool { room.settles_at < limit }

// A board is ready once it has been dry at its last two visits, whichever candidate it is, unless
// they're too far apart.
pub fn has_two_dry_visits(history: [Reading], candidates: [Species], limit: Percent) -> Bool {
  claim result == has_two_dry_visits_spec(history, candidates, limit)

  newest = history.max_by(reading => reading.at) else return false
  earlier = history.filter(reading => newest.at - reading.at >= visit_length)
  previous = earlier.max_by(reading => reading.at) else return false
  newest.at - previous.at <= max_visit_gap
    and is_dry_from_visit(previous.at, history, candidates, limit)
}

pub fn has_dry_last_visit(history: [Reading], candidates: [Species], limit: Percent) -> Bool {
  claim result == has_dry_last_visit_spec(history, candidates, limit)

  newest = history.max_by(reading => reading.at) else return false
  is_dry_from_visit(newest.at, history, candidates, limit)
}

// Tests the visit that ended at `end`, and every later reading.
fn is_dry_from_visit(
  end: Moment,
  history: [Reading],
  candidates: [Species],
  limit: Percent,
) -> Bool {
  history.all(
    reading => end - reading.at >= visit_length
      or candidates.all(species => species.moisture(reading.value, reading.temperature) <= limit)
  )
}

// A reading is from 12 hours to 35 days before the newest, and none has been too wet since 12 hours
// before it.
pub spec fn has_two_dry_visits_spec(
  history: [Reading],
  candidates: [Species],
  limit: Percent,
) -> Bool {
  any first in history {
    (any second in history { second.at - first.at >= 12h }) and every reading in history {
      reading.at - first.at <= 24h * 35
        and if first.at - reading.at < 12h { reads_dry(reading, candidates, limit) }
    }
  }
}

// There's a reading, and none has been too wet since 12 hours before the newest.
pub spec fn has_dry_last_visit_spec(
  history: [Reading],
  candidates: [Species],
  limit: Percent,
) -> Bool {
  any newest in history {
    every reading in history {
      reading.at <= newest.at
        and if newest.at - reading.at < 12h { reads_dry(reading, candidates, limit) }
    }
  }
}

pub spec fn reads_dry(reading: Reading, candidates: [Species], limit: Percent) -> Bool {
  every species in candidates {
    species.moisture(reading.value, reading.temperature) <= limit
  }
}
