// What the server tells a meter about one reading.
part first_date, higher_readings

import time
import ./air { Destination, Room }
import ./board { Board, Reading }
import ./curve { Forecast }
import ./movement { Shrinkage }
import ./readiness
import ./span { Span }
import ./species { Species }
import ./units { Millimeters, Moisture, Name, Percent }

// All that's known about a board, with its names looked up in the tables.
pub data Facts {
  board: Board,
  history: List<Reading>,  // Oldest first, without those that were withdrawn.
  is_full: Bool,  // Another reading would be refused, by the board's own limit or the server's.
  candidates: List<Species>,
  room: Room,
  destination: Destination,
  best_room: Name?,  // What to suggest if its own room is too damp.
} where not candidates.is_empty()

pub type Verdict =
  | ready
  | needs_drier_room(best_room: Name?)
  | needs_confirming  // It looks dry, but has only had one dry visit.
  | drying(ready_on: Span<time.Date>)
  | stalled
  | measure_again
  | due  // It has to be measured before anything can be said. Only a question gets this.

pub data Report {
  verdict: Verdict,
  limit: Percent,  // The most moisture that the board may have.
  readings: Size,  // How many the board has, apart from those that were withdrawn.
  moisture: Span<Moisture>,
  width_change: Span<Millimeters>,  // From this reading until it has settled at its destination.
}

// The verdict goes by the history alone. The moisture and the width change are the reading's own.
pub fn of(reading: Reading, facts: Facts) -> Report {
  spec limit = facts.destination.settles_at + 2
  spec is_ready = readiness.has_two_dry_visits_spec(facts.history, facts.candidates, limit)
  spec looks_dry = readiness.has_dry_last_visit_spec(facts.history, facts.candidates, limit)
  spec can_dry = facts.room.settles_at < limit

  claim (result.verdict is :ready) == is_ready
  claim (result.verdict is :needs_drier_room(_)) == (not is_ready and not can_dry)
  claim (result.verdict is :needs_confirming) == (not is_ready and can_dry and looks_dry)
  claim if result.verdict is :needs_drier_room(room) { room == facts.best_room }

  // The limit and the count are those that the verdict goes by.
  claim result.limit == limit and result.readings == facts.history.size

  // A board is never called ready on one reading alone, or on one fresh visit. It was also dry from
  // 12 hours to 35 days before its newest reading, and hasn't been wet since, the newest included.
  claim if result.verdict is :ready {
    any earlier in facts.history {
      (any later in facts.history { later.at - earlier.at >= 12h })
        and every other in facts.history {
          other.at - earlier.at <= 24h * 35
            and if other.at >= earlier.at { readiness.reads_dry(other, facts.candidates, limit) }
        }
    }
  }

  // One spot that was too wet at the last visit is enough to keep a board from passing for dry.
  claim every spot in facts.history {
    if not readiness.reads_dry(spot, facts.candidates, limit)
        and every other in facts.history { other.at - spot.at < 12h } {
      result.verdict is not :ready | :needs_confirming
    }
  }

  // No date is promised unless wood in the board's room settles under the limit.
  claim if result.verdict is :drying(_) { facts.room.settles_at < limit }

  // Nor is one promised until the board has had two visits in that room, five days or more apart.
  claim if result.verdict is :drying(_) and board.are_in_order(facts.history) {
    has_two_visits_in_room(facts)
  }

  // The ranges cover every candidate, and each end is some candidate's own figure.
  claim result.moisture.is_range_of(
    facts.candidates.map(species => species.moisture(reading.value, reading.temperature))
  )

  claim is_range_of_changes(result.width_change, reading, facts)

  // Any other answer is by the candidates' curves, from just the visits since the board was moved.
  claim if not is_ready and can_dry and not looks_dry {
    follows_curves(result.verdict, facts, limit)
  }

  moistures = facts.candidates.map(species => species.moisture(reading.value, reading.temperature))
  Report {
    verdict: verdict(facts),
    limit: readiness.limit_for(facts.destination),
    readings: facts.history.size,
    moisture: span.covering(moistures),
    width_change: width_change_range(reading, facts),
  }
}

// A late or repeated reading gets the verdict that any other reading of its board would.
pub proof fn sent_reading_has_no_say(sent: Reading, another: Reading, facts: Facts) {
  claim if of(sent, facts) returns late and of(another, facts) returns usual {
    late.verdict == usual.verdict
  }
}

fn verdict(facts: Facts) -> Verdict {
  limit = readiness.limit_for(facts.destination)
  if readiness.has_two_dry_visits(facts.history, facts.candidates, limit) { return :ready }
  if not readiness.can_dry(facts.room, limit) { return :needs_drier_room(facts.best_room) }
  if readiness.has_dry_last_visit(facts.history, facts.candidates, limit) {
    return :needs_confirming
  }

  verdict_by_curves(facts, limit)
}

// One candidate without a date leaves the range without an end.
fn combine(forecasts: [Forecast]) -> Verdict {
  require not forecasts.is_empty()

  claim sums_up(result, forecasts)

  if forecasts.any(it => it is :stalled) { return :stalled }
  if forecasts.any(it => it is :measure_again) { return :measure_again }
  :drying(span.covering(forecasts.filter_map(it => if it is :dry_on(date) {
    some(date)
  } else {
    none
  })))
}

fn verdict_by_curves(facts: Facts, limit: Percent) -> Verdict {
  proved require facts.room.settles_at < limit
  claim follows_curves(result, facts, limit)
  claim if result is :drying(_) and board.are_in_order(facts.history) {
    has_two_visits_in_room(facts)
      or readiness.has_dry_last_visit_spec(facts.history, facts.candidates, limit)
  }

  forecasts =
    facts.candidates.map(it => curve.forecast(visits_in_room(facts, it), facts.room, limit))
  prove every i in 0..forecasts.size {
    if forecasts[i] is :dry_on(_) {
      curve.can_give_date(visits_since_move(facts, facts.candidates[i]), limit)
    }
  }

  prove if board.are_in_order(facts.history) and (every it in forecasts { it is :dry_on(_) }) {
    has_two_visits_in_room(facts)
      or readiness.has_dry_last_visit_spec(facts.history, facts.candidates, limit)
  } by {
    date_takes_two_visits(facts, limit)
  }

  combine(forecasts)
}

// How a board dried in another room says nothing about this one. But a visit during which it was
// moved counts whole, since a spot that was wet just before the move is still wet.
fn visits_in_room(facts: Facts, species: Species) -> List<curve.Visit> {
  curve.visits_in(facts.history, species).filter(visit => facts.board.was_in_its_room(visit.end))
}

fn width_change_range(reading: Reading, facts: Facts) -> Span<Millimeters> {
  claim is_range_of_changes(result, reading, facts)

  changes = facts.candidates.flat_map(species => width_changes(species, reading, facts))
  prove every species in facts.candidates {
    every change in width_changes(species, reading, facts) { changes.has(change) }
  }

  span.covering(changes)
}

// There's one for each way in which the board's rings may lie.
fn width_changes(species: Species, reading: Reading, facts: Facts) -> List<Millimeters> {
  spec cut = facts.board.description.cut
  claim cut is :quarter
    or result.has(change_by(species.movement.tangential, species, reading, facts))
  claim cut is :flat or result.has(change_by(species.movement.radial, species, reading, facts))

  description = facts.board.description
  moisture = species.moisture(reading.value, reading.temperature)
  species.movement.shrinkages(description.cut).map(shrinkage => {
    species.movement.width_change(
      shrinkage, description.width, moisture, facts.destination.settles_at,
    )
  })
}

// The claims' terms below choose the visits and the cuts for themselves, so that they'd notice if
// the code above chose wrongly.
spec fn follows_curves(answer: Verdict, facts: Facts, limit: Percent) -> Bool {
  facts.room.settles_at < limit
    and sums_up(
      answer,
      facts.candidates.map(it => curve.forecast(visits_since_move(facts, it), facts.room, limit)),
    )
}

spec fn visits_since_move(facts: Facts, species: Species) -> [curve.Visit] {
  curve.visits_in(facts.history, species).filter(it => it.end >= (facts.board.moved_at else it.end))
}

// There are dates just if each candidate has one, and a stall as any candidate counts.
spec fn sums_up(answer: Verdict, forecasts: [Forecast]) -> Bool {
  match answer {
    :drying(dates) => (every outcome in forecasts {
      outcome is :dry_on(date) and dates.covers(date)
    })
      and forecasts.has(:dry_on(dates.low))
      and forecasts.has(:dry_on(dates.high))
    :stalled => forecasts.has(:stalled)
    :measure_again => forecasts.has(:measure_again) and not forecasts.has(:stalled)
    else => false
  }
}

spec fn is_range_of_changes(range: Span<Millimeters>, reading: Reading, facts: Facts) -> Bool {
  cut = facts.board.description.cut
  covers_each = every it in facts.candidates {
    (cut is :quarter or range.covers(change_by(it.movement.tangential, it, reading, facts)))
      and (cut is :flat or range.covers(change_by(it.movement.radial, it, reading, facts)))
  }

  covers_each and every end in [range.low, range.high] {
    any it in facts.candidates {
      (cut is not :quarter and end == change_by(it.movement.tangential, it, reading, facts))
        or (cut is not :flat and end == change_by(it.movement.radial, it, reading, facts))
    }
  }
}

spec fn change_by(
  shrinkage: Shrinkage,
  species: Species,
  reading: Reading,
  facts: Facts,
) -> Millimeters {
  species.movement.width_change(
    shrinkage,
    facts.board.description.width,
    from: species.moisture(reading.value, reading.temperature),
    to: facts.destination.settles_at,
  )
}
