// What the server tells a meter about one reading.
import time
import ./air { Destination, Room }
import ./board { Board, Reading }
import ./curve { Forecast }
import ./readiness
import ./span { Span }
import ./species { Species }
import ./units { Millimeters, Moisture, Name, Percent }

// All that's known about a board, with its names looked up in the tables.
pub data Facts {
  board: Board,
  history: List<Reading>,  // Oldest first.
  candidates: List<Species>,
  room: Room,
  destination: Destination,
  best_room: Name?,  // What to suggest if its own room is too damp.
} where not candidates.is_empty()

pub type Verdict =
  | ready
  | needs_drier_room(best_room: Name?)
  | needs_confirming  // It looks dry, but has only had one dry visit.
  | drying(ready_on: Span<time.Date>)
  | stalled
  | needs_readings

pub data Report {
  verdict: Verdict,
  limit: Percent,  // The most moisture that the board may have.
  readings: Size,  // How many the board has had.
  moisture: Span<Moisture>,
  width_change: Span<Millimeters>,  // From this reading until it has settled at its destination.
}

// The reading has to be in the history already.
pub fn of(reading: Reading, facts: Facts) -> Report {
  spec limit = facts.destination.settles_at + 2
  spec is_ready = readiness.has_two_dry_visits(facts.history, facts.candidates, limit)
  spec looks_dry = readiness.has_dry_last_visit(facts.history, facts.candidates, limit)
  spec can_dry = facts.room.settles_at < limit

  claim (result.verdict is :ready) == is_ready
  claim (result.verdict is :needs_drier_room(_)) == (not is_ready and not can_dry)
  claim (result.verdict is :needs_confirming) == (not is_ready and can_dry and looks_dry)
  claim if result.verdict is :needs_drier_room(room) { room == facts.best_room }

  // The limit and the count are those that the verdict goes by.
  claim result.limit == limit and result.readings == facts.history.size

  // A board is never called ready on one reading alone, nor while its newest is too wet.
  claim if result.verdict is :ready {
    any first in facts.history {
      any second in facts.history {
        second.at - first.at >= 12h
          and readiness.reads_dry(first, facts.candidates, limit)
          and readiness.reads_dry(second, facts.candidates, limit)
      }
    }
  }

  claim if result.verdict is :ready {
    every newest in facts.history {
      if every other in facts.history { other.at <= newest.at } {
        readiness.reads_dry(newest, facts.candidates, limit)
      }
    }
  }

  // One spot that was too wet at the last visit is enough to keep a board from passing for dry.
  claim every spot in facts.history {
    if not readiness.reads_dry(spot, facts.candidates, limit)
        and every other in facts.history { other.at - spot.at < 12h } {
      result.verdict is not :ready | :needs_confirming
    }
  }

  // No date is promised unless wood in the board's room settles under the limit.
  claim if result.verdict is :drying(_) { facts.room.settles_at < limit }

  // The ranges cover every candidate.
  claim every species in facts.candidates {
    result.moisture.covers(species.moisture(reading.value, reading.temperature))
  }

  claim every species in facts.candidates {
    every change in width_changes(species, reading, facts) { result.width_change.covers(change) }
  }

  claim if result.verdict is :drying(dates) {
    every species in facts.candidates {
      forecast(species, facts, limit) is :dry_on(date) and dates.covers(date)
    }
  }

  moistures = facts.candidates.map(species => species.moisture(reading.value, reading.temperature))
  changes = facts.candidates.flat_map(species => width_changes(species, reading, facts))
  Report {
    verdict: verdict(facts),
    limit: readiness.limit_for(facts.destination),
    readings: facts.history.size,
    moisture: span.covering(moistures),
    width_change: span.covering(changes),
  }
}

fn verdict(facts: Facts) -> Verdict {
  limit = readiness.limit_for(facts.destination)
  if readiness.is_ready(facts.history, facts.candidates, limit) { return :ready }
  if not readiness.can_dry(facts.room, limit) { return :needs_drier_room(facts.best_room) }
  if readiness.is_last_visit_dry(facts.history, facts.candidates, limit) {
    return :needs_confirming
  }

  combine(facts.candidates.map(species => forecast(species, facts, limit)))
}

// One candidate without a date leaves the range without an end.
fn combine(forecasts: [Forecast]) -> Verdict {
  require not forecasts.is_empty()

  claim result is :drying(_) | :stalled | :needs_readings
  claim (result is :drying(_)) == every outcome in forecasts { outcome is :dry_on(_) }
  claim if result is :drying(dates) {
    every outcome in forecasts { outcome is :dry_on(date) and dates.covers(date) }
  }

  if forecasts.any(it => it is :stalled) { return :stalled }
  if forecasts.any(it => it is :too_early) { return :needs_readings }
  :drying(span.covering(forecasts.filter_map(it => if it is :dry_on(date) {
    some(date)
  } else {
    none
  })))
}

// How a board dried in another room says nothing about this one.
fn forecast(species: Species, facts: Facts, limit: Percent) -> Forecast {
  proved require facts.room.settles_at < limit

  in_this_room = facts.history.filter(reading => facts.board.was_in_its_room(reading.at))
  curve.forecast(in_this_room, species, facts.room, limit)
}

// There's one for each way in which the board's rings may lie.
fn width_changes(species: Species, reading: Reading, facts: Facts) -> List<Millimeters> {
  description = facts.board.description
  moisture = species.moisture(reading.value, reading.temperature)
  species.movement.shrinkages(description.cut).map(shrinkage => {
    species.movement.width_change(
      shrinkage, description.width, moisture, facts.destination.settles_at,
    )
  })
}
