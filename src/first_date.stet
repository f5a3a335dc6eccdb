// Why a board gets no date until it has had two visits in its room, five days or more apart.
part of report

// A visit's time is that of its last reading, so readings five days apart aren't enough.
spec fn has_two_visits_in_room(facts: Facts) -> Bool {
  has_readings_five_days_apart(facts)
    and any it in facts.candidates { curve.span_five_days(visits_since_move(facts, it)) }
}

spec fn has_readings_five_days_apart(facts: Facts) -> Bool {
  any first in facts.history {
    first.at >= (facts.board.moved_at else first.at)
      and any second in facts.history { second.at - first.at >= 24h * 5 }
  }
}

// Without those visits, each candidate would have to be dry already, and the answer would be
// CONFIRM.
proof fn date_takes_two_visits(facts: Facts, limit: Percent) {
  require board.are_in_order(facts.history)
  require every it in facts.candidates { curve.can_give_date(visits_since_move(facts, it), limit) }
  claim has_two_visits_in_room(facts)
    or readiness.has_dry_last_visit_spec(facts.history, facts.candidates, limit)

  if has_two_visits_in_room(facts) { return }

  prove every it in facts.candidates {
    candidate_has_dry_last_visit_spec(facts.history, it, limit)
  } by {
    last_visit_is_dry(facts, it, limit)
  }
}

// This is `readiness.has_dry_last_visit_spec` for one candidate, and a history that's in order.
spec fn candidate_has_dry_last_visit_spec(
  history: [Reading],
  species: Species,
  limit: Percent,
) -> Bool {
  history.size > 0 and every reading in history {
    if history[history.size - 1].at - reading.at < 12h {
      species.moisture(reading.value, reading.temperature) <= limit
    }
  }
}

proof fn last_visit_is_dry(facts: Facts, species: Species, limit: Percent) {
  require board.are_in_order(facts.history)
  require curve.can_give_date(visits_since_move(facts, species), limit)
  require not curve.span_five_days(visits_since_move(facts, species))
  claim candidate_has_dry_last_visit_spec(facts.history, species, limit)
}
