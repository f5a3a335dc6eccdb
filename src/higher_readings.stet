// A higher reading never makes a board look drier. NOTES.md says why the date is left out.
part of report

// Compares two reports on a board, where any of its readings may be higher in the second.
pub proof fn higher_readings_never_look_drier(
  low: Reading,
  high: Reading,
  facts: Facts,
  raised: Facts,
) {
  require is_raised(low, high), has_raised_history(facts, raised)

  claim if of(low, facts) returns before and of(high, raised) returns after {
    looks_no_drier(after, before)
  }

  dry_visits_stay_dry(
    facts.history,
    raised.history,
    facts.candidates,
    facts.destination.settles_at + 2,
  )
  prove every it in facts.candidates {
    it.moisture(low.value, low.temperature) <= it.moisture(high.value, high.temperature)
  } by {
    species.higher_is_never_drier(it, low.value, high.value, low.temperature)
  }

  prove every it in facts.candidates {
    change_by(it.movement.radial, it, high, raised) <= change_by(it.movement.radial, it, low, facts)
      and change_by(it.movement.tangential, it, high, raised)
        <= change_by(it.movement.tangential, it, low, facts)
  } by {
    shrinks_no_less(it.movement.radial, it, low, high, facts)
    shrinks_no_less(it.movement.tangential, it, low, high, facts)
  }
}

spec fn looks_no_drier(after: Report, before: Report) -> Bool {
  (if after.verdict is :ready { before.verdict is :ready })
    and (if after.verdict is :needs_confirming { before.verdict is :ready | :needs_confirming })
    and (if before.verdict is :needs_drier_room(_) { after.verdict == before.verdict })
    and after.moisture.low >= before.moisture.low
    and after.moisture.high >= before.moisture.high
    and after.width_change.low <= before.width_change.low
    and after.width_change.high <= before.width_change.high
}

spec fn is_raised(low: Reading, high: Reading) -> Bool {
  high.value >= low.value and high.at == low.at and high.temperature == low.temperature
}

spec fn are_raised(low: [Reading], high: [Reading]) -> Bool {
  high.size == low.size and every i in 0..low.size { is_raised(low[i], high[i]) }
}

spec fn has_raised_history(facts: Facts, raised: Facts) -> Bool {
  are_raised(facts.history, raised.history)
    and identical(raised, Facts { ..facts, history: raised.history })
}

proof fn dry_visits_stay_dry(
  low: [Reading],
  high: [Reading],
  candidates: [Species],
  limit: Percent,
) {
  require are_raised(low, high)
  claim if readiness.has_two_dry_visits_spec(high, candidates, limit) {
    readiness.has_two_dry_visits_spec(low, candidates, limit)
  }

  claim if readiness.has_dry_last_visit_spec(high, candidates, limit) {
    readiness.has_dry_last_visit_spec(low, candidates, limit)
  }

  prove every i in 0..low.size {
    if readiness.reads_dry(high[i], candidates, limit) {
      readiness.reads_dry(low[i], candidates, limit)
    }
  } by {
    dry_reading_stays_dry(low[i], high[i], candidates, limit)
  }
}

proof fn dry_reading_stays_dry(low: Reading, high: Reading, candidates: [Species], limit: Percent) {
  require is_raised(low, high), readiness.reads_dry(high, candidates, limit)
  claim readiness.reads_dry(low, candidates, limit)

  prove every it in candidates { it.moisture(low.value, low.temperature) <= limit } by {
    species.higher_is_never_drier(it, low.value, high.value, low.temperature)
  }
}

proof fn shrinks_no_less(
  shrinkage: Shrinkage,
  it: Species,
  low: Reading,
  high: Reading,
  facts: Facts,
) {
  require is_raised(low, high)
  claim change_by(shrinkage, it, high, facts) <= change_by(shrinkage, it, low, facts)

  species.higher_is_never_drier(it, low.value, high.value, low.temperature)
  movement.wetter_never_ends_wider(
    it.movement,
    shrinkage,
    facts.board.description.width,
    it.moisture(low.value, low.temperature),
    it.moisture(high.value, high.temperature),
    facts.destination.settles_at,
  )
}
