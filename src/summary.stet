// What the statuses of a piece's boards come to, for the piece as a whole.
import time
import ./report { Verdict }
import ./span { Span }
import ./status { Status }
import ./units { Millimeters }

pub data Summary {
  verdict: Verdict,
  width_change: Span<Millimeters>?,  // Of the boards glued edge to edge, if all have been measured.
}

// The piece gets the first of these that any of its boards has.
table urgency(verdict: Verdict) -> Int {
  :needs_drier_room(_) => 1
  :stalled             => 2
  :due                 => 3
  :measure_again       => 4
  :drying(_)           => 5
  :needs_confirming    => 6
  :ready               => 7
}

pub fn of(statuses: [Status]) -> Summary {
  require not statuses.is_empty()

  // One board that isn't ready is enough to hold up the piece.
  claim (result.verdict is :ready) == every it in statuses { it.verdict() is :ready }

  claim is_verdict_for(result.verdict, statuses.map(it => it.verdict()))
  claim is_total_change(result.width_change, statuses)

  Summary {
    verdict: most_urgent(statuses.map(it => it.verdict())),
    width_change: total_change(statuses),
  }
}

fn most_urgent(verdicts: [Verdict]) -> Verdict {
  claim is_verdict_for(result, verdicts)

  first = verdicts.min_by(it => urgency(it)) else panic("there's a board")
  if first is not :drying(_) { return first }

  // The piece has to wait for its slowest board.
  dates = verdicts.filter_map(it => if it is :drying(range) { some(range) } else { none })
  :drying(Span<time.Date> {
    low: span.covering(dates.map(it => it.low)).high,
    high: span.covering(dates.map(it => it.high)).high,
  })
}

fn total_change(statuses: [Status]) -> Span<Millimeters>? {
  claim is_total_change(result, statuses)

  var total = Span<Millimeters> { low: 0, high: 0 }
  for it in statuses {
    :measured(latest, _) = it else return none
    total.low += latest.width_change.low
    total.high += latest.width_change.high
  }

  total
}

// This spells the order out, so that it would notice a slip in `urgency`.
spec fn is_verdict_for(answer: Verdict, verdicts: [Verdict]) -> Bool {
  if any it in verdicts { it is :needs_drier_room(_) } {
    return answer is :needs_drier_room(_) and verdicts.has(answer)
  }

  if verdicts.has(:stalled) { return answer is :stalled }
  if verdicts.has(:due) { return answer is :due }
  if verdicts.has(:measure_again) { return answer is :measure_again }
  if any it in verdicts { it is :drying(_) } {
    return answer is :drying(dates) and has_latest_ends(dates, verdicts)
  }

  if verdicts.has(:needs_confirming) { answer is :needs_confirming } else { answer is :ready }
}

spec fn has_latest_ends(dates: Span<time.Date>, verdicts: [Verdict]) -> Bool {
  (every it in verdicts {
    if it is :drying(own) { own.low <= dates.low and own.high <= dates.high }
  })
    and (any it in verdicts { it is :drying(own) and own.low == dates.low })
    and any it in verdicts { it is :drying(own) and own.high == dates.high }
}

spec fn is_total_change(total: Span<Millimeters>?, statuses: [Status]) -> Bool {
  if any it in statuses { it is :unmeasured } { return total is none }
  total is some(range)
    and range.low.units == statuses.sum(it => low_change(it))
    and range.high.units == statuses.sum(it => high_change(it))
}

spec fn low_change(of_board: Status) -> Int {
  if of_board is :measured(latest, _) { latest.width_change.low.units } else { 0 }
}

spec fn high_change(of_board: Status) -> Int {
  if of_board is :measured(latest, _) { latest.width_change.high.units } else { 0 }
}
