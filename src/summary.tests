fn january(day: Int) -> time.Date { time.date(Moment.epoch() + 24h * (day - 1)) }

fn drying(low: Int, high: Int) -> Verdict {
  :drying(Span { low: january(low), high: january(high) })
}

test "of two answers, a piece gets the one that comes first, whichever board has it" {
  order: List<Verdict> = [
    :needs_drier_room("dry-room"),
    :stalled,
    :due,
    :measure_again,
    drying(1, 2),
    :needs_confirming,
    :ready,
  ]

  for i, one in order {
    for j, other in order { expect most_urgent([one, other]) == order[min(i, j)] }
  }
}

test "the two ends of a piece's date may be different boards'" {
  expect most_urgent([drying(1, 20), :ready, drying(9, 9), drying(5, 12)]) == drying(9, 20)
}
