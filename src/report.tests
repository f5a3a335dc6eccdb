import random
import ./fixtures { facts_of }
import ./units { MeterValue }

// Each visit has three spots, two hours apart, and the board mostly gets drier.
test "it makes no difference how far through a visit the board was moved" (seed: u64) {
  var rng = random.new(seed), history = List<Reading>(), starts = List<Moment>()
  var start = Moment.epoch()
  for visit in 0..5 {
    start += 24h * rng.between(1, 30)
    starts.push(start)
    for spot in 0..3 {
      value = MeterValue(Percent.units(rng.between(40, 500 - 100 * visit)))
      history.push(Reading { at: start + 2h * spot, value, temperature: 20 })
    }

    for began in starts {
      expect verdict(facts_of(history, moved_at: began + 1h * rng.between(1, 4)))
        == verdict(facts_of(history, moved_at: began))
    }
  }
}
