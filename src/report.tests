import random
import ./board { Description }
import ./movement { Movement }
import ./units { MeterValue }

// The board is just as wet as it reads. Wood settles at 6 in its room, and the limit is 8.
fn verdict_after_move(moved_at: Moment, history: [Reading]) -> Verdict {
  wood = Species {
    per_degree: 0,
    corrections: [species.Correction { reading: 10, moisture: 10 }],
    movement: Movement { fiber_saturation: 30, radial: 4, tangential: 8 },
  }

  description = Description {
    at: moved_at,
    candidates: ["wood"],
    width: 200,
    cut: :flat,
    room: "dry-room",
  }

  verdict(Facts {
    board: Board { description, moved_at },
    history: copy history,
    is_full: false,
    candidates: [wood],
    room: Room { settles_at: 6 },
    destination: Destination { settles_at: 6 },
    best_room: none,
  })
}

// Each visit has three spots, two hours apart, and the board mostly gets drier.
test "it makes no difference how far through a visit the board was moved" (seed: u64) {
  var rng = random.new(seed), history = List<Reading>(), starts = List<Moment>()
  var start = Moment.epoch()
  for visit in 0..5 {
    start += 24h * rng.between(1, 30)
    starts.push(start)
    for spot in 0..3 {
      value = MeterValue(Percent.units(rng.between(40, 500 - 100 * visit)))
      history.push(Reading { at: start + 2h * spot, value, temperature: 20 })
    }

    for began in starts {
      expect verdict_after_move(began + 1h * rng.between(1, 4), history)
        == verdict_after_move(began, history)
    }
  }
}
