import ./air { Destination, Room }
import ./board { Board, Description }
import ./movement { Movement }
import ./species { Correction, Species }
import ./units { MeterValue, Moisture }

const newest_at = Moment.epoch() + 24h * 100

// The board is just as wet as it reads, and the limit is 8. Its two readings are ten days apart.
fn facts_of(first: MeterValue, newest: MeterValue, room_settles_at: Moisture = 6) -> Facts {
  wood = Species {
    per_degree: 0,
    corrections: [Correction { reading: 10, moisture: 10 }],
    movement: Movement { fiber_saturation: 30, radial: 4, tangential: 8 },
  }

  description = Description {
    at: Moment.epoch(),
    candidates: ["wood"],
    width: 200,
    cut: :flat,
    room: "room",
  }

  Facts {
    board: Board { description },
    history: [
      Reading { at: newest_at - 24h * 10, value: first, temperature: 20 },
      Reading { at: newest_at, value: newest, temperature: 20 },
    ],
    is_full: false,
    candidates: [wood],
    room: Room { settles_at: room_settles_at },
    destination: Destination { settles_at: 6 },
    best_room: none,
  }
}

test "READY lasts exactly 35 days, or 7 in a room whose wood settles at the limit" {
  (facts, lasts) = each((facts_of(8, 8, 7.9), 24h * 35), (facts_of(8, 8, 8), 24h * 7))
  expect of(facts, newest_at + lasts).verdict() is :ready
  expect of(facts, newest_at + lasts + 1us).verdict() is :due
}

// The excess over 6 falls from 12 to 4 in ten days, and to 2 in 6.3 more.
test "DRYING lasts until exactly the midnight after its date" {
  midnight = newest_at + 24h * 7
  expect of(facts_of(18, 10), midnight - 1us).verdict() is :drying(_)
  expect of(facts_of(18, 10), midnight).verdict() is :due
}

test "a full board is due in place of READY or CONFIRM, and keeps any other answer" {
  (facts, is_due) = each(
    (facts_of(8, 8), true),
    (facts_of(18, 8), true),
    (facts_of(18, 10), false),
    (facts_of(18, 18), false),
    (facts_of(18, 8, room_settles_at: 8), false),
  )
  usual = of(facts, newest_at).verdict()
  full = Facts { ..facts, is_full: true }
  expect usual is not :due and not is_still_ready(full, newest_at)
  expect of(full, newest_at).verdict() == if is_due { :due } else { usual }
}
