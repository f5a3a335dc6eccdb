import ./fixtures { facts_of }
import ./units { MeterValue, Moisture }

const newest_at = Moment.epoch() + 24h * 100

// The board's two readings are ten days apart.
fn read_twice(first: MeterValue, newest: MeterValue, room_settles_at: Moisture = 6) -> Facts {
  history = [
    Reading { at: newest_at - 24h * 10, value: first, temperature: 20 },
    Reading { at: newest_at, value: newest, temperature: 20 },
  ]

  facts_of(history, room_settles_at: room_settles_at)
}

test "READY lasts exactly 35 days, or 7 in a room whose wood settles at the limit" {
  (facts, lasts) = each((read_twice(8, 8, 7.9), 24h * 35), (read_twice(8, 8, 8), 24h * 7))
  expect of(facts, newest_at + lasts).verdict() is :ready
  expect of(facts, newest_at + lasts + 1us).verdict() is :due
}

// The excess over 6 falls from 12 to 4 in ten days, and to 2 in 6.3 more.
test "DRYING lasts until exactly the midnight after its date" {
  midnight = newest_at + 24h * 7
  expect of(read_twice(18, 10), midnight - 1us).verdict() is :drying(_)
  expect of(read_twice(18, 10), midnight).verdict() is :due
}

test "a full board is due in place of READY or CONFIRM, and keeps any other answer" {
  (facts, is_due) = each(
    (read_twice(8, 8), true),
    (read_twice(18, 8), true),
    (read_twice(18, 10), false),
    (read_twice(18, 18), false),
    (read_twice(18, 8, room_settles_at: 8), false),
  )
  usual = of(facts, newest_at).verdict()
  full = Facts { ..facts, is_full: true }
  expect usual is not :due and not is_still_ready(full, newest_at)
  expect of(full, newest_at).verdict() == if is_due { :due } else { usual }
}
