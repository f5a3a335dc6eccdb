import ./fixtures { plain_species }

// Each reading is an hour and a value, and the limit is 10.
fn is_ready_after(
  readings: [(Int, units.MeterValue)],
  candidates: [Species] = [plain_species()],
) -> Bool {
  history = readings.map(((hour, value)) => Reading {
    at: Moment.epoch() + 1h * hour,
    value,
    temperature: 20,
  })

  has_two_dry_visits(history, candidates, 10)
}

test "one visit is never enough" {
  expect not is_ready_after([])
  expect not is_ready_after([(0, 5)])
  expect not is_ready_after([(0, 5), (0, 5)])
  expect not is_ready_after([(0, 5), (1, 5), (11, 5)])
  expect not is_ready_after([(0, 20), (24, 5)])
}

test "two dry visits are enough, in any order, and the limit itself is dry" {
  expect is_ready_after([(0, 10), (12, 10)])
  expect is_ready_after([(48, 9), (0, 20), (24, 9)])
  expect not is_ready_after([(0, 10), (12, 10.1)])
}

test "the last two visits have to be within 35 days, each by its last reading" {
  expect is_ready_after([(0, 9), (840, 9)])
  expect not is_ready_after([(0, 9), (841, 9)])
  expect is_ready_after([(0, 9), (11, 9), (851, 9)])
  expect not is_ready_after([(0, 9), (24, 9), (865, 9)])
  expect is_ready_after([(0, 9), (2_000, 9), (2_012, 9)])
}

test "one wet spot spoils its visit" {
  expect not is_ready_after([(0, 14), (1, 9), (24, 9)])
  expect not is_ready_after([(0, 9), (24, 14), (25, 9)])
}

test "a board that gets wet again needs two more dry visits" {
  expect not is_ready_after([(0, 9), (24, 9), (48, 14)])
  expect not is_ready_after([(0, 9), (24, 9), (48, 14), (72, 9)])
  expect is_ready_after([(0, 9), (24, 9), (48, 14), (72, 9), (96, 9)])
}

test "an unknown species has to be dry as each candidate" {
  candidates = [plain_species(), plain_species(wetter_by: 2)]
  expect not is_ready_after([(0, 9), (24, 9)], candidates)
  expect is_ready_after([(0, 8), (24, 8)], candidates)
}
