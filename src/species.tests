const wood: Movement = Movement { fiber_saturation: 30, radial: 4, tangential: 8 }

fn sample() -> Species {
  Species {
    per_degree: 0.75,
    corrections: [
      Correction { reading: 8, moisture: 7 },
      Correction { reading: 12, moisture: 10 },
      Correction { reading: 24, moisture: 19 },
    ],
    movement: wood,
  }
}

test "a reading is looked up on a row or between two" {
  for row in sample().corrections { expect sample().moisture(row.reading, 20) == row.moisture }
  expect sample().moisture(10, 20) == 8.5
  expect sample().moisture(12.1, 20) == 10.1
  expect sample().moisture(20, 20) == 16
}

test "a reading outside the table is corrected too" {
  expect sample().moisture(4, 20) == 3.5
  expect sample().moisture(60, 20) == 55
}

test "warm wood is drier than it reads, and cold wood is wetter" {
  expect sample().moisture(13.8, 40) == 10  // 12 × 1.15
  expect sample().moisture(10.2, 0) == 10   // 12 × 0.85
}

test "a correction is rounded to the nearest tenth" {
  expect sample().moisture(31, 40) == 22    // 31 / 1.15 is 26.96.
  expect sample().moisture(30, 40) == 21.1  // 30 / 1.15 is 26.09.
  expect sample().moisture(29, 40) == 20.2  // 29 / 1.15 is 25.22.
}

test "a table has to rise" {
  row = Correction { reading: 8, moisture: 7 }
  expect Corrections.of(List<Correction>()) is none
  expect Corrections.of([row, row]) is none
  expect Corrections.of([row, Correction { reading: 9, moisture: 6.9 }]) is none
}

test "the most extreme tables and readings are in range" {
  wettest = Species {
    per_degree: 1.5,
    corrections: [Correction { reading: 4, moisture: 100 }],
    movement: wood,
  }

  expect wettest.moisture(100, -10) == 277.8
  driest = Species {
    per_degree: 1.5,
    corrections: [Correction { reading: 100, moisture: 4 }],
    movement: wood,
  }

  expect driest.moisture(4, 70) == 0.1
}
