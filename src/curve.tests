import random
import ./fixtures { plain_species }
import ./units { Celsius, MeterValue }

const dry_room: Room = Room { settles_at: 6 }

fn noon(number: Int) -> Moment { Moment.epoch() + 12h + day * number }

fn dry_on_day(number: Int) -> Forecast { :dry_on(time.date(noon(number))) }

fn reading(at: Moment, value: MeterValue) -> Reading { Reading { at, value, temperature: 20 } }

// Wood settles at 6 in the room, and the limit is 8.
fn forecast_of(history: [Reading], wood: Species = plain_species()) -> Forecast {
  forecast(visits_in(history, wood), dry_room, 8)
}

// Each reading is a day and a value.
fn forecast_after(readings: [(Int, MeterValue)]) -> Forecast {
  forecast_of(readings.map(((number, value)) => reading(noon(number), value)))
}

test "an excess that halves every ten days goes on halving" {
  expect forecast_after([(0, 38), (10, 22)]) == dry_on_day(40)
  expect forecast_after([(0, 38), (10, 22), (30, 10)]) == dry_on_day(40)
}

test "a board that's dry already is dry on the day of its last visit" {
  expect forecast_after([(0, 38), (10, 8)]) == dry_on_day(10)
}

test "one visit gives no date, however many readings it has" {
  expect forecast_after([]) == :measure_again
  expect forecast_of([reading(noon(0), 30), reading(noon(0) + 11h, 20)]) == :measure_again
}

test "a visit counts by its wettest spot" {
  history = [reading(noon(0), 38), reading(noon(10) - 1m, 22), reading(noon(10), 9)]
  expect forecast_of(history) == dry_on_day(40)
}

test "a pin on a nail doesn't move the date" {
  expect forecast_after([(0, 70), (10, 38), (20, 95), (30, 14), (40, 10)]) == dry_on_day(50)
}

test "fast drying long ago doesn't hide slow drying now" {
  early: List<(Int, MeterValue)> = [(0, 90), (1, 80), (2, 72), (3, 66), (4, 60), (5, 55)]
  late: List<(Int, MeterValue)> = [(100, 54), (150, 30), (200, 18), (250, 12), (300, 9)]
  expect forecast_after(early + late) == dry_on_day(329)  // 50 × log2(3 / 2) days later.
}

test "a board that isn't getting drier has no date, and has stalled after three weeks" {
  expect forecast_after([(0, 15), (20, each(15, 16))]) == :measure_again
  expect forecast_after([(0, 15), (21, each(15, 16))]) == :stalled
  expect forecast_after([(0, 40), (7, 30), (14, 20), (21, 12), (42, 12)]) == :stalled
  expect forecast_after([(0, 30), (100, 29.9)]) == :stalled
}

test "a board that only wobbles has stalled, even on a day when it reads low" {
  wobble: List<MeterValue> = [15.1, 15, 14.9, 15]
  expect forecast_after(List.filled_by(43, number => (number, wobble[number % 4]))) == :stalled
}

test "a flat week is judged against the visit before it, however long ago that was" {
  week: List<(Int, MeterValue)> = List.filled_by(7, number => (100 + number, 15))
  expect forecast_after([(0, 30)] + week) == :measure_again
  expect forecast_after([(0, 15.1)] + week) == :stalled
}

test "a visit that was drier than the room isn't on the curve" {
  expect forecast_after([(0, each(5, 6)), (5, 20)]) == :measure_again
  expect forecast_after([(0, 5), (1, 38), (11, 22)]) == dry_on_day(41)
}

type HalfLife = Int where 10 <= it <= 200

test "a true curve's date is found, to within the meter's rounding" (half_life: HalfLife) {
  history = List.filled_by(half_life + 1, number => {
    exact = 6.0 + 32.0 * 0.5.pow(F64(number) / F64(half_life))
    reading(
      noon(number),
      MeterValue(Percent.from_float(exact, :half_even) else panic("it's small")),
    )
  })

  expect forecast_of(history) is :dry_on(date)
    and time.days_between(time.date(noon(4 * half_life)), date).abs() <= 1 + half_life / 50
}

// The board is on a true curve, and the meter is off by up to 0.1. It's read once, left for five to
// eight weeks, and then read every 12 or 24 hours for four days.
test "a few days of close visits leave the time to go right to a tenth" (seed: u64) {
  var rng = random.new(seed)
  half_life = F64(rng.between(30, 100))
  resumed = noon(rng.between(35, 56))
  var history: List<Reading> = [reading(noon(0), 38)]
  var at = resumed
  while at <= resumed + day * 4 {
    days_gone = (at - noon(0)).float_seconds() / day.float_seconds()
    shown = 6.0 + 32.0 * 0.5.pow(days_gone / half_life) + 0.2 * rng.float() - 0.1
    value = Percent.from_float(shown, :half_even) else panic("it's small")
    history.push(reading(at, MeterValue(value)))

    days_left = 4.0 * half_life - days_gone
    expect forecast_of(history) is :dry_on(date)
      and (F64(time.days_between(time.date(at), date)) - days_left).abs() <= days_left / 10.0
    at += 12h * rng.between(1, 2)
  }
}

// The board is on a true curve. It's left alone for weeks at a time, and then read every day.
test "a board hasn't stalled while three weeks' drying would show on the meter" (
  half_life: HalfLife,
  seed: u64,
) {
  meter_step = each(1, 5, 10)  // This and the excess are in tenths.
  var rng = random.new(seed), history = List<Reading>(), number = 0
  for _ in 0..20 {
    excess = 320.0 * 0.5.pow(F64(number) / F64(half_life))
    lost_in_three_weeks = excess * (2.0.pow(21.0 / F64(half_life)) - 1.0)
    if lost_in_three_weeks <= F64(meter_step) { return }

    steps = ((60.0 + excess) / F64(meter_step)).round().to_int() else panic("it's small")
    history.push(reading(noon(number), MeterValue(Percent.units(steps * meter_step))))
    expect forecast_of(history) != :stalled
    number += if rng.below(5) == 0 { rng.between(7, 90) } else { 1 }
  }
}

test "a date is never before the last reading" (steps: List<(u8, MeterValue)>, room: MeterValue) {
  var at = noon(0), history = List<Reading>()
  for (hours, value) in steps {
    at += 1h * hours
    history.push(reading(at, value))
  }

  if forecast(visits_in(history, plain_species()), Room { settles_at: room }, room + 0.1)
      is :dry_on(date) {
    expect date >= time.date(at)
  }
}

test "a higher newest reading never brings the date forward, or gives one where there was none" (
  steps: List<(u8, MeterValue)>,
  a: MeterValue,
  b: MeterValue,
) {
  var at = noon(0), earlier = List<Reading>()
  for (hours, value) in steps {
    earlier.push(reading(at, value))
    at += 1h * hours + 1s
  }

  lower = forecast_of(earlier + [reading(at, min(a, b))])
  higher = forecast_of(earlier + [reading(at, max(a, b))])
  if higher is :dry_on(later) { expect lower is :dry_on(date) and date <= later }
}

test "readings just 12 hours apart are two visits" {
  history = [reading(noon(0) - 12h, 38), reading(noon(0), 22)]
  expect visits_in(history, plain_species())
    == [Visit { end: noon(0), wettest: 22 }, Visit { end: noon(0) - 12h, wettest: 38 }]
}

test "a date takes two visits five days apart, each by its last reading" {
  expect forecast_after([(0, 38), (5, 22)]) == dry_on_day(20)
  expect forecast_after([(0, 38), (1, 34), (2, 30), (3, 27), (4, 24)]) == :measure_again
  expect forecast_of([reading(noon(0), 38), reading(noon(0) + 1s, 38), reading(noon(5), 22)])
    == :measure_again
}

test "five close visits give no date once the one before them is over 60 days old" {
  close: List<(Int, MeterValue)> = [(56, 22.4), (57, 22.3), (58, 22.2), (59, 22.1), (60, 22)]
  expect forecast_after([(0, 38)] + close) is :dry_on(_)
  expect forecast_after([(-1, each(38, 22.1))] + close) == :measure_again
  expect forecast_after([(-1, 22)] + close) == :stalled
}

// An excess that halves in 1,216 days takes 3,648 to go from 16 to 2.
test "no date is more than ten years on" {
  expect forecast_after([(0, 38), (1_216, 22)]) == dry_on_day(1_216 + 3_648)
  expect forecast_after([(0, 38), (1_217, 22)]) == :stalled
}

// With the visit on day 0, the median of the 15 slopes is a steeper one.
test "the curve takes in a visit of just 60 days before, and none older" {
  late: List<(Int, MeterValue)> = [(20, 40), (30, 30), (40, 24), (50, 21), (60, 20)]
  oldest: List<(Int, MeterValue)> = [(0, 100)]
  too_old: List<(Int, MeterValue)> = [(-1, 100)]
  expect forecast_after(too_old + late) == forecast_after(late)
  expect forecast_after(oldest + late) != forecast_after(late)
}

// This is a slow, plain version of `forecast` for the dry room and a limit of 8, written from
// NOTES.md. It shares no code with it but the correction, and has to stay that way.
fn model_forecast(history: [Reading], wood: Species) -> Forecast {
  var visits = List<(Moment, F64)>(), left = copy history
  while left.map(it => it.at).max() is some(end) {
    spots = left.filter(it => it.at > end - 12h).map(it => wood.moisture(it.value, it.temperature))
    visits.push((end, F64(spots.max() else panic("the visit has a reading"))))
    left.retain(it => it.at <= end - 12h)
  }

  (now, moisture) = visits.first() else return :measure_again
  if moisture <= 8.0 { return :dry_on(time.date(now)) }

  long_ago = visits.filter(it => it.0 <= now - 24h * 21)
  if not long_ago.is_empty() and moisture >= long_ago[0].1 { return :stalled }

  var halvings_a_second = List<F64>(), over_weeks = List<F64>()
  for i, (later, drier) in visits {
    for j, (earlier, wetter) in visits {
      if i >= j or drier <= 6.0 or wetter <= 6.0 { continue }

      slope = ((wetter - 6.0) / (drier - 6.0)).log2() / (later - earlier).float_seconds()
      is_recent = j < 5 or earlier >= now - 24h * 60
      if is_recent and later - earlier >= 24h * 5 { halvings_a_second.push(slope) }
      if later - earlier >= 24h * 21 and (is_recent or earlier == long_ago[0].0) {
        over_weeks.push(slope)
      }
    }
  }

  if halvings_a_second.is_empty() { return :measure_again }

  seconds = model_seconds_to_dry(moisture, halvings_a_second) else {
    is_flat = not over_weeks.is_empty() and model_seconds_to_dry(moisture, over_weeks) is none
    return if is_flat { :stalled } else { :measure_again }
  }

  :dry_on(time.date(now + Duration.from_seconds(seconds)))
}

// Goes by the median of the slopes, and returns none if that takes over ten years.
fn model_seconds_to_dry(moisture: F64, halvings_a_second: [F64]) -> Int? {
  var middle = halvings_a_second.sorted_by(it => it)
  while middle.size > 2 { middle = copy middle[1..middle.size - 1] }

  rate = (middle[0] + middle[middle.size - 1]) / 2.0
  seconds = ((moisture - 6.0) / 2.0).log2() / rate
  if rate <= 0.0 or seconds > 3_650.0 * 86_400.0 { return none }

  seconds.to_int() else panic("it's in range")
}

// Generated lists seldom look like drying wood, so this draws a board that mostly gets drier, and
// is read at gaps that add up to just the rules' periods.
test "the forecast agrees with a plain version" (seed: u64) {
  gaps = [
    1h,
    6h,
    12h,
    day,
    day * 4,
    day * 5,
    day * 7,
    day * 10,
    day * 20,
    day * 21,
    day * 30,
    day * 400,
  ]
  wood = Species { ..plain_species(), per_degree: 0.75 }
  var rng = random.new(seed), history = List<Reading>()
  var at = noon(0) + 17m, tenths = 100 + rng.below(600)
  for _ in 0..12 {
    at += gaps[rng.below(gaps.size)]
    tenths = (tenths * (70 + rng.below(36)) / 100).clamp(40, 1_000)
    temperature: Celsius = if rng.below(4) == 0 { 32 } else { 20 }
    history.push(Reading { at, value: MeterValue(Percent.units(tenths)), temperature })
    expect forecast_of(history, wood) == model_forecast(history, wood)
  }
}
