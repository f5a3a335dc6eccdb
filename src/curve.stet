// Fits a drying curve to a board's history, as one species in one room.
//
// Each day, wood loses a fixed share of the moisture that it has above the room's equilibrium. So
// the logarithm of that excess falls in a straight line, whose slope is what's fitted.
import time
import ./air { Room }
import ./board { Reading }
import ./readiness { visit_length }
import ./species { Species }
import ./units { Moisture, Percent }

const day = 24h

// Thick wood dries ever more slowly than the curve says, so the fit only uses recent visits. It
// uses older ones if it has to, to have enough to outvote a bad one.
const fit_period = day * 60
const enough_visits = 5

// Between visits that are closer than this, the difference could be the meter's own error.
const min_pair_gap = day * 5

// A board that has got no drier in this time has stalled, whatever the table says about its room.
const stall_time = day * 21

// A curve that takes longer than this is too flat to give a date.
const max_days_to_dry = 3_650.0

pub type Forecast = dry_on(time.Date) | measure_again | stalled

pub data Visit { end: Moment, wettest: Moisture }

// The visits have to be newest first.
pub fn forecast(visits: [Visit], room: Room, limit: Percent) -> Forecast {
  proved require room.settles_at < limit
  claim if result is :dry_on(_) { can_give_date(visits, limit) }

  last = visits.first() else return :measure_again
  if last.wettest <= limit { return :dry_on(time.date(last.end)) }

  long_ago = visits.first_where(visit => last.end - visit.end >= stall_time)
  if long_ago is some(visit) and visit.wettest <= last.wettest { return :stalled }

  rate = drying_rate(recent(visits), room, min_gap: min_pair_gap) else return :measure_again
  to_lose = log_excess(last.wettest, room) - log_excess(limit, room)
  if to_lose > rate * max_days_to_dry {
    // A meter may show no change for days on a board that's drying well, so it takes visits that
    // are weeks apart to show a stall.
    long_rate =
      drying_rate(back_to_long_ago(visits), room, min_gap: stall_time) else return :measure_again
    return if to_lose > long_rate * max_days_to_dry { :stalled } else { :measure_again }
  }

  seconds = (to_lose / rate * day.float_seconds()).to_int() else panic("that's at most ten years")
  :dry_on(time.date(last.end + Duration.from_seconds(seconds)))
}

// It takes two visits, five days or more apart, to give a date for a board that's still too wet.
pub spec fn can_give_date(visits: [Visit], limit: Percent) -> Bool {
  span_five_days(visits) or (visits.size >= 1 and visits[0].wettest <= limit)
}

pub spec fn span_five_days(visits: [Visit]) -> Bool {
  any later in visits {
    any earlier in visits { later.end - earlier.end >= 24h * 5 }
  }
}

// Returns the newest first. The history has to be in order of time.
pub fn visits_in(history: [Reading], species: Species) -> List<Visit> {
  claim if board.are_in_order(history) { are_visits_of(result, history, species) }

  var visits = List<Visit>()
  for reading in reverse history {
    moisture = species.moisture(reading.value, reading.temperature)
    if edit visits.last() is some(visit) and visit.end - reading.at < visit_length {
      visit.wettest = max(visit.wettest, moisture)
    } else {
      visits.push(Visit { end: reading.at, wettest: moisture })
    }
  }

  visits
}

// Visits end at readings, 12 hours or more apart, and none is drier than a reading that's in it.
pub spec fn are_visits_of(visits: [Visit], history: [Reading], species: Species) -> Bool {
  (every visit in visits {
    any reading in history { reading.at == visit.end }
  })
    and (every j in 0..visits.size {
      every i in 0..j { visits[i].end - visits[j].end >= 12h }
    })
    and every reading in history {
      any visit in visits {
        0s <= visit.end - reading.at < 12h
          and species.moisture(reading.value, reading.temperature) <= visit.wettest
      }
    }
}

fn recent(visits: [Visit]) -> [Visit] {
  in_period = visits.count(visit => visits[0].end - visit.end <= fit_period)
  visits.first_items(max(in_period, enough_visits))
}

// Returns the recent visits, and one more if that's needed to go back as far as `stall_time`.
fn back_to_long_ago(visits: [Visit]) -> [Visit] {
  since_long_ago = visits.count(visit => visits[0].end - visit.end < stall_time)
  visits.first_items(max(recent(visits).size, since_long_ago + 1))
}

// Returns how far the logarithm falls in a day, or none if no two visits are `min_gap` apart.
//
// This is the median slope over all such pairs (the Theil-Sen fit). Old beams are full of
// nails, and one pin on a nail would drag a least-squares line far off.
fn drying_rate(visits: [Visit], room: Room, min_gap: Duration) -> F64? {
  claim if result is not none and min_gap >= 24h * 5 { span_five_days(visits) }

  on_curve = visits.filter(visit => visit.wettest > room.settles_at)
  var rates = List<F64>()
  for index, later in on_curve {
    for earlier in on_curve[index + 1..] {
      gap = later.end - earlier.end
      if gap < min_gap { continue }

      fall = log_excess(earlier.wettest, room) - log_excess(later.wettest, room)
      rates.push(fall * day.float_seconds() / gap.float_seconds())
    }
  }

  if rates.is_empty() { return none }
  rates.sort_by(rate => rate)
  (rates[(rates.size - 1) / 2] + rates[rates.size / 2]) / 2.0
}

fn log_excess(moisture: Percent, room: Room) -> F64 { F64(moisture - room.settles_at).ln() }
