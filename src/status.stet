// What can be said of a board now, without measuring it.
import time
import ./board { Reading }
import ./readiness
import ./report { Facts, Report, Verdict }

// Wood doesn't stay as it was measured. It changes sooner in other air, or in air that's too damp.
const max_age = 24h * 35
const max_age_in_doubtful_air = 24h * 7

pub type Status = unmeasured | measured(report: Report, on: time.Date)

pub fn Status.verdict(self) -> Verdict {
  match self {
    :unmeasured => :due
    :measured(latest, _) => latest.verdict
  }
}

pub fn of(facts: Facts, now: Moment) -> Status {
  claim (result is :unmeasured) == facts.history.is_empty()

  // It's what the newest reading would get again, unless that's out of date.
  claim if result is :measured(latest, date) {
    facts.history.max_by(it => it.at) is some(newest) and {
      again = report.of(newest, facts)
      verdict: Verdict = if is_out_of_date(again.verdict, newest, facts, now) {
        :due
      } else {
        again.verdict
      }

      latest == Report { ..again, verdict } and date == time.date(newest.at)
    }
  }

  claim (result.verdict() is :ready) == is_still_ready_spec(facts, now)

  // No board is called ready that READ wouldn't, or that hasn't been measured for over 35 days.
  claim if result.verdict() is :ready {
    limit = facts.destination.settles_at + 2
    readiness.has_two_dry_visits_spec(facts.history, facts.candidates, limit)
      and any reading in facts.history { now - reading.at <= 24h * 35 }
  }

  // Nobody is told to wait for a date that has gone by.
  claim if result.verdict() is :drying(dates) { dates.high >= time.date(now) }

  newest = facts.history.max_by(it => it.at) else return :unmeasured
  var latest = report.of(newest, facts)
  is_due = match latest.verdict {
    :ready | :needs_confirming => not may_still_be_dry(newest, facts, now)
    :drying(dates) => now - newest.at > max_age or dates.high < time.date(now)
    :needs_drier_room(_) | :stalled | :measure_again | :due => false
  }

  if is_due { latest.verdict = :due }
  :measured(latest, time.date(newest.at))
}

// Returns whether `of` would say READY. It fits no curves, which would take too long for every
// board in a full server.
pub fn is_still_ready(facts: Facts, now: Moment) -> Bool {
  claim result == is_still_ready_spec(facts, now)

  newest = facts.history.max_by(it => it.at) else return false
  limit = readiness.limit_for(facts.destination)
  may_still_be_dry(newest, facts, now)
    and readiness.has_two_dry_visits(facts.history, facts.candidates, limit)
}

fn may_still_be_dry(newest: Reading, facts: Facts, now: Moment) -> Bool {
  // It may have read wet since, and that reading been refused.
  if facts.is_full { return false }

  has_stayed_in_dry_air = facts.board.was_in_its_room(newest.at)
    and readiness.can_dry(facts.room, readiness.limit_for(facts.destination))
  now - newest.at <= if has_stayed_in_dry_air { max_age } else { max_age_in_doubtful_air }
}

// READ would call it ready, and that isn't out of date.
pub spec fn is_still_ready_spec(facts: Facts, now: Moment) -> Bool {
  limit = facts.destination.settles_at + 2
  readiness.has_two_dry_visits_spec(facts.history, facts.candidates, limit)
    and facts.history.max_by(it => it.at) is some(newest)
    and not is_out_of_date(:ready, newest, facts, now)
}

// These are the four cases of DUE that NOTES.md lists.
spec fn is_out_of_date(verdict: Verdict, newest: Reading, facts: Facts, now: Moment) -> Bool {
  age = now - newest.at
  has_moved = facts.board.moved_at is some(moved_at) and moved_at > newest.at
  is_too_damp = facts.room.settles_at >= facts.destination.settles_at + 2
  (verdict is :ready | :needs_confirming | :drying(_) and age > 24h * 35)
    or (verdict is :ready | :needs_confirming and age > 24h * 7 and (has_moved or is_too_damp))
    or (verdict is :ready | :needs_confirming and facts.is_full)
    or (verdict is :drying(dates) and dates.high < time.date(now))
}
