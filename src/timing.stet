// How far a request's time may be from the server's clock.
import ./refusal { Refusal }

// A time in the future would stay a board's newest, and one from a clock that was reset would pass
// for a much earlier visit.
pub const max_time_ahead = 10m
const max_time_behind = 24h * 366

pub fn is_too_far_ahead(at: Moment, now: Moment) -> Bool { at > now + max_time_ahead }

pub fn is_too_old(at: Moment, now: Moment) -> Bool { at < now - max_time_behind }

pub fn check_clock(at: Moment, now: Moment) fails Refusal {
  if is_too_far_ahead(at, now) or is_too_old(at, now) { fail :wrong_clock }
}

pub spec fn is_timely(at: Moment, now: Moment) -> Bool { at - now <= 10m and now - at <= 24h * 366 }
