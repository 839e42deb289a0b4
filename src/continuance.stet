// Putting off a case's hearing until a later time.
must not panic

import ./words { Name }

const max_delay = 24h * 366

// A motion to continue.
pub data Continuance { mover: Name, until: Moment }

pub fn Continuance.is_timely(self, now: Moment) -> Bool {
  claim result == (0 < @until.micros() - now.micros() <= 366 * 24 * 60 * 60 * 1_000_000)

  0s < @until - now <= max_delay
}

// A continuance that has carried.
pub data Continued { until: Moment }
