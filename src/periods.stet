// Counts how many periods of a repeating load have been watched.

pub type Period = Duration where it > 0s, "has to be more than 0s"

pub const required_periods = 3

// A watch ends a little before its time is up, so a hundredth of one period is overlooked.
pub fn whole_periods(length: Duration, period: Period) -> Int {
  require length >= 0s

  claim (result >= required_periods) == has_three_periods(length, period)

  (length.micros() + period.micros() / 100) / period.micros()
}

pub spec fn has_three_periods(length: Duration, period: Period) -> Bool {
  100 * length.micros() >= 299 * period.micros()
}

// The time that's left to watch, if too few periods fit in `length`.
pub fn missing_time(length: Duration, period: Period) -> Duration? {
  require length >= 0s

  if whole_periods(length, period) >= required_periods { return none }
  period * required_periods - length
}

expect whole_periods(71h + 45m + 36s, 24h) == 3
expect whole_periods(71h + 45m + 35s, 24h) == 2
expect whole_periods(239h + 50m, 24h) == 10
expect missing_time(71h, 24h) == 1h
expect missing_time(71h + 50m, 24h) is none
