// Rates are in KiB an hour, so the floor's times are in hours.

pub const ms_per_hour = 3_600_000.0

pub fn in_hours(length: Duration) -> F64 { length.float_seconds() / 3600.0 }

pub fn from_hours(hours: F64) -> Duration {
  Duration.from_ms((hours * ms_per_hour).to_int_clamped())
}

// What a rate adds up to in this time. Multiplying first keeps a whole amount exact, where going by
// `in_hours` can leave it a hair short.
pub fn gained_in(ms: Int, per_hour: F64) -> F64 { per_hour * F64(ms) / ms_per_hour }

expect gained_in(69 * 60_000, 100.0) == 115.0
