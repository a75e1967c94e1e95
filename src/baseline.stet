// The baseline is the floor without its swing. It runs straight from each quiet level to the next.
import ./floor { Point, kib_between, rate_between }
import ./stats

pub type Baseline { levels: List<Point> } where levels.size >= 2

pub fn Baseline.new(take levels: List<Point>) -> Baseline {
  require levels.size >= 2

  Baseline { levels }
}

pub fn Baseline.at(self, hour: F64) -> F64 { kib_between(@levels, hour) }

// The growth from each quiet level to the next, in KiB an hour.
pub fn Baseline.rates(self) -> List<F64> {
  List.filled_by(@levels.size - 1, at => rate_between(@levels[at], @levels[at + 1]))
}

pub fn Baseline.rate_at(self, hour: F64) -> F64 {
  next = @levels.partition_point(level => level.hour <= hour).clamp(1, @levels.size - 1)
  rate_between(@levels[next - 1], @levels[next])
}

pub fn Baseline.usual_rate(self) -> F64 { stats.mild_median(@rates()) }
