// Small pieces of statistics.
import sorted

pub fn quantile(values: [F64], fraction: F64) -> F64 {
  require values.size > 0

  found = sorted.quantiles(values, [fraction]) else panic("no value here is ever a NaN")
  found[0]
}

pub fn median(values: [F64]) -> F64 {
  require values.size > 0

  quantile(values, 0.5)
}

expect median([9.0, 1.0, 2.0]) == 2.0
