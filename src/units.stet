// Sizes and lengths of time, as a person would write them.

pub fn size_text(kib: F64) -> Text {
  if kib.abs() >= 1024.0 * 1024.0 { return "{(kib / 1024.0 / 1024.0).to_fixed(2)} GiB" }
  if kib.abs() >= 1024.0 { return "{(kib / 1024.0).to_fixed(1)} MiB" }
  "{kib.round() + 0.0} KiB"  // Adding 0 turns -0 into 0.
}

// Gives the two largest units, and drops the rest.
pub fn duration_text(length: Duration) -> Text {
  seconds = length.seconds()
  if length < 1s { return "{length.ms()}ms" }
  if length < 1m { return "{seconds}s" }
  if length < 1h { return two_units(seconds / 60, "m", seconds % 60, "s") }
  if length < 48h {
    return two_units(seconds / 3600, "h", seconds / 60 % 60, "m")
  }

  two_units(seconds / 86_400, "d", seconds / 3600 % 24, "h")
}

fn two_units(large: Int, large_unit: Str, small: Int, small_unit: Str) -> Text {
  if small == 0 { "{large}{large_unit}" } else { "{large}{large_unit} {small}{small_unit}" }
}

expect size_text(-0.2) == "0 KiB"
expect size_text(-1536.0) == "-1.5 MiB"
expect size_text(3_145_728.0) == "3.00 GiB"
expect duration_text(250ms) == "250ms"
expect duration_text(90s) == "1m 30s"
expect duration_text(36h) == "36h"
expect duration_text(50h + 5m) == "2d 2h"
