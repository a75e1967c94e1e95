// Sizes and lengths of time, as a person would write them.
import settings

// A size on the command line, such as 512K or 2M.
pub type SizeOption { pub readonly kib: Int } where kib > 0

pub const one_mib = SizeOption { kib: 1024 }

pub SizeOption is Shown, FromText {
  misfit = "must be a size of 1K or more, such as 512K or 2M"

  fn text(self) -> Text {
    if @kib % 1024 == 0 { "{@kib / 1024}M" } else { "{@kib}K" }
  }

  fn read(text: Str) -> SizeOption? {
    kib = (try settings.SizeBase.binary.parse_size(text)) / 1024
    if kib > 0 { SizeOption { kib } } else { none }
  }
}

pub fn size_text(kib: F64) -> Text {
  if kib.abs() >= 1024.0 * 1024.0 { return "{(kib / 1024.0 / 1024.0).to_fixed(2)} GiB" }
  if kib.abs() >= 1024.0 { return "{(kib / 1024.0).to_fixed(1)} MiB" }
  "{kib.round() + 0.0} KiB"  // Adding 0 turns -0 into 0.
}

// Gives the two largest units, and drops the rest.
pub fn duration_text(length: Duration) -> Text {
  seconds = length.seconds()
  if length < 1s { return "{length.ms()}ms" }
  if length < 1m { return "{seconds}s" }
  if length < 1h { return two_units(seconds / 60, "m", seconds % 60, "s") }
  if length < 48h {
    return two_units(seconds / 3600, "h", seconds / 60 % 60, "m")
  }

  two_units(seconds / 86_400, "d", seconds / 3600 % 24, "h")
}

// The shortest length from this one up that `duration_text` gives in full.
pub fn round_up_to_shown(length: Duration) -> Duration {
  length.round_up(if length < 1h { 1s } else if length < 48h { 1m } else { 1h })
}

fn two_units(large: Int, large_unit: Str, small: Int, small_unit: Str) -> Text {
  if small == 0 { "{large}{large_unit}" } else { "{large}{large_unit} {small}{small_unit}" }
}

expect size_text(-0.2) == "0 KiB"
expect size_text(-1536.0) == "-1.5 MiB"
expect size_text(3_145_728.0) == "3.00 GiB"
expect duration_text(250ms) == "250ms"
expect duration_text(90s) == "1m 30s"
expect round_up_to_shown(50h + 5m) == 51h
expect round_up_to_shown(90s) == 90s
expect duration_text(36h) == "36h"
expect duration_text(50h + 5m) == "2d 2h"
