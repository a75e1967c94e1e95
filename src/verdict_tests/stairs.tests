// A floor that has stepped up has to hold before it's cleared, with `--last` or without.
import random
import /src/criteria { Criteria }
import /src/series { Sample }
import /src/test_helpers/draws { between, draw_clean_teeth, draw_day, pick }
import /src/test_helpers/graphs { Teeth, flush_at, hour_of, sawtooth, small_teeth, step_at }
import /src/verdict { assess }
import ./verdicts { noisy_day, verdict_on, verdict_on_last }

fn steps(hour: F64, step_hours: [F64]) -> F64 {
  200.0 + 50.0 * F64(step_hours.count(step_hour => step_hour <= hour))
}

// What came before a staircase.
type Prelude = nothing | flush | early_flush | long_calm | nightly_teeth

data Staircase {
  prelude: Prelude,
  step_hours: List<F64>,  // when each step was over
  rise_hours: F64,
  step_mib: F64,
  longest_hours: F64,  // between two steps
}

fn Prelude.hours(self) -> F64 {
  match self {
    :nothing => 0.0
    :flush => 100.0
    :early_flush => 8.0
    :long_calm => 700.0
    :nightly_teeth => 240.0
  }
}

// Its steps are `least_hours` apart or more, and gain at least 3 MiB an hour.
fn draw_staircase(edit rng: random.Rng, prelude: Prelude, least_hours: F64) -> Staircase {
  usual = least_hours * between(edit rng, 1.0, 2.5)
  waits = List.filled_by(2 + rng.below(8), _ => usual * between(edit rng, 1.0, 1.5))
  Staircase {
    prelude,
    step_hours: List.filled_by(waits.size, at => prelude.hours() + waits[..=at].sum()),
    rise_hours: pick(edit rng, [0.01, 1.0, 3.0, 6.0, 9.0]),
    step_mib: usual * pick(edit rng, [4.5, 15.0]),
    longest_hours: waits[1..].max() else panic("there are two steps"),
  }
}

// The readings until the floor has held for `share` times the longest time between its steps.
fn Staircase.samples(self, teeth: Teeth, share: F64, swing_mib: fn(F64) -> F64) -> List<Sample> {
  hours = @step_hours[@step_hours.size - 1] + share * @longest_hours
  sawtooth(Teeth { ..teeth, hours }, hour => {
    before = match @prelude {
      :flush | :early_flush => 500.0
      :nightly_teeth => 4.0 * hour.floor_mod(24.0)
      else => 0.0
    }

    risen = @step_hours.sum(end => (1.0 + (hour - end) / @rise_hours).clamp(0.0, 1.0))
    300.0 + swing_mib(hour) + if hour < @prelude.hours() { before } else { @step_mib * risen }
  })
}

type Climb = straight | tapering | uneven | with_bursts | with_gaps | after_a_step

test "one step is no leak, once the floor has held since" {
  expect verdict_on(noisy_day(), hour => steps(hour, [5.0])) == :no_leak
  expect verdict_on(noisy_day(), hour => steps(hour, [18.0])) is :unsure(:stepping, wait)
    and 11h < wait < 13h
}

test "steps that may come again aren't cleared in the lull between them" {
  expect verdict_on(noisy_day(), hour => steps(hour, [2.0, 11.0])) is :unsure(:stepping, _)
}

test "slow rises that may come again aren't cleared, but aren't called sudden steps" {
  verdict = verdict_on(noisy_day(), hour => {
    200.0 + 25.0 * ((hour - 1.0).clamp(0.0, 2.0) + (hour - 10.0).clamp(0.0, 2.0))
  })

  expect verdict is :unsure(:unsteady, _)
}

test "a flush doesn't cancel the steps before it" {
  verdict = verdict_on(noisy_day(), hour => {
    800.0 + steps(hour, [2.0, 11.0]) + flush_at(hour, 18.0, 800.0)
  })

  expect verdict is :unsure(:stepping, _)
}

test "two slow steps since a flush have to hold with no stretch too, though the later half is level" {
  (hours, is_cleared) = each((200.0, false), (220.0, true))
  samples = sawtooth(small_teeth(hours), hour => {
    risen = [44.0, 99.0].sum(end => (1.0 + (hour - end) / 12.0).clamp(0.0, 1.0))
    800.0 + flush_at(hour, 24.0, 500.0) + 200.0 * risen
  })

  verdict = assess(samples, Criteria {}).verdict
  expect if is_cleared { verdict == :no_leak } else { verdict is :unsure(:may_be_stair, _) }
}

test "a staircase is cleared just when it has held for twice the longest time between its steps" {
  var rng = random.new(each(0..30))
  (stairs, teeth) =
    (draw_staircase(edit rng, each(Prelude.all), 20.0), draw_clean_teeth(edit rng, 0.0))
  early = stairs.samples(teeth, between(edit rng, 1.0, 1.8), _ => 0.0)
  expect verdict_on_last(early, each(12h, 20h)) != :no_leak
  expect assess(early, Criteria {}).verdict != :no_leak
  expect verdict_on_last(stairs.samples(teeth, 2.3, _ => 0.0), 40h) == :no_leak
}

test "a staircase isn't cleared any sooner beneath the day's swing" {
  var rng = random.new(each(0..20))
  stairs = draw_staircase(edit rng, each(Prelude.nothing, Prelude.flush), 80.0)
  (teeth, day) = (draw_clean_teeth(edit rng, 0.0), draw_day(edit rng))
  samples = stairs.samples(teeth, between(edit rng, 1.0, 1.6), hour => 80.0 * day.busyness(hour))
  expect verdict_on_last(samples, 72h, 24h) != :no_leak
}

test "a floor that has climbed in stairs ever since a fall isn't cleared on one of them" {
  var rng = random.new(each(0..150))
  (stair_hours, rate) = (between(edit rng, 12.0, 48.0), pick(edit rng, [3.0, 10.0]))
  teeth = draw_clean_teeth(edit rng, 100.0 + stair_hours * between(edit rng, 2.5, 25.0))
  samples = sawtooth(teeth, hour => {
    count = (max(hour - 100.0, 0.0) / stair_hours).floor()
    900.0 + flush_at(hour, 100.0, 500.0) + count * rate * stair_hours
  })

  expect verdict_on_last(samples, each(8h, 12h, 24h)) != :no_leak
}

test "stairs are cleared once they've stopped, or if they stay within the tolerance" {
  (mib, hours, is_cleared) = each((100.0, 40.0, false), (100.0, 56.0, true), (12.0, 20.0, true))
  samples = sawtooth(small_teeth(196.0 + hours), hour => {
    900.0 + flush_at(hour, 100.0, 500.0) + mib * ((hour - 100.0).clamp(0.0, 96.0) / 24.0).floor()
  })

  expect (verdict_on_last(samples, 12h) == :no_leak) == is_cleared
}

test "a smooth climb or one step since a fall doesn't keep a level stretch from being cleared" {
  var rng = random.new(each(0..30))
  (rate, step_mib) = each((4.0, 0.0), (0.0, 400.0))
  samples = sawtooth(draw_clean_teeth(edit rng, 196.0), hour => {
    900.0 + flush_at(hour, 100.0, 500.0) + rate * min(hour, 172.0) + step_at(hour, 170.0, step_mib)
  })

  expect verdict_on_last(samples, 24h) == :no_leak
}

test "one climb that has stopped is cleared, however it went" {
  var rng = random.new(each(0..30))
  (kind, rate) = (each(Climb.all), pick(edit rng, [1.5, 4.0, 20.0]))
  (began, hours) = (pick(edit rng, [0.0, 60.0]), between(edit rng, 60.0, 300.0))
  whole = sawtooth(draw_clean_teeth(edit rng, began + hours + 24.0), hour => {
    time = (hour - began).clamp(0.0, hours)
    300.0 + rate * time + match kind {
      :tapering => rate * time * (1.0 - time / hours)
      :uneven => rate * 2.0 * (time / 4.0).sin()
      :with_bursts => if time < hours and time.floor_mod(24.0) > 21.0 { 500.0 } else { 0.0 }
      :after_a_step => step_at(hour, 20.0, 200.0)
      else => 0.0
    }
  })

  samples = whole.filter(sample => {
    time = hour_of(sample) - began
    kind != :with_gaps or time > hours or time.floor_mod(40.0) < 30.0
  })

  expect verdict_on_last(samples, 24h) == :no_leak
}
