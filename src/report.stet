// The report that's printed for a history.
import time
import ./assessment { Assessment, Trend, Verdict }
import ./chart
import ./criteria { Criteria }
import ./cycles { are_complete, watched }
import ./periods { required_periods, whole_periods }
import ./promises
import ./series { History, Series }
import ./shapes { Contest }
import ./stretch { in_stretch, is_cut, watched_in_stretch }
import ./units { duration_text, round_up_to_shown, size_text }
import ./verdict { assess }

// With this much watching and no period, a day's traffic may be what keeps a verdict unsure.
const hint_after = 48h

const flat_floor = "The floor is flat."

pub data Report { text: Text, latest_verdict: Verdict }

// Each series is judged alone. The latest one has the last word, since a restart may have been a
// fix, and only that one can be watched any longer.
pub fn build(history: History, criteria: Criteria) -> Report {
  require history.series.size > 0

  claim result.latest_verdict == assess_latest(history, criteria).verdict

  // An unsure report ends by saying how long to watch.
  claim if result.latest_verdict is :unsure(_, wait) {
    result.text.ends_with(
      row("Next:", advice(history.series[history.series.size - 1], wait, criteria))
    )
  }

  count = history.series.size
  var text = ""
  for index, series in history.series[..count - 1] {
    text += heading(series, index + 1, count)
    text += summary(series, assess_earlier(series, criteria), criteria)
    text += "\n"
  }

  (latest, assessment) = (history.series[count - 1], assess_latest(history, criteria))
  text += heading(latest, count, count)
  text += details(latest, assessment, criteria)
  Report { text, latest_verdict: assessment.verdict }
}

pub fn assess_latest(history: History, criteria: Criteria) -> Assessment {
  require history.series.size > 0

  claim if result.cycles.size < criteria.required_cycles { result.verdict is :unsure(_, _) }
  claim promises.agrees_with_range(result, criteria)
  claim promises.is_cleared_only_if_not_sinking(result, criteria)
  claim {
    samples = history.series[history.series.size - 1].samples
    length = watched_in_stretch(samples, criteria.last)
    are_complete(result.cycles, in_stretch(samples, criteria.last), criteria.min_drop)
      and promises.waits_for_periods(result.verdict, length, criteria)
  }

  claim {
    series = history.series[history.series.size - 1]
    identical(result, assess(series.samples, criteria, has_ended: series.was_seen_to_end))
  }

  latest = history.series[history.series.size - 1]
  assess(latest.samples, criteria, has_ended: latest.was_seen_to_end)
}

// An earlier series has ended, and `--last` doesn't cut it.
fn assess_earlier(series: Series, criteria: Criteria) -> Assessment {
  assess(series.samples, Criteria { ..criteria, last: none }, has_ended: true)
}

fn row(label: Str, value: Str) -> Text { "{label.pad_end(10)}{value}\n" }

fn heading(series: Series, number: Int, count: Int) -> Text {
  (pid, _) = series.first.process.cut(':')
  began = series.first.time
  clock = time.time_of_day(began)
  start = "{time.date(began)} {clock.hour.zero_pad(2)}:{clock.minute.zero_pad(2)} UTC"
  readings = series.samples.size.with_noun("reading", "readings")
  "Series {number} of {count}: process {pid}, from {start}\n"
    + row("Watched:", "{watched_text(series)}, {readings}")
}

fn watched_text(series: Series) -> Text {
  (seen, whole) = (duration_text(watched(series.samples)), duration_text(series.length()))
  if seen == whole { seen } else { "{seen} in {whole}" }
}

fn summary(series: Series, assessment: Assessment, criteria: Criteria) -> Text {
  cycles_row(assessment, criteria)
    + period_row(watched(series.samples), criteria)
    + growth_row(assessment.trend, criteria)
    + row("Verdict:", headline(assessment.verdict))
}

fn details(series: Series, assessment: Assessment, criteria: Criteria) -> Text {
  held = size_text(F64(series.last.sample().held_kib))
  swapped = size_text(F64(series.last.swapped_kib))
  length = watched_in_stretch(series.samples, criteria.last)
  var text = judged_row(series, criteria)
  text += row("Held:", "{held} at the last reading, with {swapped} of it in swap")
  text += chart.draw(in_stretch(series.samples, criteria.last), assessment.cycles)
  text += cycles_row(assessment, criteria)
  text += period_row(length, criteria)
  text += swing_row(length, assessment, criteria)
  if assessment.contest is some(contest) { text += shape_rows(contest) }
  text += growth_row(assessment.trend, criteria)
  text += row("Verdict:", "{headline(assessment.verdict)}. {explanation(assessment)}")
  if assessment.verdict is :unsure(_, wait) {
    text += hint_row(length, criteria)
    text += row("Next:", advice(series, wait, criteria))
  }

  text
}

fn judged_row(series: Series, criteria: Criteria) -> Text {
  last = criteria.last else return ""
  if not is_cut(series.samples, criteria.last) { return "" }
  readings = in_stretch(series.samples, last).size.with_noun("reading", "readings")
  row("Judged:", "the last {duration_text(last)}, {readings}")
}

fn hint_row(length: Duration, criteria: Criteria) -> Text {
  if criteria.period is not none or length < hint_after { return "" }
  row("Hint:", "If the load repeats each day, try --period 24h.")
}

fn advice(series: Series, wait: Duration, criteria: Criteria) -> Text {
  needed = if series.was_seen_to_end {
    watched_in_stretch(series.samples, criteria.last) + wait
  } else {
    wait
  }

  // Periods are counted closely, so the minutes that would be left off could matter.
  length = duration_text(if criteria.period is none { needed } else { round_up_to_shown(needed) })
  if series.was_seen_to_end {
    return "This run has ended. Watch the next one for about {length}."
  }

  if is_cut(series.samples, criteria.last) {
    return "Watch for about {length} more, and add that to --last."
  }

  "Watch for about {length} more."
}

fn cycles_row(assessment: Assessment, criteria: Criteria) -> Text {
  row("Cycles:", "{assessment.cycles.size} complete ({criteria.required_cycles} required)")
}

fn period_row(length: Duration, criteria: Criteria) -> Text {
  period = criteria.period else return ""
  count = whole_periods(length, period)
  row("Period:", "{duration_text(period)}, {count} watched ({required_periods} required)")
}

fn swing_row(length: Duration, assessment: Assessment, criteria: Criteria) -> Text {
  period = criteria.period else return ""
  if whole_periods(length, period) < required_periods { return "" }
  row("Swing:", "{size_text(assessment.swing_kib)} in a typical period")
}

fn shape_rows(contest: Contest) -> Text {
  var text = row("Shapes:", "how far each typically missed the lows that came later")
  for score in contest.scores {
    mark = if score.shape == contest.winner { "  <- chosen" } else { "" }
    text += row(
      "",
      "{score.shape.title.pad_end(15)}{size_text(score.miss_kib).pad_start(11)}{mark}",
    )
  }

  text
}

fn growth_row(trend: Trend?, criteria: Criteria) -> Text {
  Trend { growth, cycle_count } = trend else return row("Growth:", "not known yet")
  range = "{size_text(growth.low())} to {size_text(growth.high())} an hour"
  tolerance = size_text(F64(criteria.tolerance))
  row("Growth:", "{range} over the last {cycle_count} cycles ({tolerance} tolerated)")
}

table headline(verdict: Verdict) -> Str {
  :leak         => "LEAK"
  :no_leak      => "NO LEAK"
  :unsure(_, _) => "UNSURE"
}

fn explanation(assessment: Assessment) -> Str {
  match assessment.verdict {
    :leak => "The floor is rising steadily, and shows no sign of leveling off."
    :unsure(doubt, _) => doubt.explanation
    :no_leak if assessment.fall is not none =>
      "The floor fell suddenly, and its growth is now within the tolerance."
    // In noise, any shape may happen to predict best.
    :no_leak if not assessment.has_moved => flat_floor
    :no_leak if assessment.trend is some(trend) and trend.growth.high() < 0.0 =>
      "The floor is falling."
    :no_leak => match assessment.contest?.winner else panic("a floor is cleared after a contest") {
      :flat => flat_floor
      :leveling => "The floor rose and then leveled off, as a warming cache does."
      :steps if assessment.has_stepped_up => "The floor moved in sudden steps, and has held since."
      :steps => "The floor has moved, but its growth is now within the tolerance."
      :growth => "The floor is creeping up, but within the tolerance."
    }
  }
}
