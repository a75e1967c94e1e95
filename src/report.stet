// The report that's printed for a history.
import time
import ./cycles { Drop, find_cycles }
import ./series { History, Series }
import ./units { duration_text, size_text }

pub fn describe(history: History, min_drop: Drop) -> Text {
  var text = ""
  for index, series in history.series {
    text += heading(series, index + 1, history.series.size)
    text += "Cycles:   {find_cycles(series.samples, min_drop).size} complete\n"
  }

  text
}

fn heading(series: Series, number: Int, count: Int) -> Text {
  (pid, _) = series.first.process.cut(':')
  readings = series.samples.size.with_noun("reading", "readings")
  began = time.format(Moment.from_seconds(series.first.time.seconds()))
  held = size_text(F64(series.last.sample().held_kib))
  swapped = size_text(F64(series.last.swapped_kib))
  "Series {number} of {count}: process {pid}, from {began}\n"
    + "Watched:  {duration_text(series.length())}, {readings}\n"
    + "Held:     {held} at the last reading, with {swapped} of it in swap\n"
}
