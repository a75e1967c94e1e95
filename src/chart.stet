// A picture of a series in text, with the floor marked under the teeth.
import ./cycles { Cycle }
import ./series { Sample }
import ./units { duration_text, size_text }

const max_columns = 66
const rows = 10
const label_width = 11

// The readings that fall in one column, in KiB.
data Column { low: Int, high: Int, floor: Int? = none }

// Returns nothing if memory never changed.
pub fn draw(samples: [Sample], cycles: [Cycle]) -> Text {
  sizes = samples.map(sample => sample.held_kib)
  (some(bottom), some(top)) = (sizes.min(), sizes.max()) else return ""
  if bottom == top { return "" }

  columns = gather(samples, cycles)
  var text = ""
  for row in reverse 0..rows {
    var line = axis_label(row, bottom, top).pad_start(label_width) + " │"
    for column in columns {
      line += cell(column, row, kib => bucket(kib, bottom, top, rows))
    }

    text += "{line.trim_end()}\n"
  }

  length = duration_text(Duration.from_ms(samples[samples.size - 1].at_ms - samples[0].at_ms))
  margin = " ".repeat(label_width)
  text + "{margin} └{"─".repeat(columns.size)}\n{margin}  ░ held  ● floor  over {length}\n"
}

fn axis_label(row: Int, bottom: Int, top: Int) -> Text {
  if row == 0 { size_text(F64(bottom)) } else if row == rows - 1 { size_text(F64(top)) } else { "" }
}

// Which of `count` equal parts of low..=high has the value.
fn bucket(value: Int, low: Int, high: Int, count: Int) -> Int {
  (value - low) * count / (high - low + 1)
}

// A column with no readings, as in a gap, is none.
fn gather(samples: [Sample], cycles: [Cycle]) -> List<Column?> {
  (first_ms, last_ms) = (samples[0].at_ms, samples[samples.size - 1].at_ms)
  var columns = List<Column?>()
  columns.grow_to(min(samples.size, max_columns), none)
  for sample in samples {
    at = bucket(sample.at_ms, first_ms, last_ms, columns.size)
    seen = columns[at] else Column { low: sample.held_kib, high: sample.held_kib }
    columns[at] = Column {
      low: min(seen.low, sample.held_kib),
      high: max(seen.high, sample.held_kib),
    }
  }

  for cycle in cycles {
    low = samples[cycle.end]
    at = bucket(low.at_ms, first_ms, last_ms, columns.size)
    edit column = columns[at] else panic("that reading is in this column")
    column.floor = min(column.floor else low.held_kib, low.held_kib)
  }

  columns
}

fn cell(column: Column?, row: Int, row_of: fn(Int) -> Int) -> Str {
  Column { low, high, floor } = column else return " "
  if floor is some(kib) and row_of(kib) == row { return "●" }
  if row_of(low) <= row <= row_of(high) { "░" } else { " " }
}
