// The last stretch of a series, which is all that `--last` judges.
import ./cycles { watched }
import ./series { Sample }

pub type Length = Duration where it > 0s, "has to be more than 0s"

// The position of the stretch's first reading. With no length, the stretch is the whole series.
pub fn stretch_start(samples: [Sample], last: Length?) -> Size {
  require samples.size > 0

  claim result < samples.size
  claim if last is some(length) {
    (every at in result..samples.size { age(samples, at) <= length })
      and (result == 0 or age(samples, result - 1) > length)
  } else {
    result == 0
  }

  length = last else return 0
  from_ms = samples[samples.size - 1].at_ms - length.ms()
  too_old = samples.find_last_where(sample => sample.at_ms < from_ms) else return 0
  too_old + 1
}

// How long before the last reading this one was taken.
spec fn age(samples: [Sample], at: Int) -> Duration {
  Duration.from_ms(samples[samples.size - 1].at_ms - samples[at].at_ms)
}

// Whether the stretch leaves any of the series out.
pub fn is_cut(samples: [Sample], last: Length?) -> Bool {
  require samples.size > 0

  stretch_start(samples, last) > 0
}

pub fn in_stretch(samples: [Sample], last: Length?) -> [Sample] {
  require samples.size > 0

  samples[stretch_start(samples, last)..]
}

// It may take the pause before the stretch to tell that the first one in it is a gap.
pub fn watched_in_stretch(samples: [Sample], last: Length?) -> Duration {
  require samples.size > 0

  watched(samples, from: stretch_start(samples, last))
}
