// What judging a series comes to.
import ./cycles { Cycle }
import ./growth { Growth }
import ./shapes { Contest }

pub type Wait = Duration where it >= 1s

pub fn as_wait(length: Duration) -> Wait { max(length, 1s) }

pub table Doubt   | explanation: Str {
  no_cycles       | "No complete cycle has been seen. If the graph is jagged, take readings more often."
  too_few_cycles  | "There are too few complete cycles to judge, however the graph looks."
  too_few_periods | "Too few periods were watched to compare like with like."
  imprecise       | "The growth range is too wide to tell a leak from none."
  unsteady        | "The floor is rising, but not clearly at a steady rate. It may yet level off."
  sinking         | "The floor is still sinking, which could hide a leak."
  stepping        | "The floor has risen in sudden steps, and more may come."
  one_step        | "The floor has risen, but a single step could account for that."
  given_back      | "The floor was rising, but memory has since fallen far below it."
  climbing        | "The floor was level, but memory has now climbed far above its usual peaks."
  just_fell       | "The floor fell suddenly, and too few cycles have been seen since."
  regaining       | "The floor fell suddenly. It's climbing, but hasn't passed its earlier height."
  fell_lately     | "The floor fell suddenly, and too few periods have been watched since."
  rose_lately     | "The floor stepped up, or rose in a gap, and too few periods have been watched since."
  ends_high       | "The floor is above the same hours of every earlier period, and hasn't been quiet since."
  ends_low        | "The floor has gone below its last quiet level, and hasn't been quiet since."
  low_quiet       | "The floor was far lower in its last quiet hours than in those before."
  rarely_quiet    | "The quiet hours have been seen in too few periods."
  came_back       | "The floor has been rising, but it still comes back down to where it was."
  turned_up       | "The floor was lower not long ago, and has been climbing since."
  lull            | "The floor may have jumped in a long pause between lows. The range leaves that out."
  may_be_tooth    | "The floor is rising, but it has done so before and been cleaned up."
  may_be_stair    | "The floor is level now, but it has been climbing in steps."
}

pub type Verdict = leak | no_leak | unsure(doubt: Doubt, wait: Wait)

// The growth over the last `cycle_count` cycles.
pub data Trend { growth: Growth, cycle_count: Size }

pub data Assessment {
  verdict: Verdict,
  cycles: List<Cycle>,
  trend: Trend? = none,
  contest: Contest? = none,
  fall: Size? = none,            // the cycle that ended the floor's last sudden fall
  has_stepped_up: Bool = false,  // whether the floor ever rose suddenly, and stayed up
  has_moved: Bool = false,       // whether the chosen shape stands out from the noise of the lows
  swing_kib: F64 = 0.0,          // from the quietest to the busiest time of a typical period
}
