// The four shapes that a floor may have, and the contest between them.
import ./floor { Point, condense, page_kib, span_hours }
import ./stats { Line }

pub const min_points = 8
const max_points = 60
const max_steps = 4

// A shape is still in the running if it misses by no more than this many times the least miss.
const tie_factor = 1.25

pub table Shape | title: Str {
  flat          | "flat floor"
  leveling      | "leveling curve"
  steps         | "sudden steps"
  growth        | "steady growth"
}

// A stretch of floor between two steps.
data Level { from_hour: F64, kib: F64 }

// A cache either fills ever more slowly, or fills steadily until it reaches its limit.
type Warming = tapering(time_constant: F64) | capped(full_after: F64)

type Curve =
  | flat(kib: F64)
  | leveling(from_hour: F64, warming: Warming, scale: Line)
  | steps(List<Level>)
  | growth(Line)

// From 0 for an empty cache to 1 for a full one.
fn Warming.fullness(self, hours: F64) -> F64 {
  match self {
    :tapering(time_constant) => 1.0 - (-hours / time_constant).exp()
    :capped(full_after) => min(hours / full_after, 1.0)
  }
}

fn Curve.at(self, hour: F64) -> F64 {
  match self {
    :flat(kib) => kib
    :leveling(from_hour, warming, scale) => scale.at(warming.fullness(hour - from_hour))
    :steps(levels) => (levels.last_where(level => level.from_hour <= hour) else levels[0]).kib
    :growth(line) => line.at(hour)
  }
}

fn Curve.parameter_count(self) -> Int {
  match self {
    :flat(_) => 1
    :leveling(_, _, _) => 3
    :steps(levels) => 2 * levels.size - 1
    :growth(_) => 2
  }
}

fn Curve.squared_error(self, points: [Point]) -> F64 {
  points.sum(point => (point.kib - @at(point.hour)).powi(2))
}

// The Bayesian information criterion, by which each parameter has to earn its place. Less is
// better.
fn Curve.cost(self, points: [Point]) -> F64 {
  count = F64(points.size)
  variance = @squared_error(points) / count + page_kib * page_kib
  count * variance.ln() + 2.0 * F64(@parameter_count()) * count.ln()
}

fn fit(shape: Shape, points: [Point]) -> Curve {
  match shape {
    :flat => :flat(mean_kib(points))
    :leveling => fit_leveling(points)
    :steps => :steps(fit_levels(points))
    :growth => :growth(fit_rising(points, hour => hour))
  }
}

fn mean_kib(points: [Point]) -> F64 { stats.mean(points.map(point => point.kib)) }

// Neither a leak nor a cache goes down, so the best fit to a falling floor is level.
fn fit_rising(points: [Point], x_at: fn(F64) -> F64) -> Line {
  line = stats.fit_line(points.map(point => x_at(point.hour)), points.map(point => point.kib))
  if line.slope > 0.0 { line } else { Line { intercept: mean_kib(points), slope: 0.0 } }
}

// Only curves that have mostly leveled off by the last point are tried. A slower one could pass for
// a straight line, and would hide every leak.
fn fit_leveling(points: [Point]) -> Curve {
  (from_hour, span) = (points[0].hour, span_hours(points))
  var curves = List<Curve>()
  for rank in 0..24 {
    tapering = Warming.tapering(0.5 * span * F64(0.85).powi(rank))
    capped = Warming.capped(0.9 * span * F64(rank + 1) / 24.0)
    for warming in [tapering, capped] {
      scale = fit_rising(points, hour => warming.fullness(hour - from_hour))
      curves.push(:leveling(from_hour, warming, scale))
    }
  }

  curves.min_by(curve => curve.squared_error(points)) else panic("some curves were tried")
}

// Adds the step that helps most, for as long as one is worth its cost.
fn fit_levels(points: [Point]) -> List<Level> {
  var starts: List<Int> = [0]
  while starts.size <= max_steps {
    cost_with = List.filled_by(points.size, at => {
      Curve.steps(levels_from(points, with_start(starts, at))).cost(points)
    })

    // Position 0 is already a start, so it stands for adding no step.
    best = cost_with.find_min_by(cost => cost) else panic("there are points")
    if starts.has(best) { break }
    starts = with_start(starts, best)
  }

  levels_from(points, starts)
}

fn with_start(starts: [Int], at: Int) -> List<Int> {
  var all = copy starts
  all.push_unique(at)
  all.sorted()
}

fn levels_from(points: [Point], starts: [Int]) -> List<Level> {
  List.filled_by(starts.size, index => {
    run = points[starts[index]..(starts.get(index + 1) else points.size)]
    Level { from_hour: run[0].hour, kib: mean_kib(run) }
  })
}

// Fits the shape to the floor up to some point, predicts the next sixth of the floor, and does that
// again from each later point. Returns the median miss, so that a step, which no shape can foresee,
// doesn't decide the contest.
fn forecast_miss(shape: Shape, points: [Point]) -> F64 {
  horizon = max(points.size / 6, 2)
  var misses = List<F64>()
  for known in max(points.size / 3, 4)..=points.size - horizon {
    curve = fit(shape, points[..known])
    for later in points[known..known + horizon] {
      misses.push((later.kib - curve.at(later.hour)).abs())
    }
  }

  stats.median(misses)
}

pub data Score { shape: Shape, miss_kib: F64 }

pub data Contest {
  scores: List<Score>,
  winner: Shape,
  rise_hours: List<F64>,  // when the floor stepped up, if it's read as steps
}

// Steady growth wins only if it predicts clearly better than all the others. Between those, a tie
// goes to the one that best describes the whole floor.
pub fn compare_shapes(floor: [Point]) -> Contest {
  require floor.size >= min_points

  points = condense(floor, max_points)
  scores = Shape.all.map(shape => Score { shape, miss_kib: forecast_miss(shape, points) })
  least = scores.map(score => score.miss_kib).min() else panic("there are four shapes")
  rivals = scores.filter(score => {
    score.shape != :growth and score.miss_kib <= tie_factor * least + page_kib
  })

  best_rival = rivals.min_by(score => fit(score.shape, points).cost(points))
  Contest { scores, winner: best_rival?.shape else :growth, rise_hours: rise_hours(points) }
}

fn rise_hours(points: [Point]) -> List<F64> {
  levels = fit_levels(points)
  var hours = List<F64>()
  for at in 1..levels.size {
    if levels[at].kib > levels[at - 1].kib { hours.push(levels[at].from_hour) }
  }

  hours
}

// From the lowest to the highest point of a shape that's fitted to the whole floor.
pub fn Shape.height_kib(self, floor: [Point]) -> F64 {
  points = condense(floor, max_points)
  curve = fit(self, points)
  sizes = points.map(point => curve.at(point.hour)).sorted_by(kib => kib)
  sizes[sizes.size - 1] - sizes[0]
}
