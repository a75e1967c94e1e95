// The baseline is the floor without its swing. It runs straight from each quiet level to the next,
// apart from any sudden move on the way.
import ./floor { Point, kib_between, rate_between }
import ./moves { Move, MoveSearch }
import ./stats

// A period's growth is compared with that of this many periods on each side.
const neighbors = 2

pub type Baseline {
  levels: List<Point>,  // without the moves
  moved: List<Point>,   // what the moves have added up to, as each one is made
}

pub fn Baseline.new(levels: [Point], moves: [Move]) -> Baseline {
  require levels.size >= 2

  var moved = List<Point>(), kib = 0.0
  for move in moves {
    kib += move.kib
    moved.push(Point { hour: move.hour, kib })
  }

  Baseline {
    levels: levels.map(level => Point { ..level, kib: level.kib - moved_by(moved, level.hour) }),
    moved,
  }
}

fn moved_by(moved: [Point], hour: F64) -> F64 {
  moved[..moved.partition_point(point => point.hour <= hour)].last()?.kib else 0.0
}

pub fn Baseline.moved_kib(self, hour: F64) -> F64 { moved_by(@moved, hour) }

pub fn Baseline.last_move(self) -> Move? {
  last = try @moved.last()
  Move { hour: last.hour, kib: last.kib - (@moved[..@moved.size - 1].last()?.kib else 0.0) }
}

pub fn Baseline.at(self, hour: F64) -> F64 { kib_between(@levels, hour) + @moved_kib(hour) }

// The gradual growth from each quiet level to the next, in KiB an hour.
pub fn Baseline.rates(self) -> List<F64> {
  List.filled_by(@levels.size - 1, at => rate_between(@levels[at], @levels[at + 1]))
}

pub fn Baseline.rate_at(self, hour: F64) -> F64 {
  next = @levels.partition_point(level => level.hour <= hour).clamp(1, @levels.size - 1)
  rate_between(@levels[next - 1], @levels[next])
}

pub fn Baseline.usual_rate(self) -> F64 { stats.mild_median(@rates()) }

// The baseline through these quiet levels, with the sudden moves that account for them. `start`
// and `end` are the ends of the floor, less the typical swing.
pub fn draw_baseline(levels: [Point], search: MoveSearch, start: Point, end: Point) -> Baseline {
  require levels.size >= 2

  rates = Baseline(levels, []).rates()
  var moves = List<Move>()
  for at, rate in rates {
    others = rates[..at].last_items(neighbors) + rates[at + 1..].first_items(neighbors)
    usual = if others.is_empty() { 0.0 } else { stats.mild_median(others) }
    (from, to) = (levels[at].hour, levels[at + 1].hour)
    if search.explain((rate - usual) * (to - from), from, to) is some(move) { moves.push(move) }
  }

  inner = Baseline(levels, moves)
  gained = inner.at(start.hour) - start.kib
  if search.explain_at_end(gained, start.hour, levels[0].hour) is some(move) {
    moves.insert(0, move)
  }

  // A rise since the last quiet hours may be a big story, so only a fall counts there. No quiet
  // period can account for one that has gone below the baseline.
  (since, lost) = (levels[levels.size - 1].hour, min(end.kib - inner.at(end.hour), 0.0))
  fall = if search.went_below(since, hour => inner.at(hour)) {
    search.explain(lost, since, end.hour)
  } else {
    search.explain_at_end(lost, since, end.hour)
  }

  if fall is some(move) { moves.push(move) }
  Baseline(levels, moves)
}
