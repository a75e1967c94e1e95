fn lows_at(hours: [Int]) -> List<Point> {
  hours.map(hour => Point { hour: F64(hour), kib: 10.0 * F64(hour) })
}

expect find_lulls(lows_at([0, 1, 2, 5, 6, 7])) == []
expect find_lulls(lows_at([0, 1, 2, 6, 7, 8, 9, 20])) == [3, 7]
expect find_lulls(lows_at([0, 1, 2, 6, 7, 8, 9, 40])) == [7]
expect close_lull(lows_at([0, 1, 9, 10, 12]), 2) == lows_at([0, 1, 1, 2, 4])
