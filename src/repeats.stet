// What more a verdict needs when the load repeats.
part of verdict

// It takes this many cycles to see that the quiet hours have come.
const cycles_to_see_quiet = 3

// With a period, a verdict also has to hold when like is compared with like.
fn Evidence.check_repeats(self, take found: Assessment) -> Assessment {
  claim identical(result, Assessment { ..found, verdict: result.verdict })
  claim if @criteria.period is none { identical(result, found) }
  claim result.verdict == found.verdict or is_held_back_for_period(found.verdict, result.verdict)
  claim is_no_leak_if_it_comes_back(result.verdict, @samples, @cycles, @criteria)

  period = @criteria.period else return found
  doubted: Verdict? = match found.verdict {
    :leak => came_back(@samples, @cycles, @criteria, least_wait: @least_wait())
      else @rare_quiet(period)
      else grew_in_one_period(self, found.trend else panic("a verdict has a range"), period)
      else grew_by_one_step(self, found.trend else panic("a verdict has a range"), period)
    :no_leak => @recent_move(period)
      else @rare_quiet(period)
      else @odd_ending(found.trend else panic("a verdict has a range"), period)
      else @low_quiet(period)
      else @regained_flush(period)
    :unsure(doubt, wait)
      if doubt is :just_fell | :stepping and @recent_move(period) is some(:unsure(_, more)) =>
        :unsure(doubt, max(wait, more))
    :unsure(_, _) => none
  }

  Assessment { ..found, verdict: doubted else found.verdict }
}

// A doubt is kept, though with a longer wait. A verdict can only give way to a doubt of this kind.
spec fn is_held_back_for_period(before: Verdict, after: Verdict) -> Bool {
  if before is :unsure(doubt, _) {
    after is :unsure(same, _) and same == doubt
  } else {
    after is :unsure(
      :came_back | :rarely_quiet | :unsteady | :one_step | :rose_lately | :fell_lately | :ends_high
        | :ends_low | :low_quiet | :turned_up,
      _,
    )
  }
}

// What follows a step or a sudden fall can only be compared with itself.
fn Evidence.recent_move(self, period: Period) -> Verdict? {
  claim result is none | some(:unsure(:rose_lately | :fell_lately, _))

  if @floor.size < growth.min_points { return none }
  in_readings = if @traffic is some(traffic) and traffic.points.size > @floor.size {
    find_move_in_readings(@samples, traffic, period)
  } else {
    none
  }

  move = try (in_readings
    else find_recent_move(@samples, @cycles, @floor, @fall, @least_jump_kib(), period))
  :unsure(if move.direction == :up { :rose_lately } else { :fell_lately }, as_wait(move.missing))
}

// Gaps can leave three periods' worth of readings with few quiet hours among them.
fn Evidence.rare_quiet(self, period: Period) -> Verdict? {
  missing = try @traffic?.quiet_periods_missing()
  if missing > 0 { :unsure(:rarely_quiet, as_wait(period * missing)) } else { none }
}

// Since the last quiet hours, a rise can't be told from a busy time, nor a fall be measured.
fn Evidence.odd_ending(self, trend: Trend, period: Period) -> Verdict? {
  claim result is none | some(:unsure(:ends_high | :ends_low, _))

  has_sunk = @traffic?.has_sunk_since_quiet(@least_jump_kib()) else false
  if not has_sunk and not @ends_high(trend, period) { return none }

  end_hour = as_point(@samples[@samples.size - 1], @samples[0]).hour
  until_quiet = from_hours(@traffic?.swing.hours_to_quietest(end_hour) else in_hours(period))
  wait = until_quiet + min(@usual_cycle_time() * cycles_to_see_quiet, period / 4)
  :unsure(if has_sunk { :ends_low } else { :ends_high }, as_wait(wait))
}

// A fall in the last quiet hours may have too few lows after it to be seen as sudden, and the
// baseline then sinks smoothly to it.
fn Evidence.low_quiet(self, period: Period) -> Verdict? {
  [earlier, later] = (try @traffic?.quiet[..]).last_items(2) else return none
  tolerated = @tolerance() * (later.level.hour - earlier.level.hour)
  has_fallen = earlier.level.kib - later.level.kib > tolerated + @least_jump_kib()
  if has_fallen { :unsure(:low_quiet, as_wait(period)) } else { none }
}

// A flush in the busy hours leaves no trace in the baseline once the floor has climbed back.
fn Evidence.regained_flush(self, period: Period) -> Verdict? {
  is_regaining = try @traffic?.is_regaining_flush(@least_jump_kib(), @tolerance())
  if is_regaining { :unsure(:turned_up, as_wait(period)) } else { none }
}

// The periods before a sudden fall are no excuse for a high ending.
fn Evidence.ends_high(self, trend: Trend, period: Period) -> Bool {
  since = @since_fall()
  lows = if @traffic is some(traffic) {
    traffic.points.filter(point => point.hour >= since[0].hour)
  } else {
    thin_out(since, in_hours(period))
  }

  if lows.size < 3 { return false }

  ending = Ending {
    period_hours: in_hours(period),
    quiet_hour: @traffic?.quiet.last()?.level.hour else lows[lows.size - 1].hour,
    rate: trend.growth.rate,
    least_kib: @least_jump_kib(),
  }

  ending.is_above_earlier(lows)
}
