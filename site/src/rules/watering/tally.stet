// How far one planter has got through its ration, and so what it's due next.
part of watering

// `used` is in portions, and `missed` is in parts.
pub data Tally { used: Size = 0, missed: Size = 0 } where missed <= used * parts_per_portion

// When the ration water that it really got runs out at a drip's pace, in millionths of a step since
// the first morning.
spec fn Tally.lasts_until(self) -> Int { @used * parts_per_portion - @missed }

// It has used no less than a drip would have, and nothing of the next round's.
pub spec fn Tally.keeps_to_round(self, time: Int) -> Bool {
  steps = time - clock.morning
  0 <= steps * parts_per_portion <= @lasts_until()
    and @used <= steps.ceil_div(steps_per_round) * steps_per_round
}

// The portions that a planter uses at this step. If it's ahead of its method's timetable it waits,
// and if it's behind it catches up at the method's pace. By hand, they lapse at a drip's.
fn Tally.portions_due(self, method: Method, time: Int) -> Size {
  plan = timetable(method) else Timetable.day_and_night
  (plan.portions_by(time + 1) - @used).clamp(0, plan.pace())
}

pub fn Tally.is_due(self, method: Method, time: Int) -> Bool {
  method != :hand and @portions_due(method, time) > 0
}

// The water that's due at this step. Each step's is a difference of two running totals, so that
// rounding can't make one method's ration smaller than another's.
pub fn Tally.due(self, method: Method, ration: Ration, time: Int) -> Size {
  claim result == @water_due(method, ration, time)

  if method == :hand { return 0 }
  daily = ration * milliliter
  daily * (@used + @portions_due(method, time)) / steps_per_day - daily * @used / steps_per_day
}

spec fn Tally.water_due(self, method: Method, ration: Ration, time: Int) -> Int {
  if method == :hand { return 0 }
  water_in(@used + @portions_due(method, time), ration) - water_in(@used, ration)
}

// When a planter that's ahead of its timetable is next due water, or none if it isn't ahead.
pub fn Tally.resumes_at(self, method: Method, time: Int) -> Int? {
  claim (result is not none)
    == (method != :hand and @used > used_in_first(time - clock.morning, method))
  claim if result is some(later) {
    later >= time
      and @is_due(method, later)
      and every step in time..later { not @is_due(method, step) }
  }

  plan = try timetable(method)
  if @used <= plan.portions_by(time) { return none }
  clock.morning + @used - @used % plan.period + @used % plan.period / plan.pace()
}

// Rounding puts a step's count out by fewer parts than this. Its water is a whole number of
// nanoliters, and at the smallest ration one of those is 14.4 parts. Turning what was given and
// what was missed into parts loses up to one more each. That's 16.4, and this is a round figure.
const rounding_slack = 20

// The tally after the step at this time, in which a planter was `given` some of what it was due.
pub fn Tally.after_step(self, method: Method, ration: Ration, given: Size, time: Int) -> Tally {
  claim if @keeps_to_round(time) { result.keeps_to_round(time + 1) }
  claim is_fair(Step { method, given, before: self, after: result }, ration, time)

  // Its water lasts longer by just what it was given, and never runs out before the clock does.
  spec longer = @lasts_until() + given * steps_per_day / ration
  spec clock_in_parts = (time + 1 - clock.morning) * parts_per_portion
  claim (result.lasts_until() - max(longer, clock_in_parts)).abs() < rounding_slack

  portions = @portions_due(method, time)
  shortfall: Size = @due(method, ration, time) - given
  proof parts_hold_the_water(self, ration, portions, given)
  (used, missed) = (@used + portions, @missed + shortfall * steps_per_day / ration)
  Tally { used, missed: min(missed, (used - (time + 1 - clock.morning)) * parts_per_portion) }
}

// The parts that were given and those that were missed make up a step's portions, near enough.
proof fn parts_hold_the_water(tally: Tally, ration: Ration, portions: Size, given: Size) {
  spec water = water_in(tally.used + portions, ration) - water_in(tally.used, ration)
  spec in_parts = given * steps_per_day / ration + (water - given) * steps_per_day / ration
  claim if given <= water {
    (in_parts - portions * parts_per_portion).abs() < rounding_slack
  }
}

// A new method starts from the step in which the water that was really got runs out.
pub fn Tally.for_new_method(self) -> Tally {
  claim result.missed == 0 and result.used == @lasts_until().ceil_div(parts_per_portion)

  Tally { used: @used - @missed / parts_per_portion }
}
