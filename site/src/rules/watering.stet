// When and where each method waters. All three are given the same ration, and differ only in how
// they deliver it.
import math
import ./clock
import ./design { Design, Method, stem_x }
import ./grid { Column }
import ./units { milliliter, steps_per_day, steps_per_hour }

// In milliliters a day.
pub type Ration = Int where 100 <= it <= 800
pub const usual_ration = 450

// A method runs for `duration` once in each `period`, from the first morning on.
table Timetable       | period: Int       | duration: Int {
  every_third_morning | 3 * steps_per_day | 3 * steps_per_hour
  every_morning       | steps_per_day     | 2 * steps_per_hour
  day_and_night       | steps_per_day     | steps_per_day
}

table timetable(method: Method) -> Timetable? {
  :can  => :every_third_morning
  :pot  => :every_morning
  :drip => :day_and_night
  :hand => none
}

// How far through a watering the method is, from 0.0 to 1.0, or none if it's resting.
pub fn progress(method: Method, time: Int) -> F32? {
  plan = try timetable(method)
  elapsed = (time - clock.morning).floor_mod(plan.period)
  if elapsed < plan.duration { F32(elapsed) / F32(plan.duration) } else { none }
}

// The water that's due at this step. Each step's is a difference of two running totals, so that
// rounding can't make one method's ration smaller than another's.
pub fn due(method: Method, ration: Ration, time: Int) -> Size {
  spec steps = time - clock.morning
  claim result == due_in_first(steps + 1, method, ration) - due_in_first(steps, method, ration)

  plan = timetable(method) else return 0
  elapsed = (time - clock.morning).floor_mod(plan.period)
  if elapsed >= plan.duration { return 0 }

  whole = ration * milliliter * (plan.period / steps_per_day)
  whole * (elapsed + 1) / plan.duration - whole * elapsed / plan.duration
}

// All that's due in a season's first `steps`.
spec fn due_in_first(steps: Int, method: Method, ration: Ration) -> Int {
  plan = timetable(method) else return 0
  whole = ration * milliliter * (plan.period / steps_per_day)
  steps.floor_div(plan.period) * whole
    + whole * min(steps.floor_mod(plan.period), plan.duration) / plan.duration
}

// At the end of every third day, the can, the drip and the pot have each been due exactly the
// ration for each day so far.
pub proof fn methods_are_due_the_same(method: Method, ration: Ration, days: Size) {
  require days % 3 == 0
  claim due_in_first(days * steps_per_day, method, ration)
    == if method == :hand { 0 } else { days * ration * milliliter }
}

// All that's due from `time` on, to a planter that has each of these methods for one step.
spec fn due_over(methods: [Method], ration: Ration, time: Int) -> Int {
  method = methods.first() else return 0
  due_in_first(time - clock.morning + 1, method, ration)
    - due_in_first(time - clock.morning, method, ration)
    + due_over(methods[1..], ration, time + 1)
}

// A planter is due exactly three days' ration in each round, even if its method changes at every
// step, so long as it's never left to be watered by hand.
pub proof fn a_round_is_three_days_ration(methods: [Method], ration: Ration, rounds: Size) {
  require methods.size == 3 * steps_per_day and not methods.has(:hand)
  claim due_over(methods, ration, clock.morning + rounds * 3 * steps_per_day)
    == 3 * ration * milliliter
}

// The columns that the water falls on, from the first to the last.
pub data Spray { first: Column, last: Column } where first <= last

pub fn Spray.around(x: Int, reach: u8) -> Spray {
  require reach > 0

  middle = x.clamp(1, grid.columns - 1)
  Spray { first: max(middle - reach, 0), last: min(middle + reach, grid.columns) - 1 }
}

// A can has a rose, which spreads its water.
pub const rose_reach = 4

// The can swings from side to side over the plant, twice in each watering.
pub fn can_x(time: Int) -> F32 {
  stem_x + ((progress(:can, time) else 0) * 4 * F32(math.pi)).sin() * 10
}

pub fn spray(design: Design, time: Int) -> Spray {
  if design.method != :can { return Spray.around(design.outlet_x, 1) }
  Spray.around(can_x(time).round().to_int_clamped(), rose_reach)
}
