// When and where each method waters. All three are given the same ration, and differ only in how
// they deliver it.
import math
import ./clock
import ./design { Design, Method, stem_x }
import ./grid { Column }
import ./units { milliliter, steps_per_day, steps_per_hour }

// In milliliters a day.
pub type Ration = Int where 100 <= it <= 800
pub const usual_ration = 450

// The ration is settled up in rounds, the first of which starts on the first morning.
const steps_per_round = 3 * steps_per_day

// A method runs for `duration` once in each `period`, from the first morning on.
table Timetable       | period: Int     | duration: Int {
  every_third_morning | steps_per_round | 3 * steps_per_hour
  every_morning       | steps_per_day   | 2 * steps_per_hour
  day_and_night       | steps_per_day   | steps_per_day
}

table timetable(method: Method) -> Timetable? {
  :can  => :every_third_morning
  :pot  => :every_morning
  :drip => :day_and_night
  :hand => none
}

// A planter's ration is counted in *portions*, each of which is what a drip gives in a step. It has
// used those that it was given, turned down or let lapse. A portion gets its size only as it's
// poured, so a change of ration leaves nothing to be made up or held back.

// The portions that it pours in a step.
fn Timetable.pace(self) -> Int { @period / @duration }

// The portions that it has poured by this time.
fn Timetable.portions_by(self, time: Int) -> Int {
  steps = time - clock.morning
  steps.floor_div(@period) * @period + min(steps.floor_mod(@period), @duration) * @pace()
}

// A planter has used no less than a drip would have, and nothing of the next round's.
pub spec fn keeps_to_round(used: Int, time: Int) -> Bool {
  steps = time - clock.morning
  0 <= steps <= used <= steps.ceil_div(steps_per_round) * steps_per_round
}

// The portions that a planter uses at this step. If it's ahead of its method's timetable it waits,
// and if it's behind it catches up at the method's pace. By hand, they lapse at a drip's.
pub fn portions_due(method: Method, used: Int, time: Int) -> Size {
  claim if keeps_to_round(used, time) { keeps_to_round(used + result, time + 1) }

  plan = timetable(method) else Timetable.day_and_night
  (plan.portions_by(time + 1) - used).clamp(0, plan.pace())
}

pub fn is_due(method: Method, used: Int, time: Int) -> Bool {
  method != :hand and portions_due(method, used, time) > 0
}

// When a planter that's ahead of its timetable is next due water, or none if it isn't ahead.
pub fn resumes_at(method: Method, used: Size, time: Int) -> Int? {
  claim (result is not none)
    == (method != :hand and used > used_in_first(time - clock.morning, method))
  claim if result is some(later) {
    later >= time
      and is_due(method, used, later)
      and every step in time..later { not is_due(method, used, step) }
  }

  plan = try timetable(method)
  if used <= plan.portions_by(time) { return none }
  clock.morning + used - used % plan.period + used % plan.period / plan.pace()
}

// The water that's due at this step. Each step's is a difference of two running totals, so that
// rounding can't make one method's ration smaller than another's.
pub fn due(method: Method, ration: Ration, used: Size, time: Int) -> Size {
  claim result == water_due(method, ration, used, time)

  if method == :hand { return 0 }
  daily = ration * milliliter
  daily * (used + portions_due(method, used, time)) / steps_per_day - daily * used / steps_per_day
}

spec fn water_due(method: Method, ration: Ration, used: Size, time: Int) -> Int {
  if method == :hand { return 0 }
  water_in(used + portions_due(method, used, time), ration) - water_in(used, ration)
}

spec fn water_in(portions: Int, ration: Ration) -> Int {
  ration * milliliter * portions / steps_per_day
}

// All that's due in a season's first `steps`.
spec fn due_in_first(steps: Int, method: Method, ration: Ration) -> Int {
  plan = timetable(method) else return 0
  whole = ration * milliliter * (plan.period / steps_per_day)
  steps.floor_div(plan.period) * whole
    + whole * min(steps.floor_mod(plan.period), plan.duration) / plan.duration
}

// At the end of every third day, the can, the drip and the pot have each been due exactly the
// ration for each day so far.
pub proof fn methods_are_due_the_same(method: Method, ration: Ration, days: Size) {
  require days % 3 == 0
  claim due_in_first(days * steps_per_day, method, ration)
    == if method == :hand { 0 } else { days * ration * milliliter }
}

// The portions that a planter has used after a season's first `steps`, if its method never changes.
spec fn used_in_first(steps: Int, method: Method) -> Int {
  plan = timetable(method) else return steps
  steps.floor_div(plan.period) * plan.period
    + plan.period * min(steps.floor_mod(plan.period), plan.duration) / plan.duration
}

// A planter whose method never changes is never ahead or behind. Each step's water is what its
// timetable gives at that step's ration, whatever the ration was before.
pub proof fn one_method_keeps_to_its_timetable(
  method: Method,
  ration: Ration,
  used: Size,
  time: Size,
) {
  spec steps = time - clock.morning

  require steps >= 0 and used == used_in_first(steps, method)

  claim used + portions_due(method, used, time) == used_in_first(steps + 1, method)
  claim water_due(method, ration, used, time)
    == due_in_first(steps + 1, method, ration) - due_in_first(steps, method, ration)

  // The two ways of counting agree before this step, and after it.
  portions_hold_the_water(method, ration, steps)
  portions_hold_the_water(method, ration, steps + 1)
}

proof fn portions_hold_the_water(method: Method, ration: Ration, steps: Int) {
  require steps >= 0
  claim method == :hand
    or due_in_first(steps, method, ration) == water_in(used_in_first(steps, method), ration)
}

// For proofs, one step of a planter's watering: the portions that it had used, and what it was due.
pub data Minute { method: Method, used: Size, due: Size }

// These are a planter's steps from `start` on, none of which was By hand.
spec fn is_log(log: [Minute], ration: Ration, start: Size) -> Bool {
  every k, minute in log {
    minute.method != :hand
      and minute.due == water_due(minute.method, ration, minute.used, start + k)
      and if k == 0 {
        keeps_to_round(minute.used, start)
      } else {
        minute.used == used_after(log[k - 1], start + k - 1)
      }
  }
}

spec fn used_after(minute: Minute, time: Int) -> Int {
  minute.used + portions_due(minute.method, minute.used, time)
}

// A planter is due exactly three days' ration in each round, even if its method changes at every
// step.
pub proof fn a_round_is_three_days_ration(log: [Minute], ration: Ration, start: Size) {
  require (start - clock.morning) % steps_per_round == 0
  require log.size == steps_per_round and is_log(log, ration, start)
  claim log.sum(minute => minute.due) == 3 * ration * milliliter

  water_follows_portions(log, ration, start, steps_per_round - 1)
}

proof fn water_follows_portions(log: [Minute], ration: Ration, start: Size, last: Size) {
  require last < log.size and is_log(log, ration, start)

  spec used = used_after(log[last], start + last)
  claim keeps_to_round(used, start + last + 1)
  claim log[..last + 1].sum(minute => minute.due)
    == water_in(used, ration) - water_in(log[0].used, ration)

  if last > 0 { water_follows_portions(log, ration, start, last - 1) }
}

// The columns that the water falls on, from the first to the last.
pub data Spray { first: Column, last: Column } where first <= last

pub fn Spray.around(x: Int, reach: u8) -> Spray {
  require reach > 0

  middle = x.clamp(1, grid.columns - 1)
  Spray { first: max(middle - reach, 0), last: min(middle + reach, grid.columns) - 1 }
}

// A can has a rose, which spreads its water.
pub const rose_reach = 4

// The can swings from side to side over the plant, twice in each whole watering, and does the same
// while it's making up for lost time.
pub fn can_x(time: Int) -> F32 {
  duration = Timetable.every_third_morning.duration
  progress = F32((time - clock.morning).floor_mod(duration)) / F32(duration)
  stem_x + (progress * 4 * F32(math.pi)).sin() * 10
}

pub fn spray(design: Design, time: Int) -> Spray {
  if design.method != :can { return Spray.around(design.outlet_x(), 1) }
  Spray.around(can_x(time).round().to_int_clamped(), rose_reach)
}
