// When each method waters. All three are given the same ration, and differ only in how
// they deliver it.
import ./clock
import ./design { Method }
import ./units { milliliter, steps_per_day, steps_per_hour }

// In milliliters a day.
pub type Ration = Int where 100 <= it <= 800
pub const usual_ration = 450

// The ration is settled up in rounds, the first of which starts on the first morning.
const steps_per_round = 3 * steps_per_day

// A method runs for `duration` once in each `period`, from the first morning on.
table Timetable       | period: Int     | duration: Int {
  every_third_morning | steps_per_round | 3 * steps_per_hour
  every_morning       | steps_per_day   | 2 * steps_per_hour
  day_and_night       | steps_per_day   | steps_per_day
}

pub const can_duration = Timetable.every_third_morning.duration

table timetable(method: Method) -> Timetable? {
  :can  => :every_third_morning
  :pot  => :every_morning
  :drip => :day_and_night
  :hand => none
}

// A planter's ration is counted in *portions*, each of which is what a drip gives in a step. It has
// used those that it was given, turned down or let lapse. A portion gets its size only as it's
// poured, so a change of ration leaves nothing to be made up or held back.

// The portions that it pours in a step.
fn Timetable.pace(self) -> Int { @period / @duration }

// The portions that it has poured by this time.
fn Timetable.portions_by(self, time: Int) -> Int {
  steps = time - clock.morning
  steps.floor_div(@period) * @period + min(steps.floor_mod(@period), @duration) * @pace()
}

// A portion has this many *parts*, so a part is a nanoliter a day for each milliliter of the
// ration.
const parts = milliliter

// How far a planter has got through its ration. Of the portions that it has `used`, it never got
// `missed` parts. Those are forgotten as their time passes, since they're not to be made up.
pub data Tally { used: Size = 0, missed: Size = 0 } where missed <= used * parts

// When the ration water that it really got runs out at a drip's pace, in millionths of a step since
// the first morning.
spec fn Tally.lasts_until(self) -> Int { @used * parts - @missed }

// A planter has used no less than a drip would have, and nothing of the next round's.
pub spec fn keeps_to_round(tally: Tally, time: Int) -> Bool {
  steps = time - clock.morning
  0 <= steps * parts <= tally.lasts_until()
    and tally.used <= steps.ceil_div(steps_per_round) * steps_per_round
}

// The tally after the step at this time, in which a planter was `given` some of what it was due.
// The step's portions are used up whether or not their water went in.
pub fn Tally.after_step(self, method: Method, ration: Ration, given: Size, time: Int) -> Tally {
  claim if keeps_to_round(self, time) { keeps_to_round(result, time + 1) }
  claim is_step(Minute { method, given, before: self, after: result }, ration, time)

  // Its water lasts longer by just what it was given, but for a few parts that are lost to
  // rounding.
  spec longer = @lasts_until() + given * steps_per_day / ration
  claim (result.lasts_until() - max(longer, (time + 1 - clock.morning) * parts)).abs() < 20

  portions = portions_due(method, @used, time)
  shortfall: Size = due(method, ration, @used, time) - given
  proof parts_hold_the_water(ration, @used, portions, given)
  (used, missed) = (@used + portions, @missed + shortfall * steps_per_day / ration)
  Tally { used, missed: min(missed, (used - (time + 1 - clock.morning)) * parts) }
}

// The parts that were given and those that were missed make up a step's portions, near enough.
proof fn parts_hold_the_water(ration: Ration, used: Size, portions: Size, given: Size) {
  spec water = water_in(used + portions, ration) - water_in(used, ration)
  spec in_parts = given * steps_per_day / ration + (water - given) * steps_per_day / ration
  claim if given <= water { (in_parts - portions * parts).abs() < 20 }
}

// A new method starts from the step in which the water that was really got runs out.
pub fn Tally.for_new_method(self) -> Tally {
  claim result.missed == 0 and result.used == @lasts_until().ceil_div(parts)

  Tally { used: @used - @missed / parts }
}

// The portions that a planter uses at this step. If it's ahead of its method's timetable it waits,
// and if it's behind it catches up at the method's pace. By hand, they lapse at a drip's.
pub fn portions_due(method: Method, used: Int, time: Int) -> Size {
  plan = timetable(method) else Timetable.day_and_night
  (plan.portions_by(time + 1) - used).clamp(0, plan.pace())
}

pub fn is_due(method: Method, used: Int, time: Int) -> Bool {
  method != :hand and portions_due(method, used, time) > 0
}

// When a planter that's ahead of its timetable is next due water, or none if it isn't ahead.
pub fn resumes_at(method: Method, used: Size, time: Int) -> Int? {
  claim (result is not none)
    == (method != :hand and used > used_in_first(time - clock.morning, method))
  claim if result is some(later) {
    later >= time
      and is_due(method, used, later)
      and every step in time..later { not is_due(method, used, step) }
  }

  plan = try timetable(method)
  if used <= plan.portions_by(time) { return none }
  clock.morning + used - used % plan.period + used % plan.period / plan.pace()
}

// The water that's due at this step. Each step's is a difference of two running totals, so that
// rounding can't make one method's ration smaller than another's.
pub fn due(method: Method, ration: Ration, used: Size, time: Int) -> Size {
  claim result == water_due(method, ration, used, time)

  if method == :hand { return 0 }
  daily = ration * milliliter
  daily * (used + portions_due(method, used, time)) / steps_per_day - daily * used / steps_per_day
}

spec fn water_due(method: Method, ration: Ration, used: Size, time: Int) -> Int {
  if method == :hand { return 0 }
  water_in(used + portions_due(method, used, time), ration) - water_in(used, ration)
}

spec fn water_in(portions: Int, ration: Ration) -> Int {
  ration * milliliter * portions / steps_per_day
}

// All that's due in a season's first `steps`.
spec fn due_in_first(steps: Int, method: Method, ration: Ration) -> Int {
  plan = timetable(method) else return 0
  whole = ration * milliliter * (plan.period / steps_per_day)
  steps.floor_div(plan.period) * whole
    + whole * min(steps.floor_mod(plan.period), plan.duration) / plan.duration
}

// At the end of every third day, the can, the drip and the pot have each been due exactly the
// ration for each day so far.
pub proof fn methods_are_due_the_same(method: Method, ration: Ration, days: Size) {
  require days % 3 == 0
  claim due_in_first(days * steps_per_day, method, ration)
    == if method == :hand { 0 } else { days * ration * milliliter }
}

// The portions that a planter has used after a season's first `steps`, if its method never changes.
spec fn used_in_first(steps: Int, method: Method) -> Int {
  plan = timetable(method) else return steps
  steps.floor_div(plan.period) * plan.period
    + plan.period * min(steps.floor_mod(plan.period), plan.duration) / plan.duration
}

// A planter whose method never changes is never ahead or behind. Each step's water is what its
// timetable gives at that step's ration, whatever the ration was before.
pub proof fn one_method_keeps_to_its_timetable(
  method: Method,
  ration: Ration,
  used: Size,
  time: Size,
) {
  spec steps = time - clock.morning

  require steps >= 0 and used == used_in_first(steps, method)

  claim used + portions_due(method, used, time) == used_in_first(steps + 1, method)
  claim water_due(method, ration, used, time)
    == due_in_first(steps + 1, method, ration) - due_in_first(steps, method, ration)

  // The two ways of counting agree before this step, and after it.
  portions_hold_the_water(method, ration, steps)
  portions_hold_the_water(method, ration, steps + 1)
}

proof fn portions_hold_the_water(method: Method, ration: Ration, steps: Int) {
  require steps >= 0
  claim method == :hand
    or due_in_first(steps, method, ration) == water_in(used_in_first(steps, method), ration)
}

// For proofs, one step of a planter's watering.
pub data Minute { method: Method, given: Size, before: Tally, after: Tally }

// It was given no more than it was due, and used the step's portions. No more of those count as
// missed than really were.
pub spec fn is_step(minute: Minute, ration: Ration, time: Int) -> Bool {
  (before, after) = (minute.before, minute.after)
  shortfall = water_due(minute.method, ration, before.used, time) - minute.given
  shortfall >= 0
    and after.used == before.used + portions_due(minute.method, before.used, time)
    and after.missed * ration <= before.missed * ration + shortfall * steps_per_day
}

// These are a planter's steps from `start` on. Its method may change between any two of them.
spec fn is_log(log: [Minute], ration: Ration, start: Size) -> Bool {
  every k, minute in log {
    is_step(minute, ration, start + k)
      and keeps_to_round(minute.before, start + k)
      and keeps_to_round(minute.after, start + k + 1)
      and if k > 0 {
        minute.before == log[k - 1].after or minute.before == log[k - 1].after.for_new_method()
      }
  }
}

spec fn takes_all(log: [Minute], ration: Ration, start: Size) -> Bool {
  every k, minute in log {
    minute.method != :hand
      and minute.given == water_due(minute.method, ration, minute.before.used, start + k)
  }
}

// A planter is given at most three days' ration in each round, even if its method changes at every
// step. If it's never on By hand and takes all that's due, it's given exactly that.
pub proof fn a_round_is_three_days_ration(log: [Minute], ration: Ration, start: Size) {
  require (start - clock.morning) % steps_per_round == 0
  require log.size == steps_per_round and is_log(log, ration, start)
  claim log.sum(minute => minute.given) <= 3 * ration * milliliter
  claim if takes_all(log, ration, start) {
    log.sum(minute => minute.given) == 3 * ration * milliliter
  }

  water_follows_portions(log, ration, start, steps_per_round - 1)
  prove log[steps_per_round - 1].after.used == log[0].before.used + steps_per_round
}

proof fn water_follows_portions(log: [Minute], ration: Ration, start: Size, last: Size) {
  require last < log.size and is_log(log, ration, start) and log[0].before.missed == 0

  spec (tally, at_first) = (log[last].after, water_in(log[0].before.used, ration))
  spec water = at_first + log[..last + 1].sum(minute => minute.given)
  claim is_within(water, tally, ration)
  claim if takes_all(log, ration, start) {
    water == water_in(tally.used, ration) and tally.missed == 0
  }

  if last > 0 {
    water_follows_portions(log, ration, start, last - 1)
    a_new_method_adds_nothing(water - log[last].given, log[last - 1].after, ration)
  }
}

// This water and what was missed fit in the portions that have been used.
spec fn is_within(water: Int, tally: Tally, ration: Ration) -> Bool {
  water * steps_per_day + tally.missed * ration <= water_in(tally.used, ration) * steps_per_day
}

proof fn a_new_method_adds_nothing(water: Int, tally: Tally, ration: Ration) {
  require is_within(water, tally, ration)
  claim is_within(water, tally.for_new_method(), ration)
}
