// Proofs that no method gets more of the ration than another. None of this is built into the page.
part of watering

// A planter whose method never changes is never ahead or behind. Each step's water is what its
// timetable gives at that step's ration, whatever the ration was before.
pub proof fn one_method_keeps_to_its_timetable(
  tally: Tally,
  method: Method,
  ration: Ration,
  time: Size,
) {
  spec steps = time - clock.morning

  require steps >= 0 and tally.used == used_in_first(steps, method)

  claim tally.used + tally.portions_due(method, time) == used_in_first(steps + 1, method)
  claim tally.water_due(method, ration, time)
    == due_in_first(steps + 1, method, ration) - due_in_first(steps, method, ration)

  // The two ways of counting agree before this step, and after it.
  portions_hold_the_water(method, ration, steps)
  portions_hold_the_water(method, ration, steps + 1)
}

proof fn portions_hold_the_water(method: Method, ration: Ration, steps: Int) {
  require steps >= 0
  claim method == :hand
    or due_in_first(steps, method, ration) == water_in(used_in_first(steps, method), ration)
}

// At the end of every third day, the can, the drip and the pot have each been due exactly the
// ration for each day so far, and By hand has been due nothing.
//
// `a_round_is_three_days_ration` gives an exact amount only for a planter that takes all that it's
// due, and is never on By hand. This is about what the timetables offer, so it also holds for a
// planter that turns water down, as a full pot does.
pub proof fn methods_are_due_the_same(method: Method, ration: Ration, days: Size) {
  require days % 3 == 0
  claim due_in_first(days * steps_per_day, method, ration)
    == if method == :hand { 0 } else { days * ration * milliliter }
}

// One step of a planter's watering.
pub data Step { method: Method, given: Size, before: Tally, after: Tally }

// It was given no more than it was due, and used the step's portions. No more of those count as
// missed than really were. `Tally.after_step` claims this of every real step.
pub spec fn is_fair(step: Step, ration: Ration, time: Int) -> Bool {
  (before, after) = (step.before, step.after)
  shortfall = before.water_due(step.method, ration, time) - step.given
  shortfall >= 0
    and after.used == before.used + before.portions_due(step.method, time)
    and after.missed * ration <= before.missed * ration + shortfall * steps_per_day
}

// These are a planter's steps from `start` on. Its method may change between any two of them.
spec fn is_log(log: [Step], ration: Ration, start: Size) -> Bool {
  every k, step in log {
    is_fair(step, ration, start + k)
      and step.before.keeps_to_round(start + k)
      and step.after.keeps_to_round(start + k + 1)
      and if k > 0 {
        step.before == log[k - 1].after or step.before == log[k - 1].after.for_new_method()
      }
  }
}

spec fn takes_all(log: [Step], ration: Ration, start: Size) -> Bool {
  every k, step in log {
    step.method != :hand and step.given == step.before.water_due(step.method, ration, start + k)
  }
}

// A planter is given at most three days' ration in each round, even if its method changes at every
// step. If it's never on By hand and takes all that's due, it's given exactly that.
pub proof fn a_round_is_three_days_ration(log: [Step], ration: Ration, start: Size) {
  require (start - clock.morning) % steps_per_round == 0
  require log.size == steps_per_round and is_log(log, ration, start)
  claim log.sum(step => step.given) <= 3 * ration * milliliter
  claim if takes_all(log, ration, start) { log.sum(step => step.given) == 3 * ration * milliliter }

  water_follows_portions(log, ration, start, steps_per_round - 1)
  prove log[steps_per_round - 1].after.used == log[0].before.used + steps_per_round
}

proof fn water_follows_portions(log: [Step], ration: Ration, start: Size, last: Size) {
  require last < log.size and is_log(log, ration, start) and log[0].before.missed == 0

  spec (tally, at_first) = (log[last].after, water_in(log[0].before.used, ration))
  spec water = at_first + log[..last + 1].sum(step => step.given)
  claim is_within(water, tally, ration)
  claim if takes_all(log, ration, start) {
    water == water_in(tally.used, ration) and tally.missed == 0
  }

  if last > 0 {
    water_follows_portions(log, ration, start, last - 1)
    a_new_method_adds_nothing(water - log[last].given, log[last - 1].after, ration)
  }
}

// This water and what was missed fit in the portions that have been used.
spec fn is_within(water: Int, tally: Tally, ration: Ration) -> Bool {
  water * steps_per_day + tally.missed * ration <= water_in(tally.used, ration) * steps_per_day
}

proof fn a_new_method_adds_nothing(water: Int, tally: Tally, ration: Ration) {
  require is_within(water, tally, ration)
  claim is_within(water, tally.for_new_method(), ration)
}
