// When each method pours, if a planter keeps to it all season.
part of watering

// A method runs for `duration` once in each `period`, from the first morning on.
table Timetable       | period: Int     | duration: Int {
  every_third_morning | steps_per_round | 3 * steps_per_hour
  every_morning       | steps_per_day   | 2 * steps_per_hour
  day_and_night       | steps_per_day   | steps_per_day
}

pub const can_duration = Timetable.every_third_morning.duration

table timetable(method: Method) -> Timetable? {
  :can  => :every_third_morning
  :pot  => :every_morning
  :drip => :day_and_night
  :hand => none
}

// The portions that it pours in a step.
fn Timetable.pace(self) -> Int { @period / @duration }

// The portions that it has poured by this time.
fn Timetable.portions_by(self, time: Int) -> Int {
  steps = time - clock.morning
  steps.floor_div(@period) * @period + min(steps.floor_mod(@period), @duration) * @pace()
}

// The portions that a planter has used after a season's first `steps`, if its method never changes.
spec fn used_in_first(steps: Int, method: Method) -> Int {
  plan = timetable(method) else return steps
  steps.floor_div(plan.period) * plan.period
    + plan.period * min(steps.floor_mod(plan.period), plan.duration) / plan.duration
}

// All the water that it has been due by then.
spec fn due_in_first(steps: Int, method: Method, ration: Ration) -> Int {
  plan = timetable(method) else return 0
  whole = ration * milliliter * (plan.period / steps_per_day)
  steps.floor_div(plan.period) * whole
    + whole * min(steps.floor_mod(plan.period), plan.duration) / plan.duration
}
