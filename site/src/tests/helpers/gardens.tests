// Helpers for tests that run a garden by its rules alone, with no hand, picture or page.
import ../../rules/design { Design, Method }
import ../../rules/experiments { Experiment }
import ../../rules/garden { Garden, PlanterId }
import ../../rules/ledger { Ledger }
import ../../rules/spray { Spray }
import ../../rules/units { milliliter, steps_per_day, steps_per_hour }
import ../../rules/watering { Ration }

// The time when the clock reads this.
pub fn at(day: Int, hour: Int, minute: Int = 0) -> Int {
  (day - 1) * steps_per_day + hour * steps_per_hour + minute
}

// An experiment's garden at the start of a season, with Reuse on for any planters that are named.
pub fn set_out(experiment: Experiment, reusing: List<PlanterId> = []) -> Garden {
  var designs = experiment.arrangements().map(arrangement => arrangement.design)
  for id in reusing { designs[id].set_reuse(true) }
  Garden.new(designs)
}

pub fn loam(method: Method) -> Design { Design.new(method, 10, _ => :loam) }

pub fn run_for(edit garden: Garden, steps: Int, ration: Ration = 450) {
  for _ in 0..steps { garden.step(ration) }
}

pub fn run_until(edit garden: Garden, time: Int, ration: Ration = 450) {
  run_for(edit garden, time - garden.time, ration)
}

// The nanoliters that each planter has had from the barrel, and not given back.
pub fn received(garden: Garden) -> List<Int> {
  garden.planters.map(planter => planter.bed.received)
}

// Runs until `time`, and returns the milliliters that each planter was given on the way.
pub fn given_until(edit garden: Garden, time: Int, ration: Ration = 450) -> List<F64> {
  before = received(garden)
  run_until(edit garden, time, ration)
  List.filled_by(3, id => F64(received(garden)[id] - before[id]) / milliliter)
}

// Runs until `time`, and returns what a planter's card then shows as drained, and as its total.
pub fn card_at(edit garden: Garden, id: PlanterId, time: Int) -> (Int, Int) {
  run_until(edit garden, time)
  account = Ledger.of(garden).accounts[id]
  (account.drained, account.total())
}

// Runs to the end of the season, and returns each plant's healthy days.
pub fn final_days(edit garden: Garden) -> List<F64> {
  while not garden.is_over() and garden.time < at(60, 0) { garden.step(450) }
  expect garden.is_over()
  garden.planters.map(planter => (F64(planter.plant.healthy_steps()) / steps_per_day).round_to(1))
}

// Pours all that's left of a planter's share by hand, as fast as gravel can take it.
pub fn use_up_share(edit garden: Garden, id: PlanterId) {
  while garden.share_left(id) > 0 {
    garden.water(id, Spray.around(18, 12), 30 * milliliter)
    garden.step(450)
  }
}
