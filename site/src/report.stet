// What the page says about the garden, as plain values that are cheap to hand to its views.
import ./rules/design { Method }
import ./rules/garden { Garden, PlanterId }
import ./rules/ledger { Account, Ledger }
import ./rules/plant { Condition, Spell }
import ./rules/units { steps_per_day }

pub data Standing {
  key id: PlanterId,
  title: Text,
  method: Method,
  condition: Condition,
  healthy_days: F64,
  diary: List<Spell>,
  account: Account,
}

pub data Report { time: Int, ledger: Ledger, standings: List<Standing> }

// `titles` has a name for each planter.
pub fn Report.of(garden: Garden, titles: [Text]) -> Report {
  ledger = Ledger.of(garden)
  standings = List.filled_by(garden.planters.size, id => {
    planter = garden.planters[id]
    Standing {
      id,
      title: titles[id],
      method: planter.design.method,
      condition: planter.plant.condition(),
      healthy_days: F64(planter.plant.healthy_steps()) / steps_per_day,
      diary: planter.plant.diary,
      account: ledger.accounts[id],
    }
  })

  Report { time: garden.time, ledger, standings }
}
