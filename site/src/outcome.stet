// How a plant has fared, which is all that its row in the notebook says.
import ./history { History, Treatment }
import ./rules/garden { PlanterId }
import ./rules/ledger { Account, account_of, is_account_of }
import ./rules/planter { Planter }
import ./rules/units { steps_per_day }
import ./rules/watering { Ration }

pub data Outcome {
  id: PlanterId,
  treatment: Treatment,
  is_unfinished: Bool,
  healthy_days: F64,
  account: Account,
}

// How it has fared so far. `ration` is the present one.
pub fn Outcome.of(id: PlanterId, planter: Planter, history: History, ration: Ration) -> Outcome {
  claim result.id == id and result.describes(planter, history, ration)

  Outcome {
    id,
    treatment: history.treatment(ration),
    is_unfinished: planter.plant.is_alive(),
    healthy_days: F64(planter.plant.healthy_steps()) / steps_per_day,
    account: account_of(planter.bed),
  }
}

// It has this planter's own figures, and what this planter's plant has lived with.
pub spec fn Outcome.describes(self, planter: Planter, history: History, ration: Ration) -> Bool {
  identical(@treatment, history.treatment(ration))
    and @is_unfinished == (planter.plant.condition() != :dead)
    and identical(@healthy_days, F64(planter.plant.time_thriving()) / steps_per_day)
    and is_account_of(@account, planter.bed)
}
