// What the browser keeps from one visit to the next.
import json { Json }
import ./packing { Packed }
import ./rules/experiments { Arrangement, Experiment }
import ./rules/garden { planter_count }
import ./rules/watering { Ration, usual_ration }

// All that a fresh season is started from.
pub data Setup { experiment: Experiment, arrangements: List<Packed>, ration: Ration }
  where arrangements.size == planter_count

pub Setup is Json { is_saved = true }

pub fn Setup.of(experiment: Experiment, arrangements: [Arrangement], ration: Ration) -> Setup {
  require arrangements.size == planter_count

  Setup { experiment, arrangements: arrangements.map(one => packing.pack(one)), ration }
}

pub fn Setup.first() -> Setup {
  Setup.of(:three_gardeners, Experiment.three_gardeners.arrangements(), usual_ration)
}
