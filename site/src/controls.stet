// What a person can set, and what they can ask the world to do.
import ./rules/design { Method }
import ./rules/experiments { Experiment }
import ./rules/garden { PlanterId }
import ./rules/watering { Ration, usual_ration }

// At normal speed a day takes 24 seconds.
pub table Speed | label: Str | steps_per_second: F32 {
  paused        | "Pause"    | 0
  normal        | "1×"       | 60
  fast          | "4×"       | 240
  fastest       | "12×"      | 720
}

pub data Settings { speed: Speed = :normal, ration: Ration = usual_ration }

// `replant` starts a new season with a full barrel, and keeps the planters as they're arranged.
pub type Order = begin(Experiment) | replant | water_by(PlanterId, Method)
