// How much each planter is due, and when. The can, the drip and the pot are given the same ration,
// and differ only in how they deliver it.
//
// - A *round* is three days, the first of which starts on the first morning. Every method has
//   delivered a round's whole ration by its end, so each one starts with nobody ahead or behind.
// - A *portion* is what a drip gives in a step. The ration is counted in portions, which get their
//   size only as they're poured. So moving the slider leaves nothing to be made up or held back.
// - A *part* is a millionth of a portion, which is fine enough to count a portion that only partly
//   went in.
// - A portion is *used* once it has been due, whether it was given, turned down or left to lapse.
// - The parts of those that the planter never got are *missed*. They matter only if its method
//   changes before their time has passed. After that they're forgotten, and never made up.
//
// The timetable says when each method pours, and a tally how far one planter has got. The proofs
// about whole rounds and seasons are in fairness.stet.
import ./clock
import ./design { Method }
import ./units { milliliter, steps_per_day, steps_per_hour }

part watering/timetable, watering/tally, watering/fairness

// In milliliters a day.
pub type Ration = Int where 100 <= it <= 800
pub const usual_ration = 450

const steps_per_round = 3 * steps_per_day

// A milliliter has as many nanoliters, so a nanoliter is `steps_per_day / ration` parts.
const parts_per_portion = milliliter

// The nanoliters in a season's first `portions`, at one ration.
spec fn water_in(portions: Int, ration: Ration) -> Int {
  ration * milliliter * portions / steps_per_day
}
