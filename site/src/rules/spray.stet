// Where water falls on a planter.
import math
import ./clock
import ./design { Design, stem_x }
import ./grid { Column }
import ./watering { can_duration }

// The columns that the water falls on, from the first to the last.
pub data Spray { first: Column, last: Column } where first <= last

pub fn Spray.around(x: Int, reach: u8) -> Spray {
  require reach > 0

  middle = x.clamp(1, grid.columns - 1)
  Spray { first: max(middle - reach, 0), last: min(middle + reach, grid.columns) - 1 }
}

// A can has a rose, which spreads its water.
pub const rose_reach = 4

// The can swings from side to side over the plant, twice in each whole watering, and does the same
// while it's making up for lost time.
pub fn can_x(time: Int) -> F32 {
  progress = F32((time - clock.morning).floor_mod(can_duration)) / F32(can_duration)
  stem_x + (progress * 4 * F32(math.pi)).sin() * 10
}

// Where a planter's ration falls at this time.
pub fn Spray.of(design: Design, time: Int) -> Spray {
  if design.method != :can { return Spray.around(design.outlet_x(), 1) }
  Spray.around(can_x(time).round().to_int_clamped(), rose_reach)
}
