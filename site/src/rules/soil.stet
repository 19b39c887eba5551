// What a planter can be filled with, and how each material holds water and passes it on.
import ./units { cell_volume, millimeter }

pub type Water = Int where 0 <= it <= cell_volume
pub type Suction = Int where -5 * millimeter <= it <= 60_000 * millimeter

// `pore_percent` is the part of a cell that water can fill. Air is a material too, so a puddle and
// the inside of a clay pot follow the same rules as the soil does.
pub table Material | label: Str | pore_percent: Int {
  air              | "Air"      | 100
  gravel           | "Gravel"   | 35
  sand             | "Sand"     | 40
  loam             | "Loam"     | 45
  clay             | "Clay"     | 50
  terracotta       | "Clay pot" | 30
}

pub fn Material.pore_space(self) -> Water { @pore_percent * (cell_volume / 100) }

pub fn Material.is_soil(self) -> Bool { self is not :air | :terracotta }

// A curve has a value for empty pores, for full ones, and for each tenth in between. The tables
// below have one for each material, in the order above.
type Curve = [i32; 11]

// How hard each material pulls, in millimeters of water. Fine pores pull hardest. Open water
// pushes instead, once it stands above the middle of its cell.
const suctions: [Curve; 6] = [
  [5, 4, 3, 2, 1, 0, -1, -2, -3, -4, -5],
  [50, 14, 10, 8, 7, 6, 5, 4, 3, 2, 0],
  [3000, 160, 95, 72, 60, 52, 45, 38, 30, 20, 0],
  [30_000, 8000, 1500, 620, 400, 305, 240, 190, 145, 90, 0],
  [60_000, 42_000, 27_000, 15_000, 7000, 3200, 1600, 850, 450, 200, 0],
  [60_000, 42_000, 27_000, 15_000, 8000, 4000, 2200, 1200, 600, 250, 0],
]

// How fast water sinks through each material under its own weight, in hundredths of a millimeter a
// day. Coarse pores are the fastest when they're full, but they carry nothing once they've emptied.
const conductivities: [Curve; 6] = [
  [0, 100_000, 200_000, 300_000, 400_000, 500_000, 600_000, 700_000, 800_000, 900_000, 1_000_000],
  [0, 0, 30_000, 80_000, 130_000, 180_000, 230_000, 280_000, 330_000, 380_000, 430_000],
  [0, 0, 300, 2000, 7000, 17_000, 35_000, 60_000, 90_000, 120_000, 150_000],
  [0, 0, 1, 7, 60, 300, 1100, 3200, 7500, 15_000, 26_000],
  [0, 0, 0, 0, 0, 1, 4, 20, 110, 500, 1800],
  [0, 0, 0, 0, 1, 2, 4, 8, 15, 30, 50],
]

// Reads a curve along the straight line between the two values that are nearest to this wetness.
// The answer is `scale` times finer than the curve.
inline fn Material.read(self, curve: Curve, water: Water, scale: u8) -> Int {
  tenth = @pore_space() / 10
  below = min(water / tenth, 9)
  (start, end) = (Int(curve[below]) * scale, Int(curve[below + 1]) * scale)
  start + (end - start) * (water - below * tenth) / tenth
}

// How hard a cell of this material pulls when it holds this much water, as head.
pub fn Material.suction_at(self, water: Water) -> Suction {
  proved require water <= @pore_space()
  claim never panics

  @read(suctions[Int(self)], water, millimeter)
}

// Suction never rises as a cell gets wetter, and a nanoliter lowers it by very little.
pub proof fn suction_falls_gently(material: Material, water: Water) {
  require water < material.pore_space()
  claim 0 <= material.suction_at(water) - material.suction_at(water + 1) <= 10

  match material {
    :air => prove material.pore_space() == 10_000_000
    :gravel => prove material.pore_space() == 3_500_000
    :sand => prove material.pore_space() == 4_000_000
    :loam => prove material.pore_space() == 4_500_000
    :clay => prove material.pore_space() == 5_000_000
    :terracotta => prove material.pore_space() == 3_000_000
  }
}

pub proof fn wetter_never_pulls_harder(material: Material, drier: Water, wetter: Water) {
  require drier <= wetter <= material.pore_space()
  claim material.suction_at(wetter) <= material.suction_at(drier)
  decreases wetter

  if drier < wetter {
    suction_falls_gently(material, wetter - 1)
    wetter_never_pulls_harder(material, drier, wetter - 1)
  }
}

// How fast water sinks through it then, in micrometers a day.
pub fn Material.conductivity_at(self, water: Water) -> Int {
  proved require water <= @pore_space()
  claim 0 <= result <= @full_conductivity() <= 10_000_000
  claim never panics

  @read(conductivities[Int(self)], water, 10)
}

pub fn Material.full_conductivity(self) -> Int { Int(conductivities[Int(self)][10]) * 10 }

// A cell keeps its suction at hand, since each of its neighbors asks for it at every step.
pub type Cell {
  pub readonly material: Material,
  pub readonly water: Water,
  pub readonly suction: Suction,
}
  // No cell ever holds more than its pore space.
  claim @water <= @material.pore_space()
  claim @suction == @material.suction_at(@water)

pub fn Cell.new(material: Material, water: Water = 0) -> Cell {
  require water <= material.pore_space()

  Cell { material, water, suction: material.suction_at(water) }
}

pub fn Cell.room(self) -> Water { @material.pore_space() - @water }

// The part of the pore space that's filled, from 0.0 to 1.0.
pub fn Cell.wetness(self) -> F32 { F32(@water) / F32(@material.pore_space()) }

// A negative amount takes water out.
pub fn Cell.add(edit self, amount: Int) {
  proved require -@water <= amount <= @room()
  claim @water == old @water + amount and @material == old @material

  @water += amount
  @suction = @material.suction_at(@water)
}
