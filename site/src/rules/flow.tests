import ./soil { Material }

fn at_percent(material: Material, percent: Int) -> Cell {
  Cell.new(material, material.pore_space() / 100 * percent)
}

test "between equally wet cells, water sinks at the soil's conductivity" {
  // That's 3 mm a day through 10 square centimeters, or 3 mL in 1440 steps.
  loam = at_percent(:loam, 50)
  expect flow(loam, loam, cell_height) == 2083
  expect flow(loam, loam, -cell_height) == -2083
  expect flow(loam, loam, 0) == 0
}

test "dry soil draws water sideways and upward" {
  (wet, dry) = (at_percent(:loam, 60), at_percent(:loam, 30))
  expect flow(wet, dry, 0) > 0
  expect 0 < flow(wet, dry, -cell_height) < flow(wet, dry, 0)
}

test "clay takes water from sand that is drier than it is" {
  expect flow(at_percent(:clay, 70), at_percent(:sand, 30), 0) < 0
}

test "loam lets water into the gravel below only when it's nearly full" {
  gravel = at_percent(:gravel, 10)
  expect flow(at_percent(:loam, 90), gravel, cell_height) == 0
  expect flow(at_percent(:loam, 99), gravel, cell_height) > 0
}

type Percent = Int where 0 <= it <= 100

test "it makes no difference which cell is named first" (
  materials: (Material, Material),
  percents: (Percent, Percent),
  drop: Drop,
) {
  (a, b) = (at_percent(materials.0, percents.0), at_percent(materials.1, percents.1))
  expect flow(a, b, drop) == -flow(b, a, -drop)
}
