fn at_percent(material: Material, percent: Int) -> Cell {
  Cell.new(material, material.pore_space() / 100 * percent)
}

fn conductivity(material: Material, percent: Int) -> Int {
  material.conductivity_at(at_percent(material, percent).water)
}

expect Material.loam.pore_space() == 4_500_000

// Loam pulls 305 mm at half full and 240 mm at six tenths.
expect at_percent(:loam, 50).suction == 30_500
expect at_percent(:loam, 55).suction == 27_250
expect conductivity(:loam, 55) == 7000

test "every material pulls less and conducts more as it gets wetter" {
  for material in Material.all {
    for percent in 0..100 {
      expect at_percent(material, percent + 1).suction < at_percent(material, percent).suction
      expect conductivity(material, percent + 1) >= conductivity(material, percent)
    }

    expect conductivity(material, 100) == material.full_conductivity()
  }
}

test "finer soil pulls harder, and is slower" {
  for (coarse, fine) in [(Material.gravel, Material.sand), (:sand, :loam), (:loam, :clay)] {
    for percent in 11..100 {
      expect at_percent(fine, percent).suction > at_percent(coarse, percent).suction
      expect conductivity(fine, percent) < conductivity(coarse, percent)
    }
  }
}
