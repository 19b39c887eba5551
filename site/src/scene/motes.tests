import ../rules/soil { Material }

fn streaks_in(bed: Bed) -> List<Shape> {
  var motes = Motes.new()
  for _ in 0..20 { motes.drift(bed, 0.05) }
  motes.streaks(Vec2.zero())
}

test "motes stream away from a wet spot, upward as well as down, and leave dry soil empty" {
  var bed = Bed.new(List.filled(cell_count, Material.loam))
  expect streaks_in(bed).is_empty()

  spot = grid.place_of(18, 17)
  for _ in 0..600 {
    _ = bed.pour(spot, 400_000)
    bed.seep()
  }

  (streaks, center) = (streaks_in(bed), grid.center_of(spot))
  expect streaks.size > 10 and streaks.any(streak => streak.to.y < streak.from.y - 0.1)
  for streak in streaks {
    expect (streak.to - streak.from).dot(streak.to - center) > 0
    expect (streak.to - center).length() < 12
  }
}
