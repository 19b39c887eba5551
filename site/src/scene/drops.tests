import ../rules/grid { cell_count }
import ../rules/soil { Material }

fn loam() -> Bed {
  Bed.new(List.filled_by(cell_count, place => if place < 4 * columns {
    Material.air
  } else {
    :loam
  }))
}

test "drips fall only below a wet part of the floor, and only while it drains" {
  var bed = loam()
  _ = bed.pour(place_of(9, rows - 1), 4_500_000)
  drips = draining(bed, vec2(100, 0), 47, 1, 0.3)
  expect drips.map(drip => drip.to.x) == [109.5]
  expect bench.underside_y < drips[0].to.y < 47
  expect draining(bed, vec2(100, 0), 47, 0, 0.3).is_empty()
}

test "wisps rise only from damp soil, and only while it evaporates" {
  var bed = loam()
  _ = bed.pour(place_of(10, 4), 3_000_000)
  wisps = vapor(bed, vec2(100, 0), 1, 0.3)
  expect wisps.size > 0 and wisps.all(wisp => (wisp.to.x - 110).abs() < 1 and wisp.to.y < 4)
  expect vapor(bed, vec2(100, 0), 0, 0.3).is_empty()
}
