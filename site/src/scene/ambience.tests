import ../rules/units { steps_per_hour }

test "fireflies and lamplight come only at night, and a seedling has no butterfly" {
  (noon, midnight) = (Light.new(12 * steps_per_hour, 0, 0, 0.1), Light.new(0, 0, 0, 0.1))
  expect fireflies(noon).is_empty() and not fireflies(midnight).is_empty()
  expect not lamps(noon).any(shape => shape.kind == :glow)
  expect lamps(midnight).any(shape => shape.kind == :glow)
  expect butterfly(Plant.new(), Vec2.zero(), noon).is_empty()
}

test "night doesn't fall while the days rush by" {
  expect Light.new(0, 0, 0, 0.1).night == 1 and Light.new(0, 1, 0, 0.1).night == 0
}
