import ../rules/design { Design, Method }
import ../rules/soil

// How far down each thing is that's shown in the second before one o'clock.
fn heights_shown(material: soil.Material) -> List<F32> {
  var garden = Garden.new(List.filled(3, Design.new(:drip, 10, _ => material)))
  var works = Waterworks.new(1), heights = List<F32>()
  for frame in 0..90 {
    for _ in 0..4 { garden.step(800) }
    works.follow(garden, 4, 0.05)
    if frame < 70 { continue }
    for shape in works.moving_water(garden, F32(frame) * 0.05) {
      expect 0 < shape.to.x - stage.corner_of(1).x < 36
      heights.push(shape.to.y)
    }
  }

  heights
}

test "a drip on loam has vapor above it and motes below, and nothing falls into the bowl" {
  heights = heights_shown(:loam)
  expect heights.any(y => y < -2) and heights.any(y => 7 < y < 34) and heights.all(y => y < 34)
}

test "a drip on gravel comes out under the bench" {
  expect heights_shown(:gravel).any(y => y > bench.underside_y + 1)
}

test "the drips into a bowl don't falter when it's emptied" {
  var garden = Garden.new(List.filled(3, Design.new(:drip, 10, _ => :gravel)))
  var works = Waterworks.new(1)
  garden.set_reuse(1, true)
  for _ in 0..40 {
    for _ in 0..36 { garden.step(800) }
    works.follow(garden, 36, 0.05)
  }

  (rate, in_bowl) = (works.draining, garden.planters[1].bed.drained)
  garden.step(800)
  works.follow(garden, 1, 0.05)
  expect garden.planters[1].bed.drained < in_bowl and rate > 0.5 and works.draining == rate
}

test "a planter that's ahead is shown no can and no drop, even while the clock is stopped" {
  method = each(Method.drip, Method.pot)
  var garden = Garden.new(List.filled(3, Design.new(:can, 10, _ => :loam)))
  var works = Waterworks.new(1)
  for _ in 0..60 {
    garden.step(450)
    works.follow(garden, 1, 0.05)
  }

  expect works.can_shown(garden).presence > 0.9
  garden.water_by(1, method, 10)
  expect works.can_shown(garden).presence == 0

  // With no vapor, all that's left is the motes in the soil.
  works.evaporating = 0
  expect works.moving_water(garden, 1) == works.motes.streaks(stage.corner_of(1))
}
