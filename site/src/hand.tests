import shading { vec2 }
import ./rules/design { Design }
import ./rules/grid { place_of }
import ./rules/surface

fn plain_garden() -> Garden {
  Garden.new(List.filled(3, Design.new(:hand, 10, _ => :loam)))
}

fn in_planter(id: PlanterId, x: F32, y: F32) -> Vec2 { stage.corner_of(id) + vec2(x, y) }

test "one quick stroke lays an unbroken layer through two planters" {
  var garden = plain_garden(), hand = Hand.new()
  hand.press(edit garden, :gravel, in_planter(0, -1, 20))
  hand.move(edit garden, :gravel, in_planter(1, 37, 20))
  hand.release()
  hand.move(edit garden, :gravel, in_planter(2, 37, 20))
  for column in 0..36 {
    expect garden.planters.map(planter => planter.bed.cells[place_of(column, 20)].material)
      == [:gravel, :gravel, :loam]
  }
}

test "the can waters the soil below it, and only while it's held" {
  var garden = plain_garden(), hand = Hand.new()
  full = garden.barrel
  hand.move(edit garden, :can, in_planter(2, 6, -20))
  hand.hold(edit garden, :can, 1)
  expect garden.barrel == full

  hand.press(edit garden, :can, in_planter(2, 6, -20))
  hand.hold(edit garden, :can, 1.0 / 32)
  expect full - garden.barrel == 9_375_000
  expect surface.puddle(garden.planters[2].bed, 6) > 0
  expect surface.puddle(garden.planters[2].bed, 12) == 0
}

test "the can pours nothing over the barrel, or past the last planter" {
  var garden = plain_garden(), hand = Hand.new()
  for at in [vec2(20, 0), vec2(200, 0)] {
    hand.press(edit garden, :can, at)
    hand.hold(edit garden, :can, 1)
  }

  expect garden == plain_garden()
}

test "a dripper follows a drag, but a pot stays where it was buried" {
  var garden = plain_garden(), hand = Hand.new()
  for (id, tool) in [(0, Tool.drip), (1, Tool.pot)] {
    hand.press(edit garden, tool, in_planter(id, 8, 10))
    hand.move(edit garden, tool, in_planter(id, 27, 10))
    hand.release()
  }

  expect garden.designs().map(design => (design.method, design.outlet_x()))
    == [(:drip, 27), (:pot, 8), (:hand, 10)]
}

test "a dripper that's dragged too far doesn't dig up the next planter's pot" {
  var garden = plain_garden(), hand = Hand.new()
  garden.water_by(2, :pot, 12)
  hand.press(edit garden, :drip, in_planter(1, 18, 2))
  hand.move(edit garden, :drip, in_planter(1, 43, 2))
  expect garden.designs().map(design => (design.method, design.outlet_x()))
    == [(:hand, 10), (:drip, 35), (:pot, 12)]
}
