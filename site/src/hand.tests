import shading { vec2 }
import ./rules/design { Design }
import ./rules/grid { place_of }
import ./rules/surface
import ./tests/helpers/tabs { in_planter }

fn plain_garden() -> Garden {
  Garden.new(List.filled(3, Design.new(:hand, 10, _ => :loam)))
}

test "one quick stroke lays an unbroken layer through two planters" {
  var garden = plain_garden(), hand = Hand.new()
  hand.press(edit garden, :gravel, in_planter(0, -1, 20))
  hand.move(edit garden, :gravel, in_planter(1, 37, 20))
  hand.release(edit garden)
  hand.move(edit garden, :gravel, in_planter(2, 37, 20))
  for column in 0..36 {
    expect garden.planters.map(planter => planter.bed.cells[place_of(column, 20)].material)
      == [:gravel, :gravel, :loam]
  }
}

test "the can waters the soil below it, and only while it's held" {
  var garden = plain_garden(), hand = Hand.new()
  full = garden.barrel
  hand.move(edit garden, :can, in_planter(2, 6, -20))
  hand.hold(edit garden, :can, 1)
  expect garden.barrel == full

  hand.press(edit garden, :can, in_planter(2, 6, -20))
  hand.hold(edit garden, :can, 1.0 / 32)
  expect full - garden.barrel == 9_375_000
  expect surface.puddle(garden.planters[2].bed, 6) > 0
  expect surface.puddle(garden.planters[2].bed, 12) == 0
}

test "the can pours nothing over the barrel, or past the last planter" {
  var garden = plain_garden(), hand = Hand.new()
  for at in [vec2(20, 0), vec2(200, 0)] {
    hand.press(edit garden, :can, at)
    hand.hold(edit garden, :can, 1)
  }

  expect garden == plain_garden()
}

test "a dripper follows a drag, but a pot stays where it was buried" {
  var garden = plain_garden(), hand = Hand.new()
  for (id, tool) in [(0, Tool.drip), (1, Tool.pot)] {
    hand.press(edit garden, tool, in_planter(id, 8, 10))
    hand.move(edit garden, tool, in_planter(id, 27, 10))
    hand.release(edit garden)
  }

  expect garden.designs().map(design => (design.method, design.outlet_x()))
    == [(:drip, 27), (:pot, 8), (:hand, 10)]
}

test "a dripper that's dragged too far doesn't dig up the next planter's pot" {
  var garden = plain_garden(), hand = Hand.new()
  garden.water_by(2, :pot, 12)
  hand.press(edit garden, :drip, in_planter(1, 18, 2))
  hand.move(edit garden, :drip, in_planter(1, 43, 2))
  expect garden.designs().map(design => (design.method, design.outlet_x()))
    == [(:hand, 10), (:drip, 35), (:pot, 12)]
}

test "a layer is laid on release, in the planter where it was begun, whichever way it's dragged" {
  (from, to) = each((F32(19.3), F32(60)), (F32(34), F32(19)))
  var garden = plain_garden(), hand = Hand.new()
  hand.start_layer(:gravel, in_planter(1, 5, from))

  // Another tool may be picked up on the way, and it does nothing.
  for tool in Tool.all {
    hand.move(edit garden, tool, in_planter(2, 5, to))
    hand.hold(edit garden, tool, 1)
  }

  expect garden == plain_garden()
  hand.release(edit garden)
  plain = plain_garden().designs()[0]
  layered = Design.new(:hand, 10, point => if point.y < 15 { :loam } else { :gravel })
  expect garden.designs() == [plain, layered, plain]
}

test "a layer with no thickness, or that's dropped or begun over the barrel, lays nothing" {
  (start, to, is_dropped) = each(
    (in_planter(0, 5, 19.3), F32(18.8), false),
    (in_planter(0, 5, 19.3), F32(30), true),
    (vec2(20, 10), F32(30), false),
  )

  var garden = plain_garden(), hand = Hand.new()
  garden.paint(0, vec2(5, 28), 2.3, :air)
  before = copy garden
  hand.start_layer(:gravel, start)
  if is_dropped { hand.drop_layer() }
  hand.move(edit garden, :gravel, in_planter(0, 5, to))
  hand.release(edit garden)
  expect garden == before
}
