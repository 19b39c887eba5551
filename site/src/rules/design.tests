import shading { vec2 }

fn loam(method: Method, outlet_x: Int) -> Design { Design.new(method, outlet_x, _ => :loam) }

fn at(design: Design, column: Column, row: grid.Row) -> Material {
  design.material_at(place_of(column, row))
}

test "a pot's wall has no gaps, and it stays clear of the glass and the stem" {
  for x in -5..45 {
    design = loam(:pot, x)
    for row in ground_line..rows - 1 {
      expect [0, stem_x - 1, stem_x, columns - 1].all(column => at(design, column, row) == :loam)
      for column in 1..columns - 1 {
        if at(design, column, row) != :air { continue }
        neighbors = [(column - 1, row), (column + 1, row), (column, row + 1), (column, row - 1)]
        expect neighbors.all(((across, down)) => not at(design, across, down).is_soil())
      }
    }
  }
}

test "a pot is open at the top, and lifting it brings the soil back" {
  var design = loam(:pot, 10)
  expect [7, 8, 9, 10, 11, 12].map(column => at(design, column, 4))
    == [:loam, :terracotta, :air, :air, :terracotta, :loam]

  design.water_by(:drip, 10)
  expect at(design, 10, 12) == :loam
}

test "a stroke changes the soil under the brush, and no other" {
  var design = loam(:can, 0)
  design.paint(vec2(10, 20), 2, :clay)
  expect design.soils.count(soil => soil == :clay) == 12
  expect at(design, 8, 19) == :clay and at(design, 12, 19) == :loam
}

test "no stroke leaves soil hanging in the air" (strokes: List<(Place, Material)>) {
  var design = loam(:can, 0)
  for (place, material) in strokes { design.paint(grid.center_of(place), 2.5, material) }
  for place in columns..cell_count {
    expect design.soils[place] != :air or design.soils[place - columns] == :air
  }
}

test "a depth is the nearest whole centimeter below the ground line, from 0 to 30" {
  heights: List<F32> = [-50, 3.5, 4.4, 4.5, 18.8, 19.3, 19.5, 33.5, 90]
  expect heights.map(y => depth_at(y)) == [0, 0, 0, 1, 15, 15, 16, 30, 30]
}

test "a layer fills the hollow beneath it, and leaves it open above" {
  var design = loam(:can, 0)
  design.paint(vec2(10, 22), 2.3, :air)
  design.lay(Layer { material: :clay, top: 4, bottom: 8 })
  for depth in 0..floor_depth {
    in_hollow: Material = if depth < 4 { :air } else if depth < 20 { :clay } else { :loam }
    expect at(design, 10, ground_line + depth) == in_hollow
    for wall in [0, columns - 1] {
      expect at(design, wall, ground_line + depth) == if 4 <= depth < 8 { :clay } else { :loam }
    }
  }
}
