// The soil and the water in each planter, as they're seen through the glass.
import gpu
import graphics { RenderPass }
import shading { Quad, Rgb, Rgba, Vec2, floor, noise, rgb, smoothstep, vec2 }
import ../rules/bed { Bed }
import ../rules/grid { Column, cell_count, columns, rows }
import ../rules/plant
import ../rules/planter { Planter }
import ../rules/soil { Material }
import ../rules/units { cell_volume }
import ./earth
import ./light { Light }
import ./stage { planter_size }

const stones_per_centimeter: F32 = 0.72

// What the shader knows of a cell. `soil` goes on behind a pot, where `tinting` is nearly 0 so
// that the pot's water doesn't tint the soil beside it. `comfort` is -1.0 where it's too dry for a
// root, and 1.0 where there's no air. `puddle_y` is for the hollow that it's in or under.
data Sample { soil: Material, wetness: F32, comfort: F32, tinting: F32, puddle_y: F32 }

fn samples(planter: Planter) -> List<Sample> {
  puddles = List.filled_by(columns, column => puddles_in(planter.bed, column))
  List.filled_by(cell_count, place => {
    (cell, soil) = (planter.bed.cells[place], planter.design.soils[place])
    tinting: F32 = if cell.material == soil { 1 } else { 0.001 }
    comfort = plant.sogginess(cell) + plant.ease_of_drinking(cell).sqrt() - 1

    // A pot's water is no puddle.
    top = puddles[grid.column_of(place)][grid.row_of(place)]
    Sample {
      soil,
      wetness: cell.wetness(),
      comfort,
      tinting,
      puddle_y: if cell.material != soil { rows } else { top },
    }
  })
}

// Where the water's surface is, for each row of a column. A pot can part a column into several
// hollows, each with its own water, and ground takes the surface of the hollow that's above it.
fn puddles_in(bed: Bed, column: Column) -> List<F32> {
  var surfaces = List<F32>(), surface: F32 = rows, water = 0
  for row in 0..rows {
    cell = bed.cells[grid.place_of(column, row)]
    if cell.material == :air {
      water += cell.water
      continue
    }

    if surfaces.size < row { (surface, water) = (puddle_y(row, water), 0) }
    surfaces.grow_by(row + 1 - surfaces.size, surface)
  }

  // It may have been dug out to the floor.
  surfaces + List.filled(rows - surfaces.size, puddle_y(rows, water))
}

// The soil's outline is rougher than its cells, so a hollow with no puddle gives one that's a
// little below the ground.
fn puddle_y(ground_row: Int, water: Int) -> F32 {
  standing = F32(water) / F32(cell_volume)
  F32(ground_row) - standing + smoothstep(0.12, 0, standing) * 0.6
}

// `lens` fades from the soil's own colors, at 0.0, to those that show how it suits a root.
pub fn draw(edit pass: RenderPass, planter: Planter, corner: Vec2, lens: F32, light: Light) {
  cells = gpu.Buffer.of(samples(planter))
  pass.draw_quads(
    gpu.Buffer.of([corner]),
    :alpha,
    top_left => Quad.rectangle(top_left + planter_size / 2, planter_size, 0),
    (pixel, top_left) => color_at(cells.items(), pixel.position_2d(), top_left, lens, light),
  )
}

fn color_at(cells: [Sample], at: Vec2, corner: Vec2, lens: F32, light: Light) -> Rgba {
  point = at - corner

  // Bending the grid a little hides its squares, and makes wet fronts ragged.
  bent = point + (vec2(noise(point * 0.9), noise(point * 0.9 + 40)) - 0.5) * 0.75
  here = blend(cells, bent)
  stone = earth.nearest_stone(point * stones_per_centimeter)
  under_stone = sample_at(cells, stone.center / stones_per_centimeter)

  // A stone is drawn whole if its middle is in gravel, even where it juts into the next layer.
  is_stone = under_stone.soil == :gravel and stone.gap > 0.05
  if is_stone or (here.soil == :gravel and under_stone.soil != :air) {
    wetness = if here.soil == :gravel { here.wetness } else { under_stone.wetness }
    color = earth.gravel(stone, point * stones_per_centimeter, wetness, light.seconds)
    comfort = if here.soil == :gravel { here.comfort } else { under_stone.comfort }
    return light.shade(color, at).mix(through_lens(color, comfort), lens).opaque()
  }

  if here.soil == :air { return puddle(point.y - here.puddle_y, at, light) }

  // A stone whose middle is in a hollow leaves a notch, which has only that hollow's water.
  if here.soil == :gravel {
    y = min(point.y, stone.center.y / stones_per_centimeter + 0.5)
    return puddle(y - under_stone.puddle_y, at, light)
  }

  color = earth.fine_soil(here.soil, point, here.wetness)
  light.shade(color, at).mix(through_lens(color, here.comfort), lens).opaque()
}

// Contour lines mark equal intervals of comfort, and a trace of the soil's grain shows through.
fn through_lens(soil: Rgb, comfort: F32) -> Rgb {
  (dry, right, airless) = (rgb(0.87, 0.47, 0.15), rgb(0.09, 0.45, 0.15), rgb(0.04, 0.12, 0.55))
  color = right.mix(dry, smoothstep(-0.1, -0.85, comfort)).mix(airless, smoothstep(0, 0.7, comfort))
  band = shading.fract(comfort * 8 + 0.5)
  color * (0.6 + band * 0.2 + soil.g.sqrt() * 0.55)
}

fn puddle(depth: F32, at: Vec2, light: Light) -> Rgba {
  ripple = (at.x * 1.7 + light.seconds * 3).sin() * 0.04
  color = earth.water_color.mix(rgb(0.7, 0.9, 1), smoothstep(0.3, 0, depth + ripple))
  light.shade(color, at).with_alpha(light.cover(-depth - ripple) * 0.8)
}

fn sample_at(cells: [Sample], point: Vec2) -> Sample {
  cells[grid.place_of(point.x.to_int_clamped(0, columns - 1), point.y.to_int_clamped(0, rows - 1))]
}

// Blends the four nearest cells. The soil that has most of the weight wins, and only its cells give
// the wetness, which can jump at the line between two soils.
fn blend(cells: [Sample], point: Vec2) -> Sample {
  first = (point - 0.5).map(floor) + 0.5
  t = point - first
  weights = [(1 - t.x) * (1 - t.y), t.x * (1 - t.y), (1 - t.x) * t.y, t.x * t.y]
  near = [
    sample_at(cells, first),
    sample_at(cells, first + vec2(1, 0)),
    sample_at(cells, first + vec2(0, 1)),
    sample_at(cells, first + vec2(1, 1)),
  ]

  var best = near[0], best_share: F32 = 0
  for candidate in near {
    var share: F32 = 0, sum = Vec2.zero(), total: F32 = 0.000001
    for k in 0..4 {
      if near[k].soil != candidate.soil { continue }
      share += weights[k]
      sum += vec2(near[k].wetness, near[k].comfort) * (weights[k] * near[k].tinting)
      total += weights[k] * near[k].tinting
    }

    if share > best_share {
      best = Sample { ..candidate, wetness: sum.x / total, comfort: sum.y / total }
      best_share = share
    }
  }

  // A puddle is smooth from column to column, but it doesn't climb the side of a hole.
  (left, right) = (near[0].puddle_y, near[1].puddle_y)
  is_ledge = (left - right).abs() > 0.8
  Sample {
    ..best,
    puddle_y: if is_ledge { max(left, right) } else { shading.mix(left, right, t.x) },
  }
}
