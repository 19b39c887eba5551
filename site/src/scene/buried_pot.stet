// A buried clay pot, cut open to show the water inside.
import graphics { RenderPass }
import shading { Vec2, noise, rgb, smoothstep, transparent, vec2 }
import ../rules/grid
import ../rules/planter { Planter }
import ../rules/pot { belly_y, rim_y }
import ../rules/surface
import ../rules/units
import ./earth { water_color }
import ./light { Light }
import ./outlines
import ./props { over }

const wall_thickness: F32 = 0.95

pub fn draw(edit pass: RenderPass, planter: Planter, corner: Vec2, light: Light) {
  x = planter.design.pot_x
  level = surface.depth_of_surface(planter.bed, x)
  floor_row = min(surface.ground_row(planter.bed, x), grid.rows - 1)
  dampness = planter.bed.cells[grid.place_of(x, floor_row)].wetness()
  is_empty = surface.puddle(planter.bed, x) < units.milliliter

  props.draw(edit pass, corner + vec2(F32(x), belly_y), vec2(12, 24), light, offset => {
    point = offset + vec2(0, belly_y)
    body = max(pot.distance(point) - 0.15, rim_y - point.y)
    lip = outlines.box(point - vec2(0, rim_y + 0.2), vec2(pot.neck_radius + 0.7, 0.55), 0.5)
    hollow = max(pot.distance(point) + wall_thickness, rim_y - 0.4 - point.y)

    // The wall is dark as far up as water has soaked it.
    soaked = smoothstep(level - 7, level, point.y) * dampness
    wall =
      rgb(0.75, 0.25, 0.09).mix(rgb(0.46, 0.11, 0.04), soaked) * (0.85 + noise(point * 4) * 0.3)
    depth = if is_empty { -1 } else { point.y - level }
    water = (water_color * (1.1 - depth * 0.045)).mix(rgb(0.7, 0.9, 1), smoothstep(0.4, 0, depth))
    inside =
      (wall * 0.22).mix(water, light.cover(-depth)) * (0.6 + smoothstep(0, -1.5, hollow) * 0.4)
    over(over(transparent, wall, light.cover(min(body, lip))), inside, light.cover(hollow))
  })
}
