import ../rules/clock
import ../rules/design { Design }
import ../rules/grid { Column, Row, place_of }
import ../rules/spray { Spray }
import ../rules/units { cell_volume, milliliter }

// How full a cell would be, if all the water in the open cells above and below it had settled.
fn settled(planter: Planter, column: Int, row: Int) -> F32 {
  if not (0 <= column < columns and 0 <= row < rows) { return 0 }
  cells = List.filled_by(rows, k => planter.bed.cells[place_of(column, k)])
  if cells[row].material != :air { return 0 }

  above = cells[..row].reversed()
  open_above = above[..above.find_where(cell => cell.material != :air) else above.size]
  below = cells[row + 1..]
  open_below = below[..below.find_where(cell => cell.material != :air) else below.size]
  water = open_above.sum(cell => Int(cell.water)) + open_below.sum(cell => Int(cell.water))
  shading.saturate(F32(water + cells[row].water) / cell_volume - F32(open_below.size))
}

type Chore = dig(Column, Row) | pour(Column, u8) | wait(u8)

test "in any hollow, water is drawn where it stands and nowhere else" (
  is_gravel: Bool,
  has_pot: Bool,
  chores: [Chore; 6],
) {
  set_time_limit(4m)

  // A hollow runs in under the pot's place from its left, and the pot has some water.
  soil: Material = if is_gravel { :gravel } else { :clay }
  var planter = Planter.new(Design.new(if has_pot { :pot } else { :hand }, 12, _ => soil))
  for x in 7..=12 { planter.paint(vec2(F32(x), 24), 2.3, :air) }
  if has_pot { _ = planter.water(Spray.around(12, 1), 300 * milliliter) }
  var time = clock.morning
  for chore in chores {
    match chore {
      :dig(x, y) => planter.paint(vec2(F32(x), F32(y)), 2.3, :air)
      :pour(x, amount) => _ = planter.water(Spray.around(x, 4), Int(amount) * 5 * milliliter)
      :wait(minutes) => for _ in 0..minutes % 32 {
        planter.step(450, 0, time)
        time += 1
      }
    }
  }

  (cells, light) = (samples(planter), Light.new(time, 0, 0, 0.05))
  fills = List.filled_by(cell_count, at => settled(planter, grid.column_of(at), grid.row_of(at)))
  for place in 0..cell_count {
    // Outlines are rough, so each point is judged by the cells that are near it.
    near = places_near(place)
    is_dry = near.all(at => fills[at] < 0.01)
    is_deep = near.all(at => fills[at] > 0.99 and planter.design.soils[at] == :air)
    if near.all(at => planter.design.soils[at] != :air) { continue }
    for offset in [F32(-0.3), 0.3] {
      // Only water is see-through.
      point = grid.center_of(place) + offset
      is_drawn = 0.1 < color_at(cells, point, Vec2.zero(), 0, light).a < 0.9
      expect if is_drawn { not is_dry } else { not is_deep }
    }
  }
}

fn places_near(place: Int) -> List<Int> {
  List
    .filled_by(9, k => grid.center_of(place) + vec2(F32(k % 3 - 1), F32(k / 3 - 1)))
    .filter_map(point => grid.place_at(point).map(at => Int(at)))
}
