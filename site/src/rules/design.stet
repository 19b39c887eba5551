// How the gardener has arranged a planter: its soils, and the way that it's watered.
import shading { Vec2 }
import ./grid { Column, Place, cell_count, columns, place_of, rows }
import ./pot
import ./soil { Material }

// The usual ground line is this many rows below the rim, which leaves room for a puddle.
pub const ground_line = 4

// Soil can be heaped up to this row.
const highest_row = 2

// The plant stands in the middle.
pub const stem_x = columns / 2

pub table Method | label: Str {
  can            | "Can"
  drip           | "Drip"
  pot            | "Clay pot"
  hand           | "By hand"
}

// A dripper or a pot is on the line between two columns.
pub type Outlet = Int where 1 <= it < columns

// In whole centimeters below the usual ground line, down to the floor.
pub const floor_depth = rows - ground_line
pub type Depth = Int where 0 <= it <= floor_depth

pub data Layer { material: Material, top: Depth, bottom: Depth } where top <= bottom

// `soils` goes on behind a pot, so that the hole can be filled again when the pot is lifted. The
// dripper and the pot each keep their place while they aren't in use. A planter that `is_reusing`
// has its bowl emptied into the barrel each morning.
pub type Design {
  pub readonly soils: List<Material>,
  pub readonly method: Method,
  pub readonly dripper_x: Outlet,
  pub readonly pot_x: Outlet,
  pub readonly is_reusing: Bool = false,
} where soils.size == cell_count

// `soil_at` is given each cell's center, measured from the left wall and down from the ground.
pub fn Design.new(method: Method, outlet_x: Int, soil_at: fn(Vec2) -> Material) -> Design {
  soils = List.filled_by(cell_count, place => {
    point = grid.center_of(place) - shading.vec2(0, ground_line)
    if point.y < 0 { Material.air } else { soil_at(point) }
  })

  x = nearest_outlet(method, outlet_x)
  Design { soils, method, dripper_x: x, pot_x: nearest_outlet(:pot, x) }
}

pub fn Design.of(
  take soils: List<Material>,
  method: Method,
  dripper_x: Outlet,
  pot_x: Outlet,
  is_reusing: Bool,
) -> Design {
  require soils.size == cell_count

  Design { soils, method, dripper_x, pot_x, is_reusing }
}

// A pot has to fit between the glass and the plant.
pub fn nearest_outlet(method: Method, x: Int) -> Outlet {
  if method != :pot { return x.clamp(1, columns - 1) }
  if x < stem_x { x.clamp(6, stem_x - 6) } else { x.clamp(stem_x + 6, columns - 6) }
}

// Where the pot is if there's one in the ground, or else the dripper.
pub fn Design.outlet_x(self) -> Outlet {
  if @method == :pot { @pot_x } else { @dripper_x }
}

// With no `x`, a dripper or a pot goes back to where it last was.
pub fn Design.water_by(edit self, method: Method, x: Int?) {
  @method = method
  wanted = x else return
  if method == :drip { @dripper_x = nearest_outlet(:drip, wanted) }
  if method == :pot { @pot_x = nearest_outlet(:pot, wanted) }
}

pub fn Design.set_reuse(edit self, is_on: Bool) { @is_reusing = is_on }

pub spec fn has_same_places(design: Design, earlier: Design) -> Bool {
  design.dripper_x == earlier.dripper_x and design.pot_x == earlier.pot_x
}

pub fn Design.material_at(self, place: Place) -> Material {
  if @method != :pot { return @soils[place] }
  pot.material_at(@pot_x, place) else @soils[place]
}

// Paints a disk of soil. Nothing is left hanging: soil that's painted in the air falls to the
// ground, and painting with air digs down from the top.
pub fn Design.paint(edit self, center: Vec2, radius: F32, material: Material) {
  claim every place, soil in @soils { soil == material or soil == (old @soils)[place] }

  for place in 0..cell_count {
    if (grid.center_of(place) - center).length() > radius { continue }
    (column, row) = (grid.column_of(place), grid.row_of(place))
    if material == :air {
      for above in 0..=row { @soils[place_of(column, above)] = :air }
    } else if row >= highest_row {
      @heap(column, row, material)
    }
  }
}

// The depth that's nearest to `y`, which is measured from the rim.
pub fn depth_at(y: F32) -> Depth { (y - ground_line).round().to_int_clamped(0, floor_depth) }

// Lays a level layer from wall to wall. A hollow beneath it fills with it.
pub fn Design.lay(edit self, layer: Layer) {
  claim identical(self, Design { ..old self, soils: @soils })
  claim every place, before in old @soils {
    spec depth = place / columns - ground_line
    spec is_laid =
      layer.top < layer.bottom and layer.top <= depth and (depth < layer.bottom or before == :air)
    @soils[place] == if is_laid { layer.material } else { before }
  }

  if layer.top == layer.bottom { return }
  for place in place_of(0, ground_line + layer.top)..cell_count {
    is_within = grid.row_of(place) < ground_line + layer.bottom
    if is_within or @soils[place] == :air { @soils[place] = layer.material }
  }
}

fn Design.heap(edit self, column: Column, top: grid.Row, material: Material) {
  claim every place, soil in @soils { soil == material or soil == (old @soils)[place] }

  @soils[place_of(column, top)] = material
  for row in top + 1..rows {
    if @soils[place_of(column, row)] == :air { @soils[place_of(column, row)] = material }
  }
}
