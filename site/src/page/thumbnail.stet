// A small picture of an arrangement: its soils, and its pot or its dripper.
import ../packing { Packed }
import ../rules/design { Design }
import ../rules/grid { columns, place_of, rows }
import ../rules/soil { Material }

pub view Thumbnail(packed: Packed) {
  live design = packed.unpack().design

  <svg viewBox="0 0 {columns} {rows}" role="img" aria-label={describe(@design, packed.title)}>
    for material in Material.all {
      outline = cells_of(@design, material)
      if material == :air or outline.is_empty() { continue }
      <path class="of-{material.name}" d={outline}/>
    }
    if @design.method == :drip { <circle cx={@design.dripper_x} cy="2" r="1.8"/> }
  </svg>
}

fn describe(design: Design, title: Str) -> Text {
  match design.method {
    :drip => "{title}, with a dripper at {design.dripper_x} cm"
    :pot => "{title}, with a pot at {design.pot_x} cm"
    else => title
  }
}

// A path with a rectangle for each run of this material along a row.
fn cells_of(design: Design, material: Material) -> Text {
  var path = ""
  for row in 0..rows {
    var start = 0
    for column in 0..=columns {
      if column < columns and design.material_at(place_of(column, row)) == material { continue }
      if column > start { path.add("M{start} {row}H{column}v1H{start}z") }
      start = column + 1
    }
  }

  path
}

test "a picture has just the cells that are of each material" {
  design = Design.new(:can, 1, point => {
    if (point.y < 1 and (point.x < 3 or point.x > 35)) or point.y > 29 { :sand } else { :loam }
  })

  expect cells_of(design, :sand) == "M0 4H3v1H0zM35 4H36v1H35zM0 33H36v1H0z"
  expect cells_of(design, :clay) == ""
}
