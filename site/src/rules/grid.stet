// The cells of a planter, which come in rows from the top.
import shading { Vec2, vec2 }

pub const columns = 36
pub const rows = 34
pub const cell_count = columns * rows

pub type Column = Int where 0 <= it < columns
pub type Row = Int where 0 <= it < rows
pub type Place = Int where 0 <= it < cell_count

pub fn place_of(column: Column, row: Row) -> Place { row * columns + column }

pub fn column_of(place: Place) -> Column { place % columns }

pub fn row_of(place: Place) -> Row { place / columns }

// Points are in centimeters from the planter's top left corner, with y running down.
pub fn center_of(place: Place) -> Vec2 { vec2(F32(column_of(place)), F32(row_of(place))) + 0.5 }

// The cell that a point is in, or none if it's outside the planter.
pub fn place_at(point: Vec2) -> Place? {
  place_of(try point.x.floor().to_int(0, columns - 1), try point.y.floor().to_int(0, rows - 1))
}

expect place_at(vec2(2.9, 1.1)) == 38 and center_of(38) == vec2(2.5, 1.5)
expect place_at(vec2(-0.1, 5)) is none and place_at(vec2(5, 34)) is none
