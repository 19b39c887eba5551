// An arrangement with a letter for each cell, which is small enough for every row of the notebook
// to keep.
import ./rules/design { Design, Method, Outlet }
import ./rules/experiments { Arrangement }
import ./rules/grid { cell_count }
import ./rules/soil { Material }

table letter_for(material: Material) -> u8 {
  :air        => 'a'
  :gravel     => 'g'
  :sand       => 's'
  :loam       => 'l'
  :clay       => 'c'
  :terracotta => 't'
}

table material_for(letter: u8) -> Material? {
  'a'  => :air
  'g'  => :gravel
  's'  => :sand
  'l'  => :loam
  'c'  => :clay
  't'  => :terracotta
  else => none
}

pub data Packed {
  title: Text,
  soils: Text,
  method: Method,
  dripper_x: Outlet,
  pot_x: Outlet,
  is_reusing: Bool = false,
} where soils.size == cell_count and soils.bytes.all(letter => material_for(letter) is not none)

pub fn pack(arrangement: Arrangement) -> Packed {
  claim result.unpack() == arrangement

  design = arrangement.design
  var soils = ""
  for material in design.soils { soils.push(letter_for(material)) }
  Packed {
    title: arrangement.title,
    soils,
    method: design.method,
    dripper_x: design.dripper_x,
    pot_x: design.pot_x,
    is_reusing: design.is_reusing,
  }
}

pub fn Packed.unpack(self) -> Arrangement {
  soils = @soils.bytes.map(letter => material_for(letter) else panic("its letters were checked"))
  Arrangement { title: @title, design: Design.of(soils, @method, @dripper_x, @pot_x, @is_reusing) }
}
