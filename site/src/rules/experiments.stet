// Ready-made sets of planters, each of which asks one question.
import shading { Vec2, vec2 }
import ./design { Design, Method }
import ./soil { Material }

pub table Experiment | title: Str             | question: Str {
  three_gardeners    | "Three gardeners"      | "Each has her own idea, and eight liters of rain. Whose tomato lasts longest?"
  gravel_myth        | "Gravel for drainage?" | "Gravel under the soil is meant to keep roots dry. Watch the loam just above it."
  three_ways         | "Can, drip or pot"     | "The soil is the same, and so is the ration. Which way gets most of it to the roots?"
  three_soils        | "Clay, loam, gravel"   | "The same drip falls on each. Watch the shape of the wet patch."
  detours            | "Detours"              | "A sloping seam of gravel is a roof, a bowl of it is a cistern, and loam is a wick."
}

// `title` names the soils.
pub data Arrangement { title: Text, design: Design }

pub fn Experiment.arrangements(self) -> List<Arrangement> {
  claim every arrangement in result { not arrangement.design.is_reusing }

  match self {
    :three_gardeners => [
      arrange("Loam over gravel", :can, 15, point => loam_over_gravel(point, 11)),
      arrange("Layer cake", :drip, 14, layer_cake),
      arrange("Mulched loam", :pot, 12, mulched_loam),
    ]
    :gravel_myth => [
      arrange("All loam", :can, 15, _ => :loam),
      arrange("Some gravel", :can, 15, point => loam_over_gravel(point, 15)),
      arrange("Lots of gravel", :can, 15, point => loam_over_gravel(point, 8)),
    ]
    :three_ways => [
      arrange("Loam", :can, 15, _ => :loam),
      arrange("Loam", :drip, 15, _ => :loam),
      arrange("Loam", :pot, 12, _ => :loam),
    ]
    :three_soils => [
      arrange("Clay", :drip, 13, _ => :clay),
      arrange("Loam", :drip, 13, _ => :loam),
      arrange("Gravel", :drip, 13, _ => :gravel),
    ]
    :detours => [
      arrange("The roof", :drip, 7, roof),
      arrange("The bowl", :drip, 14, bowl),
      arrange("The wick", :drip, 4, wick),
    ]
  }
}

fn arrange(title: Literal, method: Method, x: Int, soil_at: fn(Vec2) -> Material) -> Arrangement {
  Arrangement { title, design: Design.new(method, x, soil_at) }
}

// Layers that are poured by hand are never quite level.
fn depth(point: Vec2) -> F32 { point.y + (point.x * 0.24 + point.y * 0.5).sin() * 0.9 }

fn loam_over_gravel(point: Vec2, thickness: F32) -> Material {
  if point.y < thickness { :loam } else { :gravel }
}

fn layer_cake(point: Vec2) -> Material {
  if depth(point) < 9 { return :loam }
  if depth(point) < 14 { return :clay }
  if depth(point) < 22 { :sand } else { :gravel }
}

fn mulched_loam(point: Vec2) -> Material {
  if point.y < 2 { return :gravel }
  if depth(point) < 24 { :loam } else { :clay }
}

// The dripper is on the high side of a seam that leads its water under the plant and past it.
fn roof(point: Vec2) -> Material {
  below_seam = point.y - (3 + point.x * 0.42)
  if 0 < below_seam < 3.5 and point.x < 29 { :gravel } else { :loam }
}

fn bowl(point: Vec2) -> Material {
  from_stem = ((point - vec2(18, 1)) / vec2(15, 19)).length()
  if from_stem < 1 { :loam } else { :gravel }
}

// The dripper is far from the plant, and only a winding path of loam joins the two.
fn wick(point: Vec2) -> Material {
  is_on_path = ((point - vec2(11, 5)) / vec2(1, 1.6)).length().is_near(7.5, 2.2) and point.y > 4
  is_by_dripper = (point.x - 4).abs() < 2.5 and point.y < 6
  is_by_plant = (point - vec2(21, 2)).length() < 10
  if is_on_path or is_by_dripper or is_by_plant { :loam } else { :gravel }
}
