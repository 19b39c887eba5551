// Specks of light that drift through the soil, to show which way its water is going. They follow
// the same flow that moves the water.
import shading { Vec2, exp, ln, random, rgb, saturate, vec2 }
import ../rules/bed { Bed }
import ../rules/flow { flow }
import ../rules/grid { Place, cell_count, columns }
import ../rules/units { cell_height }
import ./shapes { Shape }
import ./stage { planter_size }

const mote_count = 220
const lifetime: F32 = 1.6

// A flow of fewer nanoliters a step than this isn't shown.
const faintest_flow: F32 = 700

data Mote { at: Vec2 = Vec2.zero(), velocity: Vec2 = Vec2.zero(), age: F32 = lifetime }

pub type Motes { motes: List<Mote> = List.filled(mote_count, Mote {}), draws: Int = 0 }

pub fn Motes.new() -> Motes { Motes {} }

pub fn Motes.drift(edit self, bed: Bed, seconds: F32) {
  for edit mote in @motes {
    if mote.age < lifetime {
      mote.velocity = mote.velocity.mix(velocity_at(bed, mote.at), 1 - exp(-seconds * 6))
      mote.at += mote.velocity * seconds
      mote.age += seconds
      continue
    }

    // A spent mote tries a random place, and is likelier to stay where the flow is strong.
    @draws += 3
    at = vec2(random(@draws), random(@draws + 1)) * planter_size
    velocity = velocity_at(bed, at)
    if random(@draws + 2) < velocity.length() * seconds * 2 { mote = Mote { at, velocity, age: 0 } }
  }
}

// In centimeters a second. Flows differ ten thousandfold, so the speed goes by their logarithm.
fn velocity_at(bed: Bed, point: Vec2) -> Vec2 {
  place = grid.place_at(point) else return Vec2.zero()
  if not bed.cells[place].material.is_soil() { return Vec2.zero() }

  through = flow_through(bed, place)
  through.normalize_or_zero() * (ln(max(through.length() / faintest_flow, 1)) * 0.6)
}

// The mean of the flows across a cell's opposite sides.
fn flow_through(bed: Bed, place: Place) -> Vec2 {
  (cells, column) = (bed.cells, grid.column_of(place))
  var across = 0, down = 0
  if column > 0 { across += flow(cells[place - 1], cells[place], 0) }
  if column < columns - 1 { across += flow(cells[place], cells[place + 1], 0) }
  if place >= columns {
    down += flow(cells[place - columns], cells[place], cell_height)
  }

  if place + columns < cell_count {
    down += flow(cells[place], cells[place + columns], cell_height)
  }

  vec2(F32(across), F32(down)) / 2
}

pub fn Motes.streaks(self, corner: Vec2) -> List<Shape> {
  @motes.filter(mote => mote.age < lifetime and mote.velocity.length() > 0.05).map(mote => {
    fade = saturate(min(mote.age, lifetime - mote.age) * 3) * saturate(mote.velocity.length())
    head = corner + mote.at
    shapes.rod(head - mote.velocity * 0.32, head, 0.075, rgb(0.35, 0.75, 1).with_alpha(fade * 0.8))
  })
}
