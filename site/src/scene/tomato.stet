// How a plant looks. It has no state of its own: its growth says how much of it there is, its
// thirst how far it droops, and its health how green it is.
import shading { Rgb, Vec2, direction, mix, random, rgb, saturate, smoothstep, vec2 }
import ../rules/planter { Planter }
import ../rules/plant { Plant, sogginess }
import ../rules/roots
import ./shapes { Shape }

const most_joints = 13
const joint_spacing: F32 = 2.9
const straight_up: F32 = -1.5708

// It's measured from the planter's corner.
pub const cane_top: Vec2 = roots.crown + vec2(1.3, -40)

// What all the parts of one plant share. `wilt` and `withering` run from 0.0 to 1.0.
data Appearance { growth: F32, green: Rgb, wilt: F32, withering: F32, wind: F32 }

fn Appearance.new(plant: Plant, wind: F32) -> Appearance {
  withering = smoothstep(0.55, 0, plant.health)
  yellowing = max(smoothstep(0.3, 0.8, plant.drowning), smoothstep(0.95, 0.5, plant.health))
  green = rgb(0.07, 0.27, 0.045).mix(rgb(0.4, 0.42, 0.05), yellowing * 0.8)
  Appearance {
    growth: plant.growth,
    green: green.mix(rgb(0.26, 0.14, 0.05), withering),
    wilt: max(max(smoothstep(0.15, 0.8, plant.thirst), withering), yellowing * 0.35),
    withering,
    wind,
  }
}

// Roots are pale while they're well, and turn brown where the soil has no air.
pub fn root_system(planter: Planter, corner: Vec2) -> List<Shape> {
  withering = smoothstep(0.4, 0, planter.plant.health)
  planter.plant.roots.segments.map(segment => {
    rot = max(sogginess(planter.bed.cells[segment.place]) * planter.plant.drowning, withering * 0.8)
    color = rgb(0.88, 0.76, 0.52).mix(rgb(0.42, 0.2, 0.07), rot).opaque()
    radius = 0.028 + F32(segment.carries).sqrt() * 0.013
    shapes.rod(corner + segment.from, corner + segment.to, radius, color)
  })
}

// The stem grows a joint at a time beside its cane, and each joint has a leaf.
pub fn shoot(plant: Plant, corner: Vec2, seconds: F32) -> List<Shape> {
  wind = (seconds * 1.1 + corner.x * 0.05).sin() * 0.6 + (seconds * 2.3 + corner.x).sin() * 0.25
  appearance = Appearance.new(plant, wind)
  foot = corner + roots.crown
  cane = shapes.rod(foot + vec2(0.9, 1), corner + cane_top, 0.26, rgb(0.6, 0.45, 0.2).opaque())
  var list: List<Shape> = [cane]

  joints = mix(5.2, most_joints, plant.size())
  var at = foot, fruits = List<Shape>()
  for joint in 0..most_joints {
    age = joints - F32(joint)
    if age <= 0 { break }

    // The soft tip of the stem is the first part to nod.
    nod = appearance.wilt * smoothstep(5, 0, age) * 1.9
    zigzag = (random(joint) - 0.5) * 0.3
    heading = straight_up + zigzag + wind * 0.008 * F32(joint) - nod
    next = at + direction(heading) * (joint_spacing * saturate(age * 0.6 + 0.2))
    thickness = 0.14 + min(age, 10) * 0.035
    list.push(shapes.rod(at, next, thickness, (appearance.green * 1.3 + 0.02).opaque()))
    at = next
    if joint >= 1 { add_leaf(edit list, appearance, at, joint, age) }
    if joint >= 3 and joint % 2 == 1 { add_truss(edit fruits, appearance, at, joint) }
  }

  list + fruits
}

const leaf_sections = 4

// A tomato's leaf is an arching stalk with pairs of leaflets, and one more at its end.
fn add_leaf(edit list: List<Shape>, appearance: Appearance, base: Vec2, joint: Int, age: F32) {
  side: F32 = if joint % 2 == 0 { 1 } else { -1 }
  size = saturate(0.3 + age * 0.17) * (0.85 + random(joint + 50) * 0.3)
  green = appearance.green * (0.8 + random(joint + 70) * 0.45 + saturate(1 - age * 0.25) * 0.6)

  // `lean` is the angle from straight up.
  var at = base, lean = 0.45 + min(age, 8) * 0.08 + appearance.wilt * 0.9
  for section in 1..=leaf_sections {
    flutter = appearance.wind * (0.04 + random(joint * 7 + section) * 0.06)
    lean = min(lean + 0.17 + appearance.wilt * 0.42, 3) + flutter * side
    next = at + direction(straight_up + lean * side) * (size * 2.9)
    list.push(shapes.rod(at, next, 0.11, (green * 1.25).opaque()))
    at = next

    length = size * (2.6 + F32(section) * 0.5) * (1 - appearance.withering * 0.3)
    for spread in [F32(-1), 1] {
      if section == leaf_sections and spread > 0 { continue }
      fan: F32 = if section == leaf_sections { 0 } else { spread * (0.95 - appearance.wilt * 0.55) }
      tip = at + direction(straight_up + (lean + fan + flutter) * side) * length
      width = length * (0.3 - appearance.wilt * 0.08 - appearance.withering * 0.07)
      list.push(shapes.leaf(at, tip, width, green * (1 - spread * 0.12)))
    }
  }
}

// A truss flowers, sets green fruit and ripens it, and the lowest truss is the first to do so.
fn add_truss(edit list: List<Shape>, appearance: Appearance, base: Vec2, joint: Int) {
  side: F32 = if joint % 4 == 1 { 1 } else { -1 }
  var at = base
  for k in 0..3 {
    days = appearance.growth - 0.5 - F32(joint) * 1.15 - F32(k) * 0.7
    if days <= 0 { return }
    next =
      at + vec2(side * (2.1 - F32(k) * 0.3), F32(k) * 0.8 - 0.3 + appearance.wilt) * saturate(days)
    list.push(shapes.rod(at, next, 0.09, (appearance.green * 1.3).opaque()))
    at = next
    if days < 3 {
      petals = rgb(1, 0.78, 0.05).with_alpha(1 - appearance.withering)
      list.push(
        shapes.round(:flower, at, saturate(min(days, 3.2 - days) * 1.5) * 0.95 + 0.05, petals)
      )
    } else {
      add_fruit(edit list, appearance, at, days - 3)
    }
  }
}

fn add_fruit(edit list: List<Shape>, appearance: Appearance, stalk: Vec2, days: F32) {
  radius = (0.3 + smoothstep(0, 4.5, days) * 1.05) * (1 - appearance.withering * 0.25)
  color = rgb(0.27, 0.48, 0.1)
    .mix(rgb(0.9, 0.4, 0.03), smoothstep(4, 5.5, days))
    .mix(rgb(0.8, 0.035, 0.015), smoothstep(5.5, 7, days))
    .mix(rgb(0.25, 0.06, 0.03), appearance.withering * 0.65)
  list.push(shapes.round(:fruit, stalk + vec2(0, radius), radius, color.opaque()))
  for side in [F32(-1), 1] {
    list.push(
      shapes.leaf(stalk, stalk + vec2(side * 0.8, 0.35) * radius, radius * 0.18, appearance.green)
    )
  }
}
