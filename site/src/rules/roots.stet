// A plant's roots, which branch and feel their way toward soil that suits them.
import shading { Vec2, direction, vec2 }
import ./design { ground_line, stem_x }
import ./grid { Place }

const segment_length: F32 = 0.7
const straight_down: F32 = 1.5708
pub const crown: Vec2 = vec2(stem_x, ground_line)

// `carries` counts the segments that this one feeds, itself included, and sets how thick it looks.
pub data Segment { from: Vec2, to: Vec2, place: Place, parent: Int?, carries: Int = 1 }

// The growing end of a root. It leaves from segment `after`, and can grow `reach` more segments.
data Tip { after: Int?, heading: F32, reach: Int }

// `draws` counts the random numbers that have been used. Every plant starts from the same one, so
// two plants differ only if their planters do.
pub type Roots {
  pub readonly segments: List<Segment> = [],
  tips: List<Tip>,
  segments_in_cell: List<Int> = List.filled(grid.cell_count, 0),
  draws: Int = 0,
}
  // A segment grows from an earlier one, so following any root back leads to the crown.
  claim every k, segment in @segments { is_before(segment.parent, k) }
  claim every tip in @tips { is_before(tip.after, @segments.size) }

// With no index, the root leaves from the crown.
spec fn is_before(index: Int?, end: Int) -> Bool {
  if index is some(k) { 0 <= k < end }
}

// A seedling comes with a small ball of roots.
pub fn Roots.new() -> Roots {
  tips = List.filled_by(5, k => Tip {
    after: none,
    heading: straight_down + F32(k - 2) * 0.5,
    reach: 70,
  })

  var roots = Roots { tips }
  for _ in 0..60 {
    roots.grow(70, point => if point.y > crown.y and (point - crown).length() < 5.5 {
      1
    } else {
      0
    })
  }

  roots
}

// Grows for an hour, up to `most` segments. `appeal` is from 0.0, where no root can go, to 1.0.
pub fn Roots.grow(edit self, most: Int, appeal: fn(Vec2) -> F32) {
  for k in 0..@tips.size {
    if @segments.size < most { @tips[k] = @extend(@tips[k], appeal) }
  }

  @tips.retain(tip => tip.reach > 0)
  if 0 < @segments.size < most { @branch(appeal) }
}

fn Roots.draw(edit self) -> F32 {
  @draws += 1
  shading.random(@draws)
}

fn Roots.extend(edit self, take tip: Tip, appeal: fn(Vec2) -> F32) -> Tip {
  proved require is_before(tip.after, @segments.size)
  claim is_before(result.after, @segments.size) and identical(@tips, old @tips)

  from = if tip.after is some(parent) { @segments[parent].to } else { crown }
  heading = @steer(from, tip.heading, appeal)
  to = from + direction(heading) * segment_length
  place = grid.place_at(to) else return Tip { ..tip, heading, reach: tip.reach - 1 }
  if @draw() >= appeal(to) * 0.2 { return tip }

  @segments.push(Segment { from, to, place, parent: tip.after })
  @segments_in_cell[place] += 1
  var feeder = tip.after
  while feeder is some(index) {
    decreases (feeder else -1) + 1

    @segments[index].carries += 1
    feeder = @segments[index].parent
  }

  Tip { after: @segments.size - 1, heading, reach: tip.reach - 1 }
}

// A tip tries a few headings close to its own, and likes those that lead down, to better soil or
// away from other roots.
fn Roots.steer(edit self, from: Vec2, heading: F32, appeal: fn(Vec2) -> F32) -> F32 {
  var best = heading, best_score = F32.min_value()
  for _ in 0..3 {
    tried = heading + (@draw() - 0.5) * 1.2
    ahead = direction(tried)
    goal = from + ahead * 1.6
    score = appeal(goal) * @elbow_room(goal) + ahead.y * 0.14 + @draw() * 0.2
    if score > best_score { (best, best_score) = (tried, score) }
  }

  best
}

fn Roots.elbow_room(self, point: Vec2) -> F32 {
  1 / (1 + F32(@segments_in_cell[grid.place_at(point) else return 0]) * 0.3)
}

// Side roots sprout where the soil is good, so roots crowd around a steady source of water.
fn Roots.branch(edit self, appeal: fn(Vec2) -> F32) {
  proved require @segments.size > 0

  last = @segments.size - 1
  parent = (@draw() * F32(@segments.size)).to_int_clamped(0, last)
  segment = @segments[parent]
  if @draw() >= appeal(segment.to) * @elbow_room(segment.to) { return }

  along = segment.to - segment.from
  turn: F32 = if @draw() < 0.5 { -1.0 } else { 1.0 }
  reach = (@draw().powi(2) * 18).to_int_clamped() + 3
  @tips.push(Tip { after: parent, heading: along.y.atan2(along.x) + turn, reach })
}
