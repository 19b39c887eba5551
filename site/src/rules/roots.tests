fn grown(most: Int, appeal: fn(Vec2) -> F32) -> Roots {
  var roots = Roots.new()
  for _ in 0..20 * 24 { roots.grow(most, appeal) }
  roots
}

test "a seedling's roots are a small ball below its stem" {
  segments = Roots.new().segments
  expect segments.size > 40
  expect segments.all(segment => (segment.to - crown).length() < 5.5)
}

test "roots spread into the side that suits them" {
  roots = grown(600, point => if point.x < stem_x { 1 } else { 0.1 })
  left = roots.segments.count(segment => segment.to.x < stem_x)
  expect left > 4 * (roots.segments.size - left)
}

test "roots don't enter a layer that has nothing for them" {
  roots = grown(600, point => if point.y < 15 { 1 } else { 0 })
  expect roots.segments.all(segment => segment.to.y < 15)
  expect roots.segments.any(segment => segment.to.y > 14)
}

test "every segment joins its parent, and there are no more than the plant can feed" {
  roots = grown(300, _ => 1)
  expect roots.segments.size == 300
  for segment in roots.segments {
    start = if segment.parent is some(parent) { roots.segments[parent].to } else { crown }
    expect segment.from == start and grid.place_at(segment.to) == segment.place
  }

  expect roots.segments.filter(segment => segment.parent is none).sum(s => s.carries) == 300
}
