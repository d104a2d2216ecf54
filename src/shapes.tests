fn at(x: Int, y: Int) -> Spot { vec2(F64(x), F64(y)) }

test "shapes touch if they cross, come close, or one is inside the other" {
  level = capsule(at(-9, 0), at(9, 0), 1.0)
  expect level.touches(capsule(at(0, -9), at(0, 9), 0.1))
  expect level.touches(capsule(at(0, 2), at(5, 2), 1.1))
  expect not level.touches(capsule(at(0, 2), at(5, 2), 0.9))
  expect not level.touches(capsule(at(12, 0), at(15, 0), 1.0))
  square = box_around([at(-20, -20), at(20, -20), at(20, 20), at(-20, 20)], 1.0)
  expect square.touches(level) and level.touches(square)
}

test "a box follows a diagonal row of spots" {
  box = box_around([at(0, 0), at(5, 5), at(10, 10)], 2.0)
  expect box.contains(at(7, 7)) and not box.contains(at(9, 1)) and not box.contains(at(14, 14))
}

test "the index finds what looking at every shape would" (ends: List<(i8, i8, i8, i8)>) {
  all = ends.first_items(12).map(((a, b, c, d)) => if a % 3 == 0 {
    box_around([at(a, b), at(c, d), at(a, d)], 4.0)
  } else {
    capsule(at(a, b), at(c, d), 3.0)
  })

  var index = Index.new(16.0)
  for shape in all { index.add(shape) }
  for shape in all {
    expect index.touching(shape).map(id => all[id]) == all.filter(other => other.touches(shape))
  }
}

// The gap between two convex outlines is the widest gap between their shadows, in any direction.
// This tries enough directions to be at most a quarter of a pixel short.
fn gap_between_shadows(a: [Spot], b: [Spot]) -> F64 {
  var widest = 0.0
  for turn in 0..1440 {
    way = at_angle((F64(turn) / 4.0).to_radians())
    var gap = F64.infinity()
    for mine in a {
      for theirs in b { gap = min(gap, (theirs - mine).dot(way)) }
    }

    widest = max(widest, gap)
  }

  widest
}

type Near = Int where -30 <= it <= 30
type Radius = Int where 1 <= it <= 10
data Sample { from: (Near, Near), to: (Near, Near), third: (Near, Near)?, radius: Radius }

fn Sample.shape(self) -> Shape {
  (from, to) = (at(@from.0, @from.1), at(@to.0, @to.1))
  third = @third else return capsule(from, to, F64(@radius))
  box_around([from, to, at(third.0, third.1)], F64(@radius))
}

// The claims about markers take this for granted.
test "the index finds a shape just when there's no gap to it" (a: Sample, b: Sample, size: Radius) {
  var index = Index.new(F64(5 * size))
  index.add(a.shape())
  gap = gap_between_shadows(a.shape().corners, b.shape().corners) - F64(a.radius + b.radius)
  if index.touching(b.shape()).is_empty() { expect gap > -0.25 } else { expect gap < 0.001 }
}

test "a box holds every spot that it's put around" (first: (Near, Near), rest: List<(Near, Near)>) {
  spots = (rest + [first]).map(((x, y)) => at(x, y))
  box = box_around(spots, 0.01)
  expect spots.all(spot => box.contains(spot))
}

test "a segment is cut off at a rectangle's edges" {
  rect = Rect { low: vec2(0.0, 0.0), high: vec2(8.0, 4.0) }
  expect rect.clip(vec2(1.0, 1.0), vec2(2.0, 3.0)) == (vec2(1.0, 1.0), vec2(2.0, 3.0))
  expect rect.clip(vec2(12.0, 1.0), vec2(-4.0, 1.0)) == (vec2(8.0, 1.0), vec2(0.0, 1.0))
  expect rect.clip(vec2(2.0, 2.0), vec2(6.0, 6.0)) == (vec2(2.0, 2.0), vec2(4.0, 4.0))
  expect rect.clip(vec2(0.0, 5.0), vec2(8.0, 5.0)) is none
  expect rect.clip(vec2(7.0, -2.0), vec2(10.0, 1.0)) is none
}

test "counting agrees with listing, up to its limit" (ends: List<(i8, i8, i8, i8)>, most: u8) {
  all = ends.map(((a, b, c, d)) => capsule(vec2(F64(a), F64(b)), vec2(F64(c), F64(d)), 3.0))
  var index = Index.new(48.0)
  for shape in all {
    wanted = index.touching(shape).count(id => id % 3 > 0)
    expect index.count_touching(shape, most, id => id % 3 > 0) == min(wanted, Int(most))
    index.add(shape)
  }
}
