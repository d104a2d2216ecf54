// Where minor stops space themselves, and which grid point one gets when it comes to need a pin.
part proofs/places

import ./grid { Bend, Point }

// A spot on a street, which has these grid points. `x` and `y` count `parts` to a step. They're
// exact, so that rounding can't decide between two points that are equally near.
pub data Place { x: Int, y: Int, parts: Int, street: Frozen<Set<Point>> } where parts > 0

// Returns the places of this many stops that are evenly spaced between two pins.
pub fn between(from: Point, to: Point, bend: Bend, count: Size) -> List<Place> {
  require from != to

  steps = grid.steps_between(from, to, bend)
  points = grid.points_along(from, steps)
  street = Frozen.of(Set.of(points))

  // Distances are multiplied by the number of gaps, so a gap is as long as the whole street was.
  gap = steps.sum(step => step.length)
  var places = List<Place>(), ahead = gap
  for at, step in steps {
    parts = step.length * (count + 1)
    while ahead < parts {
      (x, y) = (points[at].x * parts + step.dx * ahead, points[at].y * parts + step.dy * ahead)
      places.push(Place { x, y, parts, street })
      ahead += gap
    }

    ahead -= parts
  }

  places
}

// By the true distance, or if that's equal, by being on the street when the other isn't.
pub spec fn Place.prefers(self, point: Point, other: Point) -> Bool {
  (mine, theirs) = (@remoteness(point), @remoteness(other))
  mine < theirs or (mine == theirs and @street.value.has(point) and not @street.value.has(other))
}

spec fn Place.remoteness(self, point: Point) -> Int {
  (across, down) = (point.x * @parts - @x, point.y * @parts - @y)
  across * across + down * down
}

fn squared(length: Int) -> i128 { i128(length) * length }

// In `parts`.
fn Place.squared_distance_to(self, point: Point) -> i128 {
  squared(point.x * @parts - @x) + squared(point.y * @parts - @y)
}

// Of equally near points, it prefers one on the street, and then the highest and the leftmost.
pub fn Place.nearest_free_point(self, taken: Set<Point>) -> Point {
  claim not taken.has(result)
  claim every point: Point { taken.has(point) or not @prefers(point, result) }

  center = Point { x: @x.floor_div(@parts), y: @y.floor_div(@parts) }
  var reach = 1
  while reach <= 8 * grid.edge {
    invariant reach >= 1

    free = grid.points_around(center, reach).filter(point => not taken.has(point))
    best = free.min_by(point => (@squared_distance_to(point), not @street.value.has(point)))

    // Every point that wasn't tried is more than `reach` away.
    if best is some(point) and @squared_distance_to(point) <= squared(reach * @parts) {
      prove every other: Point {
        other.is_within(reach, center) or @remoteness(other) > (reach * @parts) * (reach * @parts)
      } by {
        outside_is_further(self, center, reach, other)
      }

      return point
    }

    reach *= 2
  }

  panic("the grid has room for every stop")
}
