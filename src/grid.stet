// The grid that stops are pinned to, and the eight directions in which a line may run. y runs down.

// How far the grid reaches from its center, in steps.
pub const edge = 9999

pub type Coordinate = Int where -edge <= it <= edge

pub data Point { x: Coordinate, y: Coordinate }

// Distances along a line are counted in millionths of a straight step, so they're whole numbers.
pub const straight_step = 1_000_000
const diagonal_step = 1_414_214

// In clockwise order.
pub table Heading | dx: Int | dy: Int | length: Int {
  east            | 1       | 0       | straight_step
  south_east      | 1       | 1       | diagonal_step
  south           | 0       | 1       | straight_step
  south_west      | -1      | 1       | diagonal_step
  west            | -1      | 0       | straight_step
  north_west      | -1      | -1      | diagonal_step
  north           | 0       | -1      | straight_step
  north_east      | 1       | -1      | diagonal_step
}

// A step goes to a neighboring point, and its length is the true one, to the nearest unit.
claim every step: Heading {
  squared = 4 * (step.dx * step.dx + step.dy * step.dy) * straight_step * straight_step
  (low, high) = (2 * step.length - 1, 2 * step.length + 1)
  max(step.dx.abs(), step.dy.abs()) == 1 and low * low < squared < high * high
}

// The two ways to join points that aren't in line.
pub type Bend = straight_first | diagonal_first

// The piece of grid between two neighboring points. It's named from the end that makes its heading
// one of the first four, so that routes in both directions give it the same name.
pub data Link { from: Point, heading: Heading }

// Returns none if the point is off the grid.
pub fn Point.of(x: Int, y: Int) -> Point? {
  Point { x: try Coordinate.of(x), y: try Coordinate.of(y) }
}

pub fn Point.moved(self, heading: Heading) -> Point? { Point.of(@x + heading.dx, @y + heading.dy) }

pub spec fn Point.is_within(self, reach: Int, center: Point) -> Bool {
  (@x - center.x).abs() <= reach and (@y - center.y).abs() <= reach
}

// The points of a square that are on the grid, row by row.
pub fn points_around(center: Point, reach: Int) -> List<Point> {
  claim every point: Point {
    if point.is_within(reach, center) { result.has(point) }
  }

  var points = List<Point>()
  for y in (center.y - reach)..=(center.y + reach) {
    for x in (center.x - reach)..=(center.x + reach) {
      invariant every seen: Point {
        if seen.is_within(reach, center) and (seen.y < y or (seen.y == y and seen.x < x)) {
          points.has(seen)
        }
      }

      if Point.of(x, y) is some(point) { points.push(point) }
    }
  }

  points
}

pub fn Point.is_in_line_with(self, other: Point) -> Bool {
  across = (other.x - @x).abs()
  down = (other.y - @y).abs()
  across == 0 or down == 0 or across == down
}

pub fn Heading.opposite(self) -> Heading { Heading.all[(Int(self) + 4) % 8] }

pub const turning_back = 4

// Returns the turn in eighths of a circle, from -3 (sharp left) to 3 (sharp right), or
// `turning_back`.
pub fn Heading.turn_to(self, next: Heading) -> Int { (Int(next) - Int(self) + 3).floor_mod(8) - 3 }

// This is also how the same line looks from its other end.
pub fn Bend.flipped(self) -> Bend {
  if self is :straight_first { :diagonal_first } else { :straight_first }
}

table heading_of(x_sign: Int, y_sign: Int) -> Heading {
  1  | 1  => :south_east
  0  | 1  => :south
  -1 | 1  => :south_west
  -1 | 0  => :west
  -1 | -1 => :north_west
  0  | -1 => :north
  1  | -1 => :north_east
  _  | _  => :east
}

// The length of the shortest line of level, upright and diagonal steps.
pub spec fn distance_between(from: Point, to: Point) -> Int {
  (across, down) = ((to.x - from.x).abs(), (to.y - from.y).abs())
  min(across, down) * diagonal_step + (across - down).abs() * straight_step
}

// Returns the steps of a straight run and a diagonal run that lead from one point to the other.
pub fn steps_between(from: Point, to: Point, bend: Bend) -> List<Heading> {
  claim result.sum(step => step.dx) == to.x - from.x
  claim result.sum(step => step.dy) == to.y - from.y

  // There's no detour.
  claim result.size == max((to.x - from.x).abs(), (to.y - from.y).abs())
  claim result.sum(step => step.length) == distance_between(from, to)

  dx = to.x - from.x
  dy = to.y - from.y
  diagonal = List.filled(min(dx.abs(), dy.abs()), heading_of(dx.sign(), dy.sign()))
  straight = if dx.abs() > dy.abs() {
    List.filled(dx.abs() - dy.abs(), heading_of(dx.sign(), 0))
  } else {
    List.filled(dy.abs() - dx.abs(), heading_of(0, dy.sign()))
  }

  if bend is :straight_first { straight + diagonal } else { diagonal + straight }
}

pub spec fn leads_to(from: Point, steps: [Heading], to: Point) -> Bool {
  from.x + steps.sum(step => step.dx) == to.x and from.y + steps.sum(step => step.dy) == to.y
}

// Returns the start, and the point after each step.
pub fn points_along(start: Point, steps: [Heading]) -> List<Point> {
  claim result.size == steps.size + 1
  claim every count, point in result { leads_to(start, steps[..count], point) }

  var points: List<Point> = [start], at = start
  for taken, step in steps {
    invariant points.size == taken + 1 and at == points[taken]

    at = at.moved(step) else panic("a line stays between its pins")
    points.push(at)
  }

  points
}

// Returns the link that each step covers.
pub fn links_along(start: Point, steps: [Heading]) -> List<Link> {
  points = points_along(start, steps)
  List.filled_by(steps.size, at => if Int(steps[at]) < 4 {
    Link { from: points[at], heading: steps[at] }
  } else {
    Link { from: points[at + 1], heading: steps[at].opposite() }
  })
}

test "a bend is a straight run and a diagonal one" {
  expect steps_between(Point { x: 0, y: 0 }, Point { x: 3, y: -1 }, :straight_first)
    == [:east, :east, :north_east]
}

test "a street has the same shape from either end" (from: Point, to: Point, bend: Bend) {
  there = points_along(from, steps_between(from, to, bend))
  expect there.reversed() == points_along(to, steps_between(to, from, bend.flipped()))
}

test "a right turn is positive" {
  expect Heading.all.map(next => Heading.north.turn_to(next)) == [2, 3, 4, -3, -2, -1, 0, 1]
}
