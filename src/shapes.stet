// Plane geometry, for everything that's off the grid. y runs down.
import vectors { Vec2, vec2 }
import ./grid { Heading, Point }

pub type Spot = Vec2<F64>

pub fn spot_of(point: Point) -> Spot { vec2(F64(point.x), F64(point.y)) }

// A spot that's off the grid gives a point on its edge.
pub fn nearest_point(spot: Spot) -> Point {
  Point {
    x: spot.x.round().to_int_clamped(-grid.edge, grid.edge),
    y: spot.y.round().to_int_clamped(-grid.edge, grid.edge),
  }
}

pub fn at_angle(radians: F64) -> Spot { vec2(radians.cos(), radians.sin()) }

pub fn direction_of(heading: Heading) -> Spot {
  vec2(F64(heading.dx), F64(heading.dy)).normalize_or_zero()
}

pub fn right_of(direction: Spot) -> Spot { vec2(-direction.y, direction.x) }

pub fn distance_to_segment(spot: Spot, from: Spot, to: Spot) -> F64 {
  along = to - from
  if along.length_squared() == 0.0 { return (spot - from).length() }
  share = ((spot - from).dot(along) / along.length_squared()).clamp(0.0, 1.0)
  (spot - from.mix(to, share)).length()
}

// Everything within `radius` of a segment, or of a rectangle whose corners are listed in order.
pub data Shape { corners: List<Spot>, radius: F64 } where corners.size is 2 | 4

pub fn capsule(from: Spot, to: Spot, radius: F64) -> Shape { Shape { corners: [from, to], radius } }

// Returns the smallest box around the spots that's upright, diagonal or halfway between.
pub fn box_around(spots: [Spot], radius: F64) -> Shape {
  var best: Shape? = none, shortest = F64.infinity()
  for degrees in [0.0, 45.0, 22.5, 67.5] {
    across = at_angle(degrees.to_radians())
    down = right_of(across)
    Rect { low, high } = Rect.around(spots.map(spot => vec2(spot.dot(across), spot.dot(down))))

    // Another angle has to be clearly better, so that rounding errors can't tilt a box.
    half_perimeter = high.x - low.x + high.y - low.y
    if half_perimeter > shortest - radius / 10.0 { continue }
    shortest = half_perimeter
    corners = [low, vec2(high.x, low.y), high, vec2(low.x, high.y)]
    best = Shape { corners: corners.map(corner => across * corner.x + down * corner.y), radius }
  }

  best else panic("there's a spot to put a box around")
}

// An upright rectangle, by its top left and its bottom right.
pub data Rect { low: Spot, high: Spot }

pub fn Rect.around(spots: [Spot]) -> Rect {
  var low = spots[0], high = spots[0]
  for spot in spots {
    low = vec2(min(low.x, spot.x), min(low.y, spot.y))
    high = vec2(max(high.x, spot.x), max(high.y, spot.y))
  }

  Rect { low, high }
}

pub fn Rect.joined(self, other: Rect) -> Rect { Rect.around([@low, @high, other.low, other.high]) }

pub fn Rect.fits_in(self, size: Spot) -> Bool { @size().x <= size.x and @size().y <= size.y }

pub fn Rect.size(self) -> Spot { @high - @low }

pub fn Rect.center(self) -> Spot { @low.mix(@high, 0.5) }

pub fn Rect.inset(self, by: F64) -> Rect {
  Rect { low: @low + vec2(by, by), high: @high - vec2(by, by) }
}

pub fn Rect.grown(self, by: F64) -> Rect { @inset(-by) }

pub fn Rect.contains(self, spot: Spot) -> Bool {
  @low.x <= spot.x <= @high.x and @low.y <= spot.y <= @high.y
}

// Returns the part of the segment that's inside. An end that's inside stays exactly as it is.
pub fn Rect.clip(self, from: Spot, to: Spot) -> (Spot, Spot)? {
  var enters = 0.0, leaves = 1.0
  for axis in 0..2 {
    (start, along) = (from.component(axis), (to - from).component(axis))
    (low, high) = (@low.component(axis) - start, @high.component(axis) - start)
    if along == 0.0 {
      if low > 0.0 or high < 0.0 { return none }
    } else {
      enters = max(enters, min(low / along, high / along))
      leaves = min(leaves, max(low / along, high / along))
    }
  }

  if enters > leaves { return none }
  (
    if @contains(from) { from } else { from.mix(to, enters) },
    if @contains(to) { to } else { from.mix(to, leaves) },
  )
}

pub fn Shape.bounds(self) -> Rect { Rect.around(@corners).grown(@radius) }

pub fn Shape.center(self) -> Spot { @corners[0].mix(@corners[@corners.size / 2], 0.5) }

fn Shape.edge_count(self) -> Size {
  if @corners.size == 2 { 1 } else { 4 }
}

fn Shape.edge(self, at: Size) -> (Spot, Spot) { (@corners[at], @corners[(at + 1) % @corners.size]) }

pub fn Shape.contains(self, spot: Spot) -> Bool { @is_within(spot, @radius) }

fn Shape.is_within(self, spot: Spot, reach: F64) -> Bool {
  var is_inside = @corners.size == 4
  for at in 0..@edge_count() {
    (from, to) = @edge(at)
    if distance_to_segment(spot, from, to) < reach { return true }
    if (to - from).cross(spot - from) <= tolerance { is_inside = false }
  }

  is_inside
}

pub fn Shape.touches(self, other: Shape) -> Bool {
  reach = @radius + other.radius
  if are_far_apart(@corners, other.corners, reach + tolerance) { return false }
  if other.corners.any(corner => @is_within(corner, reach)) { return true }
  if @corners.any(corner => other.is_within(corner, reach)) { return true }
  for mine in 0..@edge_count() {
    for theirs in 0..other.edge_count() {
      if straddles(@edge(mine), other.edge(theirs)) and straddles(other.edge(theirs), @edge(mine)) {
        return true
      }
    }
  }

  false
}

// From edge to edge. It's 0 if they touch.
pub fn Shape.gap_to(self, other: Shape) -> F64 {
  if @touches(other) { return 0.0 }
  min(@distance_to_corners(other), other.distance_to_corners(self)) - @radius - other.radius
}

fn Shape.distance_to_corners(self, other: Shape) -> F64 {
  var least = F64.infinity()
  for at in 0..@edge_count() {
    (from, to) = @edge(at)
    for corner in other.corners { least = min(least, distance_to_segment(corner, from, to)) }
  }

  least
}

// A quick test, which only rules out corners whose bounds are further apart than `reach`.
fn are_far_apart(mine: [Spot], theirs: [Spot], reach: F64) -> Bool {
  (a, b) = (Rect.around(mine), Rect.around(theirs))
  max(a.low.x - b.high.x, b.low.x - a.high.x) > reach
    or max(a.low.y - b.high.y, b.low.y - a.high.y) > reach
}

// Keeps rounding errors from putting a spot on one side of a line that it's on.
const tolerance = 0.000001

// Whether the segment has an end on each side of the line.
fn straddles(segment: (Spot, Spot), line: (Spot, Spot)) -> Bool {
  first = (line.1 - line.0).cross(segment.0 - line.0)
  second = (line.1 - line.0).cross(segment.1 - line.0)
  min(first, second) < -tolerance and max(first, second) > tolerance
}

// Finds the shapes that touch a given one, without looking at those that are far away.
pub type Index {
  pub readonly cell_size: F64,
  pub readonly shapes: List<Shape> = [],
  cells: Map<Cell, List<Size>> = Map(),
}
  claim every cell: Cell {
    every id: Size {
      is_filed(@cells, cell, id) == (id < @shapes.size and lies_in(@shapes[id], cell, @cell_size))
    }
  }

type Cell = (Int, Int)

spec fn is_filed(cells: Map<Cell, List<Size>>, cell: Cell, id: Size) -> Bool {
  cells.get(cell) is some(ids) and ids.has(id)
}

spec fn lies_in(shape: Shape, cell: Cell, cell_size: F64) -> Bool {
  cells_of(shape, cell_size) returns _ and cells_of(shape, cell_size).has(cell)
}

// What the claims mean by touching. Shapes that touch always share a cell, but that rests on
// floating point, and is only tested.
pub spec fn meet(a: Shape, b: Shape, cell_size: F64) -> Bool {
  opaque
  a.touches(b) returns _
    and a.touches(b)
    and cells_of(b, cell_size) returns _
    and any cell in cells_of(b, cell_size) { lies_in(a, cell, cell_size) }
}

pub fn Index.new(cell_size: F64) -> Index { Index { cell_size } }

// Shapes are numbered from 0, in the order that they're added.
pub fn Index.add(edit self, shape: Shape) {
  claim identical(@shapes, old @shapes + [shape]) and identical(@cell_size, old @cell_size)

  spec before = @cells
  cells = cells_of(shape, @cell_size)
  for at, cell in cells {
    invariant every other: Cell {
      every id: Size {
        is_filed(@cells, other, id)
          == (is_filed(before, other, id) or (id == @shapes.size and cells[..at].has(other)))
      }
    }

    @cells.get_or_insert(cell, []).push(@shapes.size)
  }

  @shapes.push(shape)
}

// Returns their numbers, in order.
pub fn Index.touching(self, shape: Shape) -> List<Size> {
  claim every id in result { id < @shapes.size }
  claim every id in 0..@shapes.size { result.has(id) == meet(@shapes[id], shape, @cell_size) }
  claim is_rising(result)

  near = @filed_in(cells_of(shape, @cell_size))
  var found = List<Size>()
  for at, id in near {
    invariant is_rising(found)
      and (at == near.size or every earlier in found { earlier < near[at] })
    invariant every earlier in found { earlier < @shapes.size }
    invariant every other in 0..@shapes.size {
      found.has(other) == (near[..at].has(other) and meet(@shapes[other], shape, @cell_size))
    }

    if @shapes[id].touches(shape) { found.push(id) }
  }

  prove every id in 0..@shapes.size {
    if meet(@shapes[id], shape, @cell_size) { near.has(id) }
  }

  found
}

// Counts those that touch it and are wanted, but stops at `most`.
pub fn Index.count_touching(self, shape: Shape, most: Int, is_wanted: fn(Size) -> Bool) -> Int {
  var found = List<Size>()
  for cell in cells_of(shape, @cell_size) {
    ids = @cells.get(cell) else continue
    for id in ids {
      if found.size >= most { return found.size }
      if is_wanted(id) and @shapes[id].touches(shape) { found.push_unique(id) }
    }
  }

  found.size
}

pub spec fn is_rising(ids: [Size]) -> Bool {
  every later in 0..ids.size {
    every at in 0..later { ids[at] < ids[later] }
  }
}

fn Index.filed_in(self, cells: [Cell]) -> List<Size> {
  claim every id: Size {
    result.has(id) == any cell in cells { is_filed(@cells, cell, id) }
  }

  claim is_rising(result)

  var found = List<Size>()
  for at, cell in cells {
    invariant every id: Size {
      found.has(id) == any done in 0..at { is_filed(@cells, cells[done], id) }
    }

    if @cells.get(cell) is some(ids) { found.extend(ids) }
  }

  found.sort()
  found.dedup()
  found
}

// A long segment is taken a part at a time, since a diagonal's bounds are mostly empty.
fn cells_of(shape: Shape, cell_size: F64) -> List<Cell> {
  [from, to] = shape.corners else return cells_within(shape.bounds(), cell_size)
  parts = whole((to - from).length() / cell_size) + 1
  var cells = List<Cell>()
  for part in 0..parts {
    start = from.mix(to, F64(part) / F64(parts))
    end = from.mix(to, F64(part + 1) / F64(parts))
    cells.append(cells_within(capsule(start, end, shape.radius).bounds(), cell_size))
  }

  cells.sort()
  cells.dedup()
  cells
}

fn cells_within(bounds: Rect, cell_size: F64) -> List<Cell> {
  var cells = List<Cell>()
  for y in whole(bounds.low.y / cell_size)..=whole(bounds.high.y / cell_size) {
    for x in whole(bounds.low.x / cell_size)..=whole(bounds.high.x / cell_size) {
      cells.push((x, y))
    }
  }

  cells
}

// Rounds down.
pub fn whole(number: F64) -> Int { number.floor().to_int() else panic("a drawing is finite") }
