// Plane geometry, for everything that's off the grid. y runs down.
import vectors { Vec2, vec2 }
import ./grid { Point }

pub type Spot = Vec2<F64>

pub fn spot_of(point: Point) -> Spot { vec2(F64(point.x), F64(point.y)) }

// A spot that's off the sheet gives a point on its edge.
pub fn nearest_point(spot: Spot) -> Point {
  Point {
    x: spot.x.round().to_int_clamped(-grid.sheet_edge, grid.sheet_edge),
    y: spot.y.round().to_int_clamped(-grid.sheet_edge, grid.sheet_edge),
  }
}

pub fn at_angle(radians: F64) -> Spot { vec2(radians.cos(), radians.sin()) }

pub fn right_of(direction: Spot) -> Spot { vec2(-direction.y, direction.x) }

pub fn distance_to_segment(spot: Spot, from: Spot, to: Spot) -> F64 {
  along = to - from
  if along.length_squared() == 0.0 { return (spot - from).length() }
  share = ((spot - from).dot(along) / along.length_squared()).clamp(0.0, 1.0)
  (spot - from.mix(to, share)).length()
}
