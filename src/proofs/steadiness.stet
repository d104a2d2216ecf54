// Why the check, which reads lists of points, agrees with the rule, which adds up steps.
part of steadiness

spec fn are_points_of(all: [Course], points: [List<Point>]) -> Bool {
  points.size == all.size and every route in 0..all.size { all[route].runs_through(points[route]) }
}

proof fn strangers_keep_sides(
  all: [Course],
  points: [List<Point>],
  lanes: [List<Lane>],
  a: Leg,
  b: Leg,
) {
  require has_every_lane(all, lanes), are_points_of(all, points), is_leg(all, a)
  claim if not is_leg(all, b) or twice_the_middle(points, a) != twice_the_middle(points, b) {
    keep_sides(all, lanes, a, b)
  }
}

proof fn pair_is_judged_rightly(
  all: [Course],
  points: [List<Point>],
  lanes: [List<Lane>],
  a: Leg,
  b: Leg,
) {
  require has_every_lane(all, lanes), are_points_of(all, points), is_leg(all, a), is_leg(all, b)
  claim is_steady_pair(all, points, lanes, a, b) == keep_sides(all, lanes, a, b)
}
