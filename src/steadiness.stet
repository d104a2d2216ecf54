// The rule for routes that share a stretch, and a check that's proved to say just the same.
// Neither knows how the lanes were chosen.
part proofs/steadiness

import ./bundles { Lane }
import ./courses { Course }
import ./grid { Point }

// A route, and one of its steps.
pub type Leg = (Int, Int)

pub spec fn is_leg(all: [Course], leg: Leg) -> Bool {
  0 <= leg.0 < all.size and 0 <= leg.1 < all[leg.0].steps.size
}

pub spec fn has_every_lane(all: [Course], lanes: [List<Lane>]) -> Bool {
  lanes.size == all.size and every route in 0..all.size {
    lanes[route].size == all[route].steps.size
      and every lane in lanes[route] { lane.position < lane.count }
  }
}

spec fn start_of(all: [Course], leg: Leg) -> (Int, Int) { all[leg.0].place_after(leg.1) }

spec fn end_of(all: [Course], leg: Leg) -> (Int, Int) { all[leg.0].place_after(leg.1 + 1) }

// How far b's strand is to the right of a's, as a's bus sees it, in half lanes. It's none unless
// they're on the same piece of street.
spec fn offset(all: [Course], lanes: [List<Lane>], a: Leg, b: Leg) -> Int? {
  opaque
  if not (is_leg(all, a) and is_leg(all, b)) { return none }
  (mine, theirs) = (try lanes.get(a.0)?.get(a.1), try lanes.get(b.0)?.get(b.1))
  a_from_middle = 2 * mine.position + 1 - mine.count
  b_from_middle = 2 * theirs.position + 1 - theirs.count
  if start_of(all, a) == start_of(all, b) and end_of(all, a) == end_of(all, b) {
    b_from_middle - a_from_middle
  } else if start_of(all, a) == end_of(all, b) and end_of(all, a) == start_of(all, b) {
    -b_from_middle - a_from_middle
  } else {
    none
  }
}

// The leg that's a step ahead of this one, or behind it. That may be `around` a ring's first stop.
spec fn beyond(all: [Course], leg: Leg, onward: Int, around: Bool) -> Leg {
  course = all.get(leg.0) else return leg
  (step, last) = (leg.1 + onward, course.steps.size - 1)
  if not (around and course.is_ring) or 0 <= step <= last { return (leg.0, step) }
  (leg.0, if step < 0 { last } else { 0 })
}

// If two legs share a piece of street, they're at least a lane apart. And if a's next piece is
// shared with that route too, whichever way it's driving, the two keep their sides. Only a ring's
// last lap may cross its others, to get back to the start of the first.
spec fn keep_sides(all: [Course], lanes: [List<Lane>], a: Leg, b: Leg) -> Bool {
  opaque
  here = offset(all, lanes, a, b) else return true
  onward = if start_of(all, a) == start_of(all, b) { 1 } else { -1 }
  around = not (a.0 == b.0 and onward == 1 and all[a.0].laps > 1)
  next = offset(all, lanes, beyond(all, a, 1, around), beyond(all, b, onward, around)) else here
  (here >= 2 and next >= 2) or (here <= -2 and next <= -2)
}

spec fn keeps_its_place(all: [Course], lanes: [List<Lane>], leg: Leg) -> Bool {
  every route in 0..all.size {
    every step in 0..all[route].steps.size {
      leg == (route, step) or keep_sides(all, lanes, leg, (route, step))
    }
  }
}

// Routes that share a stretch keep their own strands, and two of them change order only where one
// joins or leaves the other. That goes for a route that meets itself too, and a ring doesn't join
// or leave where its list begins.
pub spec fn keeps_order(all: [Course], lanes: [List<Lane>]) -> Bool {
  has_every_lane(all, lanes) and every route in 0..all.size {
    every step in 0..all[route].steps.size { keeps_its_place(all, lanes, (route, step)) }
  }
}

pub fn is_steady(all: [Course], lanes: [List<Lane>]) -> Bool {
  claim result == keeps_order(all, lanes)

  if not fits(all, lanes) { return false }
  points = all.map(course => course.points())
  legs = legs_of(all)

  // Legs on one piece of street have the same middle, whichever way they run.
  groups = legs.group_by(leg => twice_the_middle(points, leg))
  for at, a in legs {
    invariant every done in 0..at { keeps_its_place(all, lanes, legs[done]) }

    group = groups.get(twice_the_middle(points, a)) else panic("every leg is in a group")
    prove every b in group { legs.has(b) }
    prove every b: Leg {
      if legs.has(b) and twice_the_middle(points, b) == twice_the_middle(points, a) { group.has(b) }
    }

    for nth, b in group {
      // Every leg so far on this piece of street keeps its side of a.
      invariant every done in 0..nth { a == group[done] or keep_sides(all, lanes, a, group[done]) }

      proof pair_is_judged_rightly(all, points, lanes, a, b)
      if a != b and not is_steady_pair(all, points, lanes, a, b) { return false }
    }

    prove every b: Leg { a == b or keep_sides(all, lanes, a, b) } by {
      strangers_keep_sides(all, points, lanes, a, b)
    }
  }

  true
}

fn fits(all: [Course], lanes: [List<Lane>]) -> Bool {
  claim result == has_every_lane(all, lanes)

  if lanes.size != all.size { return false }
  for route, course in all {
    if lanes[route].size != course.steps.size { return false }
    if lanes[route].any(lane => lane.position >= lane.count) { return false }
  }

  true
}

fn legs_of(all: [Course]) -> List<Leg> {
  claim every leg: Leg { result.has(leg) == is_leg(all, leg) }

  var legs = List<Leg>()
  for route, course in all {
    for step in 0..course.steps.size {
      invariant every leg: Leg {
        legs.has(leg) == (is_leg(all, leg) and (leg.0 < route or (leg.0 == route and leg.1 < step)))
      }

      legs.push((route, step))
    }
  }

  legs
}

fn twice_the_middle(points: [List<Point>], leg: Leg) -> (Int, Int) {
  (from, to) = (points[leg.0][leg.1], points[leg.0][leg.1 + 1])
  (from.x + to.x, from.y + to.y)
}

fn is_steady_pair(
  all: [Course],
  points: [List<Point>],
  lanes: [List<Lane>],
  a: Leg,
  b: Leg,
) -> Bool {
  here = half_lanes_between(points, lanes, a, b) else return true
  onward = if points[a.0][a.1] == points[b.0][b.1] { 1 } else { -1 }
  var mine = a.1 + 1, theirs = b.1 + onward
  if a.0 != b.0 or onward < 0 or all[a.0].laps == 1 {
    (mine, theirs) = (wrapped(all[a.0], mine), wrapped(all[b.0], theirs))
  }

  next = half_lanes_between(points, lanes, (a.0, mine), (b.0, theirs)) else here
  min(here, next) >= 2 or max(here, next) <= -2
}

fn wrapped(course: Course, step: Int) -> Int {
  count = course.steps.size
  if course.is_ring and step == count {
    0
  } else if course.is_ring and step < 0 {
    count - 1
  } else {
    step
  }
}

fn half_lanes_between(points: [List<Point>], lanes: [List<Lane>], a: Leg, b: Leg) -> Int? {
  (mine, theirs) = (try lanes[a.0].get(a.1), try lanes[b.0].get(b.1))
  (from, to) = (points[a.0][a.1], points[a.0][a.1 + 1])
  ends = (points[b.0][b.1], points[b.0][b.1 + 1])
  position = if ends == (from, to) {
    theirs.position
  } else if ends == (to, from) {
    theirs.count - 1 - theirs.position
  } else {
    return none
  }

  2 * (position - mine.position) + mine.count - theirs.count
}
