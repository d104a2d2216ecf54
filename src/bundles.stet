// Orders the strands on every link of the grid that routes share.
//
// Sharing is found from the lines themselves and not from the lists of stops, so routes that only
// happen to coincide get strands of their own too.
//
// The order is *steady* if two strands that go on together from one link to the next stay on the
// same sides of each other. It starts out steady. Then one route at a time is lifted out, and put
// back in the steady way that crosses the fewest others, until none can do better.
//
// If a ring drives several laps, they're ordered as one wide strand. rings.stet says how it's held.
import ./courses { Course }
import ./grid { Heading, Link }
import ./steadiness

// Where a strand is among the `count` on its link. 0 is the leftmost, as its own bus sees it.
pub data Lane { position: Size, count: Size }

// One step of one route. A route's passes are numbered consecutively.
data Pass {
  link: Size,
  heading: Heading,
  is_forward: Bool,  // Whether it runs the way that the link does.
  before: Heading?,
  after: Heading?,
  skips_stops: Bool,
  laps: Int,
}

type End = entry | exit

// `bundles` has the passes on each link, from left to right as the link runs.
type Order { passes: List<Pass>, bundles: List<List<Size>> }

// Consecutive passes of a route that are all on different links, so they can be moved together.
data Piece { from: Size, to: Size, is_whole_ring: Bool = false }

// What it would mean for a pass to lie in one of the gaps between the others on its link. `entry`
// and `exit` count those on its left that come and go the same way as it does.
data Gap { crossings: Int = 0, entry: Int = 0, exit: Int = 0 }

// Returns a lane for each step of each course.
pub fn assign_lanes(courses: [Course]) -> List<List<Lane>> {
  // The search isn't proved. This holds because its answer is checked.
  claim steadiness.keeps_order(courses, result)

  var order = Order.new(courses)
  pieces = order.pieces(courses)
  loop {
    var has_improved = false
    for piece in pieces {
      if order.improve(piece, false) { has_improved = true }
    }

    if not has_improved { break }
  }

  // An express on the outside of its bundle doesn't split the markers of the stops that it skips.
  for piece in pieces {
    if order.passes[piece.from].skips_stops { _ = order.improve(piece, true) }
  }

  var lanes = List<List<Lane>>(), first = 0
  for course in courses {
    lap = course.first_lap().size
    lanes.push(
      List.filled_by(course.steps.size, step => order.lane_of(first + step % lap, step / lap))
    )
    first += lap
  }

  if not steadiness.is_steady(courses, lanes) {
    panic("strands share a lane, or changed order where neither joins or leaves")
  }

  lanes
}

// Each pass goes to the left of all those that were laid before it, which is steady however the
// routes run.
fn Order.new(courses: [Course]) -> Order {
  var order = Order { passes: [], bundles: [] }, ids = Map<Link, Size>()
  for course in courses {
    (first, steps) = (order.passes.size, course.first_lap())
    for step, link in grid.links_along(course.start, steps) {
      id = ids.get_or_insert(link, order.bundles.size)
      if id == order.bundles.size { order.bundles.push([]) }
      [before, after] = [step - 1, step + 1].map(at => {
        steps.get(if course.is_ring { at.floor_mod(steps.size) } else { at })
      }) else panic("there are two")

      order.passes.push(Pass {
        link: id,
        heading: steps[step],
        is_forward: steps[step] == link.heading,
        before,
        after,
        skips_stops: course.skips_stops,
        laps: course.laps,
      })
    }

    for step in laying_order(course) {
      pass = order.passes[first + step]
      edit bundle = order.bundles[pass.link]
      bundle.insert(if pass.is_forward { 0 } else { bundle.size }, first + step)
    }
  }

  order
}

// Two passes of a route that go on together have to be laid in the same order on both links. A ring
// has no start to count from, so its passes are sorted by the way that lies ahead of each.
fn laying_order(course: Course) -> List<Size> {
  steps = course.first_lap()
  in_turn = List.filled_by(steps.size, step => Size(step))
  if not course.is_ring { return in_turn }

  points = grid.points_along(course.start, steps + steps).map(point => (point.x, point.y))
  in_turn.sorted_by(step => points[step..step + steps.size])
}

fn Order.pieces(self, courses: [Course]) -> List<Piece> {
  var pieces = List<Piece>(), first = 0
  for course in courses {
    end = first + course.first_lap().size
    var links = Set<Size>(), from = first
    for id in first..end {
      links.add(@passes[id].link)
      if id + 1 == end or links.has(@passes[id + 1].link) {
        is_whole_ring = course.is_ring and (from, id + 1) == (first, end)
        pieces.push(Piece { from, to: id + 1, is_whole_ring })
        (links, from) = (Set(), id + 1)
      }
    }

    first = end
  }

  pieces
}

// How many passes are on its left.
fn Order.position_of(self, id: Size) -> Size {
  bundle = @bundles[@passes[id].link]
  index = bundle.find(id) else panic("every pass is on its link")
  if @passes[id].is_forward { index } else { bundle.size - 1 - index }
}

fn Order.lane_of(self, id: Size, lap: Int) -> Lane {
  (bundle, position) = (@bundles[@passes[id].link], @position_of(id))
  on_left = if @passes[id].is_forward {
    bundle[..position]
  } else {
    bundle[bundle.size - position..]
  }

  Lane {
    position: on_left.sum(other => @passes[other].laps) + lap,
    count: bundle.sum(other => @passes[other].laps),
  }
}

// Which way `other`, on the same link, turns at one of this pass's ends, for someone who leaves the
// link by that end. It's none if that route stops there.
fn Pass.turn_of(self, other: Pass, end: End) -> Int? {
  outward = if end is :exit { @heading } else { @heading.opposite() }
  way_out = if other.heading == outward { try other.after } else { (try other.before).opposite() }
  outward.turn_to(way_out)
}

// Returns every gap that a pass could lie in, from its own left to its right.
fn Order.gaps(self, id: Size) -> List<Gap> {
  pass = @passes[id]
  var others = @bundles[pass.link].filter(other => other != id)
  if not pass.is_forward { others.reverse() }

  var gaps: List<Gap> = [Gap {}], crossings_at_far_left = 0
  for other in others {
    var gap = gaps[gaps.size - 1]
    for end in End.all {
      mine = pass.turn_of(pass, end) else continue
      theirs = pass.turn_of(@passes[other], end) else continue
      if mine == theirs {
        if end is :exit { gap.exit += 1 } else { gap.entry += 1 }
      } else if max(mine, theirs) < grid.turning_back {
        // Left and right are swapped for someone who looks back out of the entry.
        belongs_on_right = (mine > theirs) == (end is :exit)
        if belongs_on_right { crossings_at_far_left += 1 }
        gap.crossings += if belongs_on_right { -1 } else { 1 }
      }
    }

    gaps.push(gap)
  }

  gaps.map(gap => Gap { ..gap, crossings: gap.crossings + crossings_at_far_left })
}

// The cheapest way to lay a piece as far as one link, and the gap that it has there.
data Way { cost: Int, position: Size }

// Moves a piece to the steady lanes with the fewest crossings, if that's better than where it is.
// With `prefers_outside`, outer lanes break ties. Without it, every move lowers the crossings of
// the whole network, so the moves come to an end.
fn Order.improve(edit self, piece: Piece, prefers_outside: Bool) -> Bool {
  gaps = List.filled_by(piece.to - piece.from, step => @gaps(piece.from + step))
  now = List.filled_by(gaps.size, step => @position_of(piece.from + step))

  // One crossing costs more than being inside the bundle the whole way.
  costs = gaps.map(choices => List.filled_by(choices.size, position => {
    is_inside = prefers_outside and 0 < position < choices.size - 1
    choices[position].crossings * (gaps.size + 1) + if is_inside { 1 } else { 0 }
  }))

  cost_now = List.filled_by(gaps.size, step => costs[step][now[step]]).sum()
  if cost_now == 0 { return false }

  // A piece keeps its sides at both ends. A whole ring only has to meet itself.
  last = gaps.size - 1
  ends = if piece.is_whole_ring {
    Set.of(gaps[0].map(gap => (gap.entry, gap.entry))).keys()
  } else {
    [(gaps[0][now[0]].entry, gaps[last][now[last]].exit)]
  }

  (cost, positions) = ends
      .filter_map(((entry, exit)) => cheapest_way(gaps, costs, entry, exit))
      .min_by(way => way.0)
    else panic("the present lanes are one way through")
  if cost >= cost_now { return false }

  for step, position in positions {
    pass = @passes[piece.from + step]
    index = if pass.is_forward { position } else { gaps[step].size - 1 - position }
    move_within(edit @bundles[pass.link], piece.from + step, index)
  }

  true
}

// Returns the cost and the gaps of a steady way with this many companions on its left at each end.
fn cheapest_way(
  gaps: [List<Gap>],
  costs: [List<Int>],
  entry: Int,
  exit: Int,
) -> (Int, List<Size>)? {
  // A step is steady if it enters with as many companions on its left as the last one had at its
  // exit. So `best[n]` is the cheapest way so far that has n of them.
  var best = Map.of_pairs([(entry, Way { cost: 0, position: 0 })])
  var previous = List<List<Size?>>()
  for step, choices in gaps {
    previous.push(choices.map(gap => best.get(gap.entry)?.position))
    var next = Map<Int, Way>()
    for position, gap in choices {
      way = best.get(gap.entry) else continue
      cost = way.cost + costs[step][position]
      if next.get(gap.exit) is some(rival) and rival.cost <= cost { continue }
      next[gap.exit] = Way { cost, position }
    }

    best = next
  }

  winner = try best.get(exit)
  var positions = List.filled(gaps.size, winner.position)
  for step in reverse 1..gaps.size {
    positions[step - 1] =
      previous[step][positions[step]] else panic("the best way has a step before")
  }

  (winner.cost, positions)
}

fn move_within(edit bundle: List<Size>, id: Size, index: Size) {
  // No strand is lost from its link, or drawn there twice.
  claim is_permutation(bundle, old bundle)

  _ = bundle.remove(bundle.find(id) else panic("every pass is on its link"))
  bundle.insert(index, id)
}
