// Turns a course and its lanes into the line that's drawn.
part rings

import ./bundles { Lane }
import ./courses { Course }
import ./grid { Heading }
import ./shapes { Rect, Shape, Spot }

// The sizes that decide where strands run, in a drawing's pixels.
pub data Scale {
  step: F64,
  // From one strand to the next, on straight streets and on diagonal ones.
  pitch: F64,
  diagonal_pitch: F64,
  // How far before a corner a line starts to curve, or 0 for sharp corners.
  rounding: F64,
}

// `distance` is along the course, in pixels, so strands that run side by side agree about it.
pub data Vertex { spot: Spot, distance: F64 }

// rings.stet says how a ring's is held.
pub data Strand { vertices: List<Vertex>, is_ring: Bool = false } where vertices.size >= 2

// Steps with one heading and one lane. `start` is in the middle of the street.
data Run { heading: Heading, lane: Lane, start: Spot, distance: F64, length: F64 }

// Where one run leads into the next. The strand leaves its lane `reach` before the street's corner.
// The two lanes meet `meet_in` past that corner along the first, and `meet_out` along the second.
data Turn { reach: F64, meet_in: F64, meet_out: F64 }

// A curve is drawn as this many segments. It's even, so that the middle one ends at the corner's
// pin.
const curve_segments = 8

pub fn Scale.pixels(self, distance: Int) -> F64 { F64(distance) / F64(grid.straight_step) * @step }

// For a `shapes.Index` of the drawing. However close the grid is, a name or a marker is as large.
pub fn Scale.cell_size(self) -> F64 { max(@step, 48.0) }

pub fn draw(course: Course, lanes: [Lane], scale: Scale) -> Strand {
  runs = runs_of(course, lanes, scale)
  var turns = turns_of(runs, course.is_ring)
  (start, end): (List<Vertex>, List<Vertex>) = if course.is_ring {
    (last, first) = turns.pop() else panic("a ring's last run leads into its first")
    ends_at_seam(last, first, scale)
  } else {
    last = runs[runs.size - 1]
    ([runs[0].vertex_at(0.0, scale)], [last.vertex_at(last.length, scale)])
  }

  var vertices = start
  for (from, to) in turns { vertices.append(joint(from, to, scale)) }
  vertices.append(end)
  Strand { vertices, is_ring: course.is_ring }
}

// Each run that leads into another, and that other. A ring's turn at its seam comes last.
fn turns_of(runs: [Run], is_ring: Bool) -> List<(Run, Run)> {
  count = if is_ring { runs.size } else { runs.size - 1 }
  List.filled_by(count, at => (runs[at], runs[(at + 1) % runs.size]))
}

// Returns the scale's step, or a longer one if a turn needs it. A turn may take up half of the run
// on each side. With less room, the inner strands of a sharp corner would run into each other.
pub fn least_step(course: Course, lanes: [Lane], scale: Scale) -> F64 {
  unit = Scale { ..scale, step: 1.0, rounding: 0.0 }
  var step = scale.step
  for (from, to) in turns_of(runs_of(course, lanes, unit), course.is_ring) {
    step = max(step, step_needed(from, to, unit))
  }

  step
}

// Returns the distance to each corner or U-turn that needs a longer step than the scale's.
pub fn tight_corners(course: Course, lanes: [Lane], scale: Scale) -> List<F64> {
  unit = Scale { ..scale, step: 1.0, rounding: 0.0 }
  var distances = List<F64>()
  for (from, to) in turns_of(runs_of(course, lanes, unit), course.is_ring) {
    if from.heading != to.heading and step_needed(from, to, unit) > scale.step {
      distances.push(to.distance * scale.step)
    }
  }

  distances
}

fn step_needed(from: Run, to: Run, unit: Scale) -> F64 {
  2.0 * Turn.new(from, to, unit).reach / min(from.length, to.length)
}

pub fn Strand.segment(self, at: Size, line_width: F64) -> Shape {
  require at < @vertices.size - 1

  shapes.capsule(@vertices[at].spot, @vertices[at + 1].spot, line_width / 2.0)
}

pub fn Strand.segments(self, line_width: F64) -> List<Shape> {
  List.filled_by(@vertices.size - 1, at => @segment(at, line_width))
}

// The line through its vertices, in a part for each time that it comes into the rectangle.
pub fn Strand.parts_within(self, rect: Rect) -> List<List<Spot>> {
  var parts = List<List<Spot>>()
  for at in 1..@vertices.size {
    (from, to) = rect.clip(@vertices[at - 1].spot, @vertices[at].spot) else continue
    if parts.is_empty() or not rect.contains(@vertices[at - 1].spot) { parts.push([from]) }
    parts[parts.size - 1].push(to)
  }

  parts
}

pub fn Strand.length(self) -> F64 { @vertices[@vertices.size - 1].distance }

pub fn Strand.direction_of(self, segment: Size) -> Spot {
  (@vertices[segment + 1].spot - @vertices[segment].spot).normalize_or_zero()
}

// Returns the segment that's at this distance, and the spot on it.
pub fn Strand.locate(self, distance: F64) -> (Size, Spot) {
  segment = @vertices[1..@vertices.size - 1].partition_point(vertex => vertex.distance < distance)
  from = @vertices[segment]
  to = @vertices[segment + 1]
  span = to.distance - from.distance
  (
    segment,
    if span > 0.0 { from.spot.mix(to.spot, (distance - from.distance) / span) } else { to.spot },
  )
}

fn runs_of(course: Course, lanes: [Lane], scale: Scale) -> List<Run> {
  points = grid.points_along(course.start, course.steps)
  var runs = List<Run>(), distance = 0
  for at, heading in course.steps {
    if at == 0 or heading != course.steps[at - 1] or lanes[at] != lanes[at - 1] {
      start = shapes.spot_of(points[at]) * scale.step
      runs.push(Run {
        heading,
        lane: lanes[at],
        start,
        distance: scale.pixels(distance),
        length: 0.0,
      })
    }

    distance += heading.length
    edit run = runs[runs.size - 1]
    run.length = scale.pixels(distance) - run.distance
  }

  runs
}

fn Run.direction(self) -> Spot { shapes.direction_of(@heading) }

fn Run.pitch(self, scale: Scale) -> F64 {
  if @heading.length == grid.straight_step { scale.pitch } else { scale.diagonal_pitch }
}

fn Run.half_width(self, scale: Scale) -> F64 { F64(@lane.count - 1) / 2.0 * @pitch(scale) }

// From the middle of the street to this strand.
fn Run.sideways(self, scale: Scale) -> Spot {
  shapes.right_of(@direction()) * (F64(@lane.position) * @pitch(scale) - @half_width(scale))
}

fn Run.vertex_at(self, along: F64, scale: Scale) -> Vertex {
  Vertex { spot: @start + @direction() * along + @sideways(scale), distance: @distance + along }
}

fn Turn.new(from: Run, to: Run, scale: Scale) -> Turn {
  turn = from.heading.turn_to(to.heading).abs()
  shift = to.sideways(scale) - from.sideways(scale)
  is_corner = turn != 0 and turn != grid.turning_back

  sine = from.direction().cross(to.direction())
  (meet_in, meet_out) = if is_corner {
    (shift.cross(to.direction()) / sine, shift.cross(from.direction()) / sine)
  } else if turn == grid.turning_back {
    // A wider U-turn goes further, so that it passes around any that are inside it. A curve gets
    // only about half as far as the point that it aims for.
    beyond = (shift.length() - from.pitch(scale)) * if scale.rounding > 0.0 { 1.0 } else { 0.5 }
    (beyond, -beyond)
  } else {
    (0.0, 0.0)
  }

  // A whole bundle starts to turn at the same place, so that its strands stay parallel.
  reach = if is_corner {
    half_width = max(from.half_width(scale), to.half_width(scale))
    innermost = half_width * (22.5 * F64(turn)).to_radians().tan()
    max(innermost, max(-meet_in, meet_out)) + scale.rounding
  } else if turn == grid.turning_back {
    from.pitch(scale)
  } else {
    shift.length()
  }

  Turn { reach, meet_in, meet_out }
}

// Returns the vertices that lead from one run into the next: a corner, a change of lane or a
// U-turn.
fn joint(from: Run, to: Run, scale: Scale) -> List<Vertex> {
  Turn { reach, meet_in, meet_out } = Turn.new(from, to, scale)
  if reach == 0.0 { return [to.vertex_at(0.0, scale)] }

  before = min(reach, from.length / 2.0)
  after = min(reach, to.length / 2.0)
  first = from.vertex_at(from.length - before, scale)
  last = to.vertex_at(after, scale)
  pull_in = from.direction() * max(before + meet_in, 0.0)
  pull_out = to.direction() * max(after - meet_out, 0.0)
  spots = if scale.rounding > 0.0 {
    curve(first.spot, first.spot + pull_in * 0.6, last.spot - pull_out * 0.6, last.spot)
  } else {
    enter = first.spot + pull_in
    leave = last.spot - pull_out
    copy [first.spot, enter, enter.mix(leave, 0.5), leave, last.spot][..]
  }

  half = spots.size / 2
  List.filled_by(spots.size, at => {
    share = F64(at - half) / F64(half)
    Vertex {
      spot: spots[at],
      distance: to.distance + share * if at < half { before } else { after },
    }
  })
}

// A cubic Bézier curve. The drawing uses these very segments, so what's checked is what's drawn.
fn curve(a: Spot, b: Spot, c: Spot, d: Spot) -> List<Spot> {
  List.filled_by(curve_segments + 1, at => {
    t = F64(at) / F64(curve_segments)
    middle = b.mix(c, t)
    a.mix(b, t).mix(middle, t).mix(middle.mix(c.mix(d, t), t), t)
  })
}
