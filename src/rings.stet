// How a ring is held, and the ways along a strand that allow for that.
//
// A ring returns to its first stop by another street than it left by, so it has no ends. But it's
// held as any other route is, cut open at that stop. The cut is its *seam*.
// - Its visits and its course's calls have that stop twice, first and last. Both get the same dot.
// - Its course's first step follows its last, so bundles orders the lanes across the seam, and
//   steadiness checks them there.
// - Its strand begins and ends at one spot, in the middle of the turn at that stop. So a distance
//   of 0 and the strand's length are the same place, and a marker there is on both of its ends.
//
// A *round* is the whole strand, from the seam back to the seam. It's not one of `Course.laps`: a
// ring may drive just the same line for several laps, and they're all part of one round.
part of strands

// Returns the vertices that begin a ring's strand, and those that end it.
fn ends_at_seam(last: Run, first: Run, scale: Scale) -> (List<Vertex>, List<Vertex>) {
  closing = joint(last, first, scale)
  (half, length) = (closing.size / 2, last.distance + last.length)
  (copy closing[half..], closing[..half + 1].map(vertex => vertex.later_by(length)))
}

fn Vertex.later_by(self, length: F64) -> Vertex { Vertex { ..self, distance: @distance + length } }

// The distance at which a ring is at the same place again, this many rounds later.
fn Strand.after_rounds(self, rounds: Int, distance: F64) -> F64 {
  require @is_ring or rounds == 0

  distance + F64(rounds) * @length()
}

// Whether this one of the `stops` along the strand is at a ring's seam.
fn Strand.is_seam(self, at: Size, stops: [F64]) -> Bool {
  @is_ring and (at == 0 or at == stops.size - 1)
}

// The distances of a stop and of those on each side of it. Where the route ends, the stop stands
// in for the missing one. At a seam, `previous` is in the round before, and so is negative.
pub data Neighbors { previous: F64, here: F64, next: F64, is_seam: Bool }

// `stops` are distances along the strand, in order.
pub fn Strand.neighbors_of(self, at: Size, stops: [F64]) -> Neighbors {
  if @is_seam(at, stops) {
    previous = @after_rounds(-1, stops[stops.size - 2])
    return Neighbors { previous, here: stops[0], next: stops[1], is_seam: true }
  }

  here = stops[at]
  (previous, next) = (stops.get(at - 1) else here, stops.get(at + 1) else here)
  Neighbors { previous, here, next, is_seam: false }
}

// The distances that lie between the stop before this one and the stop after it. At a seam, that's
// a span at each end of the strand.
pub fn Strand.spans_around(self, at: Size, stops: [F64]) -> List<(F64, F64)> {
  sides: List<Size> = if @is_seam(at, stops) { [0, stops.size - 1] } else { [at] }
  sides.map(side => {
    (stops.get(side - 1) else -F64.infinity(), stops.get(side + 1) else F64.infinity())
  })
}

// The same place as a distance on the strand, if it's behind a ring's seam.
pub fn Strand.wrapped(self, distance: F64) -> F64 {
  if distance < 0.0 { @after_rounds(1, distance) } else { distance }
}

// For a place that's this far ahead of a ring's seam, or behind it, the segment on the other side.
pub fn Strand.segment_across_seam(self, distance: F64) -> Size {
  if distance < 0.0 { 0 } else { @vertices.size - 2 }
}

// The segments that are within `reach` of this one along the strand, even across a seam, and how
// far each is.
pub fn Strand.segments_near(self, segment: Size, reach: F64) -> List<(Size, F64)> {
  var found = List<(Size, F64)>()
  furthest = if @is_ring { 1 } else { 0 }
  for rounds in -furthest..=furthest {
    start = @after_rounds(rounds, @vertices[segment].distance)
    end = @after_rounds(rounds, @vertices[segment + 1].distance)
    for other in @locate(start - reach).0..(@vertices.size - 1) {
      (ahead, behind) = (@vertices[other].distance - end, start - @vertices[other + 1].distance)
      if ahead > reach or start - reach > @length() { break }
      found.push((other, max(max(ahead, behind), 0.0)))
    }
  }

  found
}

// The same ring, with its seam moved this far along it.
pub fn Strand.begun_at(self, distance: F64) -> Strand {
  require @is_ring

  (segment, spot) = @locate(distance)
  start = Vertex { spot, distance }
  next_round = (@vertices[1..segment + 1] + [start]).map(vertex => vertex.later_by(@length()))
  vertices = [start] + @vertices[segment + 1..] + next_round
  Strand { vertices: vertices.map(vertex => vertex.later_by(-distance)), is_ring: true }
}
