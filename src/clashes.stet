// Finds where strands have no room, on a grid that's been fitted to paper.
import ./diagram { Drawing, Plan }
import ./markers { line_width, pitch }
import ./shapes { Index, Rect, Shape, Spot }
import ./strands { Scale, Strand }

pub type Clash = tight_corner(route: Size, spot: Spot) | touch(route: Size, other: Size, spot: Spot)

// A route, and one of its strand's segments. A strand has the same segments on every grid.
data Part { route: Size, segment: Size }

// The same strands on paper, and as they are without it. A touch may spread by `leeway`.
type Versions { fitted: [Strand], unfitted: [Strand], unfitted_step: F64, leeway: F64 }

// Segments cross if the sine of their angle is larger. Otherwise they run along each other.
const least_sine_of_a_crossing = 0.38

// Returns the first clash that's in view. `unfitted` is the drawing without paper.
pub fn first(plan: Plan, lines: [Strand], scale: Scale, unfitted: Drawing, view: Rect) -> Clash? {
  for route, course in plan.courses {
    for distance in strands.tight_corners(course, plan.lanes[route], scale) {
      spot = lines[route].locate(distance).1
      if view.contains(spot) { return :tight_corner(route, spot) }
    }
  }

  // On a wider grid, a corner that was cramped gets the rest of its rounding.
  unfitted_step = unfitted.scale.step
  leeway = pitch + if scale.step > unfitted_step { scale.rounding } else { 0.0 }
  versions = Versions { fitted: lines, unfitted: unfitted.strands, unfitted_step, leeway }
  var drawn = Index.new(scale.cell_size()), parts = List<Part>()
  for route, strand in lines {
    for segment in 0..(strand.vertices.size - 1) {
      (from, to) =
        view.clip(strand.vertices[segment].spot, strand.vertices[segment + 1].spot) else continue
      (part, shape) = (Part { route, segment }, shapes.capsule(from, to, line_width / 2.0))
      for id in drawn.touching(shape) {
        if not versions.may_touch(parts[id], part) {
          return :touch(parts[id].route, route, nearest_end(drawn.shapes[id], shape).0)
        }
      }

      drawn.add(shape)
      parts.push(part)
    }
  }

  none
}

fn Part.shape_in(self, lines: [Strand]) -> Shape { lines[@route].segment(@segment, line_width) }

fn do_touch(a: Part, b: Part, lines: [Strand]) -> Bool {
  a.shape_in(lines).touches(b.shape_in(lines))
}

// Whether two strands touch at about these parts without paper too.
//
// Bundles keep their width as the grid changes, so a crossing may slide around a bend, and onto
// other parts. It then slides about as far as the parts that it left have come apart.
fn Versions.may_touch(self, a: Part, b: Part) -> Bool {
  if do_touch(a, b, @unfitted) { return true }

  sine = @fitted[a.route].direction_of(a.segment).cross(@fitted[b.route].direction_of(b.segment))
  longest_slide = if sine.abs() > least_sine_of_a_crossing { @unfitted_step } else { 0.0 }
  reach = @leeway + longest_slide
  around_b = @fitted[b.route].segments_near(b.segment, reach)
  for (segment_a, from_a) in @fitted[a.route].segments_near(a.segment, reach) {
    for (segment_b, from_b) in around_b {
      (near_a, near_b) = (Part { ..a, segment: segment_a }, Part { ..b, segment: segment_b })
      if do_touch(near_a, near_b, @unfitted)
          and max(from_a, from_b) <= @leeway + 2.0 * @gap_between(near_a, near_b) {
        return true
      }
    }
  }

  false
}

fn Versions.gap_between(self, a: Part, b: Part) -> F64 {
  if do_touch(a, b, @fitted) { return 0.0 }
  nearest_end(a.shape_in(@fitted), b.shape_in(@fitted)).1
}

// The end of either segment that's nearest to the other segment, and how near it is.
fn nearest_end(a: Shape, b: Shape) -> (Spot, F64) {
  ends = a.corners.map(end => (end, shapes.distance_to_segment(end, b.corners[0], b.corners[1])))
    + b.corners.map(end => (end, shapes.distance_to_segment(end, a.corners[0], a.corners[1])))
  ends.min_by(((_, distance)) => distance) else panic("a segment has ends")
}
