// Paints the diagram's lines and markers in the terminal's pixels, a pixel to a strand.
import vectors { vec2 }
import ./arrangement { Arrangement }
import ./camera { Camera, Window }
import ./diagram { Plan }
import ./markers { Dot }
import ./network { StopId }
import ./shapes { Rect, Spot }
import ./strands { Scale, Strand }

// Across and down from the window's top left.
pub type Pixel = (Int, Int)

// What's on top at a pixel. A marker is solid, or for a pinned stop, hollow inside a rim.
pub type Ink = line(route: Size) | solid(stop: StopId) | hollow(stop: StopId)

// A part of a route's strand, between two distances along it.
pub data Stretch { route: Size, from: F64, to: F64 }

pub type Raster {
  window: Window,
  origin: Spot,
  // Every strand's segment that goes through a pixel, even under another.
  pub readonly passings: Map<Pixel, List<Stretch>> = Map(),
  pub readonly inks: Map<Pixel, Ink> = Map(),
  // For each stop that has a marker, its corners, which may be out of the window.
  pub readonly bounds: Map<StopId, (Pixel, Pixel)> = Map(),
}

// Below this zoom, rims would run into each other.
const least_zoom_for_rims = 3.0

const sides = [(1, 0), (1, 1), (0, 1), (-1, 1), (-1, 0), (-1, -1), (0, -1), (1, -1)]

// `on_top` is a route that's painted over the others. The stops that are `left_out` get no marker.
pub fn paint(
  plan: Plan,
  arrangement: Arrangement,
  camera: Camera,
  window: Window,
  on_top: Size?,
  left_out: Set<StopId> = Set(),
) -> Raster {
  scale = scale_at(camera)
  lines = plan.strands(scale)
  var raster = Raster { window, origin: camera.origin(window) }
  for route, strand in lines { raster.paint_strand(route, strand) }
  if on_top is some(route) { raster.paint_strand(route, lines[route]) }

  visits = plan.courses.map(course => course.visits.map(distance => scale.pixels(distance)))
  for stop, dots in markers.dots_by_stop(plan.stop_count, plan.courses, lines, scale) {
    if left_out.has(stop) { continue }
    has_rim = arrangement.is_pinned(stop) and camera.zoom() >= least_zoom_for_rims
    own = dots.flat_map(dot => stretches_around(dot, lines[dot.route], visits[dot.route]))
    raster.paint_marker(stop, dots, own, lines, has_rim)
  }

  raster
}

// Diagonal strands are two pixels thick, and so are two pixels apart.
fn scale_at(camera: Camera) -> Scale {
  Scale { step: camera.zoom(), pitch: 1.0, diagonal_pitch: 2.0.sqrt(), rounding: 0.0 }
}

// The strands of an even bundle lie exactly between pixels, so rounding errors mustn't decide.
fn nearest(coordinate: F64) -> Int { shapes.whole(coordinate + 0.501) }

fn Raster.pixel_of(self, spot: Spot) -> Pixel {
  (nearest(spot.x - @origin.x), nearest(spot.y - @origin.y))
}

pub fn Raster.shows(self, pixel: Pixel) -> Bool {
  0 <= pixel.0 < @window.0 and 0 <= pixel.1 < 2 * @window.1
}

// Returns the pixels of a segment that are in the window. A diagonal is two pixels thick, which
// makes it a solid staircase.
fn Raster.pixels_between(self, from: Spot, to: Spot) -> List<Pixel> {
  (a, b) = (from - @origin, to - @origin)
  pixels = if (b.y - a.y).abs() > 1.01 * (b.x - a.x).abs() {
    level_pixels(vec2(a.y, a.x), vec2(b.y, b.x), 2 * @window.1).map(((y, x)) => (x, y))
  } else {
    level_pixels(a, b, @window.0)
  }

  pixels.filter(pixel => @shows(pixel))
}

// For a segment that's no steeper than a diagonal, in the columns from 0 to `width`.
fn level_pixels(a: Spot, b: Spot, width: Int) -> List<Pixel> {
  slope = if (b.x - a.x).abs() < 0.01 { 0.0 } else { (b.y - a.y) / (b.x - a.x) }

  // The middle of an end's column may be past that end, where the line is in another row.
  (top, bottom) = (nearest(min(a.y, b.y)), nearest(max(a.y, b.y)))
  var pixels = List<Pixel>()
  for x in max(nearest(min(a.x, b.x)), 0)..min(nearest(max(a.x, b.x)) + 1, width) {
    y = a.y + slope * (F64(x) - a.x)
    if slope.abs() > 0.99 {
      for row in [nearest(y - 0.5), nearest(y + 0.5)] {
        if top <= row <= bottom { pixels.push((x, row)) }
      }
    } else {
      pixels.push((x, nearest(y).clamp(top, bottom)))
    }
  }

  pixels
}

fn Raster.paint_strand(edit self, route: Size, strand: Strand) {
  for at in 1..strand.vertices.size {
    (from, to) = (strand.vertices[at - 1], strand.vertices[at])
    segment = Stretch { route, from: from.distance, to: to.distance }
    for pixel in @pixels_between(from.spot, to.spot) {
      @passings.get_or_insert(pixel, []).push(segment)
      @inks[pixel] = :line(route)
    }
  }
}

// From the stop before this call to the one after it. `visits` has the distance of each stop on the
// route's way, whether or not it's served.
fn stretches_around(dot: Dot, strand: Strand, visits: [F64]) -> List<Stretch> {
  at = visits.partition_point(distance => distance < dot.distance)
  strand.spans_around(at, visits).map(((from, to)) => Stretch { route: dot.route, from, to })
}

fn Stretch.overlaps(self, other: Stretch) -> Bool {
  @route == other.route and @from < other.to and other.from < @to
}

// Whether a strand goes through the pixel on any stretch but a stop's `own`, which are those around
// its calls. That may be a route that serves the stop only on its way back.
fn Raster.is_foreign(self, pixel: Pixel, own: [Stretch]) -> Bool {
  passings = @passings.get(pixel) else return false
  passings.any(passing => not own.any(stretch => stretch.overlaps(passing)))
}

fn Raster.paint_marker(
  edit self,
  stop: StopId,
  dots: [Dot],
  own: [Stretch],
  lines: [Strand],
  has_rim: Bool,
) {
  spots = dots.map(dot => @clear_spot(dot, lines[dot.route], own))
  around = Rect.around(spots).grown(if has_rim { 1.0 } else { 0.0 })
  @bounds[stop] = (@pixel_of(around.low), @pixel_of(around.high))

  var core = Set<Pixel>()
  for at, spot in spots {
    for other in spots[..at + 1] { core.extend(@pixels_between(spot, other)) }
  }

  core.retain(pixel => not @is_foreign(pixel, own))
  if has_rim {
    for pixel in core {
      for side in sides {
        rim = (pixel.0 + side.0, pixel.1 + side.1)
        if @shows(rim) and not @is_foreign(rim, own) { @inks[rim] = :solid(stop) }
      }
    }
  }

  for pixel in core {
    @inks[pixel] = if has_rim { :hollow(stop) } else { :solid(stop) }
  }
}

// Slides a dot out from under a route that crosses it, if there's room nearby.
fn Raster.clear_spot(self, dot: Dot, strand: Strand, own: [Stretch]) -> Spot {
  for length in [0.0, 1.0, -1.0, 2.0, -2.0, 3.0, -3.0, 4.0, -4.0] {
    moved = dot.slid(strand, length) else continue
    if not @is_foreign(@pixel_of(moved.spot), own) { return moved.spot }
  }

  dot.spot
}
