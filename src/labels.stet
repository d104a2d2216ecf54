// Finds room for each stop's name on the exported map.
import unicode
import vectors { vec2 }
import ./connections
import ./diagram { Drawing }
import ./markers
import ./network { Network, StopId }
import ./shapes { Index, Rect, Shape, Spot }

pub const font_size = 14.0
pub const badge_gap = 3.0
const half_height = 9.0
const corner_radius = 4.0

// Which end of the label is at the stop.
pub type Anchor = start | middle | end

// A stop's name, with its routes' badges in listed order. `tilt` is in degrees, clockwise.
pub data Label {
  stop: StopId,
  center: Spot,
  width: F64,
  tilt: F64,
  anchor: Anchor,
  is_bold: Bool,
  badges: List<Size>,
}

// Where a label can go. `cost` ranks them, as if the label were that many pixels further away.
table Side      | x: F64 | y: F64 | tilt: F64 | anchor: Anchor | cost: F64 {
  right         | 1.0    | 0.0    | 0.0       | :start         | 0.0
  left          | -1.0   | 0.0    | 0.0       | :end           | 3.0
  above         | 0.0    | -1.0   | 0.0       | :middle        | 4.0
  below         | 0.0    | 1.0    | 0.0       | :middle        | 7.0
  above_right   | 0.7    | -0.7   | 0.0       | :start         | 8.0
  below_left    | -0.7   | 0.7    | 0.0       | :end           | 9.0
  below_right   | 0.7    | 0.7    | 0.0       | :start         | 10.0
  above_left    | -0.7   | -0.7   | 0.0       | :end           | 11.0
  rising_right  | 0.7    | -0.7   | -45.0     | :start         | 30.0
  rising_left   | -0.7   | 0.7    | -45.0     | :end           | 32.0
  falling_right | 0.7    | 0.7    | 45.0      | :start         | 34.0
  falling_left  | -0.7   | -0.7   | 45.0      | :end           | 36.0
}

const cost_of_an_overlap = 200.0

// A name this close to another stop's marker could be taken for that stop's.
const elbow_room = 16.0
const cost_of_a_close_marker = 30.0

// The font is the viewer's, so this is an estimate, which allows for a wide one.
pub fn text_width(text: Str, size: F64) -> F64 {
  var ems = 0.0
  for char in text.chars {
    ems += match char {
      ' ' | '.' | ',' | '\'' | 'i' | 'j' | 'l' | 'I' => 0.32
      'f' | 'r' | 't' | '-' => 0.42
      'm' | 'w' | 'M' | 'W' => 0.95
      'A'..='Z' => 0.72
      else => 0.62 * F64(unicode.display_width("{char}"))
    }
  }

  ems * size
}

pub fn badge_width(number: Str) -> F64 { text_width(number, font_size) + 10.0 }

// The room that it's given, which has a little to spare at each end.
pub fn Label.outline(self) -> Shape {
  reach = shapes.at_angle(@tilt.to_radians()) * max(@width / 2.0 - 0.6 * half_height, 0.0)
  shapes.capsule(@center - reach, @center + reach, half_height)
}

// Just what the name and its badges take up.
fn Label.box(self) -> Shape {
  direction = shapes.at_angle(@tilt.to_radians())
  radius = min(corner_radius, @width / 2.0)
  along = direction * (@width / 2.0 - radius)
  down = shapes.right_of(direction) * (half_height - radius)
  (start, end) = (@center - along, @center + along)
  Shape { corners: [start - down, end - down, end + down, start + down], radius }
}

pub fn Label.bounds(self) -> Rect {
  direction = shapes.at_angle(@tilt.to_radians()).map(part => part.abs())
  reach = direction * (@width / 2.0) + vec2(direction.y, direction.x) * half_height
  Rect { low: @center - reach, high: @center + reach }
}

// The diagram may be no larger than `size`, and already takes up `used`.
pub data Limit { size: Spot, used: Rect }

// The shortest move that brings the label within the limit, or none if it's too large itself.
fn Limit.shift(self, label: Label) -> Spot? {
  bounds = label.bounds()
  if not bounds.fits_in(@size) { return none }
  (@used.high - @size - bounds.low).map(short => max(short, 0.0))
    + (@used.low + @size - bounds.high).map(spare => min(spare, 0.0))
}

// The strands are cut off at the edge of the view, if there is one.
fn strands_and_markers(drawing: Drawing, view: Rect? = none) -> List<Shape> {
  var segments = drawing.strands.flat_map(strand => strand.segments(markers.line_width))
  if view is some(rect) {
    segments = segments.filter_map(segment => {
      (from, to) = try rect.clip(segment.corners[0], segment.corners[1])
      some(shapes.capsule(from, to, segment.radius))
    })
  }

  segments + drawing.markers.flat_map(marker => marker.pieces)
}

fn index_of(all: [Shape], cell_size: F64) -> Index {
  var index = Index.new(cell_size)
  for shape in all { index.add(shape) }
  index
}

// Returns the stops whose labels lie over a strand, a marker or another label, in listed order.
pub fn covered(labels: [Label], drawing: Drawing, view: Rect? = none) -> List<StopId> {
  boxes = labels.map(label => label.box())
  ties = drawing.markers.flat_map(marker => marker.ties())
  ink = index_of(boxes + strands_and_markers(drawing, view) + ties, drawing.scale.cell_size())
  var stops = List<StopId>()
  for at, box in boxes {
    if ink.count_touching(box, 1, other => other != at) > 0 { stops.push(labels[at].stop) }
  }

  stops
}

// Returns a label for each stop that's marked, in listed order. They all keep within the limit,
// apart from any that's too large for it. Each route is numbered where it connects with the
// `featured` one, or else at its ends.
pub fn place(
  network: Network,
  drawing: Drawing,
  take limit: Limit? = none,
  featured: Size? = none,
) -> List<Label> {
  numbered = connections.on_sheet(network, featured)
  var taken = index_of(strands_and_markers(drawing), drawing.scale.cell_size())
  var surroundings = Index.new(drawing.scale.cell_size())
  var labels = List<Label>()
  for stop, marker in drawing.markers {
    if not marker.is_shown() { continue }
    labels.push(unplaced(network, stop, numbered))
    outline = marker.outline()
    surroundings.add(Shape { ..outline, radius: outline.radius + elbow_room })
  }

  // No map is made of a drawing that has troubles, and on paper it may have everything in a heap.
  most = if drawing.troubles.is_empty() { Int.max_value() } else { 2 }

  // The busiest stops choose first.
  positions = List.filled_by(labels.size, at => Size(at))
  for at in positions.sorted_by(at => -drawing.markers[labels[at].stop].dots.size) {
    marker = drawing.markers[labels[at].stop].outline()
    labels[at] = best_place(labels[at], marker, limit, outline => {
      cost_of_an_overlap * F64(taken.count_touching(outline, most, _ => true))
        + cost_of_a_close_marker * F64(
          surroundings.count_touching(outline, most, other => other != at)
        )
    })

    taken.add(labels[at].outline())
    if edit limit is some(within) and labels[at].bounds().fits_in(within.size) {
      within.used = within.used.joined(labels[at].bounds())
    }
  }

  labels
}

fn unplaced(network: Network, stop: StopId, numbered: [Set<StopId>]) -> Label {
  var badges = List<Size>(), serving = 0, badges_width = 0.0
  for index, route in network.routes {
    if route.serves(stop) { serving += 1 }
    if numbered[index].has(stop) {
      badges.push(index)
      badges_width += badge_width(route.number) + badge_gap
    }
  }

  is_bold = serving > 1 or badges.any(route => network.routes[route].has_end_at(stop))
  width = text_width(network.stops[stop], font_size) * if is_bold { 1.13 } else { 1.0 }
  Label {
    stop,
    center: vec2(0.0, 0.0),
    width: width + badges_width,
    tilt: 0.0,
    anchor: :start,
    is_bold,
    badges,
  }
}

fn best_place(label: Label, marker: Shape, limit: Limit?, cost_of: fn(Shape) -> F64) -> Label {
  var best = Label { ..label, center: marker.center() }, lowest = F64.infinity()
  for side in Side.all {
    outward = vec2(side.x, side.y)
    var edge = marker.center()
    while marker.contains(edge) { edge += outward }

    // It may have to step over the strands of routes that skip the stop.
    for gap in [4.0, 9.0, 14.0, 20.0, 28.0] {
      if gap + side.cost >= lowest { break }
      to_center = if side.tilt == 0.0 {
        vec2(side.anchor.direction() * label.width / 2.0, side.y * half_height)
      } else {
        outward * (label.width / 2.0)
      }

      center = edge + outward * gap + to_center
      var moved = Label { ..label, center, tilt: side.tilt, anchor: side.anchor }
      var cost = gap + side.cost
      if limit is some(within) {
        shift = within.shift(moved) else break
        moved.center += shift
        cost += shift.length()
      }

      cost += cost_of(moved.outline())
      if cost < lowest { (best, lowest) = (moved, cost) }
    }
  }

  best
}

// Which way the label extends from the stop.
fn Anchor.direction(self) -> F64 {
  match self {
    :start => 1.0
    :middle => 0.0
    :end => -1.0
  }
}
