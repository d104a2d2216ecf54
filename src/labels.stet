// Finds room for each stop's name on the exported map.
import unicode
import vectors { vec2 }
import ./connections
import ./diagram { Drawing }
import ./markers { Marker }
import ./network { Network, StopId }
import ./shapes { Index, Rect, Shape, Spot }

pub const font_size = 14.0
pub const badge_gap = 3.0

// A badge has the same height and corners as the label that it's part of.
pub const height = 18.0
pub const corner_radius = 4.0
const half_height = height / 2.0

// How much wider bold text is.
pub const bold_widening = 1.13

// Which end of the label is at the stop.
pub type Anchor = start | middle | end

// A stop's name, with its routes' badges in listed order. `tilt` is in degrees, clockwise.
pub data Label {
  stop: StopId,
  center: Spot,
  width: F64,
  tilt: F64,
  anchor: Anchor,
  is_bold: Bool,
  badges: List<Size>,
}

// Where a label can go. `cost` ranks them, as if the label were that many pixels further away.
table Side      | x: F64 | y: F64 | tilt: F64 | anchor: Anchor | cost: F64 {
  right         | 1.0    | 0.0    | 0.0       | :start         | 0.0
  left          | -1.0   | 0.0    | 0.0       | :end           | 3.0
  above         | 0.0    | -1.0   | 0.0       | :middle        | 4.0
  below         | 0.0    | 1.0    | 0.0       | :middle        | 7.0
  above_right   | 0.7    | -0.7   | 0.0       | :start         | 8.0
  below_left    | -0.7   | 0.7    | 0.0       | :end           | 9.0
  below_right   | 0.7    | 0.7    | 0.0       | :start         | 10.0
  above_left    | -0.7   | -0.7   | 0.0       | :end           | 11.0
  rising_right  | 0.7    | -0.7   | -45.0     | :start         | 30.0
  rising_left   | -0.7   | 0.7    | -45.0     | :end           | 32.0
  falling_right | 0.7    | 0.7    | 45.0      | :start         | 34.0
  falling_left  | -0.7   | -0.7   | 45.0      | :end           | 36.0
}

const cost_of_an_overlap = 200.0

// A name this close to another stop's marker could be taken for that stop's.
const elbow_room = 16.0
const cost_of_a_close_marker = 30.0

// On paper, a name may be this much nearer to another stop's marker than to its own. She allows the
// name size. This is a little less, so that it holds for a box with square corners too.
const most_straying = font_size - corner_radius / 2.0

// That's worse than covering anything.
const cost_of_straying = 1e9

// The font is the viewer's, so this is an estimate, which allows for a wide one.
pub fn text_width(text: Str, size: F64) -> F64 {
  var ems = 0.0
  for char in text.chars {
    ems += match char {
      ' ' | '.' | ',' | '\'' | 'i' | 'j' | 'l' | 'I' => 0.32
      'f' | 'r' | 't' | '-' => 0.42
      'm' | 'w' | 'M' | 'W' => 0.95
      'A'..='Z' => 0.72
      else => 0.62 * F64(unicode.display_width("{char}"))
    }
  }

  ems * size
}

pub fn badge_width(number: Str) -> F64 { text_width(number, font_size) + 10.0 }

// The room that it's given, which has a little to spare at each end.
pub fn Label.outline(self) -> Shape {
  reach = shapes.at_angle(@tilt.to_radians()) * max(@width / 2.0 - 0.6 * half_height, 0.0)
  shapes.capsule(@center - reach, @center + reach, half_height)
}

// Just what the name and its badges take up.
fn Label.box(self) -> Shape {
  direction = shapes.at_angle(@tilt.to_radians())
  radius = min(corner_radius, @width / 2.0)
  along = direction * (@width / 2.0 - radius)
  down = shapes.right_of(direction) * (half_height - radius)
  (start, end) = (@center - along, @center + along)
  Shape { corners: [start - down, end - down, end + down, start + down], radius }
}

pub fn Label.bounds(self) -> Rect {
  direction = shapes.at_angle(@tilt.to_radians()).map(part => part.abs())
  reach = direction * (@width / 2.0) + vec2(direction.y, direction.x) * half_height
  Rect { low: @center - reach, high: @center + reach }
}

// The diagram may be no larger than `size`, and already takes up `used`.
pub data Limit { size: Spot, used: Rect }

// The shortest move that brings the label within the limit, or none if it's too large itself.
fn Limit.shift(self, label: Label) -> Spot? {
  bounds = label.bounds()
  if not bounds.fits_in(@size) { return none }
  (@used.high - @size - bounds.low).map(short => max(short, 0.0))
    + (@used.low + @size - bounds.high).map(spare => min(spare, 0.0))
}

// What's asked of the names on the network's fitted sheet, or the `featured` route's.
pub data OnPaper { featured: Size? = none, limit: Limit? = none }

// The strands are cut off at the edge of the view, if there is one.
fn strands_and_markers(drawing: Drawing, view: Rect? = none) -> List<Shape> {
  var segments = drawing.strands.flat_map(strand => strand.segments(markers.line_width))
  if view is some(rect) {
    segments = segments.filter_map(segment => {
      (from, to) = try rect.clip(segment.corners[0], segment.corners[1])
      some(shapes.capsule(from, to, segment.radius))
    })
  }

  segments + drawing.markers.flat_map(marker => marker.pieces)
}

fn index_of(all: [Shape], cell_size: F64) -> Index {
  var index = Index.new(cell_size)
  for shape in all { index.add(shape) }
  index
}

// Returns the stops whose labels lie over a strand, a marker or another label, in listed order.
pub fn covered(labels: [Label], drawing: Drawing, view: Rect? = none) -> List<StopId> {
  boxes = labels.map(label => label.box())
  ties = drawing.markers.flat_map(marker => marker.ties())
  ink = index_of(boxes + strands_and_markers(drawing, view) + ties, drawing.scale.cell_size())
  var stops = List<StopId>()
  for at, box in boxes {
    if ink.count_touching(box, 1, other => other != at) > 0 { stops.push(labels[at].stop) }
  }

  stops
}

fn marker_pieces(drawing: Drawing) -> Index {
  index_of(drawing.markers.flat_map(marker => marker.pieces), drawing.scale.cell_size())
}

// Whether it would be taken for another stop's name. `pieces` are those of all the markers.
fn Label.strays(self, own: Marker, pieces: Index) -> Bool {
  box = @box()
  from_own = own.pieces.map(piece => box.gap_to(piece)).min_by(gap => gap)
    else panic("a stop that's named is marked")
  too_near = from_own - most_straying
  too_near > 0.0
    and pieces.count_touching(Shape { ..box, radius: box.radius + too_near }, 1, _ => true) > 0
}

// Returns the first stop whose name would be taken for another's.
pub fn first_stray(labels: [Label], drawing: Drawing) -> StopId? {
  pieces = marker_pieces(drawing)
  labels.first_where(label => label.strays(drawing.markers[label.stop], pieces))?.stop
}

// Returns a label for each stop that's marked, in listed order. On paper, they all keep within the
// limit, apart from any that's too large for it, and stray only if there's no other way. Each route
// is numbered where it connects with the featured one, or else at its ends.
pub fn place(network: Network, drawing: Drawing, paper: OnPaper? = none) -> List<Label> {
  numbered = connections.on_sheet(network, paper?.featured)
  pieces = paper.map(_ => marker_pieces(drawing))
  var limit = paper?.limit
  var taken = index_of(strands_and_markers(drawing), drawing.scale.cell_size())
  var surroundings = Index.new(drawing.scale.cell_size())
  var labels = List<Label>()
  for stop, marker in drawing.markers {
    if not marker.is_shown() { continue }
    labels.push(unplaced(network, stop, numbered))
    outline = marker.outline()
    surroundings.add(Shape { ..outline, radius: outline.radius + elbow_room })
  }

  // No map is made of a drawing that has troubles, and on paper it may have everything in a heap.
  most = if drawing.troubles.is_empty() { Int.max_value() } else { 2 }

  // The busiest stops choose first.
  positions = List.filled_by(labels.size, at => Size(at))
  for at in positions.sorted_by(at => -drawing.markers[labels[at].stop].dots.size) {
    marker = drawing.markers[labels[at].stop]
    labels[at] = best_place(labels[at], marker, limit, label => {
      if pieces is some(all) and label.strays(marker, all) { return cost_of_straying }
      outline = label.outline()
      cost_of_an_overlap * F64(taken.count_touching(outline, most, _ => true))
        + cost_of_a_close_marker * F64(
          surroundings.count_touching(outline, most, other => other != at)
        )
    })

    taken.add(labels[at].outline())
    if edit limit is some(within) and labels[at].bounds().fits_in(within.size) {
      within.used = within.used.joined(labels[at].bounds())
    }
  }

  labels
}

fn unplaced(network: Network, stop: StopId, numbered: [Set<StopId>]) -> Label {
  var badges = List<Size>(), serving = 0, badges_width = 0.0
  for index, route in network.routes {
    if route.serves(stop) { serving += 1 }
    if numbered[index].has(stop) {
      badges.push(index)
      badges_width += badge_width(route.number) + badge_gap
    }
  }

  is_bold = serving > 1 or network.routes.any(route => route.has_end_at(stop))
  width = text_width(network.stops[stop], font_size) * if is_bold { bold_widening } else { 1.0 }
  Label {
    stop,
    center: vec2(0.0, 0.0),
    width: width + badges_width,
    tilt: 0.0,
    anchor: :start,
    is_bold,
    badges,
  }
}

// The best place for a label so far.
data Choice { label: Label, cost: F64 }

// Tries a label at a place of this cost, or as near to there as the limit allows.
fn Choice.consider(
  edit self,
  take label: Label,
  cost: F64,
  limit: Limit?,
  cost_of: fn(Label) -> F64,
) {
  shift = if limit is some(within) { within.shift(label) else return } else { vec2(0.0, 0.0) }
  label.center += shift
  total = cost + shift.length() + cost_of(label)
  if total < @cost { (@label, @cost) = (label, total) }
}

fn best_place(label: Label, marker: Marker, limit: Limit?, cost_of: fn(Label) -> F64) -> Label {
  outline = marker.outline()
  var best = Choice { label: Label { ..label, center: outline.center() }, cost: F64.infinity() }
  for side in Side.all {
    outward = vec2(side.x, side.y)
    var edge = outline.center()
    while outline.contains(edge) { edge += outward }

    // It may have to step over the strands of routes that skip the stop.
    for gap in [4.0, 9.0, 14.0, 20.0, 28.0] {
      if gap + side.cost >= best.cost { break }
      to_center = if side.tilt == 0.0 {
        vec2(side.anchor.direction() * label.width / 2.0, side.y * half_height)
      } else {
        outward * (label.width / 2.0)
      }

      center = edge + outward * gap + to_center
      beside = Label { ..label, center, tilt: side.tilt, anchor: side.anchor }
      best.consider(beside, gap + side.cost, limit, cost_of)
    }
  }

  // Across its own marker, a level name is at its stop however the limit moves it.
  if best.cost >= cost_of_straying {
    best.consider(Label { ..label, center: marker.pieces[0].center() }, 0.0, limit, cost_of)
  }

  best.label.anchored_toward(outline.center())
}

// A label that has been moved along may have its other end at the stop.
fn Label.anchored_toward(self, stop: Spot) -> Label {
  along = (stop - @center).dot(shapes.at_angle(@tilt.to_radians()))
  if along.abs() <= @width / 4.0 { return self }
  Label { ..self, anchor: if along < 0.0 { :start } else { :end } }
}

// Which way the label extends from the stop.
fn Anchor.direction(self) -> F64 {
  match self {
    :start => 1.0
    :middle => 0.0
    :end => -1.0
  }
}
