// Reads an exported map as a passenger would. It goes by the file alone, and has its own geometry,
// so that it shares no mistake with the code that drew the map.
import vectors { Vec2, vec2 }
import ./labels

type Place = Vec2<F64>

// The file's numbers are rounded to hundredths of a pixel.
const rounding_error = 0.02

// A polyline. `reach` is half of its width.
pub data Stroke { points: List<Place>, reach: F64, color: Text }

// `left` is measured along the name, the way that it reads.
pub data Badge {
  number: Text,
  left: F64,
  size: Place,
  font_size: F64,
  color: Text,
  number_color: Text,
}

pub data Sign {
  name: Text,
  name_color: Text,
  name_place: Place,
  // Around the name and its badges.
  name_box: Stroke,
  // From the left.
  badges: List<Badge>,
  outlines: List<Stroke>,
  insides: List<Stroke>,
}

// The strands are in the order that they're painted. `low` and `high` are the page's corners.
pub data Page {
  strands: List<Stroke>,
  signs: List<Sign>,
  ties: List<Stroke>,
  low: Place,
  high: Place,
}

pub fn attribute(tag: Str, name: Str) -> Text {
  value = tag.cut_text(" {name}=\"").1 else panic("there's no {name} in {tag}")
  value.cut('"').0
}

pub fn numbers(tag: Str, name: Str) -> List<F64> {
  attribute(tag, name)
    .replace(",", " ")
    .words()
    .map(word => word.to_float() else panic("not a number"))
}

fn stroke_of(tag: Str) -> Stroke {
  Stroke {
    points: numbers(tag, "points").chunks(2).map(pair => vec2(pair[0], pair[1])),
    reach: numbers(tag, "stroke-width")[0] / 2.0,
    color: attribute(tag, "stroke"),
  }
}

// It's as high as a badge, and has a badge's corners. The file doesn't say how wide a name is, so
// that alone is the program's estimate.
fn name_box(group: Str, center: Place, name: Str) -> Stroke {
  tags = group.split('<').list()
  text = tags.last_where(tag => tag.starts_with("text")) else panic("a sign has a name")
  weight = if attribute(text, "font-weight") == "bold" { 1.13 } else { 1.0 }
  width = labels.text_width(name, 14.0) * weight
  var left = numbers(text, "x")[0] - match attribute(text, "text-anchor") {
    "start" => 0.0
    "middle" => width / 2.0
    else => width
  }

  var right = left + width
  for badge in tags.filter(tag => tag.starts_with("rect")) {
    left = min(left, numbers(badge, "x")[0])
    right = max(right, numbers(badge, "x")[0] + numbers(badge, "width")[0])
  }

  turn = attribute(group, "transform").cut_last('(').1 else panic("a name is turned")
  angle = (turn.trim_suffix(")").to_float() else panic("not an angle")).to_radians()
  (along, down) = (vec2(angle.cos(), angle.sin()), vec2(-angle.sin(), angle.cos()))
  reach = min(4.0, (right - left) / 2.0)
  (start, end) = (center + along * (left + reach), center + along * (right - reach))
  (top, bottom) = (down * (reach - 9.0), down * (9.0 - reach))
  points: List<Place> = [start + top, end + top, end + bottom, start + bottom, start + top]
  Stroke { points, reach, color: "" }
}

fn badges_in(group: Str) -> List<Badge> {
  badges = group.split_text("<rect").list()[1..].map(badge => Badge {
    number: badge.cut_text("</text>").0.cut_last('>').1 else panic("a badge has a number"),
    left: numbers(badge, "x")[0],
    size: vec2(numbers(badge, "width")[0], numbers(badge, "height")[0]),
    font_size: numbers(badge, "font-size")[0],
    color: attribute(badge, "fill"),
    number_color: attribute(badge.cut_text("<text").1 else panic("a badge has a number"), "fill"),
  })

  badges.sorted_by(badge => badge.left)
}

pub fn Sign.route_numbers(self) -> List<Text> { @badges.map(badge => badge.number) }

fn sign_of(group: Str) -> Sign {
  tags = group.split('<').list()
  strokes = tags.filter(tag => tag.starts_with("polyline")).map(stroke_of)
  texts = tags.filter(tag => tag.starts_with("text"))
  words = texts.map(tag => copy (tag.cut('>').1 else panic("a tag is closed")))
  place = attribute(group, "transform").trim_prefix("translate(").cut(')').0
  [x, y] = place.split(',').filter_map(word => word.to_float()) else panic("not a place")
  Sign {
    name: words[words.size - 1],
    name_color: attribute(texts[texts.size - 1], "fill"),
    name_place: vec2(x, y),
    name_box: name_box(group, vec2(x, y), words[words.size - 1]),
    badges: badges_in(group),
    outlines: strokes.filter(stroke => stroke.color != "#ffffff"),
    insides: strokes.filter(stroke => stroke.color == "#ffffff"),
  }
}

pub fn read(file: Str) -> Page {
  // Otherwise a stroke would reach further at its corners than it does elsewhere.
  expect attribute(file, "stroke-linejoin") == "round"
  expect attribute(file, "stroke-linecap") == "round"

  [x, y, width, height] = numbers(file, "viewBox") else panic("a box has four numbers")
  var page = Page {
    strands: [],
    signs: [],
    ties: [],
    low: vec2(x, y),
    high: vec2(x + width, y + height),
  }

  for line in file.replace("<polyline class", "\n<polyline class").lines() {
    if line.starts_with(`<polyline class="route"`) {
      expect page.signs.is_empty()  // No strand is painted over a marker.
      expect attribute(line, "fill") == "none"
      page.strands.push(stroke_of(line))
    } else if line.starts_with(`<g class="stop"`) {
      page.signs.push(sign_of(line))
    } else if line.contains("<polyline") {
      expect page.strands.is_empty()  // A split marker's tie goes under the express.
      page.ties.append(line.split('<').filter(tag => tag.starts_with("polyline")).map(stroke_of))
    }
  }

  page
}

fn gap_to_segment(place: Place, from: Place, to: Place) -> F64 {
  if (place - from).dot(to - from) <= 0.0 { return (place - from).length() }
  if (place - to).dot(from - to) <= 0.0 { return (place - to).length() }
  (to - from).cross(place - from).abs() / (to - from).length()
}

// Whether the ink of a closed and filled stroke is at the place, or within `margin` of it.
fn Stroke.is_near(self, place: Place, margin: F64) -> Bool {
  var is_inside = false
  for at in 1..@points.size {
    (a, b) = (@points[at - 1], @points[at])
    if gap_to_segment(place, a, b) < @reach + margin { return true }
    if (a.y > place.y) != (b.y > place.y)
        and place.x < a.x + (place.y - a.y) / (b.y - a.y) * (b.x - a.x) {
      is_inside = not is_inside
    }
  }

  is_inside
}

// A quick test, which only rules out strokes that are far from the segment.
fn Stroke.may_be_near(self, from: Place, to: Place, margin: F64) -> Bool {
  girth = @points.map(point => (point - @points[0]).length()).max_by(length => length) else 0.0
  gap_to_segment(@points[0], from, to) < girth + @reach + margin
}

// Follows a strand with a finger, and names each sign as the finger comes near one of its strokes.
fn names_along(strand: Stroke, strokes: [(Text, Stroke)], margin: F64) -> List<Text> {
  var names = List<Text>(), under = List<Text>()
  for at in 1..strand.points.size {
    (from, to) = (strand.points[at - 1], strand.points[at])
    near = strokes.filter(((_, stroke)) => stroke.may_be_near(from, to, margin))
    parts = ((to - from).length() / 2.0).floor().to_int_clamped(0, 1_000_000) + 1
    for part in 0..=parts {
      place = from.mix(to, F64(part) / F64(parts))
      now = near.filter_map(((name, stroke)) => if stroke.is_near(place, margin) {
        some(name)
      } else {
        none
      })

      names.append(now.filter(name => not under.has(name)))
      under = now
    }
  }

  names.dedup()
  names
}

// The stops whose markers so much as touch the strand, in order along it.
pub fn Page.stops_touching(self, strand: Stroke) -> List<Text> {
  strokes =
    @signs.flat_map(sign => (sign.outlines + sign.insides).map(stroke => (sign.name, stroke)))
  names_along(strand, strokes, strand.reach - rounding_error)
}

// The stops whose markers have the middle of the strand under their white, in order along it.
pub fn Page.stops_on(self, strand: Stroke) -> List<Text> {
  names_along(strand, @signs.flat_map(sign => sign.insides.map(stroke => (sign.name, stroke))), 0.0)
}

pub fn Page.sign_of(self, name: Str) -> Sign {
  @signs.first_where(sign => sign.name == name) else panic("it's on the map")
}

pub fn Page.shows(self, stroke: Stroke) -> Bool {
  stroke.points.all(point => {
    @low.x + stroke.reach <= point.x <= @high.x - stroke.reach
      and @low.y + stroke.reach <= point.y <= @high.y - stroke.reach
  })
}

// The width of the paper that shows between two strands that don't cross, where they're closest.
pub fn paper_between(a: Stroke, b: Stroke) -> F64 {
  var least = F64.infinity()
  for (line, other) in [(a.points, b.points), (b.points, a.points)] {
    for at in 1..line.size {
      for point in other {
        least = min(least, gap_to_segment(point, line[at - 1], line[at]))
      }
    }
  }

  least - a.reach - b.reach
}

fn is_left_of(place: Place, from: Place, to: Place) -> Bool {
  (to - from).cross(place - from) < 0.0
}

// Whether a closed and filled stroke comes within `margin` of another stroke's line.
fn Stroke.reaches(self, other: Stroke, margin: F64) -> Bool {
  if paper_between(self, other) < margin or @is_near(other.points[0], 0.0) { return true }
  for mine in 1..@points.size {
    for theirs in 1..other.points.size {
      (a, b) = (@points[mine - 1], @points[mine])
      (c, d) = (other.points[theirs - 1], other.points[theirs])
      if (b - a).cross(d - c).abs() < rounding_error { continue }
      if is_left_of(a, c, d) != is_left_of(b, c, d) and is_left_of(c, a, b) != is_left_of(d, a, b) {
        return true
      }
    }
  }

  false
}

// Whether a sign's name or badges lie over any other ink. It's none if that's too close to call.
pub fn Page.is_name_covered(self, at: Size) -> Bool? {
  box = @signs[at].name_box
  others = (@signs[..at] + @signs[at + 1..]).map(sign => sign.name_box)
  filled = others + @signs.flat_map(sign => copy sign.outlines)
  [surely, maybe] = [-rounding_error, rounding_error].map(margin => {
    (@strands + @ties).any(line => box.reaches(line, margin))
      or filled.any(shape => box.reaches(shape, margin) or shape.reaches(box, margin))
  }) else panic("there are two margins")

  if surely == maybe { surely } else { none }
}

// How much of the first strand's length is within `margin` of the second. It tries every pixel.
pub fn length_in_touch(strand: Stroke, other: Stroke, margin: F64) -> F64 {
  reach = strand.reach + other.reach + margin
  var length = 0.0
  for at in 1..strand.points.size {
    (from, to) = (strand.points[at - 1], strand.points[at])
    near = List
      .filled_by(other.points.size - 1, first => {
        Stroke { points: other.points[first..first + 2], reach, color: "" }
      })
      .filter(segment => segment.may_be_near(from, to, 0.0))
    if near.is_empty() { continue }

    parts = (to - from).length().floor().to_int_clamped(0, 1_000_000) + 1
    for part in 0..parts {
      place = from.mix(to, (F64(part) + 0.5) / F64(parts))
      if near.any(segment => gap_to_segment(place, segment.points[0], segment.points[1]) < reach) {
        length += (to - from).length() / F64(parts)
      }
    }
  }

  length
}

// From the box around a sign's name and badges to the nearest edge of a marker.
fn Sign.gap_to(self, marker: [Stroke]) -> F64 {
  gaps = marker.map(piece => {
    is_over = @name_box.reaches(piece, 0.0) or piece.reaches(@name_box, 0.0)
    if is_over { 0.0 } else { paper_between(@name_box, piece) }
  })

  gaps.min_by(gap => gap) else panic("a marker has a piece")
}

// The names that are nearer to another stop's marker than to their own by more than their size.
pub fn Page.names_at_other_stops(self) -> List<Text> {
  @signs
    .filter(sign => {
      own = sign.gap_to(sign.outlines)
      @signs.any(other => own - sign.gap_to(other.outlines) > 14.0)
    })
    .map(sign => sign.name)
}
