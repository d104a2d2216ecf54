// Checks a map that's been fitted to paper, as a printer would. It goes by the file alone.
import vectors { Vec2, vec2 }
import ./helpers { is_circular }
import ./labels
import ./network { Network, Route, StopId }
import ./passenger { Page, Sign, Stroke, attribute, numbers }

type Place = Vec2<F64>

// `span` is the diagram's, with its names. The page is in pixels, and the rest in millimeters.
pub data Print { page: Page, millimeters: (Int, Int), pixel: F64, span: Place }

const dark = "#1c1f26"
const faded = "#a4a9b2"
const faded_line = "#dcdee3"

data Extent { low: Place, high: Place }

fn extent_of(strokes: [Stroke]) -> Extent {
  var low = vec2(F64.infinity(), F64.infinity()), high = -low
  for stroke in strokes {
    for point in stroke.points {
      low = vec2(min(low.x, point.x - stroke.reach), min(low.y, point.y - stroke.reach))
      high = vec2(max(high.x, point.x + stroke.reach), max(high.y, point.y + stroke.reach))
    }
  }

  Extent { low, high }
}

fn Extent.holds(self, other: Extent) -> Bool {
  @low.x <= other.low.x
    and @low.y <= other.low.y
    and other.high.x <= @high.x
    and other.high.y <= @high.y
}

fn block(left: F64, top: F64, width: F64, height: F64) -> Stroke {
  Stroke { points: [vec2(left, top), vec2(left + width, top + height)], reach: 0.0, color: "" }
}

fn words_in(tag: Str) -> Text { tag.cut('>').1.map(rest => copy rest.cut('<').0) else "" }

// A text's letters reach a whole size above its baseline, and a quarter of that below.
fn text_block(tag: Str, size: F64, weight: F64) -> Stroke {
  width = labels.text_width(words_in(tag), size) * weight
  block(numbers(tag, "x")[0], numbers(tag, "y")[0] - size, width, 1.25 * size)
}

fn legend_blocks(file: Str) -> List<Stroke> {
  var blocks = List<Stroke>()
  for line in file.lines().filter(line => line.starts_with("<rect") and line.contains("<text")) {
    [x, y, width, height] =
      ["x", "y", "width", "height"].map(name => numbers(line, name)[0]) else panic("there are four")
    name = line.split('<').filter(tag => tag.starts_with("text"))[1]
    blocks.extend([block(x, y, width, height), text_block(name, 14.0, 1.0)])
  }

  blocks
}

fn whole_millimeters(file: Str, name: Str) -> Int {
  attribute(file, name).strip_suffix("mm")?.to_int() else panic("the {name} isn't in millimeters")
}

// Checks all that's asked of every sheet, apart from its strands' keeping apart.
pub fn check(file: Str, network: Network, featured: Size?, name_size: Int) -> Print {
  page = passenger.read(file)
  millimeters = (whole_millimeters(file, "width"), whole_millimeters(file, "height"))
  pixel = F64(millimeters.0) / (page.high.x - page.low.x)
  expect ((page.high.y - page.low.y) * pixel - F64(millimeters.1)).abs() < 0.001
  expect (numbers(file, "font-size")[0] * pixel * 72.0 / 25.4 - F64(name_size)).abs() < 0.0001

  title_lines = file.lines().filter(line => line.starts_with("<text"))
  route_title = featured.map(route => ": {network.routes[route].title()}") else ""
  expect title_lines.map(line => words_in(line)).join(" ") == network.title + route_title
  title = title_lines.map(line => text_block(line, 28.0, 1.13))
  legend = legend_blocks(file)
  expect legend.size == if featured is none { 2 * network.routes.size } else { 0 }

  margin = vec2(10.0, 10.0) / pixel
  var room = Extent { low: page.low + margin, high: page.high - margin }
  expect room.holds(extent_of(title + legend)) and extent_of(title).low.y < room.low.y + 1.0
  room.low.y = extent_of(title).high.y
  if featured is none {
    expect extent_of(legend).high.y > room.high.y - 5.0
    room.high.y = extent_of(legend).low.y
  }

  // The diagram keeps 10 pixels clear of the title's and the legend's rows.
  room.low.y += 11.0
  if featured is none { room.high.y -= 14.0 }
  room = Extent { low: room.low - vec2(0.0, 0.02), high: room.high + vec2(0.0, 0.02) }
  own = page.strands.filter(strand => strand.color != faded_line)
  diagram = extent_of(own + page.signs.flat_map(sign => sign.outlines + [sign.name_box]))
  expect room.holds(diagram) and room.holds(extent_of(page.strands + page.ties))

  // A tilted name's rounded corners are a little inside the box that's centered.
  off_center = (diagram.low + diagram.high - room.low - room.high) / 2.0
  expect off_center.x.abs() < 1.0 and off_center.y.abs() < 1.0
  share = (diagram.high - diagram.low).over(room.high - room.low)
  expect max(share.x, share.y) >= 0.9

  check_stops(page, own, network, featured)
  expect page.names_at_other_stops() == []
  Print { page, millimeters, pixel, span: (diagram.high - diagram.low) * pixel }
}

fn check_stops(page: Page, own: [Stroke], network: Network, featured: Size?) {
  routes = if featured is some(route) {
    copy network.routes[route..route + 1]
  } else {
    copy network.routes
  }

  marked = Set.of(routes.flat_map(route => route.visits.map(visit => visit.stop))).keys().sorted()
  expect page.signs.map(sign => sign.name) == marked.map(stop => network.stops[stop])
  for at, sign in page.signs {
    is_served = routes.any(route => route.stops().has(marked[at]))
    expect sign.name_color == if is_served { dark } else { faded }
    expect not sign.outlines.is_empty()
      and sign.outlines.all(piece => piece.color == sign.name_color)
    check_badges(sign, network.routes.filter(route => {
      if featured is some(index) {
        is_numbered(network.routes[index], route, marked[at])
      } else {
        is_end(route, marked[at])
      }
    }))
  }

  expect own.map(strand => strand.color) == routes.map(route => route.color.hex())
  for at, route in routes {
    var listed = route.stops().map(stop => network.stops[stop])
    listed.dedup()
    expect page.stops_on(own[at]) == listed and page.stops_touching(own[at]) == listed
    if is_circular(route) { expect own[at].points.first() == own[at].points.last() }
  }
}

// The sign has just these routes' badges, in their colors, at full size and clear of each other.
fn check_badges(sign: Sign, routes: [Route]) {
  expect sign.route_numbers() == routes.map(route => route.number)
  for at, badge in sign.badges {
    expect badge.color == routes[at].color.hex()
    expect badge.number_color == if routes[at].color.is_light() { dark } else { "#ffffff" }
    expect badge.font_size == 13.0 and badge.size.y == 18.0
    expect (badge.size.x - labels.text_width(badge.number, 14.0) - 10.0).abs() < 0.01
    expect sign.badges[..at].all(earlier => earlier.left + earlier.size.x < badge.left)
  }
}

// A plain version of README.md's rule for `other`'s badges on the sheet of `own`.
fn is_numbered(own: Route, other: Route, stop: StopId) -> Bool {
  changes = own.stops().filter(served => other.stops().has(served))
  (changes.has(stop) and is_junction(own, other, stop))
    or (changes.first() == stop and not changes.any(change => is_junction(own, other, change)))
}

fn is_junction(own: Route, other: Route, stop: StopId) -> Bool {
  is_end(own, stop) or is_end(other, stop) or (own.visits + other.visits).any(visit => {
    are_neighbors(own, stop, visit.stop) != are_neighbors(other, stop, visit.stop)
  })
}

fn is_end(route: Route, stop: StopId) -> Bool {
  route.stops().first() == stop or route.stops().last() == stop
}

fn are_neighbors(route: Route, a: StopId, b: StopId) -> Bool {
  hops =
    List.filled_by(route.visits.size - 1, at => (route.visits[at].stop, route.visits[at + 1].stop))
  hops.has((a, b)) or hops.has((b, a))
}

// How far each colored strand runs in touch with each other one, in pixels.
fn lengths_in_touch(page: Page, margin: F64) -> List<F64> {
  own = page.strands.filter(strand => strand.color != faded_line)
  var lengths = List<F64>()
  for at, strand in own {
    for other in own[..at] {
      lengths.push(passenger.length_in_touch(strand, other, margin))
    }
  }

  lengths
}

// Two routes touch only if they do on the `unfitted` map, which has no paper, and not for much
// further. The same crossing is longer if it's on a bend, or if the bend has more room to round.
pub fn check_strands(page: Page, unfitted: Page) {
  // The first margin keeps the lightest graze from slipping between the places that are tried.
  without_paper = lengths_in_touch(unfitted, 0.2)
  for at, length in lengths_in_touch(page, -0.02) {
    expect length <= if without_paper[at] == 0.0 { 0.0 } else { 2.0 * without_paper[at] + 22.0 }
  }
}
