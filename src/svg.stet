// Writes the exported maps.
import markup
import vectors { vec2 }
import ./diagram { Drawing }
import ./frame { legend_row_height, title_size }
import ./labels { Label }
import ./markers { Marker }
import ./network { Network, StopId }
import ./shapes { Rect, Shape, Spot }
import ./sheets { Sheet }

const ink = "#1c1f26"
const faded_ink = "#a4a9b2"
const faded_line = "#dcdee3"

const margin = 40.0
const title_height = 64.0
const outline_width = 2.0

// These are formatted once, since a large map has thousands of badges.
const badge_height: Text = "{labels.height}"
const badge_corner_radius: Text = "{labels.corner_radius}"

// What a map draws. Without paper, all the maps of one network share it.
pub type Artwork {
  network: read Network,
  drawing: read Drawing,
  labels: List<Label>,
  // The edges of the diagram. A strand that leaves them is cut off.
  bounds: Rect,
  // Whether the badges of faded routes are faded too.
  fades_badges: Bool,
}

pub fn Artwork.new(network: Network, drawing: Drawing) -> Artwork {
  placed = labels.place(network, drawing)
  spots = drawing.strands.flat_map(strand => strand.vertices.map(vertex => vertex.spot))
  var bounds = Rect.around(spots)
  for label in placed { bounds = bounds.joined(label.outline().bounds()) }
  Artwork { network, drawing, labels: placed, bounds, fades_badges: true }
}

pub fn Artwork.covered_names(self) -> List<Text> {
  labels.covered(@labels, @drawing).map(stop => @network.stops[stop])
}

// Returns the map of the network, with all but one route faded if `featured` is given.
pub fn Artwork.map(self, featured: Size?) -> Text {
  title = frame.title(@network, featured)
  column_width = frame.legend_column_width(@network)
  inner_width = max(@bounds.size().x, max(frame.title_width(title), column_width))
  columns = shapes.whole(inner_width / column_width)
  legend_top = @bounds.high.y + margin
  bottom = legend_top + F64(@network.routes.size.ceil_div(columns)) * legend_row_height

  corner = @bounds.low - vec2(margin, margin + title_height)
  (width, height) = (number(inner_width + 2.0 * margin), number(bottom + margin / 2.0 - corner.y))
  parts = [title_line(title, vec2(@bounds.low.x, corner.y + margin + title_size / 2.0))]
    + @diagram(featured)
    + @legend(vec2(@bounds.low.x, legend_top), columns, featured)
  document(title, (width, height), corner, (width, height), parts)
}

// Returns the map on a sheet of paper.
pub fn fitted_map(network: Network, sheet: Sheet) -> Text {
  artwork = Artwork {
    network,
    drawing: sheet.drawing,
    labels: sheet.labels,
    bounds: sheet.view(),
    fades_badges: false,
  }

  top_left = sheet.origin + sheet.frame.within_margins.low
  var parts = List<Html>()
  for row, line in sheet.frame.title_lines {
    parts.push(
      title_line(line, top_left + vec2(0.0, F64(row) * frame.title_line_height + title_size))
    )
  }

  parts.append(artwork.diagram(sheet.featured))
  if sheet.frame.legend is some(legend) {
    first = vec2(top_left.x, sheet.origin.y + legend.top + legend_row_height / 2.0)
    parts.append(artwork.legend(first, legend.columns, sheet.featured))
  }

  // The printed size of everything depends on these, so they have more digits.
  pixels = (sheet.frame.size.x.to_fixed(4), sheet.frame.size.y.to_fixed(4))
  (width, height) = sheet.frame.paper.millimeters()
  document(
    frame.title(network, sheet.featured),
    ("{width}mm", "{height}mm"),
    sheet.origin,
    pixels,
    parts,
  )
}

// It's printed at `size`, and shows this many pixels of the drawing from `corner` on.
fn document(
  title: Str,
  size: (Text, Text),
  corner: Spot,
  pixels: (Text, Text),
  parts: List<Html>,
) -> Text {
  (x, y) = (number(corner.x), number(corner.y))
  (width, height) = pixels
  file: Html = """
    <svg xmlns="http://www.w3.org/2000/svg" width="{size.0}" height="{size.1}" viewBox="{x} {y} {width} {height}"
      font-family="Helvetica, Arial, sans-serif" font-size="{number(labels.font_size)}" stroke-linejoin="round" stroke-linecap="round">
    <title>{title}</title>
    <rect x="{x}" y="{y}" width="{width}" height="{height}" fill="#ffffff"/>
    {parts}</svg>

    """
  file.xml()
}

fn title_line(text: Str, at: Spot) -> Html {
  "<text x=\"{number(at.x)}\" y=\"{number(at.y)}\" font-size=\"{number(title_size)}\" font-weight=\"bold\" fill=\"{ink}\">{text}</text>\n"
}

// From the bottom layer to the top.
fn Artwork.diagram(self, featured: Size?) -> List<Html> {
  var parts = List<Html>()
  for stop, marker in @drawing.markers {
    parts.append(marker.ties().map(tie => filled(tie, @ink_of(stop, featured))))
  }

  for route in 0..@network.routes.size {
    if route != featured { parts.append(@strand(route, featured)) }
  }

  if featured is some(route) { parts.append(@strand(route, featured)) }
  for label in @labels { parts.push(@stop(label, featured)) }
  parts
}

fn is_faded(route: Size, featured: Size?) -> Bool { featured is not none and featured != route }

fn Artwork.ink_of(self, stop: StopId, featured: Size?) -> Str {
  if featured is some(route) and not @network.routes[route].serves(stop) { faded_ink } else { ink }
}

fn Artwork.strand(self, route: Size, featured: Size?) -> List<Html> {
  color = if is_faded(route, featured) { faded_line } else { @network.routes[route].color.hex() }
  width = number(markers.line_width)
  var lines = List<Html>()
  for spots in @drawing.line_of(@network, route).parts_within(@bounds) {
    points = points_text(spots)
    lines.push(
      "<polyline class=\"route\" points=\"{points}\" fill=\"none\" stroke=\"{color}\" stroke-width=\"{width}\"/>\n"
    )
  }

  lines
}

fn Artwork.stop(self, label: Label, featured: Size?) -> Html {
  color = @ink_of(label.stop, featured)
  pieces = @drawing.markers[label.stop].pieces
  outlines = pieces.map(piece => filled(piece, color))
  insides =
    pieces.map(piece => filled(Shape { ..piece, radius: piece.radius - outline_width }, "#ffffff"))
  "<g class=\"stop\">{outlines}{insides}{@label(label, featured)}</g>\n"
}

// The shape's radius is the stroke. A path of no length is still drawn, as a dot, but only if it's
// open.
fn filled(shape: Shape, color: Str) -> Html {
  points = points_text(shape.corners + [shape.corners[0]])
  width = number(2.0 * shape.radius)
  "<polyline points=\"{points}\" fill=\"{color}\" stroke=\"{color}\" stroke-width=\"{width}\"/>"
}

// Badges go at the end that's nearest the stop, so a narrower font leaves no gap.
fn Artwork.label(self, label: Label, featured: Size?) -> Html {
  stop = label.stop
  anchor = if label.anchor is :middle and not label.badges.is_empty() {
    :start
  } else {
    label.anchor
  }

  onward = if anchor is :end { -1.0 } else { 1.0 }
  var x = if anchor is :middle { 0.0 } else { -onward * label.width / 2.0 }, badges = List<Html>()
  routes = if anchor is :end { label.badges.reversed() } else { copy label.badges }
  for route in routes {
    width = labels.badge_width(@network.routes[route].number)
    badges.push(@badge(route, vec2(x + onward * width / 2.0, 0.0), featured))
    x += onward * (width + labels.badge_gap)
  }

  place = "translate({points_text([label.center])}) rotate({number(label.tilt)})"
  weight = if label.is_bold { "bold" } else { "normal" }
  """
    <g transform="{place}">{badges}<text x="{number(x)}" y="5" text-anchor="{anchor.name}" font-weight="{weight}" fill="{@ink_of(stop, featured)}">{@network.stops[stop]}</text></g>
    """
}

fn Artwork.badge(self, index: Size, center: Spot, featured: Size?) -> Html {
  route = @network.routes[index]
  width = labels.badge_width(route.number)
  (fill, text_color): (Text, Text) = if @fades_badges and is_faded(index, featured) {
    (faded_line, faded_ink)
  } else {
    (route.color.hex(), if route.color.is_light() { ink } else { "#ffffff" })
  }

  """
    <rect x="{number(center.x - width / 2.0)}" y="{number(center.y - labels.height / 2.0)}" width="{number(width)}" height="{badge_height}" rx="{badge_corner_radius}" fill="{fill}"/><text x="{number(center.x)}" y="{number(center.y + 4.5)}" text-anchor="middle" font-size="13" font-weight="bold" fill="{text_color}">{route.number}</text>
    """
}

// `first` is at the left of the first entry, halfway up.
fn Artwork.legend(self, first: Spot, columns: Int, featured: Size?) -> List<Html> {
  column_width = frame.legend_column_width(@network)
  List.filled_by(@network.routes.size, route => {
    at = vec2(F64(route % columns) * column_width, F64(route / columns) * legend_row_height)
    @legend_entry(route, first + at, featured)
  })
}

fn Artwork.legend_entry(self, route: Size, at: Spot, featured: Size?) -> Html {
  indent = frame.legend_indent(@network)
  badge = @badge(route, at + vec2(indent / 2.0 - 4.0, 0.0), featured)
  color = if is_faded(route, featured) { faded_ink } else { ink }
  "{badge}<text x=\"{number(at.x + indent)}\" y=\"{number(at.y + 5.0)}\" fill=\"{color}\">{@network.routes[route].name}</text>\n"
}

fn number(value: F64) -> Text { value.to_fixed(2) }

fn points_text(spots: [Spot]) -> Text {
  spots.map(spot => "{number(spot.x)},{number(spot.y)}").join(" ")
}
