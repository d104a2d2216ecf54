// What goes around the diagram: the title, the legend and, on paper, the margin.
import unicode
import vectors { vec2 }
import ./labels
import ./misfits { Misfit }
import ./network { Network, Route }
import ./paper { NameSize, Paper }
import ./shapes { Rect, Spot }

pub const title_size = 28.0
pub const title_line_height = 36.0
pub const legend_row_height = 26.0
const legend_column_gap = 24.0

// Between the diagram's room and the title or the legend.
const gap = 10.0

const margin_millimeters = 10.0
const millimeters_per_point = 25.4 / 72.0

// So that nothing is in the margin once the file's numbers have been rounded.
const rounding_allowance = 0.02

// A sheet of paper, measured from its top left in the drawing's pixels. Those are whatever size
// makes a name print as she asked.
pub data Frame {
  paper: Paper,
  size: Spot,
  within_margins: Rect,
  title_lines: List<Text>,
  // It's none on a route's sheet.
  legend: Legend?,
  // What's left for the diagram.
  room: Rect,
}

pub data Legend { top: F64, columns: Int }

// The frame of the network's sheet, or of the `featured` route's.
pub fn Frame.new(network: Network, featured: Size?, paper: Paper, name_size: NameSize) -> Frame {
  pixels_per_millimeter = labels.font_size / (F64(name_size) * millimeters_per_point)
  (width, height) = paper.millimeters()
  size = vec2(F64(width), F64(height)) * pixels_per_millimeter
  within_margins = Rect { low: vec2(0.0, 0.0), high: size }.inset(
    margin_millimeters * pixels_per_millimeter + rounding_allowance
  )

  var room = within_margins, legend: Legend? = none
  title_lines = wrapped(title(network, featured), room.size().x)
  room.low.y += F64(title_lines.size) * title_line_height + gap
  if room.size().y <= 0.0 { fail Misfit.long_title }

  if featured is none {
    columns = shapes.whole((room.size().x + legend_column_gap) / legend_column_width(network))
    if columns == 0 { fail Misfit.large_legend }
    top = room.high.y - F64(network.routes.size.ceil_div(columns)) * legend_row_height
    legend = Legend { top, columns }
    room.high.y = top - gap
    if room.size().y <= 0.0 { fail Misfit.large_legend }
  }

  Frame { paper, size, within_margins, title_lines, legend, room }
}

pub fn title(network: Network, featured: Size?) -> Text {
  route = featured else return network.title
  "{network.title}: {network.routes[route].title()}"
}

pub fn title_width(text: Str) -> F64 { labels.bold_widening * labels.text_width(text, title_size) }

fn wrapped(text: Str, width: F64) -> List<Text> {
  var lines = List<Text>()
  for word in words_of(text) {
    if title_width(word.trim_end()) > width { fail Misfit.long_title }
    if edit lines.last() is some(line) and title_width("{line}{word}".trim_end()) <= width {
      line.add(word)
    } else {
      lines.push(word)
    }
  }

  lines.map(line => copy line.trim_end())
}

// A line may end after a space or a hyphen, or after a wide character, since the scripts that have
// those may have no spaces.
fn words_of(text: Str) -> List<Text> {
  var words = List<Text>(), word = ""
  for grapheme in unicode.graphemes(text) {
    word.add(grapheme)
    if grapheme is " " | "-" or unicode.display_width(grapheme) > 1 {
      words.push(replace(edit word, ""))
    }
  }

  words + [word]
}

fn widest(routes: [Route], width_of: fn(Route) -> F64) -> F64 {
  routes.map(width_of).max_by(width => width) else panic("a network has a route")
}

pub fn legend_indent(network: Network) -> F64 {
  widest(network.routes, route => labels.badge_width(route.number)) + 8.0
}

pub fn legend_column_width(network: Network) -> F64 {
  legend_indent(network)
    + widest(network.routes, route => labels.text_width(route.name, labels.font_size))
    + legend_column_gap
}
