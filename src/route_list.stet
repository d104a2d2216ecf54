// Reads routes.txt, whose format is in README.md.
import unicode
import ./network { Color, Network, Route, StopId, Visit, as_seen, key_of }
import ./palette
import ./paper { PaperChoice, NameSize, Printing }

pub table Fault | message: Str {
  control_char  | "it has a control character"
  numbered_hash | "write `stop: LINE` for a stop, or a space after the `#` for a comment"
  no_route_yet  | "this needs a `route:` line above it"
  no_number     | "a route needs a number, as in `route: 12 Harbour Line`"
  number_taken  | "another route has this number"
  bad_color     | "a color looks like #d7263d"
  unnamed_stop  | "`stop:` needs the name of a stop"
  no_stop_name  | "`skip:` needs the name of a stop"
  repeated_stop | "this stop comes twice in a row"
  too_short     | "this route needs at least two stops"
  skips_its_end | "this route begins or ends at a stop that it skips"
  never_served  | "no route serves this stop, so it may be misspelled"
  no_routes     | "there are no routes"
  bad_paper     | "paper is A0 to A5, as in `A3` or `A3 landscape`, or 100 to 2000 mm, as in `600x400`"
  bad_name_size | "a name size is a whole number of points, from 6 to 24"
  set_twice     | "this setting has been given already"
  no_paper      | "this setting needs a `paper:` line too"
}

pub data Mistake { line: Int, fault: Fault }

// `list` is the text that has the mistake. Its line takes the place of LINE in the message.
pub fn Mistake.describe(self, list: Str) -> Text {
  written = as_seen(list.lines().get(@line - 1) else "")
  "line {@line}: {@fault.message.replace("LINE", written)}"
}

type Reader {
  network: Network = Network { title: "Bus network", stops: [], routes: [] },
  ids: Map<Text, StopId> = Map(),
  // The routes that have a `color:` line.
  colored: Set<Size> = Set(),
  // The line on which each stop and each route first appears, for the mistakes that show later.
  stop_lines: List<Int> = [],
  route_lines: List<Int> = [],
  network_paper: PaperChoice? = none,
  route_paper: PaperChoice? = none,
  name_size: NameSize? = none,
  // The first line with a setting that means nothing without `paper:`.
  line_needing_paper: Int? = none,
}

pub fn parse(text: Str) -> Network {
  var reader = Reader {}
  for index, line in text.lines() {
    reader.read_line(trim(line.replace("\t", " ")), index + 1) catch fault {
      fail Mistake { line: index + 1, fault }
    }
  }

  reader.network.printing = reader.printing()
  reader.check_whole()
  palette.tell_apart(edit reader.network.routes, reader.colored)
  reader.network
}

fn Reader.read_line(edit self, text: Str, line: Int) {
  if as_seen(text).char_list() is ['#', next, ..] and unicode.is_digit(next) {
    fail Fault.numbered_hash
  }

  if text.is_empty() or text.starts_with("#") { return }
  if text.char_list().any(is_control) { fail Fault.control_char }

  (keyword, some(rest)) = text.cut(':') else return @add_visit(text, true, line)
  value = trim(rest)
  match key_of(keyword) {
    "title" => @network.title = value
    "route" => @add_route(value, line)
    "color" | "colour" => @set_color(as_seen(value))
    "stop" => @add_visit(value, true, line)
    "skip" => @add_visit(value, false, line)
    "paper" => set_once(edit @network_paper, paper_in(value))
    "route paper" => {
      set_once(edit @route_paper, paper_in(value))
      @line_needing_paper = @line_needing_paper else line
    }
    "name size" => {
      set_once(edit @name_size, paper.parse_name_size(as_seen(value)) else fail Fault.bad_name_size)
      @line_needing_paper = @line_needing_paper else line
    }
    else => @add_visit(text, true, line)
  }
}

fn paper_in(value: Str) -> PaperChoice {
  PaperChoice.parse(as_seen(value)) else fail Fault.bad_paper
}

fn set_once<T>(edit setting: T?, take value: T) {
  if setting is not none { fail Fault.set_twice }
  setting = value
}

fn Reader.printing(self) -> Printing? {
  network_paper = @network_paper else {
    if @line_needing_paper is some(line) { fail Mistake { line, fault: :no_paper } }
    return none
  }

  Printing {
    network_paper,
    route_paper: @route_paper else network_paper,
    name_size: @name_size else paper.usual_name_size,
  }
}

// An invisible character at the end stays, since it may shape the letter before it.
fn trim(text: Str) -> Str {
  (_, rest) =
    unicode.split_prefix_where(text, char => char.is_space() or unicode.is_default_ignorable(char))
  unicode.trim(rest)
}

// An SVG file can't hold these.
fn is_control(char: Char) -> Bool { Int(char) is 0..=0x1f | 0x7f..=0x9f | 0xfffe | 0xffff }

fn Reader.add_route(edit self, heading: Str, line: Int) {
  (first_word, name) = unicode.split_prefix_where(heading, char => not char.is_space())
  number = as_seen(first_word)
  if number.is_empty() { fail Fault.no_number }

  // The number names the route's exported file, and some disks ignore case.
  key = key_of(number)
  if @network.routes.any(route => key_of(route.number) == key) { fail Fault.number_taken }

  color = palette.first_choice(@network.routes.size)
  @network.routes.push(Route { number, name: trim(name), color, visits: [] })
  @route_lines.push(line)
}

fn Reader.set_color(edit self, hex: Str) {
  edit route = @network.routes.last() else fail Fault.no_route_yet
  route.color = Color.from_hex(hex) else fail Fault.bad_color
  @colored.add(@network.routes.size - 1)
}

fn Reader.add_visit(edit self, name: Str, is_served: Bool, line: Int) {
  if name.is_empty() {
    fail if is_served { Fault.unnamed_stop } else { Fault.no_stop_name }
  }

  stop = @ids.get_or_insert(key_of(name), @network.stops.size)
  if stop == @network.stops.size {
    @network.stops.push(name)
    @stop_lines.push(line)
  }

  edit route = @network.routes.last() else fail Fault.no_route_yet
  if route.visits.last()?.stop == stop { fail Fault.repeated_stop }
  route.visits.push(Visit { stop, is_served })
}

fn Reader.check_whole(self) {
  if @network.routes.is_empty() { fail Mistake { line: 1, fault: :no_routes } }

  var served = Set<StopId>()
  for index, route in @network.routes {
    line = @route_lines[index]
    [first, .., last] = route.visits else fail Mistake { line, fault: :too_short }
    if not (first.is_served and last.is_served) { fail Mistake { line, fault: :skips_its_end } }
    served.extend(route.stops())
  }

  for stop, line in @stop_lines {
    if not served.has(stop) { fail Mistake { line, fault: :never_served } }
  }
}
