import ./helpers

fn names(network: Network, route: Size) -> List<Text> {
  network.routes[route].stops().map(stop => network.stops[stop])
}

fn mistake_in(text: Str) -> Mistake? {
  _ = parse(text) catch mistake { return mistake }
  none
}

test "routes keep their stops in order, and share those with the same name" {
  network = parse("""
    title: Riverton
    # The trunk
    route: 1 Harbour Line
    color: #102030
      Harbour
      Mall: East
      Central

    Route: X1
    CENTRAL
    skip: mall: east
    Harbour
    """)
  expect network.title == "Riverton" and network.stops == ["Harbour", "Mall: East", "Central"]
  expect network.routes.map(route => "{route.number}/{route.name}") == ["1/Harbour Line", "X1/"]
  expect network.routes[0].color.hex() == "#102030"
  expect names(network, 0) == ["Harbour", "Mall: East", "Central"]
  expect names(network, 1) == ["Central", "Harbour"]
  expect network.routes[1].visits[1] == Visit { stop: 1, is_served: false }
}

test "a file from Windows is read, and a route may come back to a stop" {
  expect names(parse("\u{feff}route:\t1\r\nA\r\nB\r\nA\r\n"), 0) == ["A", "B", "A"]
}

test "a mistake is reported with its line" {
  (text, line, fault) = each(
    ("", 1, Fault.no_routes),
    ("A", 1, Fault.no_route_yet),
    ("color: #000000", 1, Fault.no_route_yet),
    ("route:", 1, Fault.no_number),
    ("route: x\nA\nB\nroute: X", 4, Fault.number_taken),
    ("route: 1\ncolor: red", 2, Fault.bad_color),
    ("route: 1\nA\x1b[2J", 2, Fault.control_char),
    ("route: 1\nA\nskip:", 3, Fault.no_stop_name),
    ("route: 1\nA\nstop:", 3, Fault.unnamed_stop),
    ("route: 1\nA\nstop: a", 3, Fault.repeated_stop),
    ("route: 1\nA\na", 3, Fault.repeated_stop),
    ("\nroute: 1\nA", 2, Fault.too_short),
    ("route: 1\nA\nskip: B", 1, Fault.skips_its_end),
    ("route: 1\nA\nskip: B\nC", 3, Fault.never_served),
  )
  expect mistake_in(text) == Mistake { line, fault }
}

test "any text is read or refused" (lines: List<Text>) {
  _ = mistake_in("route: 1\n" + lines.join("\n"))
}

test "an express with no color of its own doesn't get that of the local beside it" {
  [express, local] = parse("""
    route: X1
    Harbour
    skip: Fish Market
    Central

    route: 1
    color: #d7263d
    Harbour
    Fish Market
    Central
    """).routes
    else panic("there are two routes")
  expect local.color.hex() == "#d7263d" and express.color != local.color
}

type Choice = Int where 0 <= it <= 15

// Up to 40 routes of three stops. Some have a color, and it's one that the program uses too.
test "a route only gets a color that's in use if it has to, and then not one that it meets" (
  listed: List<(Choice, Choice?)>,
  unlisted: Choice,
) {
  usual = parse(helpers.routes_text("AB ".repeat(16))).routes.map(route => route.color)
  all = [(0, none)] + listed.first_items(24) + List.filled_by(unlisted, at => (at, none))
  var text = ""
  for index, (start, choice) in all {
    text.add("route: {index}\nS{start}\nskip: S{start + 1}\nS{start + 2}\nS{start + 1}\n")
    if choice is some(at) { text.add("color: {usual[at].hex()}\n") }
  }

  routes = parse(text).routes
  for index, route in routes {
    if all[index].1 is some(at) {
      expect route.color == usual[at]
      continue
    }

    // Of two routes that have no `color:` line, it's the later one that has to give way.
    var others = copy routes[..index]
    for later in (index + 1)..routes.size {
      if all[later].1 is not none { others.push(routes[later]) }
    }

    met = others.filter(other => other.stops().any(stop => route.serves(stop)))
    for rivals in [others, met] {
      taken = Set.of(rivals.map(other => other.color))
      expect not taken.has(route.color) or taken.size == usual.size
    }
  }
}

test "two files from Windows that are joined into one are still two routes" {
  network = parse("\u{feff}route: 1\r\nA\r\nB\r\n\u{feff}route: 2\r\nC\r\nD\r\n")
  expect network.routes.size == 2 and names(network, 0) == ["A", "B"]
}

test "a no-break space, or a second space, is like any other" {
  network = parse("route: 1\nA\nHigh St\nC\nroute: X1\u{a0}Express\nA\nskip\u{a0}: High  St\nC")
  expect network.stops == ["A", "High St", "C"] and names(network, 1) == ["A", "C"]
  expect network.routes[1].number == "X1"
}

test "`stop:` lists a stop whose name looks like a comment, and another route may skip it" {
  network =
    parse("route: 1\nHarbour\nstop: #5 Pier\nStation\nroute: 2\nHarbour\nskip: #5 Pier\nStation")
  expect names(network, 0) == ["Harbour", "#5 Pier", "Station"]
  expect network.routes[1].visits[1] == Visit { stop: 1, is_served: false }
}

test "a line that begins with # and no digit is a comment" {
  comment = each("# 5 Pier", "#Museum", "#", "##5", "#\t5", "#\u{a0}5", "#-5")
  expect names(parse("route: 1\nHarbour\n{comment}\nStation"), 0) == ["Harbour", "Station"]
}

const beginnings: List<Text> = ["", "#", "# ", "#\u{200b}", "route: ", "skip: ", "stop: ", "title:"]
const keywords: List<Text> = ["stop: ", "STOP:", " \u{feff}Stop\u{a0}:\t"]

test "whatever a name begins with, `stop:` serves the stop that `skip:` passes" (
  parts: List<u8>,
  rest: Text,
  keyword: u8,
) {
  name = parts.first_items(3).map(part => beginnings[part % beginnings.size]).join("") + "5" + rest
  if name.char_list().any(is_control) { return }

  stop = keywords[keyword % keywords.size] + name
  network = parse("route: 1\nA\n{stop}\nB\nroute: 2\nA\nskip: {name}\nB")
  expect network.stops.map(as_seen) == ["A", as_seen(name), "B"]
  expect network.routes.map(route => route.stops()) == [[0, 1, 2], [0, 2]]
}

test "no line that looks like # and a digit is dropped, and no other comment is refused" (
  next: Char,
  digit: u8?,
  rest: Text,
) {
  char = digit.map(at => "0123456789٥５".char_list()[at % 12]) else next
  if char == '\n' or unicode.is_default_ignorable(char) { return }

  for start in ["#", " \t#", "\u{feff}#", "#\u{200b}"] {
    mistake = mistake_in("route: 1\nA\n{start}{char}{rest.replace("\n", "")}\nB")
    expect mistake?.line == if unicode.is_digit(char) { some(3) } else { none }
  }
}

test "the settings may be anywhere, in any case, and the last two have defaults" {
  expect parse("route: 1\nA\nB").printing is none

  a4 = PaperChoice.exactly(:standard(:a4, :landscape))
  expect parse("Paper: a4 Landscape\nroute: 1\nA\nB").printing
    == Printing { network_paper: a4, route_paper: a4, name_size: 8 }

  network = parse("NAME  SIZE: 24\nroute: 1\nA\nroute paper: 100X2000\nB\npaper:\tA0")
  expect network.stops == ["A", "B"]
  expect network.printing == Printing {
    network_paper: :either_way(:a0),
    route_paper: :exactly(:custom(100, 2000)),
    name_size: 24,
  }
}

test "a bad setting, a repeated one, and one that lacks `paper:` are refused with their lines" {
  (settings, line, fault) = each(
    ("paper: A6", 4, Fault.bad_paper),
    ("paper:", 4, Fault.bad_paper),
    ("paper: 99x400", 4, Fault.bad_paper),
    ("paper: 600x2001", 4, Fault.bad_paper),
    ("paper: +600x400", 4, Fault.bad_paper),
    ("paper: 600x400 portrait", 4, Fault.bad_paper),
    ("paper: A4 portrait landscape", 4, Fault.bad_paper),
    ("paper: A4\nroute paper: Mill", 5, Fault.bad_paper),
    ("paper: A4\nname size: 5", 5, Fault.bad_name_size),
    ("paper: A4\nname size: 25", 5, Fault.bad_name_size),
    ("paper: A4\nname size: 8.5", 5, Fault.bad_name_size),
    ("paper: A4\npaper: A4", 5, Fault.set_twice),
    ("route paper: A4\npaper: A4\nroute paper: A5", 6, Fault.set_twice),
    ("paper: A4\nname size: 8\nname size: 8", 6, Fault.set_twice),
    ("route paper: A4", 4, Fault.no_paper),
    ("\nname size: 8\nroute paper: A4", 5, Fault.no_paper),
  )
  expect mistake_in("route: 1\nA\nB\n{settings}") == Mistake { line, fault }
}

test "`stop:` lists a stop whose name looks like a setting" {
  network = parse("route: 1\nA\nstop: Paper: Mill")
  expect network.stops == ["A", "Paper: Mill"] and network.printing is none
}

test "a second title replaces the first, even among a route's stops" {
  network = parse("title: Town\nroute: 1\nA\nTitle: Deeds Office\nB")
  expect network.title == "Deeds Office" and network.stops == ["A", "B"]
}

test "a line such as `Route 2: Hill Line` is a stop" {
  network = parse("route: 1\nA\nRoute 2: Hill Line\nB")
  expect network.routes.size == 1 and names(network, 0) == ["A", "Route 2: Hill Line", "B"]
}

test "a Turkish name in capitals is another stop, and so is a name with a curly apostrophe" {
  network = parse("route: 1\nKadıköy\nSt Mary's\nroute: 2\nKADIKÖY\nSt Mary’s")
  expect network.stops == ["Kadıköy", "St Mary's", "KADIKÖY", "St Mary’s"]
}
