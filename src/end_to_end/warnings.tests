// An export warns of covered names and left-over maps, and of nothing else.
import io
import sockets { FakeSignals }
import system { FakeDisk, FakeEnv, FakeLog, FakeStdin, FakeStdout }
import unix { FakeTerminal }
import ../arrangement { Arrangement }
import ../helpers { Tangle, sample_text, star_layout, star_text, town }
import ../layout { Layout }
import ../network { Network }
import ../passenger
import ./machine {
  covered_warning, exit_code_of_export, has_logged, notice_after_exporting, prints, start_with,
  start_with_a_line, start_with_the_sample, write,
}

with Env = FakeEnv { vars: Map(), arguments: ["town"] },
  Fs, Disk, FileInfo, FileControl = FakeDisk.new(),
  Log = FakeLog.new(),
  Signals = FakeSignals.new(),
  Stdin = FakeStdin { input: [], stays_open: true },
  Stdout, Console = FakeStdout.new(),
  Terminal = FakeTerminal.new()

test "an export with nothing to warn of says no more" {
  start_with_the_sample()
  expect exit_code_of_export() == 0 and Stdout.out == "Exported 8 maps.\n" and Log.lines.is_empty()
  expect notice_after_exporting() == "Exported 8 maps to maps/."
}

test "--export warns of a name that lies along a line, and still succeeds" {
  start_with(star_text(), star_layout())
  expect exit_code_of_export() == 0 and Stdout.out == "Exported 5 maps.\n"
  expect Log.lines == [covered_warning("Central Bus Station")]
  expect io.list_names("town/maps").size == 5
}

test "the editor's export warns of a name that lies along a line" {
  start_with(star_text(), star_layout())
  expect notice_after_exporting()
    == "Exported 5 maps to maps/. 1 name is covered: Central Bus Station."
}

test "a name that's covered on several sheets is warned of once, with the first" {
  start_with("paper: A4\n{star_text()}", star_layout())
  expect exit_code_of_export() == 0 and Stdout.out == "Exported 5 maps.\n"
  expect prints().all(
    print => print.page.is_name_covered(
      print.page.signs.find_where(sign => sign.name.size > 1) else 0
    ) == true
  )
  expect Log.lines == [covered_warning("Central Bus Station") + " in network.svg"]
  expect notice_after_exporting()
    == "Exported 5 maps to maps/. 1 name is covered: Central Bus Station in network.svg."
}

// Writes the network with longer names and these settings, and returns it with those names.
fn start_with_longer_names(
  network: Network,
  pins: Arrangement,
  lengths: [u8],
  settings: Str = "",
) -> Network {
  var named = copy network
  for stop, edit name in named.stops {
    name.add(" Road".repeat(lengths.get(stop).map(length => length % 8) else 1))
  }

  start_with(list_of(named) + settings, Layout {}.updated(named, pins).to_json())
  named
}

fn list_of(network: Network) -> Text {
  var list = ""
  for route in network.routes {
    list.add("route: {route.number}\n")
    for visit in route.visits {
      list.add("{if visit.is_served { "stop" } else { "skip" }}: {network.stops[visit.stop]}\n")
    }
  }

  list
}

// Exports a network whose names are made longer, and compares the warnings with the map.
fn check_warnings(network: Network, pins: Arrangement, lengths: [u8]) {
  named = start_with_longer_names(network, pins, lengths)
  if exit_code_of_export() != 0 {
    expect Log.lines.size == 1 and has_logged("can't export")
    return
  }

  page = passenger.read(io.read_text("town/maps/network.svg"))
  var covered = List<Text>()
  for stop, name in named.stops {
    if page.is_name_covered(stop) else has_logged(covered_warning(name)) { covered.push(name) }
  }

  expect Log.lines == covered.map(name => covered_warning(name))
  expect notice_after_exporting().cut_text("maps/.").1 == match covered {
    [] => ""
    [only] => " 1 name is covered: {only}."
    [first, ..] => " {covered.size} names are covered, starting with {first}."
  }
}

test "an export warns of just the names that lie over something" (seed: u64, lengths: List<u8>) {
  (network, pins) = town(seed)
  check_warnings(network, pins, lengths)
}

test "an export of a tangle warns of just the names that lie over something" (
  tangle: Tangle,
  lengths: List<u8>,
) {
  network = tangle.network()
  check_warnings(network, tangle.arrangement(network), lengths)
}

test "an export's warnings are right for a name that's narrower than a badge's corners" {
  (network, pins) = town(6575834503529103742)
  check_warnings(network, pins, [0, 0])
}

test "an export to paper warns of just the covered names, or else its advice works" (
  seed: u64,
  lengths: List<u8>,
  size: u8,
) {
  (network, pins) = town(seed)
  name_size = 8 + Int(size) % 12
  settings = "name size: {name_size}\npaper: A4\nroute paper: A5"
  named = start_with_longer_names(network, pins, lengths, settings)
  if exit_code_of_export() != 0 {
    expect Log.lines.size == 1 and not io.exists("town/maps")
    (refusal, some(advice)) = Log.lines[0].cut_text("that it would fit is ") else return
    sheet = copy refusal.cut_text(" doesn't fit").0
    is_network = sheet.ends_with("network.svg")
    advised = if is_network { "paper: {advice}" } else { "paper: A4\nroute paper: {advice}" }
    write("routes.txt", "{list_of(named)}name size: {name_size}\n{advised}")
    Log.lines.clear()
    expect exit_code_of_export() == 0 or not has_logged(sheet)
    return
  }

  maps: List<Text> = ["network.svg"] + network.routes.map(route => "route-{route.number}.svg")
  var warnings = Map<Text, Text>()
  for at, print in prints(name_size) {
    for nth, sign in print.page.signs {
      warning = "{covered_warning(sign.name)} in {maps[at]}"
      if print.page.is_name_covered(nth) else has_logged(warning) {
        _ = warnings.get_or_insert(sign.name, warning)
      }
    }
  }

  expect Log.lines.sorted() == warnings.values().sorted()
}

fn leftover_warning(name: Str) -> Text {
  "busmap: warning: maps/{name} is left over, and wasn't written by this export"
}

test "a withdrawn route's map is warned of, and nothing is deleted" {
  start_with_the_sample()
  expect exit_code_of_export() == 0
  withdrawn = io.read_text("town/maps/route-7.svg")
  io.save("town/maps/notes.txt", "for the printer")
  write("routes.txt", sample_text().cut_text("route: 7").0)

  expect exit_code_of_export() == 0 and Stdout.out == "Exported 8 maps.\nExported 7 maps.\n"
  expect Log.lines == [leftover_warning("route-7.svg")]
  expect notice_after_exporting() == "Exported 7 maps to maps/. 1 map is left over: route-7.svg."
  expect io.read_text("town/maps/route-7.svg") == withdrawn
  expect io.read_text("town/maps/notes.txt") == "for the printer"
}

test "names are warned of before maps, and the editor gives the count and the first of each" {
  start_with(star_text(), star_layout())
  io.make_folders("town/maps")
  for number in [7, 10] { io.save("town/maps/route-{number}.svg", "") }
  expect exit_code_of_export() == 0
  expect Log.lines == [
    covered_warning("Central Bus Station"),
    leftover_warning("route-10.svg"),
    leftover_warning("route-7.svg"),
  ]
  expect notice_after_exporting()
    == "Exported 5 maps to maps/. 1 name is covered: Central Bus Station. "
      + "2 maps are left over, starting with route-10.svg."
}

const numbers: List<Text> = ["1", "10", "x1", "X1", "N/9", "é", "7.svg"]
const file_starts: List<Text> = ["route-", "route-", "route-", "route", "old-route-", "network"]
const file_middles: List<Text> = ["", "1", "10", "x1", "X1", "N%2F9", "é", "%C3%A9", "7.svg", "a b"]
const file_ends: List<Text> = [".svg", ".svg", ".svg", "", ".svg.bak"]

// A file is left over if it still holds what it did, whatever name the program gives to a map.
test "an export warns of just the route maps that it didn't write, on any disk" (
  listed: List<u8>,
  files: List<(u8, u8, u8)>,
  ignores_case: Bool,
) {
  run_as_written()
  Fs.ignores_case = ignores_case
  var routes = "route: 0\nA\nB\n", seen = Set<Text>()
  for number in listed.map(at => numbers[at % numbers.size]) {
    if seen.add(number.lower_ascii()) { routes.add("route: {number}\nA\nB\n") }
  }

  write("routes.txt", routes)
  io.make_folders("town/maps")
  for (start, middle, end) in files.first_items(20) {
    name = file_starts[start % file_starts.size]
      + file_middles[middle % file_middles.size]
      + file_ends[end % file_ends.size]
    io.save("town/maps/{name}", "old")
  }

  before = io.list_names("town/maps")
  expect exit_code_of_export() == 0
  left_over = before.filter(name => {
    io.read_text("town/maps/{name}") == "old"
      and name.starts_with("route-")
      and name.ends_with(".svg")
  })

  expect Log.lines == left_over.sorted().map(name => leftover_warning(name))
}

test "if maps/ can't be listed, the export still succeeds, and says so" {
  start_with_a_line()
  Fs.list.answer_next(:failed(:denied))
  expect exit_code_of_export() == 0 and Stdout.out == "Exported 2 maps.\n"
  expect Log.lines.size == 1 and has_logged("can't look for left-over maps")
  Fs.list.answer_next(:failed(:denied))
  expect notice_after_exporting().contains("Can't look for left-over maps")
}
