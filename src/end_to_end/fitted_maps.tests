// The maps are fitted to her paper, or else refused.
import io
import sockets { FakeSignals }
import system { FakeDisk, FakeEnv, FakeLog, FakeStdin, FakeStdout }
import unix { FakeTerminal }
import ../helpers { close_streets, close_streets_layout, routes_text, sample_layout, town }
import ../passenger
import ../print_shop { Print }
import ../project { Project }
import ./machine {
  all_maps, covered_warning, exit_code_of_export, has_logged, pins_after_reloading, prints,
  saved_pins, start_with, start_with_letters, start_with_the_sample, write,
}

with Env = FakeEnv { vars: Map(), arguments: ["town"] },
  Fs, Disk, FileInfo, FileControl = FakeDisk.new(),
  Log = FakeLog.new(),
  Signals = FakeSignals.new(),
  Stdin = FakeStdin { input: [], stays_open: true },
  Stdout, Console = FakeStdout.new(),
  Terminal = FakeTerminal.new()

test "the sample town fills A3, with its names at the size that she asks for" {
  (settings, name_size, pitch) =
    each(("paper: A3", 8, "2.2"), ("paper: A3\nname size: 12", 12, "3.3"))
  start_with_the_sample(settings)
  expect exit_code_of_export() == 0 and Stdout.out == "Exported 8 maps.\n"
  expect name_size > 8 or Log.lines.is_empty()

  print = prints(name_size)[0]
  expect print.millimeters == (420, 297) and 360.0 <= print.span.x <= 400.0

  // Route 1 and the express leave Harbour side by side.
  (local, express) = (print.page.strands[0].points[0], print.page.strands[5].points[0])
  expect ((local - express).length() * print.pixel).to_fixed(1) == pitch
  expect io.read_text("town/layout.json") == sample_layout
}

test "a route's sheet is fitted to that route, and names only what it serves or skips" {
  start_with_the_sample("paper: A3\nroute paper: A4 landscape")
  expect exit_code_of_export() == 0
  [whole, .., express, link] = prints() else panic("there are eight maps")
  expect whole.millimeters == (420, 297) and link.millimeters == (297, 210) and link.span.x >= 249.0
  expect link.page.signs.map(sign => sign.name).sorted()
    == ["Allotments", "Foundry", "Hospital", "Lido", "Stadium"]
  expect express.page.signs.count(sign => sign.name_color == "#1c1f26") == 7
  expect express.page.signs.count(sign => sign.name_color == "#a4a9b2") == 5
}

test "each sheet is turned to suit it, and other routes are cut off before the margin" {
  (paper, sizes) = each(
    ("A4", [(297, 210), (210, 297), (297, 210)]),
    ("600x400", [(600, 400), (600, 400), (600, 400)]),
  )
  start_with_letters("ABC CD", "A0,0 C0,10 D30,10", "paper: {paper}")
  expect exit_code_of_export() == 0 and prints().map(print => print.millimeters) == sizes

  Print { page, pixel, .. } = prints()[1]
  [faded, _] = page.strands else panic("there are two strands")
  expect page.signs.map(sign => sign.name) == ["A", "B", "C"] and faded.color == "#dcdee3"
  expect 10.0 <= (page.high.x - faded.points[1].x - faded.reach) * pixel < 10.1
}

test "a bundle that's wider than a grid step keeps its strands" {
  stops = List.filled_by(21, at => "S{at}\n").join("")
  start_with(
    "paper: A4\n" + List.filled_by(8, at => "route: {at + 1}\n{stops}").join(""),
    `{"pins":[{"stop":"S0","x":0,"y":0},{"stop":"S20","x":0,"y":40}]}`,
  )
  expect exit_code_of_export() == 0 and Stdout.out == "Exported 9 maps.\n" and Log.lines.is_empty()
  for print in prints() {
    expect print.millimeters == (210, 297)
    expect print.page.strands.size == 8 and print.page.signs.size == 21
    for at, strand in print.page.strands {
      for other in print.page.strands[..at] { expect passenger.paper_between(strand, other) > 4.0 }
    }
  }
}

const long_line = "Central Station,Mill Lane,Town Hall,Museum,Park Gate,College Road,Library,"
  + "Fish Market,Old Bridge,Elm Avenue,Brewery,Cathedral,Reservoir,High School"

// Exports a level route 1 from Central Station to `last`, and checks its names on every map.
fn check_long_line(list: Str, last: Str, name_size: Int) {
  start_with(list.replace(",", "\n"), """
    \{"pins":[
      \{"stop":"Central Station","x":0,"y":0}, \{"stop":"{last}","x":20,"y":0},
      \{"stop":"Zoo","x":0,"y":6}
    ]}
    """)
  expect exit_code_of_export() == 0
  var covered = Set<Text>()
  for print in prints(name_size) {
    for at, sign in print.page.signs {
      if print.page.is_name_covered(at) == true { covered.add(sign.name) }
    }
  }

  expect Log.lines.size == covered.size and covered.all(name => has_logged(covered_warning(name)))
}

test "the last name on a crowded line stays at its own stop" {
  check_long_line("paper: A5,name size: 12,route: 1,{long_line}", "High School", 12)
  expect Stdout.out == "Exported 2 maps.\n"
}

test "the last name on a crowded line stays at its stop on a route's sheet, with its badge" {
  (settings, name_size) = each(("paper: A5", 8), ("paper: A4,name size: 12", 12))
  first = "route: 1,{long_line},Stadium,Foundry,Gasworks,Ferry Road"
  others = "route: 2,Central Station,Zoo,route: 3,Central Station,Zoo"
  check_long_line("{settings},{first},{others}", "Ferry Road", name_size)
  expect Stdout.out == "Exported 4 maps.\n"
}

fn start_with_close_streets(settings: Str) {
  start_with("{settings}\n{routes_text(close_streets)}", close_streets_layout)
}

const close_streets_refusal =
  "network.svg doesn't fit: the strands of routes 1 and 8 would touch near C. "
    + "The smallest paper that it would fit is A2 landscape"

test "a sheet whose bundles would touch is refused, and the earlier maps are left as they were" {
  start_with_close_streets("paper: A2")
  expect exit_code_of_export() == 0 and prints().size == 9
  earlier = all_maps()

  start_with_close_streets("paper: A3")
  expect exit_code_of_export() == 1 and all_maps() == earlier
  expect Log.lines == ["busmap: can't export: {close_streets_refusal}"]
}

test "no map is written if a route's sheet fails, and the first that does is named" {
  pins = "A0,0 B9,0 C0,9 G1,9 H20,9 I0,18 M1,18 N20,18"
  start_with_letters("AB CDEFGH IJKLMN", pins, "paper: A0\nroute paper: A5")
  expect exit_code_of_export() == 1 and not io.exists("town/maps")
  expect Log.lines == [
    "busmap: can't export: route-2.svg doesn't fit: a stop has no room, as D is too close to C. "
      + "The smallest paper that it would fit is A4 landscape",
  ]
}

test "the size that a refusal gives may be her own turned around, a smaller one, or none" {
  (settings, advice) = each(
    ("paper: A2 portrait", "is A2 landscape"),
    ("paper: 100x2000", "is A2 landscape"),
    ("paper: A0\nname size: 24", "none of the A sizes"),
  )
  start_with_close_streets(settings)
  expect exit_code_of_export() == 1 and has_logged(advice)
}

test "a refusal may advise turning a sheet the way that gives it the closer grid" {
  (routes, pins) = ("ABCDEFGHIJK ".repeat(3), "A9,9 J9,2 K9,3")
  start_with_letters(routes, pins, "paper: {each("100x100", "A5")}")
  expect exit_code_of_export() == 1
  expect has_logged("The smallest paper that it would fit is A5 landscape")

  write("routes.txt", "paper: A5 landscape\n{routes_text(routes)}")
  expect exit_code_of_export() == 0 and Stdout.out == "Exported 4 maps.\n"
}

test "the editor refuses and exports as --export would, by her latest edit" {
  start_with_close_streets("paper: A3")
  var project = Project.open("town")
  project.export("town")
  expect project.app.notice == "Not exported: {close_streets_refusal}."
    and not io.exists("town/maps")

  project.app.editor.select(3)
  project.app.editor.nudge(:south)
  project.export("town")
  expect project.app.notice == "Exported 9 maps to maps/." and prints().size == 9
}

test "reloading takes up a change of paper alone, and moves no pin" {
  start_with_close_streets("paper: A3")
  var project = Project.open("town")
  pins = Set.of(saved_pins())
  expect pins_after_reloading(edit project, "paper: A2\n{routes_text(close_streets)}") == pins
  expect project.app.editor.verdict.value is some(verdict) and verdict.misfit is none
  expect pins_after_reloading(edit project, routes_text(close_streets)) == pins
  expect project.app.editor.verdict.value is none
}
