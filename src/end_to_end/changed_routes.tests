// Her arrangement outlasts a change to routes.txt, with the editor open or closed.
import io
import sockets { FakeSignals }
import system { FakeDisk, FakeEnv, FakeLog, FakeStdin, FakeStdout }
import unix { FakeTerminal }
import ../grid { Point }
import ../helpers { id, layout_text, network_of, routes_text, sample_text }
import ../main
import ../passenger
import ../project { Project }
import ./machine {
  exit_code_of_export, has_logged, pin_of, pins_after_reloading, saved_pins, start_with,
  start_with_a_line, start_with_the_sample, write,
}

with Env = FakeEnv { vars: Map(), arguments: ["town"] },
  Fs, Disk, FileInfo, FileControl = FakeDisk.new(),
  Log = FakeLog.new(),
  Signals = FakeSignals.new(),
  Stdin = FakeStdin { input: [], stays_open: true },
  Stdout, Console = FakeStdout.new(),
  Terminal = FakeTerminal.new()

test "reloading keeps the arrangement, and a list with a mistake changes nothing" {
  start_with_a_line()
  var project = Project.open("town")
  project.app.editor.nudge(:north)
  write("routes.txt", "route: 1")
  project.reload("town")
  expect project.app.notice.contains("Not reloaded") and project.app.editor.network.stops.size == 3

  write("routes.txt", routes_text("DC CBA"))
  project.reload("town")
  project.save("town")
  expect saved_pins()[1..] == ["C4,0", "A0,-1"] and project.app.editor.selected == 3
}

const pier_routes = "route: 1\nHarbour\n#5 Pier\nStation"

const pier_advice =
  "routes.txt, line 3: write `stop: #5 Pier` for a stop, or a space after the `#` for a comment"

test "a line such as #5 Pier is refused, and not dropped as a comment" {
  write("routes.txt", pier_routes)
  expect exit_code_of_export() == 1 and has_logged(pier_advice) and not io.exists("town/maps")
}

test "reloading refuses a line such as #5 Pier, and changes nothing" {
  start_with_a_line()
  var project = Project.open("town")
  write("routes.txt", pier_routes)
  project.reload("town")
  expect project.app.notice == "Not reloaded: {pier_advice}."
  expect project.app.editor.network.value == network_of("ABC")
}

test "a pin and a bend that aren't saved yet outlast a reload that drops their stop" {
  start_with_a_line()
  var project = Project.open("town")
  project.app.editor.select(1)
  project.app.editor.nudge(:north)
  project.app.editor.flip_bend()
  arranged = project.app.editor.arrangement
  write("routes.txt", routes_text("AC"))
  project.reload("town")
  project.save("town")

  write("routes.txt", routes_text("ABC"))
  expect Project.open("town").app.editor.arrangement.value == arranged.value
}

test "a stop that a new route makes a junction stays where it was, until she frees it" {
  start_with_the_sample()
  pins = Set.of(saved_pins() + ["Reservoir-6,-6"])
  var project = Project.open("town")
  expect pins_after_reloading(edit project, sample_text() + "route: 9\nReservoir\nAirport") == pins
  expect pins_after_reloading(edit project, sample_text()) == pins

  reservoir = id(project.app.editor.network.value, "Reservoir")
  project.app.editor.select(reservoir)
  project.app.editor.toggle_pin()
  expect not project.app.editor.arrangement.is_pinned(reservoir)
}

test "a new junction stays where it was if its route was added while the editor was closed" {
  start_with_the_sample()
  pins = Set.of(saved_pins() + ["Brewery-8,0"])
  Stdin.after(1ms, "q")
  expect main.main() == 0

  write("routes.txt", sample_text() + "route: 9\nBrewery\nAirport")
  expect exit_code_of_export() == 0
  page = passenger.read(io.read_text("town/maps/network.svg"))
  corners = page.sign_of("Brewery").outlines[0].points
  steps = corners[0].mix(corners[2], 0.5) / Project.open("town").app.editor.unfitted.scale.step
  expect (steps.x + 8.0).abs() < 0.2 and steps.y.abs() < 0.2

  Project.open("town").save("town")
  expect Set.of(saved_pins()) == pins
}

test "a reload goes by where the stops are now, even if that isn't saved yet" {
  start_with_a_line()
  var project = Project.open("town")
  project.save("town")
  project.app.editor.move_to(Point { x: 4, y: 8 })
  expect pins_after_reloading(edit project, routes_text("ABC BC")).has("B4,4")
}

test "two stops on one street are each pinned nearest to where they were before either was" {
  write("routes.txt", routes_text("ABCD YZ"))
  write("layout.json", layout_text("ABCD YZ", "A0,0 D10,0 Y9,12 Z5,12"))
  var project = Project.open("town")
  expect pins_after_reloading(edit project, routes_text("ABCD YZ BZ CZ"))
    == Set.of("A0,0 B3,0 C7,0 D10,0 Y9,12 Z5,12".words().map(pin => copy pin))
}

test "a renamed stop is placed as a new one is, and gets its pin back with its name" {
  start_with_the_sample()
  pins = Set.of(saved_pins())
  var project = Project.open("town")

  // The old name's pin stays in the file.
  renamed = sample_text().replace("\nAirport\n", "\nAirport Terminal\n")
  expect pins_after_reloading(edit project, renamed)
    == pins.union(Set.of([copy "Airport Terminal8,6"]))
  expect pins_after_reloading(edit project, sample_text()).has_all(pins)
  expect pin_of(project, "Airport") == Point { x: 12, y: 6 }
}

test "a flipped bend stays when a minor stop changes, with the editor open or closed" {
  (before, after) = each(("A,Mill,B", "A,Mill Lane,B"), ("A,B", "A,M,B"), ("A,M,B", "A,B"))
  start_with("route: 1,{before}".replace(",", "\n"), layout_text("AB", "A0,0 B10,4"))
  var project = Project.open("town")
  project.app.editor.flip_bend()
  project.save("town")
  write("routes.txt", "route: 1,{after}".replace(",", "\n"))
  if each(true, false) {
    project.reload("town")
    project.export("town")
  } else {
    expect exit_code_of_export() == 0
  }

  second = passenger.read(io.read_text("town/maps/network.svg")).strands[0].points[1]
  expect second.x == second.y
}
