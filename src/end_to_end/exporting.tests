// Which maps an export writes, and when it writes none.
import file_details
import io
import sockets { FakeSignals }
import system { FakeDisk, FakeEnv, FakeLog, FakeStdin, FakeStdout }
import unix { FakeTerminal }
import ../helpers { line_layout, routes_text, sample_text }
import ../main
import ../passenger
import ../project { Project }
import ./machine {
  exit_code_of_export, has_logged, raise_b, start_with, start_with_a_line, start_with_the_sample,
  write,
}

with Env = FakeEnv { vars: Map(), arguments: ["town"] },
  Fs, Disk, FileInfo, FileControl = FakeDisk.new(),
  Log = FakeLog.new(),
  Signals = FakeSignals.new(),
  Stdin = FakeStdin { input: [], stays_open: true },
  Stdout, Console = FakeStdout.new(),
  Terminal = FakeTerminal.new()

test "--export writes the network's map and one for each route" {
  write("routes.txt", routes_text("ABC AbC") + "route: ../N/9\nA\nD\n")
  expect exit_code_of_export() == 0 and Stdout.out.contains("Exported 4 maps.")
  expect io.list_names("town/maps")
    == ["network.svg", "route-..%2FN%2F9.svg", "route-1.svg", "route-2.svg"]
  expect io.read_text("town/maps/route-2.svg").contains("<title>Bus network: 2</title>")
}

test "e exports the maps" {
  start_with_a_line()
  Stdin.after(1s, "e")
  Stdin.after(2s, "q")
  expect main.main() == 0 and io.list_names("town/maps") == ["network.svg", "route-1.svg"]
}

test "the maps that e writes show her latest edit, and each is its own route's" {
  start_with(routes_text("ABC CbA"), line_layout)
  Stdin.after(1s, raise_b)
  Stdin.after(2s, "e")
  Stdin.after(3s, "q")
  expect main.main() == 0 and io.read_text("town/routes.txt") == routes_text("ABC CbA")
  expect io.list_names("town") == ["layout.json", "maps", "routes.txt"]
  for (number, stops) in [(1, "ABC"), (2, "CA")] {
    page = passenger.read(io.read_text("town/maps/route-{number}.svg"))
    expect page.stops_touching(page.strands[1]).join("") == stops
    expect page.signs[1].outlines[0].points[0].y < -30.0
  }
}

test "e exports the routes as they were last read" {
  start_with_the_sample()
  var project = Project.open("town")
  write("routes.txt", sample_text().replace("Lido\n", ""))
  project.export("town")
  expect project.app.notice == "Exported 8 maps to maps/."
  expect io.read_text("town/maps/network.svg").contains("Lido")

  project.reload("town")
  project.export("town")
  expect not io.read_text("town/maps/network.svg").contains("Lido")
}

test "a map that would mislead isn't exported" {
  write("routes.txt", routes_text("ABCDEFGH"))
  write("layout.json", `{"pins":[{"stop":"A","x":0,"y":0},{"stop":"H","x":1,"y":0}]}`)
  expect exit_code_of_export() == 1 and has_logged("B is too close to A")
  expect not io.exists("town/maps")
}

test "no map is written through a link, over her routes or her arrangement" {
  start_with_a_line()
  io.make_folders("town/maps")
  hers: Path = if each(true, false) { "../routes.txt" } else { "../layout.json" }
  map: Path = if each(true, false) { "town/maps/network.svg" } else { "town/maps/route-1.svg" }
  file_details.make_symlink(hers, map)
  exit_code = exit_code_of_export()
  expect io.read_text("town/routes.txt") == routes_text("ABC")
  expect io.read_text("town/layout.json") == line_layout
  expect exit_code == 1 and has_logged("can't export")
}
