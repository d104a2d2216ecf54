// Sets up the folder "town" on a fake disk, for the tests that run the real program on it.
import io
import system { FakeEnv, FakeLog }
import ../folder
import ../grid { Point }
import ../helpers { id, layout_text, line_layout, routes_text, sample_layout, sample_text }
import ../main
import ../print_shop { Print }
import ../project { Project }

// This only tells the helpers which fakes to expect. Each file of tests provides its own.
with Env = FakeEnv { vars: Map(), arguments: ["town"] }, Log = FakeLog.new()

pub fn write(name: Str, text: Str) {
  io.make_folders("town")
  io.save("town/{name}", text)
}

// Writes routes.txt and layout.json, and keeps a thorough run from damaging them.
pub fn start_with(list: Str, layout: Str) {
  run_as_written()
  write("routes.txt", list)
  write("layout.json", layout)
}

// The routes and the pins are in the short forms that `routes_text` and `arranged` read.
pub fn start_with_letters(routes: Str, pins: Str, settings: Str = "") {
  start_with("{settings}\n{routes_text(routes)}", layout_text(routes, pins))
}

pub fn start_with_a_line() { start_with(routes_text("ABC"), line_layout) }

pub fn start_with_the_sample(settings: Str = "") {
  start_with("{settings}\n{sample_text()}", sample_layout)
}

pub fn exit_code_of_export() -> u8 {
  Env.arguments = ["town", "--export"]
  main.main()
}

pub fn has_logged(text: Str) -> Bool { Log.lines.any(line => line.contains(text)) }

// Selects B, and drags it up a step.
pub const raise_b = "\t \x1b[A "

pub fn saved_pins() -> List<Text> {
  folder.read_layout("town").pins.map(pin => "{pin.stop}{pin.x},{pin.y}")
}

pub fn pin_of(project: Project, name: Str) -> Point? {
  project.app.editor.arrangement.pins[id(project.app.editor.network.value, name)]
}

pub fn add_settings(settings: Str) {
  write("routes.txt", "{settings}\n{io.read_text("town/routes.txt")}")
}

pub fn pins_after_reloading(edit project: Project, routes: Str) -> Set<Text> {
  write("routes.txt", routes)
  project.reload("town")
  project.save("town")
  Set.of(saved_pins())
}

pub fn covered_warning(name: Str) -> Text {
  "busmap: warning: the name of {name} lies over a line, a marker or another name"
}

pub fn notice_after_exporting() -> Text {
  var project = Project.open("town")
  project.export("town")
  project.app.notice
}

// Checks each exported map, and returns them with the network's first.
pub fn prints(name_size: Int = 8) -> List<Print> {
  network = folder.read_routes("town")
  whole = print_shop.check(io.read_text("town/maps/network.svg"), network, none, name_size)
  [whole] + List.filled_by(network.routes.size, route => {
    file = io.read_text("town/maps/route-{network.routes[route].number}.svg")
    print_shop.check(file, network, route, name_size)
  })
}

pub fn all_maps() -> List<Text> {
  io.list_names("town/maps").map(name => io.read_text("town/maps/{name}"))
}
