// A Session runs the view with no terminal.
import json
import ./arrangement { Arrangement }
import ./route_list
import ./editor { Editor }
import ./grid { Point }
import ./helpers {
  arranged, close_streets, close_streets_layout, first_arrangement, routes_text, sample,
  sample_text, star_layout, star_text,
}
import ./layout { Layout }

const up = "\x1b[A"
const down = "\x1b[B"
const right = "\x1b[C"
const shift_down = "\x1b[1;2B"
const shift_right = "\x1b[1;2C"
const escape = "\x1b"

// The mouse's buttons, as a terminal numbers them.
const left_button = 0
const wheel_up = 64
const wheel_down = 65

type Desk { app: App, session: ui.Session }

fn Desk.new(network: Network, pins: Arrangement, size: (Int, Int) = (80, 24)) -> Desk {
  Desk { app: App { editor: Editor.new(network, pins) }, session: ui.Session.new(size) }
}

fn desk_with(routes: Str, pins: Str, settings: Str = "") -> Desk {
  network = route_list.parse("{settings}\n{routes_text(routes)}")
  Desk.new(network, arranged(network, pins))
}

// Opens the texts of a routes.txt and a layout.json.
fn desk_with_files(list: Str, layout: Str = "\{}") -> Desk {
  network = route_list.parse(list)
  Desk.new(network, json.decode_saved<Layout>(layout).arrange(network))
}

fn sample_desk(size: (Int, Int)) -> Desk { Desk.new(sample(), first_arrangement(sample()), size) }

// Returns the text on the screen after these keys.
fn Desk.press(edit self, keys: Str) -> Text {
  @session.send_keys(keys)
  @session
    .render((edit provider) => with ui.View = edit provider { screen(edit @app, none, []) })
    .text()
}

test "the sample town opens with its lines and names" {
  var desk = sample_desk((160, 60))
  shown = desk.press("")
  expect ["Riverton Buses", "Harbour, pinned", "Observatory", "Airport", "▀"].all(
    text => shown.contains(text)
  )
}

test "arrows select a stop, and drag it once it's picked up" {
  var desk = desk_with("ABC", "A0,0 C4,0")
  expect desk.press(right).contains("B, evenly spaced")
  expect desk.press(" {up}{up}").contains("B, pinned at 2, -2")
  expect desk.press(escape).contains("B, evenly spaced")
  expect desk.press(" {down} {right}").contains("C, pinned at 4, 0")
  expect desk.app.editor.arrangement.pins[1] == Point { x: 2, y: 1 }
  _ = desk.press("u")
  expect desk.app.editor.arrangement.pins[1] is none
}

fn mouse_press(button: Int, column: Int, row: Int) -> Text {
  "\x1b[<{button};{column + 1};{row + 1}M"
}

// Presses the left button in a cell of the screen, moves by this much, and lets go.
fn drag(column: Int, row: Int, across: Int, down_by: Int) -> Text {
  end = "{column + across + 1};{row + down_by + 1}"
  mouse_press(left_button, column, row) + "\x1b[<32;{end}M\x1b[<0;{end}m"
}

// The line is 8 columns to a step, and B is in the middle of the window.
test "the mouse drags a stop, as one step to undo" {
  var desk = desk_with("ABC", "A0,0 C4,0")
  _ = desk.press("")
  expect desk.press(drag(40, 11, 8, 4)).contains("B, pinned at 3, 1")
  expect not desk.app.editor.is_dragging() and desk.press("u").contains("B, evenly spaced")
  expect desk.press(drag(40, 11, 16, 0)).contains("B, evenly spaced")  // C is in the way.
}

test "the mouse drags the view where there's no stop" {
  var desk = desk_with("ABC", "A0,0 C4,0")
  _ = desk.press("")
  _ = desk.press(drag(5, 3, 16, 0))
  expect desk.app.camera?.center.x == 0.0
}

test "a stop is found by part of its name, whatever keys that has" {
  var desk = sample_desk((80, 24))
  expect desk.press("/squ").contains("Market Square") and not desk.session.has_quit()
  expect desk.press("\r").contains("Market Square, pinned")
  expect desk.press("/zzz\r").contains("Find a stop")
  expect desk.press(escape).contains("Market Square, pinned") and desk.app.dialog is none
  expect desk.press("/ol{down}\r") != desk.press("/ol\r")
}

test "the search ignores case, just as the stops' names do" {
  (typed, name) = each(
    ("Central station", "Central Station"),
    ("Town hall", "Town Hall"),
    ("MUSEUM", "Museum"),
    ("HAUPTSTRASSE", "Hauptstraße"),
    ("hauptstraße", "Hauptstraße"),
    ("ΟΔΌΣ", "Οδός"),
  )
  list = sample_text() + "\nroute: 9\nAirport\nHauptstraße\nΟδός"
  var desk = desk_with_files(list)
  _ = desk.press("/{typed}\r")
  expect desk.app.dialog is none and desk.app.editor.network.stops[desk.app.editor.selected] == name
}

test "the help fits a small window" {
  var desk = sample_desk((80, 24))
  shown = desk.press("?")
  expect shown.contains("select the nearest stop") and shown.contains("space themselves evenly.")
  expect not desk.press(escape).contains("select the nearest stop")
}

test "a wide window lists the routes, or the highlighted one's stops" {
  var desk = sample_desk((120, 30))
  expect desk.press("").contains("Airport Express")
  shown = desk.press("[[")
  expect shown.contains("● Old Bridge") and shown.contains("│ Town Hall (skips)")
}

test "a refusal is shown until the next key" {
  var desk = desk_with("ABC", "A0,0 C4,0")
  expect desk.press("p").contains("stays pinned")
  expect desk.press("f").contains("A, pinned at 0, 0")
}

test "Tab follows the highlighted route, and passes over what it skips" {
  var desk = desk_with("ABC AbC", "A0,0 C4,0")
  expect desk.press("]]\t").contains("C, pinned") and desk.app.featured == 1
  expect desk.press("]\x1b[Z").contains("B, evenly") and desk.app.featured is none
}

test "the view follows a stop that's dragged out of it" {
  var desk = desk_with("ABC", "A0,0 C4,0")
  map = desk.press(" " + up.repeat(30)).lines()[1..22].join("\n")
  expect map.contains("A") and not map.contains("C")
}

// The first and the last column that the lines and markers take up, and then their rows.
fn inked(shown: Str) -> ((Int, Int), (Int, Int)) {
  var columns = List<Int>(), rows = List<Int>()
  for row, line in shown.lines() {
    for column, char in line.char_list() {
      if char is '▀' | '▄' | '█' {
        columns.push(column)
        rows.push(row)
      }
    }
  }

  columns.sort()
  ((columns[0], columns[columns.size - 1]), (rows[0], rows[rows.size - 1]))
}

test "Shift and an arrow move the view and nothing else, and f puts it back" {
  var desk = desk_with("ABC", "A0,0 C4,0")
  for (keys, cells) in [
    ("", ((23, 57), (11, 12))),
    (shift_right, ((13, 47), (11, 12))),
    (shift_down, ((13, 47), (6, 7))),
    ("f", ((23, 57), (11, 12))),
  ] {
    shown = desk.press(keys)
    expect inked(shown) == cells and shown.contains("A, pinned at 0, 0")
  }

  expect desk.press("u").contains("There's nothing to undo.")
}

test "the wheel zooms about the pointer" {
  var desk = desk_with("ABC", "A0,0 C4,0")
  _ = desk.press("")
  (button, columns) = each((wheel_up, (23, 65)), (wheel_down, (23, 49)))
  expect inked(desk.press(mouse_press(button, 24, 11))).0 == columns
}

test "- zooms out about the selected stop, and = zooms in again" {
  var desk = desk_with("ABC", "A0,0 C4,0")
  expect inked(desk.press("-")).0 == (23, 49)
  expect inked(desk.press("=")).0 == (23, 57)
}

test "a stop with no room is counted, and t goes to it" {
  var desk = desk_with("ABCDEFGH", "A0,0 H1,0")
  shown = desk.press("t")
  expect shown.contains("No room for 7 stops") and shown.contains("B is too close to A")
}

test "any keys work, in a window of any size" (choices: List<u8>, columns: u8, rows: u8) {
  var desk = sample_desk((columns % 120 + 1, rows % 40 + 1))
  _ = desk.press("")
  for choice in choices.first_items(15) {
    events = desk.session.active_events()
    desk.session.send_event(events[choice % events.size])
    _ = desk.press("")
  }
}

test "the status line names just the routes that serve the stop" {
  var desk = desk_with("ABC AbC CBA", "A0,0 C4,0")
  expect desk.press(right).lines().any(line => line.trim() == "B, evenly spaced   1   3")
}

test "a notice is shown whole, however long it is, and one of two rows doesn't move the map" {
  var desk = desk_with("ABC", "A0,0 C4,0")
  before = desk.press("").lines()
  desk.app.notice = "word ".repeat(each(1, 15, 16, 25, 60)) + "end."
  shown = desk.press("")
  expect shown.words().list().join(" ").contains(desk.app.notice)
  if desk.app.notice.size < 150 { expect shown.lines()[..22] == before[..22] }
  expect desk.press("f").lines() == before
}

// What's left for the map in a window of 160 by 48.
const map_window = (132, 45)

// Eight routes share a street of 55 stops, which are a step apart.
fn long_street_desk() -> Desk {
  stops = List.filled_by(55, at => "S{at}\n").join("")
  network = route_list.parse(List.filled_by(8, at => "route: {at + 1}\n{stops}").join(""))
  var pins = Arrangement.new(55)
  expect pins.pin(0, Point { x: 0, y: 0 }) and pins.pin(54, Point { x: 0, y: 54 })
  Desk.new(network, pins, (160, 48))
}

fn Desk.scene(self) -> Scene {
  Scene.new(@app.editor, @app.camera_for(map_window), none, map_window)
}

fn Desk.marked_stops(self) -> List<Size> {
  var stops = Set<Size>()
  for _, ink in @scene().raster.inks {
    if ink is :solid(stop) | :hollow(stop) { stops.add(stop) }
  }

  stops.keys().sorted()
}

fn names_on_map(shown: Str) -> List<Text> {
  shown.lines()[1..46]
    .join(" ")
    .words()
    .filter(word => word.starts_with("S"))
    .map(word => copy word)
}

test "zoomed out, a long street shows its strands, and only its pinned and selected stops" {
  var desk = long_street_desk()
  expect names_on_map(desk.press("")) == ["S0", "S54"] and desk.marked_stops() == [0, 54]
  inks = desk.scene().raster.inks
  for route in 0..8 { expect inks.count((_, ink) => ink == :line(route)) == 53 }

  expect names_on_map(desk.press("/S20\r")) == ["S0", "S20", "S54"]
  expect desk.marked_stops() == [0, 20, 54]
  expect desk.press(down).contains("S21, evenly spaced") and desk.marked_stops() == [0, 21, 54]
  expect desk.press("\t").contains("S22, evenly spaced") and desk.marked_stops() == [0, 22, 54]
}

test "at three pixels to a step, every stop in view has its marker" {
  var desk = long_street_desk()
  _ = desk.press("+")
  expect desk.app.camera?.zoom() == 2.0 and desk.marked_stops() == [0]
  _ = desk.press("+")
  expect desk.app.camera?.zoom() == 3.0
    and desk.marked_stops() == List.filled_by(24, at => Size(at))
}

fn Desk.top_line(edit self, keys: Str) -> Text { @press(keys).lines()[0].words().list().join(" ") }

test "the top line says whether the network fits its paper, after every change" {
  var desk = desk_with_files("paper: A3\n{routes_text(close_streets)}", close_streets_layout)
  (fits, fails_to) = ("Bus network A3 landscape: fits", "Bus network A3 landscape: doesn't fit (t)")
  expect desk.top_line("") == fails_to
  shown = desk.press("t")
  expect shown.contains("C, pinned at 10, 11") and shown.contains("routes 1 and 8 would")

  expect desk.top_line("\t {down}") == fits and desk.top_line(escape) == fails_to
  expect desk.top_line(" {down} ") == fits and desk.press("t").contains("Every stop is clear.")
  expect desk.top_line("u") == fails_to and desk.top_line("U") == fits
}

test "the top line counts the covered names, however long the title is, and t goes to them" {
  var desk = desk_with_files("title: {"Bus ".repeat(30)}\npaper: A4\n{star_text()}", star_layout())
  expect desk.top_line("").ends_with("A4 portrait: 1 name covered (t)")
  shown = desk.press("t")
  expect shown.contains("Central Bus Station, pinned") and shown.contains("its name is covered")
}

test "the stops that have no room are those of the network's sheet" {
  var roomy = desk_with("ABCDEFGH", "A0,0 H1,0", "paper: A4")
  expect roomy.top_line("") == "Bus network A4 landscape: fits"
  expect not roomy.press("\t").contains("too close")

  var tight = desk_with("ABCD", "A0,0 C2,0 D200,0", "paper: A4")
  expect tight.top_line("") == "Bus network No room for 2 stops (t) A4 landscape: doesn't fit (t)"
  expect tight.press("t").contains("B is too close to A")
}

test "a sheet may not fit with no stop to go to" {
  list = "title: {"W".repeat(99)}\npaper: 600x400\n{routes_text("AB")}"
  var desk = desk_with_files(list)
  expect desk.top_line("t").ends_with("600x400 mm: doesn't fit")
}
