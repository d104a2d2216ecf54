// Where the exported maps number each route.
import io
import sockets { FakeSignals }
import system { FakeDisk, FakeEnv, FakeLog, FakeStdin, FakeStdout }
import unix { FakeTerminal }
import ../helpers { layout_text, routes_text }
import ../passenger
import ./machine {
  all_maps, covered_warning, exit_code_of_export, prints, start_with, start_with_letters,
  start_with_the_sample, write,
}

with Env = FakeEnv { vars: Map(), arguments: ["town"] },
  Fs, Disk, FileInfo, FileControl = FakeDisk.new(),
  Log = FakeLog.new(),
  Signals = FakeSignals.new(),
  Stdin = FakeStdin { input: [], stays_open: true },
  Stdout, Console = FakeStdout.new(),
  Terminal = FakeTerminal.new()

// All of a map's badges, as in "A:1,2 C:2".
fn badges_on(page: passenger.Page) -> Text {
  signs = page.signs.filter(sign => not sign.badges.is_empty())
  signs.map(sign => "{sign.name}:{sign.route_numbers().join(",")}").sorted().join(" ")
}

// The network's come first.
fn exported_badges() -> List<Text> {
  expect exit_code_of_export() == 0
  prints().map(print => badges_on(print.page))
}

const shared_stretch_pins = "A0,0 B4,0 D12,0 E16,0 F0,4"

test "a route's sheet numbers another route at the two ends of the stretch that they share" {
  start_with_letters("ABCDE {each("FBCDG", "GDCBF")}", "{shared_stretch_pins} G16,4", "paper: A4")
  expect exported_badges() == ["A:1 E:1 F:2 G:2", "A:1 B:2 D:2 E:1", "B:1 D:1 F:2 G:2"]
}

test "a connecting route's badges are in its color, though its line is faded" {
  start_with_letters("ABCDE FBCD", shared_stretch_pins, "paper: A4")
  expect exit_code_of_export() == 0
  page = prints()[1].page
  expect page.strands.map(strand => strand.color) == ["#dcdee3", "#d7263d"]
  expect page.signs.flat_map(sign => sign.badges.map(badge => badge.color))
    == ["#d7263d", "#1b6fd1", "#1b6fd1", "#d7263d"]
}

test "without paper, every map numbers the routes only at their ends" {
  start_with_letters("ABCDE FBCDG", "{shared_stretch_pins} G16,4")
  expect exit_code_of_export() == 0
  expect all_maps().map(file => badges_on(passenger.read(file)))
    == List.filled(3, copy "A:1 E:1 F:2 G:2")
}

test "a route that passes a stop twice is numbered there once" {
  start_with_letters("ABCDE FBCDCBF", shared_stretch_pins, "paper: A4")
  expect exported_badges()[1..] == ["A:1 B:2 D:2 E:1", "B:1 D:1 F:2"]
}

test "a route that leaves and joins again is numbered at both stops, and at the ends" {
  start_with_letters("ABCDEFG ABCHEFG", "A0,0 C4,0 E12,0 G16,0 H8,4", "paper: A4")
  expect exported_badges()[1] == "A:1,2 C:2 E:2 G:1,2"
}

test "lines that cross with no stop in common get no badge" {
  start_with_letters("AB CD", "A0,0 B10,0 C5,-5 D5,5", "paper: A4")
  expect exported_badges()[1..] == ["A:1 B:1", "C:2 D:2"]
}

test "where a loop begins and ends, a route that runs along it is numbered" {
  start_with_letters("ABCDA FDABG", "A0,0 B6,0 C6,6 D0,6 F-4,10 G10,-4", "paper: A4")
  expect exported_badges()[1..] == ["A:1,2 B:2 D:2", "A:1 B:1 D:1 F:2 G:2"]
}

test "an express that skips the stops where it joins and leaves is numbered where it calls" {
  start_with_letters("ABCDE FbCdG", "{shared_stretch_pins} G16,4", "paper: A4")
  expect exported_badges()[1..] == ["A:1 C:2 E:1", "C:1 F:2 G:2"]
}

test "the sample's express has no badges at the stops that it skips" {
  start_with_the_sample("paper: A4")
  expect exported_badges()[6]
    == "Airport:X1 Central Station:3,4 Harbour:1,4,X1 Hospital:2,7 Old Bridge:2 Park Gate:1,5"
  expect prints()[6].page.sign_of("Town Hall").name_color == "#a4a9b2"
}

const crossroads_pins = "M0,0 W-8,0 E8,0 N0,-8 S0,8"

test "badges go in the order that the routes are listed" {
  list = "paper: A4\nroute: 9\nW\nM\nE\nroute: 10\nN\nM\nS\nroute: 2\nM\nQ"
  start_with(list, layout_text("WME NMS MQ", "{crossroads_pins} Q6,6"))
  [_, nine, _, two] = exported_badges() else panic("there are four maps")
  expect nine == "E:9 M:10,2 W:9" and two == "M:9,10,2 Q:2"
}

test "a sheet with no room for a stop's badges is refused, and a larger one has them all" {
  others = List.filled_by(20, at => "{101 + at}")
  routes = routes_text("WME") + others.map(number => "route: {number}\nN\nM\nS\n").join("")
  start_with("paper: A2\nroute paper: 120x120\n{routes}", layout_text("WME NMS", crossroads_pins))
  expect exit_code_of_export() == 1 and not io.exists("town/maps")
  expect Log.lines == [
    "busmap: can't export: route-1.svg doesn't fit: the name of M can't stay within the margins. "
      + "The smallest paper that it would fit is A5 landscape",
  ]

  write("routes.txt", "paper: A2\nroute paper: A3\n{routes}")
  expect exported_badges()[1] == "E:1 M:{others.join(",")} W:1"
  expect Stdout.out == "Exported 22 maps.\n"
}

test "a name that only its badges leave covered is warned of" {
  // The last two routes run on each side of the first, with room between for just a letter.
  pins = "M0,0 N0,-12 S0,12 W-4,0 E4,0 A-1,-5 B-1,5 C1,-5 D1,5"
  start_with_letters("NMS WME WME WME AB CD", pins, "paper: A4")
  expect exported_badges()[1] == "M:2,3,4 N:1 S:1"
  expect prints()[..2].map(print => print.page.is_name_covered(1)) == [false, true]
  expect Log.lines == [covered_warning("M") + " in route-1.svg"]
}
