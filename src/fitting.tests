import json
import ./arrangement { Arrangement }
import ./helpers { arranged, network_of, routes_text, sample_layout, sample_text, town }
import ./layout { Layout }
import ./paper { NameSize, PaperChoice }
import ./route_list

fn fit_of(network: Network, pins: Arrangement, featured: Size?) -> Fit {
  plan = Plan.new(network, pins)
  unfitted = plan.draw_unfitted()
  Fitter.new(network, network.printing else panic("there's paper"), plan, unfitted).fit(featured)
}

fn fitted(settings: Str, routes: Str, pins: Str, featured: Size? = none) -> Fit {
  network = route_list.parse("{settings}\n{routes_text(routes)}")
  fit_of(network, arranged(network, pins), featured)
}

fn Fit.sheet(self) -> Sheet {
  :laid_out(sheet) = self else panic("it overflows")
  sheet
}

test "every sheet of the sample town fits, with no name covered" {
  network =
    route_list.parse(sample_text() + each("paper: A3", "paper: A3\nroute paper: A4 landscape"))
  pins = json.decode_saved<Layout>(sample_layout).arrange(network)
  for featured in [none] + List.filled_by(7, route => some(Size(route))) {
    sheet = fit_of(network, pins, featured).sheet()
    expect sheet.misfit is none and sheet.covered_stops() == []
  }
}

test "each sheet is turned the way that gives it the wider grid, unless she says which" {
  sizes = [none, some(0), some(1)].map(featured => {
    fitted("paper: A4", "ABC CD", "A0,0 C0,10 D30,10", featured).sheet().frame.paper.millimeters()
  })

  expect sizes == [(297, 210), (210, 297), (297, 210)]
  expect fitted("paper: A4 portrait", "AB", "A0,0 B9,0").sheet().frame.paper.millimeters()
    == (210, 297)
}

test "a sheet isn't turned a way that a name can't fit, and is portrait if neither way does" {
  var network = route_list.parse("paper: A5\n{routes_text("ABC")}")
  pins = arranged(network, "A0,0 C0,9")
  network.stops[1] = "W".repeat(68)
  sheet = fit_of(network, pins, none).sheet()
  expect sheet.frame.paper == :standard(:a5, :landscape) and sheet.misfit is none

  network.stops[1] = "W".repeat(72)
  expect fit_of(network, pins, none) == :overflows(:standard(:a5, :portrait), :long_name(1))
}

test "names give way before a sheet is refused" {
  var network = route_list.parse("paper: A5 portrait\n{routes_text("ABCDEFGHIJKLMNOPQRSTUVWXYZ")}")
  pins = arranged(network, "A0,0 Z9,0")
  network.stops[0] = "Royal Infirmary Main Entrance"
  network.stops[25] = "International Airport Terminal"
  expect fit_of(network, pins, none).misfit() is none
}

// The name only fits from corner to corner, and its stop is halfway along a side of a square.
fn square_with_a_long_name(letters: Size) -> Fit {
  routes = "ABCDEFGHIJKLMNOPQRSTA"
  var network = route_list.parse("paper: 200x200\n{routes_text(routes)}")
  pins = arranged(network, "A0,0 F5,0 K5,5 P0,5")
  network.stops[2] = "W".repeat(letters)
  fit_of(network, pins, none)
}

test "the grid closes up to keep a name at its stop, and if that can't be, the sheet is refused" {
  expect square_with_a_long_name(66).misfit() is none
  expect square_with_a_long_name(80).misfit() == :stray_name(2)
}

test "a stop with no room without paper may find some on it, and the other way around" {
  expect fitted("paper: A4", "ABCDEFGH", "A0,0 H1,0").misfit() is none
  expect fitted("paper: A4", "ABCD", "A0,0 C2,0 D200,0").misfit() == :no_room(:crowded(1, 0))
}

test "a bundle may be too wide for the paper, and a corner too tight" {
  narrow = "title: Bus\npaper: 100x400\nname size: 24"
  expect fitted(narrow, "AB ".repeat(12), "A0,0 B0,9").misfit() == :wide_lines
  expect fitted("paper: A4", "ABC ".repeat(8), "A0,0 B40,0 C40,2").misfit()
    is some(:tight_corner(_, 1))
}

test "only what shows on a route's sheet counts there" {
  // Routes 2 and 3 touch, and route 4's stops are crowded. Only the last is beside route 1.
  (routes, pins) = ("AB CD EF GHIJK", "A0,0 B300,0 C0,900 D300,900 E0,901 F300,901 G9,9 K10,9")
  expect fitted("paper: A4", routes, pins, 0).misfit() is none
  expect fitted("paper: A4", routes, pins.replace(",90", ",3"), 0).misfit() is some(:touch(1, 2, _))
}

test "a marker slides no further on a stretched grid than it has to" {
  drawing = fitted("paper: A0", "ABC DE", "A-1,0 C1,0 D0,-1 E0,1").sheet().drawing
  expect drawing.scale.step > 1900.0 and 9.25 <= drawing.markers[1].dots[0].spot.x < 12.0
}

fn fit_on(choice: PaperChoice, name_size: NameSize, seed: u64, featured: Size?) -> Fit {
  (network, pins) = town(seed)
  printing = Printing { network_paper: choice, route_paper: choice, name_size }
  fit_of(Network { ..network, printing }, pins, featured)
}

test "a sheet is turned as if both ways had been tried" (
  seed: u64,
  size: NameSize,
  is_route: Bool,
) {
  featured: Size? = if is_route { 0 } else { none }
  portrait = fit_on(:exactly(:standard(:a5, :portrait)), size, seed, featured)
  landscape = fit_on(:exactly(:standard(:a5, :landscape)), size, seed, featured)
  expect fit_on(:either_way(:a5), size, seed, featured)
    == if (landscape.step() else 0.0) > (portrait.step() else 0.0) { landscape } else { portrait }
}

test "a refusal gives the first A size that the sheet fits, either way" (
  seed: u64,
  size: NameSize,
) {
  (network, pins) = town(seed)
  plan = Plan.new(network, pins)
  unfitted = plan.draw_unfitted()
  tiny = PaperChoice.exactly(:custom(100, 100))
  fitter = Fitter.new(
    network,
    Printing { network_paper: tiny, route_paper: tiny, name_size: size },
    plan,
    unfitted,
  )
  fitting = Format.all.first_where(format => {
    Orientation.all.any(
      way => fit_on(:exactly(:standard(format, way)), size, seed, none).misfit() is none
    )
  })

  smallest = fitter.smallest_paper(none)
  expect (smallest is none) == (fitting is none)
  if smallest is some(paper) {
    expect paper is :standard(format, _) and format == fitting
    expect fit_on(:exactly(paper), size, seed, none).misfit() is none
  }
}
