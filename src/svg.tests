import random
import ./diagram { Plan }
import ./arrangement { Arrangement }
import ./fitting { Fitter }
import ./helpers {
  Tangle, arranged, drawing_of, first_arrangement, is_circular, network_of, sample, town,
}
import ./paper { PaperChoice, Printing }
import ./passenger
import ./print_shop
import ./route_list

fn map_of(network: Network, pins: Str, featured: Size?) -> Text {
  Artwork.new(network, drawing_of(network, pins)).map(featured)
}

fn line_with(page: Str, text: Str) -> Text {
  page.lines().first_where(line => line.contains(text)) else panic("there's no {text}")
}

test "the network map has each route's strand in its color, and each stop on the right ones" {
  page = map_of(network_of("ABC AbC"), "A0,0 C4,0", none)
  expect page.contains(`points="0.00,5.50 192.00,5.50" fill="none" stroke="#d7263d"`)
  expect page.contains(`points="0.00,-5.50 192.00,-5.50" fill="none" stroke="#1b6fd1"`)
  expect line_with(page, ">B<").contains("96.00,5.50") and not page.contains("96.00,-5.50")
  expect not page.contains(faded_line) and not page.contains(faded_ink)
}

test "a route's map fades the other routes, and the stops that it skips" {
  page = map_of(network_of("ABC AbC"), "A0,0 C4,0", 1)
  expect page.contains("#1b6fd1") and not page.contains("#d7263d")
  expect page.contains("<title>Bus network: 2</title>")
  expect line_with(page, ">A<").contains(ink) and not line_with(page, ">B<").contains(ink)
}

test "names are escaped" {
  network = route_list.parse("title: <T>\nroute: 1&2 \"R\"\nA\nB\n<script> & Co\nA")
  page = map_of(network, "A0,0 B4,0", none)
  expect page.contains("&lt;script&gt; &amp; Co") and not page.contains("<script")
  expect page.contains("1&amp;2") and not page.contains("<T>")
}

// Checks the network's map against the lists of stops, and each route's map against the network's.
fn check_maps(network: Network, drawing: Drawing) {
  artwork = Artwork.new(network, drawing)
  page = passenger.read(artwork.map(none))
  expect page.signs.map(sign => sign.name) == network.stops
  expect page.strands.map(strand => strand.color) == network.routes.map(route => route.color.hex())
  for sign in page.signs {
    expect sign.outlines.map(piece => piece.points) == sign.insides.map(piece => piece.points)
    for at, outline in sign.outlines {
      expect outline.reach > sign.insides[at].reach and page.shows(outline)
    }
  }

  for index, route in network.routes {
    var listed = route.stops().map(stop => network.stops[stop])
    listed.dedup()
    strand = page.strands[index]
    expect page.shows(strand)
    if is_circular(route) { expect strand.points.first() == strand.points.last() }
    expect page.stops_on(strand) == listed
    expect page.stops_touching(strand) == listed
    for sign in page.signs {
      expect sign.route_numbers().has(route.number)
        == (listed.first() == sign.name or listed.last() == sign.name)
    }

    // The route's own map has the same shapes, with the route on top and all else faded.
    var faded = copy page
    for edit other in faded.strands { other.color = faded_line }
    _ = faded.strands.remove(index)
    faded.strands.push(strand)
    for edit sign in faded.signs {
      sign.name_color = if listed.has(sign.name) { ink } else { faded_ink }
      for edit outline in sign.outlines { outline.color = sign.name_color }
      for edit badge in sign.badges {
        if badge.number != route.number {
          (badge.color, badge.number_color) = (faded_line, faded_ink)
        }
      }
    }

    own = passenger.read(artwork.map(index))
    expect own.strands == faded.strands and own.signs == faded.signs
    expect own.strands.all(other => own.shows(other))
  }
}

test "in the files, a route meets just its own stops, beside an express and around one" {
  (routes, pins) = each(
    ("ABC AbC", "A0,0 C4,0"),
    ("ABC AbC CBA", "A0,0 C4,4"),
    ("ABCD AbCE ABCF", "A0,0 C4,0 D6,-2 E6,0 F6,2"),
    ("ABD ABD ABC ABC AbC", "A0,0 B3,0 C6,-3 D6,3"),
    ("ABC DE", "A-2,0 C2,0 D0,-2 E0,2"),
    ("ABCbA", "A0,0 C4,0"),
    ("ACB", "A0,0 B2,0 C4,0"),
  )
  network = network_of(routes)
  drawing = drawing_of(network, pins)
  expect drawing.troubles.is_empty()
  check_maps(network, drawing)
}

test "in the sample town's files, every route meets just its own stops" {
  network = sample()
  check_maps(network, Plan.new(network, first_arrangement(network)).draw_unfitted())
}

test "in any files that can be exported, every route meets just its own stops" (tangle: Tangle) {
  network = tangle.network()
  drawing = Plan.new(network, tangle.arrangement(network)).draw_unfitted()
  if drawing.troubles.is_empty() { check_maps(network, drawing) }
}

test "in the files, each ring is unbroken, and meets just its own stops" (seed: u64) {
  (network, pins) = town(seed, true)
  drawing = Plan.new(network, pins).draw_unfitted()
  if drawing.troubles.is_empty() { check_maps(network, drawing) }
}

// The tests above would pass if every stop were said to have no room.
test "most towns can be exported, and their routes meet just their own stops" {
  var exported = 0
  for seed in 0..100 {
    (network, pins) = town(u64(seed))
    drawing = Plan.new(network, pins).draw_unfitted()
    if not drawing.troubles.is_empty() { continue }
    check_maps(network, drawing)
    exported += 1
  }

  expect exported >= 90
}

test "in the files, strands are apart, on one street and on the nearest one beside it" {
  network = network_of("AB ".repeat(each(1, 3, 4, 7, 20)) + "DC ".repeat(each(1, 3, 4, 7, 20)))
  pins = each(
    "A0,0 B4,0 C0,1 D4,1",
    "A0,0 B0,4 C1,0 D1,4",
    "A0,0 B4,4 C1,0 D5,4",
    "A0,0 B4,-4 C1,0 D5,-4",
  )
  all = passenger.read(map_of(network, pins, none)).strands
  expect all.size == network.routes.size
  for at, strand in all {
    for other in all[..at] { expect passenger.paper_between(strand, other) > 4.0 }
  }
}

test "in the files, pinned stops are at their pins, and the others are evenly spaced" {
  page = passenger.read(map_of(network_of("ABCDEF FEDCBA"), "A-3,1 D3,1 F5,-1", none))
  grid_points = [(-3, 1), (-1, 1), (1, 1), (3, 1), (4, 0), (5, -1)]
  for stop, (x, y) in grid_points {
    corners = page.signs[stop].outlines[0].points
    off_by = (corners[0].mix(corners[2], 0.5) - vec2(F64(x), F64(y)) * 48.0).length()
    expect off_by < if stop == 3 { 4.0 } else { 0.02 }  // D is on a rounded corner.
  }
}

test "a thin tie joins the halves of a split marker" {
  page = passenger.read(map_of(network_of("ABCD AbCE ABCF"), "A0,0 C4,0 D6,-2 E6,0 F6,2", none))
  [tie] = page.ties else panic("there's one tie")
  expect tie.reach == 1.0
  expect page.signs[1].outlines.all(piece => tie.points.has(piece.points[0]))
}

test "each name is beside its own marker, and the legend gives each route's color" {
  network = network_of("ABC CD")
  file = map_of(network, "A0,0 C0,4 D4,4", none)
  for sign in passenger.read(file).signs {
    expect (sign.name_place - sign.outlines[0].points[0]).length() < 48.0
  }

  legend = file.lines().filter(line => line.starts_with("<rect") and line.contains("<text"))
  for at, route in network.routes {
    expect legend[at].contains(route.color.hex()) and legend[at].contains(">{route.number}<")
  }
}

// Checks each sheet that fits, and returns how many did.
fn check_fitted_maps(network: Network, pins: Arrangement, printing: Printing) -> Int {
  plan = Plan.new(network, pins)
  unfitted = plan.draw_unfitted()
  fitter = Fitter.new(network, printing, plan, unfitted)
  var count = 0
  for featured in [none] + List.filled_by(network.routes.size, route => some(Size(route))) {
    :laid_out(sheet) = fitter.fit(featured) else continue

    // A name can always stay at its stop, unless it's too long to lie level.
    if sheet.misfit is some(:stray_name(stop)) {
      expect sheet.labels.any(
        label => label.stop == stop and label.width > sheet.frame.room.size().x - 1.0
      )
    }

    if sheet.misfit is not none { continue }

    print = print_shop.check(fitted_map(network, sheet), network, featured, printing.name_size)
    expect print.millimeters == sheet.frame.paper.millimeters()
    print_shop.check_strands(
      print.page,
      passenger.read(Artwork.new(network, unfitted).map(featured)),
    )
    covered = sheet.covered_stops().map(stop => network.stops[stop])
    for at, sign in print.page.signs {
      expect print.page.is_name_covered(at) != some(not covered.has(sign.name))
    }

    count += 1
  }

  count
}

// From 100 to 355 mm each way, which is small enough to be crowded.
data Stationery { width: u8, height: u8, name_size: paper.NameSize, name_lengths: List<u8> }

fn Stationery.check(self, network: Network, pins: Arrangement) {
  var named = Network { ..network, title: "Town Bus Map" }
  for stop, edit name in named.stops {
    name.add(" Road".repeat(@name_lengths.get(stop).map(length => length % 8) else 0))
  }

  choice = PaperChoice.exactly(:custom(100 + Int(@width), 100 + Int(@height)))
  printing = Printing { network_paper: choice, route_paper: choice, name_size: @name_size }
  _ = check_fitted_maps(named, pins, printing)
}

test "any sheet of a town that fits is fit to print" (seed: u64, stationery: Stationery) {
  (network, pins) = town(seed)
  stationery.check(network, pins)
}

test "any sheet of a town with rings that fits is fit to print" (
  seed: u64,
  stationery: Stationery,
) {
  (network, pins) = town(seed, true)
  stationery.check(network, pins)
}

test "any sheet of a tangle that fits is fit to print" (tangle: Tangle, stationery: Stationery) {
  network = tangle.network()
  stationery.check(network, tangle.arrangement(network))
}

// Its stops are close and all have long names, so most of those can't go where they'd like.
test "any sheet of a long street that fits is fit to print" (
  seed: u64,
  rise: i8,
  stationery: Stationery,
) {
  var rng = random.new(seed)
  network = network_of("ABCDEFGHIJKLMNOPQRSTUVWXY"[..8 + rng.below(18)] + "Z")
  name_lengths = network.stops.map(_ => u8(1 + rng.below(4)))
  Stationery { ..stationery, name_lengths }.check(network, arranged(network, "A0,0 Z20,{rise / 4}"))
}

test "a sheet is filled even if its names find a place that leaves no room for the grid" {
  tangle = Tangle {
    routes: [
      [(5, false), (2, false), (0, false)],
      [(3, false), (2, false)],
      [(4, false), (0, false)],
    ],
    pins: [(3, 3, 2)],
  }

  stationery = Stationery { width: 118, height: 41, name_size: 17, name_lengths: [3, 0, 0, 2] }
  stationery.check(tangle.network(), tangle.arrangement(tangle.network()))
}

test "a sheet is filled even if a marker slides far out just as the grid gets wide enough" {
  (network, pins) = town(193151)
  name_lengths: List<u8> = [0, 0, 0, 1, 0, 0, 0, 1, 0, 1]
  Stationery { width: 170, height: 37, name_size: 17, name_lengths }.check(network, pins)
}

// The tests above would pass if every sheet were refused.
test "most sheets of most towns fit on A5" {
  a5 = PaperChoice.either_way(:a5)
  var (sheets, fitted) = (0, 0)
  for seed in 0..40 {
    (network, pins) = town(u64(seed))
    sheets += network.routes.size + 1
    fitted += check_fitted_maps(network, pins, Printing {
      network_paper: a5,
      route_paper: a5,
      name_size: 8,
    })
  }

  expect fitted * 100 >= sheets * 90
}
