import random
import vectors { vec2 }
import ./courses
import ./editor { Editor }
import ./helpers {
  Tangle, arranged, first_arrangement, id, network_of, routes_text, sample, sample_text, town,
}
import ./route_list { parse }
import ./shapes { Spot, spot_of }

test "an arrangement comes back from its file as it was" (tangle: Tangle, bend: Bend) {
  network = tangle.network()
  var before = tangle.arrangement(network)
  before.bends[(0, 1)] = bend
  text = Layout {}.updated(network, before).to_json()
  expect json.decode_saved<Layout>(text).arrange(network) == before
}

test "pins follow their stops' names when the routes change" {
  old_network = network_of("ABC")
  saved = Layout {}.updated(old_network, arranged(old_network, "A0,0 B2,2 C4,0"))
  network = network_of("DC CBA")
  pins = saved.arrange(network)
  expect pins.pins[id(network, "B")] == Point { x: 2, y: 2 } and pins.is_pinned(id(network, "D"))
}

test "a stop that leaves the list gets its pin back when it returns, unless the spot is taken" {
  full = network_of("ABCD")
  reduced = network_of("AD")
  saved = Layout {}.updated(full, arranged(full, "A0,0 B2,2 C4,2 D6,0"))
  pins = saved.updated(reduced, arranged(reduced, "A0,0 D4,2")).arrange(full)
  expect pins == arranged(full, "A0,0 B2,2 D4,2")
}

// Returns the pins after a change of routes.
fn changed(routes: Str, pins: Str, new_routes: Str) -> Text {
  (before, after) = (network_of(routes), network_of(new_routes))
  var found = List<Text>()
  for stop, pin in Layout {}.updated(before, arranged(before, pins)).arrange(after).pins {
    if pin is some(point) { found.push("{after.stops[stop]}{point.x},{point.y}") }
  }

  found.sorted().join(" ")
}

test "of equally near points, a stop gets one on its street" {
  expect changed("ABC", "A0,3 C3,0", "ABC BC") == "A0,3 B2,1 C3,0"
  expect changed("ABC YZ", "A0,0 C4,0 Y2,0 Z2,5", "ABC YZ BC") == "A0,0 B1,0 C4,0 Y2,0 Z2,5"
}

test "of two stops that are newly pinned, the one that's listed first chooses first" {
  expect changed("ABCD", "A0,0 D2,0", "ABCD BC") == "A0,0 B1,0 C1,-1 D2,0"
  expect changed("ABCD", "A0,0 D2,0", "CB ABCD") == "A0,0 B1,-1 C1,0 D2,0"
}

test "a stop stays in place when it becomes an end or a turn, or has to hold a loop open" {
  expect changed("ABCDE", "A0,0 E8,0", each("ABC", "ABCBA")) == "A0,0 C4,0"
  expect changed("ABCD", "A0,0 D9,0", "ABCA") == "A0,0 B3,0 C6,0"
}

test "a new way between two minor stops pins no stop of the old way" {
  expect changed("ABCDEF", "A0,0 F10,0", "ABCDEF BE") == "A0,0 B2,0 E8,0 F10,0"
  pins = changed("ABCDEF", "A0,0 F10,0", "ABCDEF BXE")
  expect pins.starts_with("A0,0 B2,0 E8,0 F10,0 X") and not pins.ends_with(",0")
}

const gaps: List<Text> = [" ", "  ", "\t", "\u{a0}", "\u{202f}", "\u{3000}", " \u{200b} "]
const unseen: List<Text> = ["", "\u{feff}", "\u{200b}", "\u{200e}", "\u{2060}", "\u{ad}", "\u{a0}"]

// The same words, as they might come from a web page or a word processor.
fn pasted(text: Str, seed: u64) -> Text {
  var rng = random.new(seed)
  lines = text.lines().map(line => {
    spaced = line.replace(":", unseen[rng.below(unseen.size)] + ":")
    (before, after) = (unseen[rng.below(unseen.size)], unseen[rng.below(unseen.size)])
    before + spaced.replace(" ", gaps[rng.below(gaps.size)]) + after
  })

  lines.join("\n")
}

test "lists that look the same have the same routes, and find the same pins" (a: u64, b: u64) {
  plain = sample()
  (first, second) = (parse(pasted(sample_text(), a)), parse(pasted(sample_text(), b)))
  expect first.routes.map(route => (route.number, route.color, route.visits))
    == plain.routes.map(route => (route.number, route.color, route.visits))

  var moved = first_arrangement(plain)
  expect moved.pin(0, Point { x: 99, y: 99 })
  moved.bends[(0, 1)] = :diagonal_first
  saved = Layout {}.updated(first, moved)
  expect saved.arrange(second) == moved
  expect saved.updated(second, moved) == Layout {}.updated(second, moved)
}

// Where a minor stop is on a route's line, and the grid points of that line from pin to pin.
fn place_on_course(network: Network, pins: Arrangement, stop: StopId) -> (Spot, List<Point>) {
  for index, course in courses.follow_all(network, pins) {
    visits = network.routes[index].visits
    at = visits.find_where(visit => visit.stop == stop) else continue
    from = visits[..at].find_last_where(visit => pins.is_pinned(visit.stop)) else panic("a pin")
    ahead = visits[at..].find_where(visit => pins.is_pinned(visit.stop)) else panic("a pin")

    var spot = vec2(0.0, 0.0), street = List<Point>(), reached = 0
    for taken, point in course.points() {
      if course.visits[from] <= reached <= course.visits[at + ahead] { street.push(point) }
      step = course.steps.get(taken) else break
      share = F64(course.visits[at] - reached) / F64(step.length)
      if share >= 0.0 {
        spot = spot_of(point) + vec2(F64(step.dx), F64(step.dy)) * share
      }

      reached += step.length
    }

    return (spot, street)
  }

  panic("every stop is on a route")
}

// A course's distances are rounded to millionths of a step.
const rounding_error = 0.00001

// Saves an arrangement, opens it with other routes, and tries every point for each stop that moved.
fn check_change(before: Network, old_pins: Arrangement, after: Network) {
  file = Layout {}.updated(before, old_pins).to_json()
  pins = json.decode_saved<Layout>(file).arrange(after)
  old_ids = after.stops.map(name => before.stops.find(name))
  var taken = Set<Point>()
  for stop, old_id in old_ids {
    if old_id is some(was) and old_pins.pins[was] is some(pin) {
      expect pins.pins[stop] == pin
      taken.add(pin)
    }
  }

  for stop, old_id in old_ids {
    (some(was), some(pin)) = (old_id, pins.pins[stop]) else continue
    if old_pins.is_pinned(was) { continue }

    (spot, street) = place_on_course(before, old_pins, was)
    moved = (spot_of(pin) - spot).length()
    reach = 2 * shapes.whole(moved) + 2
    for x in (pin.x - reach)..=(pin.x + reach) {
      for y in (pin.y - reach)..=(pin.y + reach) {
        point = Point.of(x, y) else continue
        if taken.has(point) { continue }
        further_by = (spot_of(point) - spot).length() - moved
        expect further_by > -rounding_error
        expect further_by > rounding_error or street.has(pin) or not street.has(point)
      }
    }

    taken.add(pin)
  }
}

test "no change of routes moves a pin, or a minor stop further than it must" (
  a: Tangle,
  b: Tangle,
) {
  before = a.network()
  check_change(before, a.arrangement(before), b.network())
}

test "in a town, no change of routes moves a pin, or a minor stop further than it must" (
  a: u64,
  b: u64,
) {
  (before, pins) = town(a)
  check_change(before, pins, town(b).0)
}

type Offset = Int where -7 <= it <= 7

// The street is short, so that its stops compete for points, with each other and with other pins.
test "on a crowded street, even in the grid's corner, no stop moves further than it must" (
  end: (Offset, Offset),
  others: List<(Offset, Offset)>,
  is_flipped: Bool,
  is_in_corner: Bool,
  stop_count: u8,
  change: Tangle,
) {
  routes = "ABCDEFGHIJK"[..3 + stop_count % 9] + " RSTUVWXYZ"
  before = network_of(routes)
  start = if is_in_corner { grid.edge } else { 0 }
  var pins = arranged(before, "A{start},{start}")
  for at, (x, y) in [end] + others.first_items(9).map(((x, y)) => (x / 3, y / 3)) {
    point = Point.of(start + x, start + y) else continue
    _ = pins.pin(id(before, "R") - 1 + at, point)
  }

  if is_flipped { pins.bends[(0, 1)] = :diagonal_first }
  placement.complete(before, edit pins)
  added = change.network().routes.map(route => {
    route.stops().map(stop => "KJIHGFEDCBA"[stop..stop + 1]).join("Q")
  })

  check_change(before, pins, parse(routes_text(added.join(" ") + " " + routes)))
}

// Up to three of these letters, in any order.
fn some_of(letters: Str, edit rng: random.Rng) -> Text {
  var all = letters.char_list()
  rng.shuffle(edit all)
  all[..rng.below(4)].map(letter => "{letter}").join("")
}

// How the route leaves A.
fn bend_from_a(network: Network, pins: Arrangement, route: Size) -> Bend {
  steps = courses.follow_all(network, pins)[route].steps
  is_from_a = network.routes[route].visits[0].stop == id(network, "A")
  step = if is_from_a { steps[0] } else { steps[steps.size - 1] }
  if step.dx != 0 and step.dy != 0 { :diagonal_first } else { :straight_first }
}

// Route 1 joins A and B. Route 2 does too, by a street of its own, or else goes elsewhere.
test "a street has its latest flip, however its minor stops and its neighbor's change" (
  seed: u64,
  has_neighbor: Bool,
) {
  var rng = random.new(seed), wanted: List<Bend?> = [none, none]
  var layout =
    Layout {}.updated(network_of("AB BZ"), arranged(network_of("AB BZ"), "A0,0 B10,4 Z14,4"))
  for _ in 0..8 {
    first = "A{some_of("CDEF", edit rng)}B"
    second = if has_neighbor {
      "A{some_of("GHIJ", edit rng)}{"KL"[rng.below(2)..][..1]}B"
    } else {
      "BZ"
    }

    routes = [first, second].map(word => if rng.below(2) == 0 { word } else { backward(word) })
    network = network_of(routes.join(" "))
    var editor = Editor.new(network, layout.arrange(network))
    for route, bend in wanted {
      if bend is not none {
        expect bend_from_a(network, editor.arrangement.value, route) == bend
      }
    }

    if rng.below(3) == 0 {
      editor.select(id(network, "A"))
      editor.flip_bend()
      for route in 0..if has_neighbor { 2 } else { 1 } {
        wanted[route] = bend_from_a(network, editor.arrangement.value, route)
      }
    } else if rng.below(3) == 0 {
      continue  // She only exports, which saves nothing.
    }

    layout = json.decode_saved<Layout>(layout.updated(network, editor.arrangement.value).to_json())
  }
}

fn backward(word: Str) -> Text {
  word.char_list().reversed().map(letter => "{letter}").join("")
}

// The pins are A and B, and the street of route 1 is flipped by hand.
fn with_a_flip(routes: Str) -> Layout {
  network = network_of(routes)
  var pins = arranged(network, "A0,0 B10,4")
  stops = network.routes[0].stops()
  pins.bend_along(
    stops[..(stops.find(id(network, "B")) else panic("it gets to B")) + 1],
    :diagonal_first,
  )
  Layout {}.updated(network, pins)
}

// The streets that have that flip after the changes, each of which is saved. In their lists, `=`
// begins a route.
fn flipped_after(saved: Layout, changes: Str) -> Text {
  var layout = copy saved, found = List<Text>()
  for list in changes.split(',') {
    network = parse(list.replace(" ", "\n").replace("=", "route: "))
    pins = layout.arrange(network)
    layout = layout.updated(network, pins)
    found = streets
      .between_pins(network, stop => pins.is_pinned(stop))
      .map(street => if street.first() == id(network, "A") {
        street.stops
      } else {
        street.stops.reversed()
      })
      .filter(stops => pins.bends.get((stops[0], stops[1])) == :diagonal_first)
      .map(stops => stops.map(stop => network.stops[stop]).join(""))
  }

  found.join(" ")
}

test "of several streets between two pins, a flip goes by minor stops, then routes, then order" {
  saved = with_a_flip("AMB ANB")
  expect flipped_after(saved, "=1 A N B =2 A X M B") == "AXMB"
  expect flipped_after(saved, "=2 A Y B =1 B X A") == "AXB"
  expect flipped_after(saved, "=3 A X B =4 A Y B") == "AXB"
  expect flipped_after(with_a_flip("AMBNA"), "=1 A N B X A") == "AXB"
}

test "no other street takes the flip of one that's withdrawn, and it's there if that returns" {
  (routes, other) = each(("AMB ANB", "=2 A N B"), ("AMB AB", "=2 A B"))
  expect flipped_after(with_a_flip(routes), "{other},{other},=2 A Y B") == ""
  expect flipped_after(with_a_flip(routes), "{other},{other} =1 A M B") == "AMB"
  expect flipped_after(with_a_flip("AMB"), "=2 A B =1 A X B") == "AXB"
}

test "a flip outlasts a stop's being renamed in one route at a time" {
  saved = with_a_flip("AMB AMB")
  expect flipped_after(saved, "=1 A X B =2 A M B") == "AXB AMB"
  expect flipped_after(saved, "=1 A X B =2 A M B,=1 A X B =2 A X B") == "AXB"
}

// As earlier versions of the program would have saved it.
fn Layout.older(self, has_streets: Bool) -> Layout {
  kept = @streets.filter(street => has_streets and not street.minor_stops.is_empty())
  Layout { ..self, streets: kept.map(street => DrawnStreet { ..street, routes: none }) }
}

test "the flips in an older layout are carried over" {
  has_streets = each(true, false)
  saved = with_a_flip(each("AB", "AMB", "AMNB")).older(has_streets)
  expect flipped_after(saved, "=1 B X A") == "AXB" and flipped_after(saved, "=1 A B") == "AB"

  beside_a_direct_one = with_a_flip("AMB AB").older(has_streets)
  expect flipped_after(beside_a_direct_one, "=1 A M B =2 A B") == "AMB"
  expect flipped_after(beside_a_direct_one, "=2 A B =1 A X B") == "AXB"
  expect flipped_after(with_a_flip("AB ANB").older(has_streets), "=1 A X B =2 A N B") == "AXB"
}

test "a layout with no flips is saved as it always was" {
  network = network_of("AMB BC")
  layout = Layout {}.updated(network, arranged(network, "A0,0 B10,4 C14,4"))
  expect layout == layout.older(true) and not layout.to_json().contains("routes")
}
