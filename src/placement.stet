// Gives a first pin to each stop that needs one, so that the designer starts from a whole diagram.
import ./arrangement { Arrangement }
import ./grid { Point }
import ./network { Network, StopId }
import ./places { Place }
import ./shapes
import ./sketch
import ./streets { Street }

const tidying_rounds = 8

// Where the minor stops were before the routes changed.
pub type FormerPlaces = Map<StopId, Place>

// If a stop that had a place is newly pinned, every better point was pinned already, or has gone to
// another such stop that's listed before it.
spec fn stays_in_place(
  stop: StopId,
  former: FormerPlaces,
  before: [Point?],
  after: [Point?],
) -> Bool {
  (some(place), some(none), some(some(pin))) =
    (former.get(stop), before.get(stop), after.get(stop)) else return true
  every point: Point {
    if place.prefers(point, pin) { is_spoken_for(point, stop, former, before, after) }
  }
}

spec fn is_spoken_for(
  point: Point,
  stop: Int,
  former: FormerPlaces,
  before: [Point?],
  after: [Point?],
) -> Bool {
  before.has(point)
    or any other, pin in after { other < stop and former.has(other) and pin == point }
}

// Pins every key stop, and enough others to open up loops. No pin that's already there moves.
pub fn complete(network: Network, edit arrangement: Arrangement, former: FormerPlaces = Map()) {
  claim arrangement.has_pins_of(old arrangement)
  claim every stop in 0..arrangement.pins.size {
    stays_in_place(stop, former, old arrangement.pins, arrangement.pins)
  }

  needs_pin = stops_to_pin(network, arrangement, former)
  pin_in_place(edit arrangement, needs_pin, former)
  pin_by_sketch(network, edit arrangement, needs_pin)
}

spec fn adds_only_needed(needs_pin: [Bool], before: Arrangement, after: Arrangement) -> Bool {
  after.has_pins_of(before)
    and every stop, pin in after.pins { needs_pin.get(stop) == true or pin == before.pins[stop] }
}

fn pin_by_sketch(network: Network, edit arrangement: Arrangement, needs_pin: [Bool]) {
  claim adds_only_needed(needs_pin, old arrangement, arrangement)

  var anchors = List<StopId>()
  for stop, is_needed in needs_pin {
    invariant every anchor in anchors { needs_pin.get(anchor) == true }

    if is_needed { anchors.push(stop) }
  }

  fresh = anchors.filter(stop => not arrangement.is_pinned(stop))
  if fresh.is_empty() { return }

  spots = sketch.draw(streets.neighbors(network), anchors, arrangement.pins)
  for index, stop in anchors {
    if not arrangement.is_pinned(stop) {
      pin_near(edit arrangement, stop, shapes.nearest_point(spots[index]))
    }
  }

  all = streets.between_pins(network, stop => needs_pin[stop])
  for _ in 0..tidying_rounds {
    for stop in fresh { tidy(edit arrangement, stop, all) }
  }
}

fn pin_in_place(edit arrangement: Arrangement, needs_pin: [Bool], former: FormerPlaces) {
  claim arrangement.has_pins_of(old arrangement)
  claim every stop in 0..arrangement.pins.size {
    stays_in_place(stop, former, old arrangement.pins, arrangement.pins)
  }

  claim every stop, is_needed in needs_pin {
    if is_needed and former.has(stop) { arrangement.is_pinned(stop) }
  }

  var taken = Set.of(arrangement.pins.filter_map(pin => pin))
  for stop, is_needed in needs_pin {
    invariant arrangement.has_pins_of(old arrangement)
    invariant every later in stop..arrangement.pins.size {
      arrangement.pins[later] == (old arrangement.pins)[later]
    }

    invariant every held in taken {
      is_spoken_for(held, stop, former, old arrangement.pins, arrangement.pins)
    }

    invariant every earlier in 0..stop {
      stays_in_place(earlier, former, old arrangement.pins, arrangement.pins)
    }

    if not is_needed or arrangement.is_pinned(stop) { continue }
    place = former.get(stop) else continue
    point = place.nearest_free_point(taken)
    if not arrangement.pin(stop, point) { panic("that point is free") }
    taken.add(point)
  }
}

fn stops_to_pin(network: Network, arrangement: Arrangement, former: FormerPlaces) -> List<Bool> {
  var needs_pin = streets.key_stops(network)
  for stop, pin in arrangement.pins {
    if pin is not none { needs_pin[stop] = true }
  }

  // Of several new streets between the same two stops, only the shortest can run direct. One whose
  // stops were there before keeps its line, since pins wouldn't move them.
  var joined = Set<(StopId, StopId)>()
  all = streets.between_pins(network, stop => needs_pin[stop])
  for street in all.sorted_by(street => (not had_stops(street, former), street.stops.size)) {
    ends = (min(street.first(), street.last()), max(street.first(), street.last()))
    is_new = not (arrangement.is_pinned(ends.0) and arrangement.is_pinned(ends.1))
    is_rival = not joined.add(ends) and is_new and not had_stops(street, former)
    parts = if street.is_closed() { 4 } else if is_rival { 3 } else { 1 }
    gaps = street.stops.size - 1
    for part in 1..parts {
      needs_pin[street.stops[(gaps * part + parts / 2) / parts]] = true
    }
  }

  needs_pin
}

fn had_stops(street: Street, former: FormerPlaces) -> Bool {
  street.minor_stops().any(stop => former.has(stop))
}

fn pin_near(edit arrangement: Arrangement, stop: StopId, wanted: Point) {
  claim arrangement.differs_only_at(stop, old arrangement)

  for reach in 0..=(2 * grid.edge) {
    for point in grid.points_around(wanted, reach) {
      if arrangement.pin(stop, point) { return }
    }
  }

  panic("the grid has room for every stop")
}

// A street as it's seen from one of its ends.
data Arm { far_end: Point, wanted_length: F64 }

// Moves a stop to the best point nearby.
fn tidy(edit arrangement: Arrangement, stop: StopId, all: [Street]) {
  claim arrangement.differs_only_at(stop, old arrangement)

  here = arrangement.place_of(stop)
  var arms = List<Arm>(), obstacles = List<(Point, Point)>()
  for street in all {
    (from, to) = street.ends(arrangement)
    wanted_length = sketch.stop_spacing * F64(street.stops.size - 1)
    if from == here or to == here {
      arms.push(Arm { far_end: if from == here { to } else { from }, wanted_length })
    } else if distance_to_street(here, from, to) < 6.0 {
      obstacles.push((from, to))
    }
  }

  var best = here, lowest = untidiness(here, arms, obstacles)
  for point in grid.points_around(here, 2) {
    if arms.any(arm => arm.far_end == point) { continue }
    cost = untidiness(point, arms, obstacles)
    if cost < lowest and arrangement.stop_at(point) is none { (best, lowest) = (point, cost) }
  }

  if not arrangement.pin(stop, best) { panic("that point is free") }
}

fn distance_to_street(point: Point, from: Point, to: Point) -> F64 {
  shapes.distance_to_segment(shapes.spot_of(point), shapes.spot_of(from), shapes.spot_of(to))
}

// Counts against bends, streets of the wrong length, narrow forks, and crowding. The weights were
// chosen by eye.
fn untidiness(point: Point, arms: [Arm], obstacles: [(Point, Point)]) -> F64 {
  lines = arms.map(arm => shapes.spot_of(arm.far_end) - shapes.spot_of(point))
  var cost = 0.0
  for index, arm in arms {
    if not point.is_in_line_with(arm.far_end) { cost += 1.5 }
    stretch = (lines[index].length() / arm.wanted_length).ln()
    cost += stretch * stretch * if stretch < 0.0 { 20.0 } else { 5.0 }
    for other in lines[..index] {
      cosine = other.normalize_or_zero().dot(lines[index].normalize_or_zero())
      cost += if cosine > 0.75 { 5.0 } else if cosine > 0.1 { 1.0 } else { 0.0 }
    }
  }

  for (from, to) in obstacles {
    cost += 3.0 * max(1.9 - distance_to_street(point, from, to), 0.0)
  }

  cost
}
