// The arrangement as it's saved. It goes by the stops' names, so it outlasts changes to the routes.
import json { Json }
import ./arrangement { Arrangement }
import ./bends
import ./flips { Earlier, Named }
import ./grid { Bend, Coordinate, Point }
import ./network { Network, StopId, key_of }
import ./placement
import ./places
import ./streets

pub data Pin { stop: Text, x: Coordinate, y: Coordinate }
pub data ChosenBend { from: Text, toward: Text, is_diagonal_first: Bool }

// A street as it was drawn. Once the routes have changed, it tells where its minor stops were, and
// which street had which flip.
pub data DrawnStreet {
  from: Point,
  to: Point,
  is_diagonal_first: Bool,
  minor_stops: List<Text>,
  // The numbers of those that drove it. It's none if the layout has no flips, or is an older one.
  routes: List<Text>? = none,
} where from != to

pub data Layout {
  pins: List<Pin> = [],
  bends: List<ChosenBend> = [],
  streets: List<DrawnStreet> = [],
}

pub Layout is Json { is_saved = true }

fn ids_by_name(network: Network) -> Map<Text, StopId> {
  var ids = Map<Text, StopId>()
  for stop, name in network.stops { ids[key_of(name)] = stop }
  ids
}

// Returns the saved arrangement, with pins added for any stops that now need them.
pub fn Layout.arrange(self, network: Network) -> Arrangement {
  ids = ids_by_name(network)
  var arrangement = Arrangement.new(network.stops.size)
  for pin in @pins {
    stop = ids.get(key_of(pin.stop)) else continue

    // A stop that's back in service may find its spot taken. It's then placed as a new one is.
    _ = arrangement.pin(stop, Point { x: pin.x, y: pin.y })
  }

  for bend in @bends {
    from = ids.get(key_of(bend.from)) else continue
    toward = ids.get(key_of(bend.toward)) else continue
    arrangement.bends[(from, toward)] = bend_of(bend.is_diagonal_first)
  }

  var former = placement.Former()
  for street in @streets {
    bend = bend_of(street.is_diagonal_first)
    for at, place in places.between(street.from, street.to, bend, street.minor_stops.size) {
      if ids.get(key_of(street.minor_stops[at])) is some(stop) { former[stop] = place }
    }
  }

  placement.complete(network, edit arrangement, former)
  if not @bends.is_empty() {
    flips.carry_over(@earlier_streets(), network, edit arrangement)
  }

  arrangement
}

// The bends that were chosen by hand, by the keys of each hop's stops.
type Flips = Map<(Text, Text), Bend>

fn flip_of(stops: [Text], chosen: Flips) -> Bend? {
  last = stops.size - 1
  chosen.get((stops[0], stops[1]))
    else chosen.get((stops[last], stops[last - 1])).map(bend => bend.flipped())
}

fn Layout.earlier_streets(self) -> List<Earlier> {
  chosen = Map.of(@bends, bend => {
    ((key_of(bend.from), key_of(bend.toward)), bend_of(bend.is_diagonal_first))
  })

  var holders = Map<Point, Text>()
  for pin in @pins {
    _ = holders.get_or_insert(Point { x: pin.x, y: pin.y }, key_of(pin.stop))
  }

  var earlier = List<Earlier>(), joined = Set<(Text, Text)>()
  for drawn in @streets {
    (some(from), some(to)) = (holders.get(drawn.from), holders.get(drawn.to)) else continue
    street = Named {
      stops: [from] + drawn.minor_stops.map(name => key_of(name)) + [to],
      routes: Set.of((drawn.routes else []).map(number => key_of(number))),
    }

    joined.add(street.pins())
    earlier.push(Earlier { flip: flip_of(street.stops, chosen), street, is_certain: true })
  }

  // Older layouts list no direct streets, and the oldest list none at all.
  lists_direct_streets = @streets.any(drawn => drawn.routes is not none)
  for street in flipped_streets(chosen, Set.of(@pins.map(pin => key_of(pin.stop)))) {
    if not joined.has(street.pins()) or (street.is_direct() and not lists_direct_streets) {
      earlier.push(Earlier { flip: flip_of(street.stops, chosen), street, is_certain: false })
    }
  }

  earlier
}

// Follows the flipped hops from pin to pin, and lists each street once.
fn flipped_streets(chosen: Flips, pinned: Set<Text>) -> List<Named> {
  onward = chosen.keys().group_by(hop => copy hop.0)
  var found = List<Named>(), seen = Set<(Text, Text)>()
  for (from, toward), _ in chosen {
    if not pinned.has(from) or seen.has((from, toward)) { continue }
    var stops: List<Text> = [from, toward]
    while not pinned.has(stops[stops.size - 1]) {
      hops = onward.get(stops[stops.size - 1]) else break
      hop = hops.first_where(hop => not stops.has(hop.1)) else break
      stops.push(hop.1)
    }

    if pinned.has(stops[stops.size - 1]) {
      seen.add((stops[stops.size - 1], stops[stops.size - 2]))
      found.push(Named { stops })
    }
  }

  found
}

fn bend_of(is_diagonal_first: Bool) -> Bend {
  if is_diagonal_first { :diagonal_first } else { :straight_first }
}

// Only those that have minor stops, unless there are flips to keep track of.
fn drawn_streets(network: Network, arrangement: Arrangement, has_flips: Bool) -> List<DrawnStreet> {
  chosen = bends.choose(network, arrangement)
  numbers = if has_flips { some(streets.route_numbers(network)) } else { none }
  all = streets.between_pins(network, stop => arrangement.is_pinned(stop))
  all.filter(street => has_flips or not street.minor_stops().is_empty()).map(street => {
    (from, to) = street.ends(arrangement)
    bend = chosen.get(street.hop_from_first()) else panic("every street has a bend")
    minor_stops = street.minor_stops().map(stop => network.stops[stop])
    routes = numbers.map(by_hop => street.routes_in(by_hop))
    DrawnStreet { from, to, is_diagonal_first: bend is :diagonal_first, minor_stops, routes }
  })
}

// Returns the layout to save. It keeps what this one has for stops that the network lacks, so that
// a slip in the list of routes loses nothing. Those come last, and so have the last claim to a
// spot.
pub fn Layout.updated(self, network: Network, arrangement: Arrangement) -> Layout {
  var layout = Layout {}
  for stop, pin in arrangement.pins {
    if pin is some(point) {
      layout.pins.push(Pin { stop: network.stops[stop], x: point.x, y: point.y })
    }
  }

  for (from, toward), bend in arrangement.bends {
    layout.bends.push(ChosenBend {
      from: network.stops[from],
      toward: network.stops[toward],
      is_diagonal_first: bend is :diagonal_first,
    })
  }

  ids = ids_by_name(network)
  layout.pins.append(@pins.filter(pin => not ids.has(key_of(pin.stop))))
  layout.bends.append(@bends.filter(bend => {
    not (ids.has(key_of(bend.from)) and ids.has(key_of(bend.toward)))
  }))

  layout.streets = drawn_streets(network, arrangement, not layout.bends.is_empty())
  layout
}

pub fn Layout.to_json(self) -> Text { json.pretty(json.encode(self)) + "\n" }
