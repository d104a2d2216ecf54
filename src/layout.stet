// The arrangement as it's saved. It goes by the stops' names, so it outlasts changes to the routes.
import json { Json }
import ./arrangement { Arrangement }
import ./bends
import ./flips
import ./grid { Bend, Coordinate, Point }
import ./network { Network, StopId, key_of }
import ./placement
import ./places
import ./streets

pub data Pin { stop: Text, x: Coordinate, y: Coordinate }
pub data ChosenBend { from: Text, toward: Text, is_diagonal_first: Bool }

// A street as it was drawn. Once the routes have changed, it tells where its minor stops were, and
// which street had which flip.
pub data DrawnStreet {
  from: Point,
  to: Point,
  is_diagonal_first: Bool,
  minor_stops: List<Text>,
  // The numbers of those that drove it, if the layout lists every street.
  routes: List<Text>? = none,
} where from != to

pub data Layout {
  pins: List<Pin> = [],
  bends: List<ChosenBend> = [],
  streets: List<DrawnStreet> = [],
}

pub Layout is Json { is_saved = true }

// Which streets a layout lists. One with flips lists every street, with its routes. One with no
// flips lists only those that have minor stops, as every older layout does. The oldest list none.
pub type Listing = every_street | with_minor_stops

// The file has no field for this, so it goes by whether the streets have their routes.
pub fn Layout.listing(self) -> Listing {
  if @streets.any(street => street.routes is not none) { :every_street } else { :with_minor_stops }
}

fn bend_of(is_diagonal_first: Bool) -> Bend {
  if is_diagonal_first { :diagonal_first } else { :straight_first }
}

pub fn ChosenBend.bend(self) -> Bend { bend_of(@is_diagonal_first) }

fn ids_by_name(network: Network) -> Map<Text, StopId> {
  var ids = Map<Text, StopId>()
  for stop, name in network.stops { ids[key_of(name)] = stop }
  ids
}

// Returns the saved arrangement, with pins added for any stops that now need them.
pub fn Layout.arrange(self, network: Network) -> Arrangement {
  ids = ids_by_name(network)
  var arrangement = Arrangement.new(network.stops.size)
  for pin in @pins {
    stop = ids.get(key_of(pin.stop)) else continue

    // A stop that's back in service may find its spot taken. It's then placed as a new one is.
    _ = arrangement.pin(stop, Point { x: pin.x, y: pin.y })
  }

  for bend in @bends {
    from = ids.get(key_of(bend.from)) else continue
    toward = ids.get(key_of(bend.toward)) else continue
    arrangement.bends[(from, toward)] = bend.bend()
  }

  var former = placement.FormerPlaces()
  for street in @streets {
    bend = bend_of(street.is_diagonal_first)
    for at, place in places.between(street.from, street.to, bend, street.minor_stops.size) {
      if ids.get(key_of(street.minor_stops[at])) is some(stop) { former[stop] = place }
    }
  }

  placement.complete(network, edit arrangement, former)
  if not @bends.is_empty() { flips.carry_over(self, network, edit arrangement) }
  arrangement
}

fn drawn_streets(
  network: Network,
  arrangement: Arrangement,
  listing: Listing,
) -> List<DrawnStreet> {
  chosen = bends.choose(network, arrangement)
  numbers = if listing is :every_street { some(streets.route_numbers(network)) } else { none }
  all = streets.between_pins(network, stop => arrangement.is_pinned(stop))
  all
    .filter(street => listing is :every_street or not street.minor_stops().is_empty())
    .map(street => {
      (from, to) = street.ends(arrangement)
      bend = chosen.get(street.hop_from_first()) else panic("every street has a bend")
      minor_stops = street.minor_stops().map(stop => network.stops[stop])
      routes = numbers.map(by_hop => street.routes_in(by_hop))
      DrawnStreet { from, to, is_diagonal_first: bend is :diagonal_first, minor_stops, routes }
    })
}

// Returns the layout to save. It keeps what this one has for stops that the network lacks, so that
// a slip in the list of routes loses nothing. Those come last, and so have the last claim to a
// spot.
pub fn Layout.updated(self, network: Network, arrangement: Arrangement) -> Layout {
  var layout = Layout {}
  for stop, pin in arrangement.pins {
    if pin is some(point) {
      layout.pins.push(Pin { stop: network.stops[stop], x: point.x, y: point.y })
    }
  }

  for (from, toward), bend in arrangement.bends {
    layout.bends.push(ChosenBend {
      from: network.stops[from],
      toward: network.stops[toward],
      is_diagonal_first: bend is :diagonal_first,
    })
  }

  ids = ids_by_name(network)
  layout.pins.append(@pins.filter(pin => not ids.has(key_of(pin.stop))))
  layout.bends.append(@bends.filter(bend => {
    not (ids.has(key_of(bend.from)) and ids.has(key_of(bend.toward)))
  }))

  listing: Listing = if layout.bends.is_empty() { :with_minor_stops } else { :every_street }
  layout.streets = drawn_streets(network, arrangement, listing)
  layout
}

pub fn Layout.to_json(self) -> Text { json.pretty(json.encode(self)) + "\n" }
