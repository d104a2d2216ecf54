// The arrangement as it's saved. It goes by the stops' names, so it outlasts changes to the routes.
import json { Json }
import ./arrangement { Arrangement }
import ./bends
import ./grid { Bend, Coordinate, Point }
import ./network { Network, StopId, key_of }
import ./placement
import ./places
import ./streets

pub data Pin { stop: Text, x: Coordinate, y: Coordinate }
pub data ChosenBend { from: Text, toward: Text, is_diagonal_first: Bool }

// A street as it was drawn. It tells where its minor stops were, once the routes have changed.
pub data DrawnStreet { from: Point, to: Point, is_diagonal_first: Bool, minor_stops: List<Text> }
  where from != to

pub data Layout {
  pins: List<Pin> = [],
  bends: List<ChosenBend> = [],
  streets: List<DrawnStreet> = [],
}

pub Layout is Json { is_saved = true }

fn ids_by_name(network: Network) -> Map<Text, StopId> {
  var ids = Map<Text, StopId>()
  for stop, name in network.stops { ids[key_of(name)] = stop }
  ids
}

// Returns the saved arrangement, with pins added for any stops that now need them.
pub fn Layout.arrange(self, network: Network) -> Arrangement {
  ids = ids_by_name(network)
  var arrangement = Arrangement.new(network.stops.size)
  for pin in @pins {
    stop = ids.get(key_of(pin.stop)) else continue

    // A stop that's back in service may find its spot taken. It's then placed as a new one is.
    _ = arrangement.pin(stop, Point { x: pin.x, y: pin.y })
  }

  for bend in @bends {
    from = ids.get(key_of(bend.from)) else continue
    toward = ids.get(key_of(bend.toward)) else continue
    arrangement.bends[(from, toward)] = bend_of(bend.is_diagonal_first)
  }

  var former = placement.Former()
  for street in @streets {
    bend = bend_of(street.is_diagonal_first)
    for at, place in places.between(street.from, street.to, bend, street.minor_stops.size) {
      if ids.get(key_of(street.minor_stops[at])) is some(stop) { former[stop] = place }
    }
  }

  placement.complete(network, edit arrangement, former)
  arrangement
}

fn bend_of(is_diagonal_first: Bool) -> Bend {
  if is_diagonal_first { :diagonal_first } else { :straight_first }
}

// Only those that have minor stops.
fn drawn_streets(network: Network, arrangement: Arrangement) -> List<DrawnStreet> {
  chosen = bends.choose(network, arrangement)
  all = streets.between_pins(network, stop => arrangement.is_pinned(stop))
  all.filter(street => not street.minor_stops().is_empty()).map(street => {
    (from, to) = street.ends(arrangement)
    bend = chosen.get(street.hop_from_first()) else panic("every street has a bend")
    minor_stops = street.minor_stops().map(stop => network.stops[stop])
    DrawnStreet { from, to, is_diagonal_first: bend is :diagonal_first, minor_stops }
  })
}

// Returns the layout to save. It keeps what this one has for stops that the network lacks, so that
// a slip in the list of routes loses nothing. Those come last, and so have the last claim to a
// spot.
pub fn Layout.updated(self, network: Network, arrangement: Arrangement) -> Layout {
  var layout = Layout { streets: drawn_streets(network, arrangement) }
  for stop, pin in arrangement.pins {
    if pin is some(point) {
      layout.pins.push(Pin { stop: network.stops[stop], x: point.x, y: point.y })
    }
  }

  for (from, toward), bend in arrangement.bends {
    layout.bends.push(ChosenBend {
      from: network.stops[from],
      toward: network.stops[toward],
      is_diagonal_first: bend is :diagonal_first,
    })
  }

  ids = ids_by_name(network)
  layout.pins.append(@pins.filter(pin => not ids.has(key_of(pin.stop))))
  layout.bends.append(@bends.filter(bend => {
    not (ids.has(key_of(bend.from)) and ids.has(key_of(bend.toward)))
  }))

  layout
}

pub fn Layout.to_json(self) -> Text { json.pretty(json.encode(self)) + "\n" }
