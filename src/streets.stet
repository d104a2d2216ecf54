// Cuts the network into streets. A street leads from one pinned stop to the next, with only minor
// stops between, and every route that enters it drives its whole length.
import ./arrangement { Arrangement, Hop }
import ./grid { Point }
import ./network { Network, StopId }

pub data Street { stops: List<StopId> } where stops.size >= 2

pub fn Street.first(self) -> StopId { @stops[0] }

pub fn Street.last(self) -> StopId { @stops[@stops.size - 1] }

pub fn Street.minor_stops(self) -> [StopId] { @stops[1..@stops.size - 1] }

pub fn Street.hop_from_first(self) -> Hop { (@stops[0], @stops[1]) }

pub fn Street.hop_from_last(self) -> Hop { (@last(), @stops[@stops.size - 2]) }

// A street that comes back to its own start has no length to space its stops along.
pub fn Street.is_closed(self) -> Bool { @first() == @last() }

pub fn Street.ends(self, arrangement: Arrangement) -> (Point, Point) {
  (arrangement.place_of(@first()), arrangement.place_of(@last()))
}

// For each stop, the stops that come just before or after it on any route.
pub fn neighbors(network: Network) -> List<List<StopId>> {
  var found = List.filled(network.stops.size, List<StopId>())
  for route in network.routes {
    for at in 1..route.visits.size {
      (a, b) = (route.visits[at - 1].stop, route.visits[at].stop)
      found[a].push_unique(b)
      found[b].push_unique(a)
    }
  }

  found
}

// For each hop, the numbers of the routes that drive it, either way.
pub fn route_numbers(network: Network) -> Map<Hop, List<Text>> {
  var numbers = Map<Hop, List<Text>>()
  for route in network.routes {
    for at in 1..route.visits.size {
      (a, b) = (route.visits[at - 1].stop, route.visits[at].stop)
      for hop in [(a, b), (b, a)] { numbers.get_or_insert(hop, []).push_unique(route.number) }
    }
  }

  numbers
}

pub fn Street.routes_in(self, numbers: Map<Hop, List<Text>>) -> List<Text> {
  numbers.get(@hop_from_first()) else panic("every street is driven")
}

// For each stop, whether streets meet there, or a route ends or turns back there. Such a key stop
// isn't simply between two others, so it always needs a pin.
pub fn key_stops(network: Network) -> List<Bool> {
  var is_key = neighbors(network).map(others => others.size != 2)
  for route in network.routes {
    visits = route.visits
    for at, visit in visits {
      if at == 0 or at == visits.size - 1 or visits[at - 1].stop == visits[at + 1].stop {
        is_key[visit.stop] = true
      }
    }
  }

  is_key
}

// Lists each street once, in the direction that it's first driven. Every key stop must be pinned.
pub fn between_pins(network: Network, is_pinned: fn(StopId) -> Bool) -> List<Street> {
  var streets = List<Street>(), seen = Set<Hop>()
  for route in network.routes {
    var stops = List<StopId>()
    for visit in route.visits {
      stops.push(visit.stop)
      if stops.size == 1 or not is_pinned(visit.stop) { continue }

      street = Street { stops: replace(edit stops, [visit.stop]) }
      if seen.has(street.hop_from_first()) { continue }
      seen.extend([street.hop_from_first(), street.hop_from_last()])
      streets.push(street)
    }
  }

  streets
}

// Whether there are enough pins to give every stop a place.
pub fn are_held(network: Network, arrangement: Arrangement) -> Bool {
  for stop, is_key in key_stops(network) {
    if is_key and not arrangement.is_pinned(stop) { return false }
  }

  not between_pins(network, stop => arrangement.is_pinned(stop)).any(street => street.is_closed())
}
