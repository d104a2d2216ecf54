// Decides at which stops a sheet numbers each route. It goes by the routes' lists alone.
import ./network { Network, Route, StopId }

// For each route, the stops that have its badge on the network's sheet or the `featured` route's.
pub fn on_sheet(network: Network, featured: Size?) -> List<Set<StopId>> {
  network.routes.map(route => {
    if featured is some(own) { numbered_stops(network.routes[own], route) } else { ends(route) }
  })
}

fn ends(route: Route) -> Set<StopId> {
  Set.of([route.visits[0].stop, route.visits[route.visits.size - 1].stop])
}

// The stops that have `other`'s badge on the sheet of `own`. If those are the same route, they're
// its ends.
fn numbered_stops(own: Route, other: Route) -> Set<StopId> {
  var stops = Set<StopId>()
  for visit in own.visits {
    // A badge at a stop that its route skips would show it as serving that stop.
    if other.serves(visit.stop) and meet_or_part(own, other, visit.stop) { stops.add(visit.stop) }
  }

  // They may meet and part only at stops that one of them skips, and yet both serve one between.
  if not stops.any(stop => own.serves(stop))
      and own.visits.first_where(visit => visit.is_served and other.serves(visit.stop))
        is some(first) {
    stops.add(first.stop)
  }

  stops
}

// The stop has to be on both lists.
fn meet_or_part(own: Route, other: Route, stop: StopId) -> Bool {
  own.has_end_at(stop) or other.has_end_at(stop) or neighbors(own, stop) != neighbors(other, stop)
}

fn neighbors(route: Route, stop: StopId) -> Set<StopId> {
  var found = Set<StopId>()
  for at in 1..route.visits.size {
    (from, to) = (route.visits[at - 1].stop, route.visits[at].stop)
    if from == stop { found.add(to) }
    if to == stop { found.add(from) }
  }

  found
}
