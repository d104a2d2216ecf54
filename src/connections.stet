// Decides at which stops a sheet numbers each route. It goes by the routes' lists alone.
import ./network { Network, Route, StopId, Visit }

spec fn both_serve(own: Route, other: Route, stop: Int) -> Bool {
  own.is_due_at(stop) and other.is_due_at(stop)
}

spec fn is_end(route: Route, stop: Int) -> Bool {
  any at, visit in route.visits {
    visit.stop == stop and (at == 0 or at == route.visits.size - 1)
  }
}

spec fn are_neighbors(visits: [Visit], a: Int, b: Int) -> Bool {
  any at in 1..visits.size {
    (visits[at - 1].stop == a and visits[at].stop == b)
      or (visits[at - 1].stop == b and visits[at].stop == a)
  }
}

spec fn is_junction(own: Route, other: Route, stop: Int) -> Bool {
  is_end(own, stop) or is_end(other, stop) or any next: StopId {
    are_neighbors(own.visits, stop, next) != are_neighbors(other.visits, stop, next)
  }
}

spec fn is_served_junction(own: Route, other: Route, stop: Int) -> Bool {
  both_serve(own, other, stop) and is_junction(own, other, stop)
}

spec fn is_first_change(own: Route, other: Route, stop: Int) -> Bool {
  any at, visit in own.visits {
    visit.stop == stop
      and visit.is_served
      and other.is_due_at(stop)
      and every earlier in own.visits[..at] {
        not (earlier.is_served and other.is_due_at(earlier.stop))
      }
  }
}

spec fn is_numbered(own: Route, other: Route, stop: Int) -> Bool {
  can_change_at_a_junction = any change: StopId { is_served_junction(own, other, change) }

  is_served_junction(own, other, stop)
    or (not can_change_at_a_junction and is_first_change(own, other, stop))
}

// For each route, the stops that have its badge on the network's sheet or the `featured` route's.
pub fn on_sheet(network: Network, featured: Size?) -> List<Set<StopId>> {
  claim result.size == network.routes.size
  claim if featured is some(own) {
    every at, other in network.routes {
      every stop: StopId {
        result[at].has(stop) == is_numbered(network.routes[own], other, stop)
      }
    }
  }

  // No route is numbered where a passenger can't change to it.
  claim if featured is some(own) {
    every at, other in network.routes {
      every stop in result[at] { both_serve(network.routes[own], other, stop) }
    }
  }

  // Every route that a passenger can change to is numbered at a stop where she can.
  claim if featured is some(own) {
    every at, other in network.routes {
      if any stop: StopId { both_serve(network.routes[own], other, stop) } {
        any stop in result[at] { both_serve(network.routes[own], other, stop) }
      }
    }
  }

  network.routes.map(route => {
    if featured is some(own) { numbered_stops(network.routes[own], route) } else { ends(route) }
  })
}

fn ends(route: Route) -> Set<StopId> {
  Set.of([route.visits[0].stop, route.visits[route.visits.size - 1].stop])
}

// The stops that have `other`'s badge on the sheet of `own`. If those are the same route, they're
// its ends.
fn numbered_stops(own: Route, other: Route) -> Set<StopId> {
  claim every stop: StopId { result.has(stop) == is_numbered(own, other, stop) }
  claim if any stop: StopId { both_serve(own, other, stop) } {
    any stop in result { both_serve(own, other, stop) }
  }

  var stops = served_junctions(own, other)

  // They may meet and part only at stops that one of them skips, and yet both serve one between.
  if stops.is_empty() and first_change(own, other) is some(first) { stops.add(first) }

  stops
}

// Leaves out those that either route skips, since nobody can change there.
fn served_junctions(own: Route, other: Route) -> Set<StopId> {
  claim every stop: StopId { result.has(stop) == is_served_junction(own, other, stop) }

  listed = own.visits.map(visit => visit.stop)
  Set.of(
    listed.filter(
      stop => own.serves(stop) and other.serves(stop) and meet_or_part(own, other, stop)
    )
  )
}

fn first_change(own: Route, other: Route) -> StopId? {
  claim every stop: StopId { (result == stop) == is_first_change(own, other, stop) }

  own.visits.first_where(visit => visit.is_served and other.serves(visit.stop))?.stop
}

// The stop has to be on both lists.
fn meet_or_part(own: Route, other: Route, stop: StopId) -> Bool {
  claim result == is_junction(own, other, stop)

  own.has_end_at(stop) or other.has_end_at(stop) or neighbors(own, stop) != neighbors(other, stop)
}

fn neighbors(route: Route, stop: StopId) -> Set<StopId> {
  claim every next: StopId { result.has(next) == are_neighbors(route.visits, stop, next) }

  var found = Set<StopId>()
  for at in 1..route.visits.size {
    (from, to) = (route.visits[at - 1].stop, route.visits[at].stop)
    if from == stop { found.add(to) }
    if to == stop { found.add(from) }
  }

  found
}
