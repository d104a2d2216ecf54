// Chooses which way each street bends, where the designer hasn't.
import ./arrangement { Arrangement, Hop }
import ./grid { Bend, Heading, Link, Point }
import ./network { Network, StopId }
import ./streets { Street }

// A street that runs over another stop or along another street suggests a connection that isn't
// there, which is worse than a corner.
const cost_of_covering_a_pin = 30
const cost_of_a_shared_step = 8

// For a route's turn at a pin, by eighths of a circle.
const turn_costs = [0, 1, 3, 7, 12]

// What the streets that are already laid mean for the next one.
type Site {
  pins: Set<Point>,
  // For each way out of a stop, the other ways out that routes connect it to.
  onward: Map<Hop, List<Hop>>,
  headings: Map<Hop, Heading> = Map(),
  streets_on: Map<Link, Int> = Map(),
}

// Returns the bend of every street, as it's seen from each of its ends.
pub fn choose(network: Network, arrangement: Arrangement) -> Map<Hop, Bend> {
  all = streets.between_pins(network, stop => arrangement.is_pinned(stop))
  var site = Site {
    pins: Set.of(arrangement.pins.filter_map(pin => pin)),
    onward: onward_hops(network),
  }

  var chosen = all.map(street => by_hand(arrangement.bends, street.stops) else Bend.straight_first)
  for index, street in all { site.lay(street, street.ends(arrangement), chosen[index], 1) }

  // The second round lets the early streets respond to the later ones.
  for _ in 0..2 {
    for index, street in all {
      ends = street.ends(arrangement)
      if by_hand(arrangement.bends, street.stops) is not none or ends.0.is_in_line_with(ends.1) {
        continue
      }

      bend = chosen[index]
      site.lay(street, ends, bend, -1)
      if site.cost(street, ends, bend.flipped()) < site.cost(street, ends, bend) {
        chosen[index] = bend.flipped()
      }

      site.lay(street, ends, chosen[index], 1)
    }
  }

  var bends = Map<Hop, Bend>()
  for index, street in all {
    bends[street.hop_from_first()] = chosen[index]
    bends[street.hop_from_last()] = chosen[index].flipped()
  }

  bends
}

// The bend that she chose for the street through these stops, as it's seen from the first. She may
// have chosen it from either end.
pub fn by_hand<Stop: Key + Copy>(chosen: Map<(Stop, Stop), Bend>, stops: [Stop]) -> Bend? {
  last = stops.size - 1
  chosen.get((stops[0], stops[1]))
    else chosen.get((stops[last], stops[last - 1])).map(bend => bend.flipped())
}

fn onward_hops(network: Network) -> Map<Hop, List<Hop>> {
  var onward = Map<Hop, List<Hop>>()
  for route in network.routes {
    for at in 2..route.visits.size {
      stop: StopId = route.visits[at - 1].stop
      back = (stop, route.visits[at - 2].stop)
      ahead = (stop, route.visits[at].stop)
      if back == ahead { continue }
      onward.get_or_insert(back, []).push(ahead)
      onward.get_or_insert(ahead, []).push(back)
    }
  }

  onward
}

// Lays a street if `change` is 1, and takes it up again if it's -1.
fn Site.lay(edit self, street: Street, ends: (Point, Point), bend: Bend, change: Int) {
  steps = grid.steps_between(ends.0, ends.1, bend)
  for link in grid.links_along(ends.0, steps) { @streets_on.get_or_insert(link, 0) += change }
  @headings[street.hop_from_first()] = steps[0]
  @headings[street.hop_from_last()] = steps[steps.size - 1].opposite()
}

fn Site.cost(self, street: Street, ends: (Point, Point), bend: Bend) -> Int {
  steps = grid.steps_between(ends.0, ends.1, bend)
  covered = grid.points_along(ends.0, steps)[1..steps.size].count(point => @pins.has(point))
  shared = grid.links_along(ends.0, steps).count(link => (@streets_on.get(link) else 0) > 0)
  covered * cost_of_covering_a_pin
    + shared * cost_of_a_shared_step
    + @cost_of_turns(street.hop_from_first(), steps[0])
    + @cost_of_turns(street.hop_from_last(), steps[steps.size - 1].opposite())
}

fn Site.cost_of_turns(self, hop: Hop, heading: Heading) -> Int {
  others = @onward.get(hop) else return 0
  others.sum(other => {
    leaving = @headings.get(other) else panic("every street has been laid")
    turn_costs[heading.opposite().turn_to(leaving).abs()]
  })
}
