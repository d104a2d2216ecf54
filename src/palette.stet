// Colors the routes that have no `color:` line, so that a passenger can tell them from the others.
import ./network { Color, Route, StopId }

// Neighbors in this list are easy to tell apart.
const colors: List<u32> = [
  0xd7263d, 0x1b6fd1, 0x1f9d55, 0xf29f05, 0x8e44ad, 0x00a6b4, 0xe8599b, 0x8c5a2b,
  0x8ab611, 0x283a8f, 0xf0622a, 0x0b6655, 0x6fb7f0, 0x8a1538, 0xb79ae0, 0x8a7d00,
]

// How much each color is used so far.
type Usage { routes: Map<Color, Int> = Map(), visits: Map<(StopId, Color), Int> = Map() }

// The color for the route at this position in the list, unless another route has it.
pub fn first_choice(position: Size) -> Color { Color.of_bits(colors[position % colors.size]) }

// Gives each route that isn't in `by_hand` the color that's least used along its way, and of those
// the one that's least used anywhere.
pub fn tell_apart(edit routes: [Route], by_hand: Set<Size>) {
  var usage = Usage {}
  for position in by_hand { usage.add(routes[position]) }

  for position, edit route in routes {
    if by_hand.has(position) { continue }
    choices = List.filled_by(colors.size, at => first_choice(position + at))
    route.color = choices.min_by(color => usage.of(color, route)) else panic("there are colors")
    usage.add(route)
  }
}

fn Usage.add(edit self, route: Route) {
  @routes.increment(route.color)
  for visit in route.visits { @visits.increment((visit.stop, route.color)) }
}

// Along the route's way, and anywhere.
fn Usage.of(self, color: Color, route: Route) -> (Int, Int) {
  (route.visits.sum(visit => @visits.get((visit.stop, color)) else 0), @routes.get(color) else 0)
}
