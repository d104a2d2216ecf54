// A rough picture of the network, off the grid, in which the distance between two stops reflects
// how many stops apart they are. This is stress minimization by stochastic gradient descent.
import random
import vectors { vec2 }
import ./grid { Point }
import ./network { StopId }
import ./shapes { Spot }

// In grid steps.
pub const stop_spacing = 2.0

const rounds = 40

// Two stops, by their positions in the sketch, and how far apart they should be.
data Spring { a: Size, b: Size, length: F64 }

// Returns a spot for each of `stops`. Those that have a pin in `pins` stay there.
pub fn draw(neighbors: [List<StopId>], stops: [StopId], pins: [Point?]) -> List<Spot> {
  var rng = random.new(1)  // The same routes always get the same picture.
  is_free = stops.map(stop => pins[stop] is none)
  var spots = stops.map(stop => {
    pins[stop].map(shapes.spot_of) else vec2(rng.float(), rng.float())
  })

  var springs = springs_between(neighbors, stops, is_free)
  rng.shuffle(edit springs)
  longest = springs.max_by(spring => spring.length)?.length else stop_spacing
  for round in 0..rounds {
    // At first every spring is pulled to its full length, and by the end only short ones matter.
    reach = longest * (0.3 * stop_spacing / longest).pow(F64(round) / F64(rounds - 1))
    for spring in springs {
      apart = spots[spring.b] - spots[spring.a]
      pull = min((reach / spring.length).powi(2), 1.0) * (apart.length() - spring.length)
      shift = (apart.normalize() else vec2(1.0, 0.0)) * pull
      share = if is_free[spring.a] and is_free[spring.b] { 0.5 } else { 1.0 }
      if is_free[spring.a] { spots[spring.a] += shift * share }
      if is_free[spring.b] { spots[spring.b] -= shift * share }
    }
  }

  if is_free.has(false) { spots } else { laid_flat(spots) }
}

fn springs_between(neighbors: [List<StopId>], stops: [StopId], is_free: [Bool]) -> List<Spring> {
  // Parts of the network that don't connect are held about a network's width apart.
  unconnected = neighbors.size.isqrt() + 2
  var springs = List<Spring>()
  for a, stop in stops {
    if not is_free[a] { continue }
    hops = hops_from(neighbors, stop)
    for b, other in stops {
      if is_free[b] and b <= a { continue }
      springs.push(Spring { a, b, length: stop_spacing * F64(hops[other] else unconnected) })
    }
  }

  springs
}

fn hops_from(neighbors: [List<StopId>], start: StopId) -> List<Int?> {
  var hops: List<Int?> = List.filled_by(neighbors.size, _ => none), queue = Deque<(StopId, Int)>()
  hops[start] = 0
  queue.push_back((start, 0))
  while queue.pop_front() is some((stop, count)) {
    for next in neighbors[stop] {
      if hops[next] is not none { continue }
      hops[next] = count + 1
      queue.push_back((next, count + 1))
    }
  }

  hops
}

// Centers the sketch, and turns it so that its long axis is horizontal, as a screen's is.
fn laid_flat(spots: [Spot]) -> List<Spot> {
  var center = vec2(0.0, 0.0), wide = 0.0, slanted = 0.0
  for spot in spots { center += spot / F64(spots.size) }
  centered = spots.map(spot => spot - center)
  for spot in centered {
    wide += spot.x * spot.x - spot.y * spot.y
    slanted += 2.0 * spot.x * spot.y
  }

  axis = shapes.at_angle(slanted.atan2(wide) / 2.0)
  centered.map(spot => vec2(axis.dot(spot), axis.cross(spot)))
}
