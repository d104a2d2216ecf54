// Carries the bends that she flipped by hand over to the streets of a changed list of routes.
import ./arrangement { Arrangement }
import ./grid { Bend }
import ./network { Network, key_of }
import ./streets

// A street by the keys of its stops' names, from pin to pin, and of its routes' numbers.
pub data Named { stops: List<Text>, routes: Set<Text> = Set() } where stops.size >= 2

// A street that a saved layout had. It's not `is_certain` if only its flip is left to tell of it.
pub data Earlier { street: Named, flip: Bend?, is_certain: Bool }

// The same from either end.
pub fn Named.pins(self) -> (Text, Text) {
  (first, last) = (@stops[0], @stops[@stops.size - 1])
  if first < last { (first, last) } else { (last, first) }
}

pub fn Named.is_direct(self) -> Bool { @stops.size == 2 }

// The lowest is the likeliest to be this street, of those between its pins.
fn Named.rank_of(self, earlier: Earlier) -> (Bool, Int, Bool, Bool) {
  (
    not earlier.is_certain,
    -Set.of(@stops).intersection(Set.of(earlier.street.stops)).size,
    not @routes.has_any(earlier.street.routes),
    @is_direct() != earlier.street.is_direct(),
  )
}

pub fn carry_over(earlier: [Earlier], network: Network, edit arrangement: Arrangement) {
  claim arrangement.pins == old arrangement.pins

  all = streets.between_pins(network, stop => arrangement.is_pinned(stop))
  routes = streets.route_numbers(network)
  now = all.map(street => Named {
    stops: street.stops.map(stop => key_of(network.stops[stop])),
    routes: Set.of(street.routes_in(routes).map(number => key_of(number))),
  })

  var flipped = Set<Size>()
  for (at, was) in pairs(now, earlier) {
    flip = earlier[was].flip else continue
    before = earlier[was].street.stops
    if not flipped.add(at) or before == now[at].stops { continue }
    arrangement.bend_along(
      all[at].stops,
      if before[0] == now[at].stops[0] { flip } else { flip.flipped() },
    )
  }
}

// Pairs the present streets with earlier ones between the same pins, the likeliest first. A street
// is in several pairs only if its routes have parted or come together.
fn pairs(now: [Named], earlier: [Earlier]) -> List<(Size, Size)> {
  by_pins =
    List.filled_by(earlier.size, was => Size(was)).group_by(was => earlier[was].street.pins())
  var candidates = List<(Size, Size)>()
  for at, street in now {
    if by_pins.get(street.pins()) is some(rivals) {
      candidates.append(rivals.map(was => (at, was)))
    }
  }

  // For each street that's in a pair, the routes that its pairs account for.
  var arrived = Map<Size, Set<Text>>(), departed = Map<Size, Set<Text>>()
  var found = List<(Size, Size)>()
  for (at, was) in candidates.sorted_by(((at, was)) => now[at].rank_of(earlier[was])) {
    if arrived.has(at) and departed.has(was) { continue }
    var routes = now[at].routes.intersection(earlier[was].street.routes)
    routes.retain(
      route => arrived.get(at)?.has(route) != true and departed.get(was)?.has(route) != true
    )
    if routes.is_empty() and (arrived.has(at) or departed.has(was)) { continue }

    arrived.get_or_insert(at, Set()).add_all(routes)
    departed.get_or_insert(was, Set()).add_all(routes)
    found.push((at, was))
  }

  found
}
