// Carries the bends that she flipped by hand over to the streets of a changed list of routes.
part unlisted_streets

import ./arrangement { Arrangement }
import ./bends
import ./grid { Bend, Point }
import ./layout { Layout }
import ./network { Network, key_of }
import ./streets

// A street by the keys of its stops' names, from pin to pin, and of its routes' numbers.
data KeyedStreet { stops: List<Text>, routes: Set<Text> = Set() } where stops.size >= 2

// A street that a saved layout had. One that it doesn't list is guessed from its flip.
data SavedStreet { street: KeyedStreet, flip: Bend?, is_listed: Bool }

// The bends that she chose by hand, by the keys of each hop's stops.
type Flips = Map<(Text, Text), Bend>

// The same from either end.
fn KeyedStreet.pins(self) -> (Text, Text) {
  (first, last) = (@stops[0], @stops[@stops.size - 1])
  if first < last { (first, last) } else { (last, first) }
}

fn KeyedStreet.is_direct(self) -> Bool { @stops.size == 2 }

// The lowest is the likeliest to be this street, of those between its pins.
fn KeyedStreet.rank_of(self, saved: SavedStreet) -> (Bool, Int, Bool, Bool) {
  (
    not saved.is_listed,
    -Set.of(@stops).intersection(Set.of(saved.street.stops)).size,
    not @routes.has_any(saved.street.routes),
    @is_direct() != saved.street.is_direct(),
  )
}

pub fn carry_over(layout: Layout, network: Network, edit arrangement: Arrangement) {
  claim arrangement.pins == old arrangement.pins

  saved = saved_streets(layout)
  all = streets.between_pins(network, stop => arrangement.is_pinned(stop))
  routes = streets.route_numbers(network)
  now = all.map(street => KeyedStreet {
    stops: street.stops.map(stop => key_of(network.stops[stop])),
    routes: Set.of(street.routes_in(routes).map(number => key_of(number))),
  })

  var flipped = Set<Size>()
  for (at, was) in pairs(now, saved) {
    flip = saved[was].flip else continue
    before = saved[was].street.stops
    if not flipped.add(at) or before == now[at].stops { continue }
    arrangement.bend_along(
      all[at].stops,
      if before[0] == now[at].stops[0] { flip } else { flip.flipped() },
    )
  }
}

fn saved_streets(layout: Layout) -> List<SavedStreet> {
  chosen = Map.of(layout.bends, bend => ((key_of(bend.from), key_of(bend.toward)), bend.bend()))
  listed = listed_streets(layout)
  guessed = unlisted_streets(layout, listed, chosen)
  listed.map(street => SavedStreet.new(street, chosen, is_listed: true))
    + guessed.map(street => SavedStreet.new(street, chosen, is_listed: false))
}

fn SavedStreet.new(take street: KeyedStreet, chosen: Flips, is_listed: Bool) -> SavedStreet {
  SavedStreet { flip: bends.by_hand(chosen, street.stops), street, is_listed }
}

// The layout gives a street's ends as points. Of several pins at one point, the first had it.
fn listed_streets(layout: Layout) -> List<KeyedStreet> {
  var holders = Map<Point, Text>()
  for pin in layout.pins {
    _ = holders.get_or_insert(Point { x: pin.x, y: pin.y }, key_of(pin.stop))
  }

  layout.streets.filter_map(drawn => {
    (from, to) = (try holders.get(drawn.from), try holders.get(drawn.to))
    some(KeyedStreet {
      stops: [from] + drawn.minor_stops.map(name => key_of(name)) + [to],
      routes: Set.of((drawn.routes else []).map(number => key_of(number))),
    })
  })
}

// Pairs the present streets with saved ones between the same pins, the likeliest first. A street
// is in several pairs only if its routes have parted or come together.
fn pairs(now: [KeyedStreet], saved: [SavedStreet]) -> List<(Size, Size)> {
  by_pins = List.filled_by(saved.size, was => Size(was)).group_by(was => saved[was].street.pins())
  var candidates = List<(Size, Size)>()
  for at, street in now {
    if by_pins.get(street.pins()) is some(rivals) {
      candidates.append(rivals.map(was => (at, was)))
    }
  }

  // For each street that's in a pair, the routes that its pairs account for.
  var arrived = Map<Size, Set<Text>>(), departed = Map<Size, Set<Text>>()
  var found = List<(Size, Size)>()
  for (at, was) in candidates.sorted_by(((at, was)) => now[at].rank_of(saved[was])) {
    if arrived.has(at) and departed.has(was) { continue }
    var routes = now[at].routes.intersection(saved[was].street.routes)
    routes.retain(
      route => arrived.get(at)?.has(route) != true and departed.get(was)?.has(route) != true
    )
    if routes.is_empty() and (arrived.has(at) or departed.has(was)) { continue }

    arrived.get_or_insert(at, Set()).add_all(routes)
    departed.get_or_insert(was, Set()).add_all(routes)
    found.push((at, was))
  }

  found
}
