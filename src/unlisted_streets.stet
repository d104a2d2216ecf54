// Guesses at the streets that a layout has flips for, but doesn't list. An older layout leaves out
// its direct streets, or all of them, and no layout lists a street that has been withdrawn.
part of flips

// A flip between two pins that a listed street joins is taken for that street's, unless it's for a
// direct street that the layout would have left out.
fn unlisted_streets(layout: Layout, listed: [KeyedStreet], chosen: Flips) -> List<KeyedStreet> {
  joined = Set.of(listed.map(street => street.pins()))
  omits_direct_streets = layout.listing() is :with_minor_stops
  flipped_streets(chosen, Set.of(layout.pins.map(pin => key_of(pin.stop)))).filter(street => {
    not joined.has(street.pins()) or (street.is_direct() and omits_direct_streets)
  })
}

// Follows the flipped hops from pin to pin, and lists each street once.
fn flipped_streets(chosen: Flips, pinned: Set<Text>) -> List<KeyedStreet> {
  onward = chosen.keys().group_by(hop => copy hop.0)
  var found = List<KeyedStreet>(), seen = Set<(Text, Text)>()
  for (from, toward), _ in chosen {
    if not pinned.has(from) or seen.has((from, toward)) { continue }
    var stops: List<Text> = [from, toward]
    while not pinned.has(stops[stops.size - 1]) {
      hops = onward.get(stops[stops.size - 1]) else break
      hop = hops.first_where(hop => not stops.has(hop.1)) else break
      stops.push(hop.1)
    }

    if pinned.has(stops[stops.size - 1]) {
      seen.add((stops[stops.size - 1], stops[stops.size - 2]))
      found.push(KeyedStreet { stops })
    }
  }

  found
}
