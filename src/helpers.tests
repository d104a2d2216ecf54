// Short ways to write the networks and arrangements that tests need.
import random
import ./arrangement { Arrangement }
import ./courses { Course }
import ./diagram { Drawing, Plan }
import ./grid { Point }
import ./layout { Layout }
import ./network { Network, Route, StopId }
import ./placement
import ./route_list
import ./streets

const sample_bytes: [u8] = embed "../examples/riverton/routes.txt"

pub fn sample_text() -> Text { sample_bytes.utf8_lossy() }

pub fn sample() -> Network {
  route_list.parse(sample_text()) catch mistake { panic("{mistake}") }
}

pub fn first_arrangement(network: Network) -> Arrangement {
  var arrangement = Arrangement.new(network.stops.size)
  placement.complete(network, edit arrangement)
  arrangement
}

// The pins that come with the sample town, as older versions of the program saved them.
pub const sample_layout = """
  \{"pins":[
    \{"stop":"Harbour","x":-11,"y":5}, \{"stop":"Old Bridge","x":-6,"y":0},
    \{"stop":"Town Hall","x":-4,"y":0}, \{"stop":"Central Station","x":0,"y":0},
    \{"stop":"Park Gate","x":4,"y":0}, \{"stop":"University","x":8,"y":-4},
    \{"stop":"Westfield","x":-12,"y":-2}, \{"stop":"Hospital","x":8,"y":2},
    \{"stop":"Eastwood","x":11,"y":2}, \{"stop":"Observatory","x":-10,"y":-7},
    \{"stop":"Cathedral","x":-4,"y":-4}, \{"stop":"Foundry","x":0,"y":5},
    \{"stop":"Stadium","x":2,"y":5}, \{"stop":"Southgate","x":4,"y":7},
    \{"stop":"Orchard Park","x":0,"y":-7}, \{"stop":"Market Square","x":0,"y":-4},
    \{"stop":"Airport","x":12,"y":6}
  ],"bends":[]}
  """

// Each route is a word with a letter for each stop. A small letter is a stop that it skips.
pub fn routes_text(routes: Str) -> Text {
  var text = ""
  for index, word in routes.words().list() {
    text.add("route: {index + 1}\n")
    for letter in word.chars {
      text.add(if letter is 'a'..='z' { "skip: {letter}\n" } else { "{letter}\n" })
    }
  }

  text
}

pub fn network_of(routes: Str) -> Network {
  route_list.parse(routes_text(routes)) catch mistake { panic("{mistake}") }
}

pub fn id(network: Network, letter: Str) -> StopId {
  network.stops.find_where(name => name.equals_no_case_ascii(letter)) else panic("no such stop")
}

// Reads pins such as "A0,0 C4,-2".
pub fn arranged(network: Network, pins: Str) -> Arrangement {
  var arrangement = Arrangement.new(network.stops.size)
  for word in pins.words() {
    [x, y] = word[1..].split(',').filter_map(part => part.to_int()) else panic("not a pin")
    if not arrangement.pin(id(network, word[..1]), Point { x, y }) { panic("that spot is taken") }
  }

  arrangement
}

pub fn plan_of(routes: Str, pins: Str) -> Plan {
  network = network_of(routes)
  Plan.new(network, arranged(network, pins))
}

// The diagram as it's exported without paper.
pub fn drawing_of(network: Network, pins: Str) -> Drawing {
  Plan.new(network, arranged(network, pins)).draw_unfitted()
}

// The layout.json that the editor would save for these routes and pins.
pub fn layout_text(routes: Str, pins: Str) -> Text {
  network = network_of(routes)
  Layout {}.updated(network, arranged(network, pins)).to_json()
}

// The pins of the route ABC, as older versions of the program saved them.
pub const line_layout = `{"pins":[{"stop":"A","x":0,"y":0},{"stop":"C","x":4,"y":0}]}`

// Four routes cross at Central Bus Station, so there's a line on every side of its name.
const star = "NXS WXE AXB CXD"
const star_pins = "X0,0 N0,-4 S0,4 W-4,0 E4,0 A4,-4 B-4,4 C-4,-4 D4,4"

pub fn star_text() -> Text { routes_text(star).replace("X", "Central Bus Station") }

pub fn star_layout() -> Text {
  layout_text(star, star_pins).replace("X", "Central Bus Station")
}

// Two streets of four routes each, which run a step apart from x = 20 to 30.
pub const close_streets = "AB AB AB AB CD CD CD CD"
pub const close_streets_layout = """
  \{"pins":[
    \{"stop":"A","x":0,"y":0}, \{"stop":"B","x":40,"y":-10},
    \{"stop":"C","x":10,"y":11}, \{"stop":"D","x":50,"y":1}
  ],"bends":[
    \{"from":"A","toward":"B","is_diagonal_first":false},
    \{"from":"C","toward":"D","is_diagonal_first":true}
  ]}
  """

// A small, busy network. With so few stops and points, routes often share streets, loop, turn back,
// and run over each other by chance.
type Letter = Int where 0 <= it <= 8
type Near = Int where -4 <= it <= 4
pub data Tangle { routes: List<List<(Letter, Bool)>>, pins: List<(Letter, Near, Near)> }

pub fn Tangle.network(self) -> Network {
  var words: List<Text> = ["AB"], served = Set.of([0, 1])
  for visits in @routes.first_items(7) {
    var kept = copy visits.first_items(10)
    kept.dedup_by(visit => visit.0)
    if kept.size < 2 { continue }

    var word = ""
    for at, (letter, is_skipped) in kept {
      can_skip = served.has(letter) and 0 < at < kept.size - 1
      word.push_char(Char(u8(letter) + if is_skipped and can_skip { 'a' } else { 'A' }))
      served.add(letter)
    }

    words.push(word)
  }

  network_of(words.join(" "))
}

// Only the pins that were generated.
pub fn Tangle.chosen_pins(self, network: Network) -> Arrangement {
  var arrangement = Arrangement.new(network.stops.size)
  for (letter, x, y) in @pins {
    _ = arrangement.pin(letter % network.stops.size, Point { x, y })
  }

  arrangement
}

pub fn Tangle.arrangement(self, network: Network) -> Arrangement {
  var arrangement = @chosen_pins(network)
  placement.complete(network, edit arrangement)
  arrangement
}

// A town of twelve stops in three rows, whose routes go from neighbor to neighbor. It's tidier than
// a Tangle, so it can usually be exported, and has wider bundles, since routes copy each other.
pub fn town(seed: u64, has_rings: Bool = false) -> (Network, Arrangement) {
  var rng = random.new(seed), walks = List<List<Int>>()
  for _ in 0..(2 + rng.below(7)) {
    var walk = List<Int>()
    if not walks.is_empty() and rng.below(3) > 0 {
      other = walks[rng.below(walks.size)]
      walk.extend(other[rng.below(other.size - 1)..])
      if rng.below(2) == 0 { walk.reverse() }
    } else {
      walk.push(rng.below(12))
    }

    while walk.size < 3 or rng.below(2) == 0 {
      (here, next) = (walk[walk.size - 1], rng.below(12))
      if max((here % 4 - next % 4).abs(), (here / 4 - next / 4).abs()) == 1 { walk.push(next) }
    }

    if has_rings and rng.below(3) > 0 { close(edit walk, edit rng) }
    walks.push(walk)
  }

  var words = "", served = Set<Int>()
  for walk in walks {
    for at, stop in walk {
      is_skipped = not served.add(stop) and 0 < at < walk.size - 1 and rng.below(4) == 0
      words.push_char(Char(u8(stop) + if is_skipped { 'a' } else { 'A' }))
    }

    words.push(' ')
  }

  network = network_of(words)
  block = 1 + rng.below(4)
  var arrangement = Arrangement.new(network.stops.size)
  for stop, is_key in streets.key_stops(network) {
    letter = Int(network.stops[stop][0] - 'A')
    if is_key or rng.below(2) == 0 {
      _ = arrangement.pin(stop, Point { x: letter % 4 * block, y: letter / 4 * block })
    }
  }

  placement.complete(network, edit arrangement)
  (network, arrangement)
}

// Takes a town's route back to its start, and sometimes around again. Its list then begins
// anywhere.
fn close(edit walk: List<Int>, edit rng: random.Rng) {
  while walk[walk.size - 1] != walk[0] {
    here = walk[walk.size - 1]
    walk.push(here + (walk[0] % 4 - here % 4).sign() + 4 * (walk[0] / 4 - here / 4).sign())
  }

  start = rng.below(walk.size - 1)
  lap = walk[start + 1..] + walk[1..start + 1]
  walk = [walk[start]]
  for _ in 0..[1, 1, 1, 1, 2, 3][rng.below(6)] { walk.extend(lap) }
}

// Whether it returns to its first stop by another street than it left by.
pub fn is_circular(route: Route) -> Bool {
  stops = route.visits.map(visit => visit.stop)
  stops[..1] == stops.reversed()[..1] and stops[..2] != stops.reversed()[..2]
}

// Whether a closed line is the same when it's begun at some later step.
pub fn laps_again(course: Course) -> Bool {
  for at in 1..course.steps.size {
    if course.steps[at..] + course.steps[..at] == course.steps { return true }
  }

  false
}
