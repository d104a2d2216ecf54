import random
import ./helpers { Tangle, arranged, first_arrangement, id, network_of, sample, sample_text }
import ./route_list { parse }

test "an arrangement comes back from its file as it was" (tangle: Tangle, bend: Bend) {
  network = tangle.network()
  var before = tangle.arrangement(network)
  before.bends[(0, 1)] = bend
  text = Layout {}.updated(network, before).to_json()
  expect json.decode_saved<Layout>(text).arrange(network) == before
}

test "pins follow their stops' names when the routes change" {
  old_network = network_of("ABC")
  saved = Layout {}.updated(old_network, arranged(old_network, "A0,0 B2,2 C4,0"))
  network = network_of("DC CBA")
  pins = saved.arrange(network)
  expect pins.pins[id(network, "B")] == Point { x: 2, y: 2 } and pins.is_pinned(id(network, "D"))
}

test "a stop that leaves the list gets its pin back when it returns, unless the spot is taken" {
  full = network_of("ABCD")
  reduced = network_of("AD")
  saved = Layout {}.updated(full, arranged(full, "A0,0 B2,2 C4,2 D6,0"))
  pins = saved.updated(reduced, arranged(reduced, "A0,0 D4,2")).arrange(full)
  expect pins == arranged(full, "A0,0 B2,2 D4,2")
}

const gaps: List<Text> = [" ", "  ", "\t", "\u{a0}", "\u{202f}", "\u{3000}", " \u{200b} "]
const unseen: List<Text> = ["", "\u{feff}", "\u{200b}", "\u{200e}", "\u{2060}", "\u{ad}", "\u{a0}"]

// The same words, as they might come from a web page or a word processor.
fn pasted(text: Str, seed: u64) -> Text {
  var rng = random.new(seed)
  lines = text.lines().map(line => {
    spaced = line.replace(":", unseen[rng.below(unseen.size)] + ":")
    (before, after) = (unseen[rng.below(unseen.size)], unseen[rng.below(unseen.size)])
    before + spaced.replace(" ", gaps[rng.below(gaps.size)]) + after
  })

  lines.join("\n")
}

test "lists that look the same have the same routes, and find the same pins" (a: u64, b: u64) {
  plain = sample()
  (first, second) = (parse(pasted(sample_text(), a)), parse(pasted(sample_text(), b)))
  expect first.routes.map(route => (route.number, route.color, route.visits))
    == plain.routes.map(route => (route.number, route.color, route.visits))

  var moved = first_arrangement(plain)
  expect moved.pin(0, Point { x: 99, y: 99 })
  moved.bends[(0, 1)] = :diagonal_first
  saved = Layout {}.updated(first, moved)
  expect saved.arrange(second) == moved
  expect saved.updated(second, moved) == Layout {}.updated(second, moved)
}
