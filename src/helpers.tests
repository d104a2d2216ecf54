// Short ways to write the networks and arrangements that tests need.
import ./arrangement { Arrangement }
import ./grid { Point }
import ./network { Network, StopId }
import ./route_list

// Each route is a word with a letter for each stop. A small letter is a stop that it skips.
pub fn routes_text(routes: Str) -> Text {
  var text = ""
  for index, word in routes.words().list() {
    text.add("route: {index + 1}\n")
    for letter in word.chars {
      text.add(if letter is 'a'..='z' { "skip: {letter}\n" } else { "{letter}\n" })
    }
  }

  text
}

pub fn network_of(routes: Str) -> Network {
  route_list.parse(routes_text(routes)) catch mistake { panic("{mistake}") }
}

pub fn id(network: Network, letter: Str) -> StopId {
  network.stops.find_where(name => name.equals_no_case_ascii(letter)) else panic("no such stop")
}

// Reads pins such as "A0,0 C4,-2".
pub fn arranged(network: Network, pins: Str) -> Arrangement {
  var arrangement = Arrangement.new(network.stops.size)
  for word in pins.words() {
    [x, y] = word[1..].split(',').filter_map(part => part.to_int()) else panic("not a pin")
    if not arrangement.pin(id(network, word[..1]), Point { x, y }) { panic("that spot is taken") }
  }

  arrangement
}
