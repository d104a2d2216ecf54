// The bus network as the designer lists it: which stops there are, and the order in which each
// route reaches them. Nothing here says where anything is drawn.
import unicode
import ./paper { Printing }

// A position in `Network.stops`.
pub type StopId = Size

pub data Color { red: u8, green: u8, blue: u8 }

// A stop on a route's way. The bus drives past it if it isn't served.
pub data Visit { stop: StopId, is_served: Bool }

pub data Route { number: Text, name: Text, color: Color, visits: List<Visit> }

pub data Network {
  title: Text,
  stops: List<Text>,
  routes: List<Route>,
  // It's none if the maps aren't fitted to paper.
  printing: Printing? = none,
}

// The text without its invisible characters, and with one plain space between its words.
pub fn as_seen(text: Str) -> Text {
  var visible = ""
  for char in text.chars {
    if not unicode.is_default_ignorable(char) { visible.push_char(char) }
  }

  unicode.words(visible).join(" ")
}

// Names that look the same, apart from their case, have the same key.
pub fn key_of(name: Str) -> Text { unicode.name_key(as_seen(name)) }

// Reads a color such as #d7263d.
pub fn Color.from_hex(text: Str) -> Color? {
  digits = try text.strip_prefix("#")
  if digits.size != 6 { return none }
  Color.of_bits(try u32.of(try digits.parse_digits(16)))
}

pub fn Color.of_bits(bits: u32) -> Color {
  Color { red: u8.wrap(bits >> 16), green: u8.wrap(bits >> 8), blue: u8.wrap(bits) }
}

pub fn Color.hex(self) -> Text { "#{@red.hex(2)}{@green.hex(2)}{@blue.hex(2)}" }

// Whether dark text is easier to read on this color than white text is.
pub fn Color.is_light(self) -> Bool {
  299 * Int(@red) + 587 * Int(@green) + 114 * Int(@blue) > 150_000
}

pub fn Route.title(self) -> Text { "{@number} {@name}".trim() }

pub fn Route.stops(self) -> List<StopId> {
  @visits.filter(visit => visit.is_served).map(visit => visit.stop)
}

pub fn Route.has_end_at(self, stop: StopId) -> Bool {
  @visits.first()?.stop == stop or @visits.last()?.stop == stop
}

// Whether it returns to its first stop by another street than it left by, and so runs through it.
pub fn Route.is_ring(self) -> Bool {
  [first, second, .., last_but_one, last] = @visits else return false
  first.stop == last.stop and second.stop != last_but_one.stop
}

pub spec fn Route.is_due_at(self, stop: Int) -> Bool {
  any visit in @visits { visit.is_served and visit.stop == stop }
}

pub fn Route.serves(self, stop: StopId) -> Bool {
  claim result == @is_due_at(stop)

  @visits.any(visit => visit.is_served and visit.stop == stop)
}

test "a color reads back as it was written" (color: Color) {
  expect Color.from_hex(color.hex()) == color
}
