import ./helpers { network_of, sample }

const a5 = Paper.standard(:a5, :portrait)

fn titled(text: Str) -> Network { Network { ..network_of("AB"), title: text } }

test "the room is between the title and the legend, and a route's sheet has no legend" {
  whole = Frame.new(sample(), none, a5, 8)
  expect whole.title_lines == ["Riverton Buses"] and whole.legend?.columns == 3
  expect whole.room.size().x == whole.within_margins.size().x
  expect (whole.within_margins.size().y - whole.room.size().y).round() == 46.0 + 88.0

  leaflet = Frame.new(sample(), 5, a5, 8)
  expect leaflet.title_lines == ["Riverton Buses: X1 Airport Express"] and leaflet.legend is none
  expect leaflet.room.high == leaflet.within_margins.high
}

test "a long title is wrapped, even if its script has no spaces" {
  expect Frame.new(sample(), 5, a5, 16).title_lines == ["Riverton Buses:", "X1 Airport Express"]
  expect Frame.new(titled("Stoke-on-Trent"), none, a5, 24).title_lines == ["Stoke-on-", "Trent"]
  expect Frame.new(titled("市営バス路線図"), none, a5, 24).title_lines == ["市営バス路", "線図"]
}

test "a title or a legend that's too wide or too high is refused" {
  expect Frame.new(titled(each("W".repeat(30), "word ".repeat(300))), none, a5, 8) fails :long_title

  var wide = network_of("AB")
  wide.routes[0].name = "W".repeat(60)
  expect Frame.new(wide, none, a5, 8) fails :large_legend
  expect Frame.new(network_of("AB ".repeat(40)), none, a5, 24) fails :large_legend
}

test "wrapping loses nothing of a title but spaces" (text: Text) {
  lines = wrapped(text, 200.0) catch _ { return }
  expect lines.join("").words().list().join("") == text.words().list().join("")
  expect lines.all(line => title_width(line) <= 200.0)
}
