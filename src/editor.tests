import ./helpers { Tangle, arranged, id, network_of }

fn editor_at(letter: Str, routes: Str, pins: Str) -> Editor {
  network = network_of(routes)
  var editor = Editor.new(network, arranged(network, pins))
  editor.select(id(network, letter))
  editor
}

fn Editor.has_pins(self, pins: Str) -> Bool {
  @arrangement.pins == arranged(@network.value, pins).pins
}

test "dragging a minor stop pins it, the others respace, and one undo takes it all back" {
  var editor = editor_at("C", "ABCDE", "A0,0 E8,0")
  editor.pick_up()
  editor.nudge(:east)
  editor.nudge(:east)
  editor.drop()
  expect editor.has_pins("A0,0 C6,0 E8,0")
  expect editor.spot_of(1).x == 3.0 and editor.spot_of(3).x == 7.0
  editor.undo()
  expect editor.has_pins("A0,0 E8,0")
  expect editor.undo() fails :nothing_to_undo
  editor.redo()
  expect editor.has_pins("A0,0 C6,0 E8,0")
}

test "a drag that's put back leaves no trace" {
  var editor = editor_at("B", "ABC", "A0,0 C4,0")
  editor.pick_up()
  editor.nudge(:north)
  editor.put_back()
  expect editor.has_pins("A0,0 C4,0")
  expect editor.undo() fails :nothing_to_undo
}

test "a stop hops over another pin, and stays on the grid" {
  var editor = editor_at("A", "AB", "A9997,0 B9998,0")
  expect editor.move_to(Point { x: 9998, y: 0 }) fails :spot_taken
  editor.nudge(:east)
  expect editor.has_pins("A9999,0 B9998,0")
  expect editor.nudge(:east) fails :off_the_grid
}

test "a minor stop is pinned on its street, and can be freed again" {
  var editor = editor_at("B", "ABC", "A0,0 C4,-4")
  editor.toggle_pin()
  expect editor.has_pins("A0,0 B2,-2 C4,-4")
  editor.toggle_pin()
  expect editor.has_pins("A0,0 C4,-4")
}

test "a pin that the diagram hangs from can't be removed" {
  var line = editor_at("A", "ABC", "A0,0 C4,0"), ring = editor_at("C", "ABCDA", "A0,0 C4,2")
  expect line.toggle_pin() fails :key_stop
  expect ring.toggle_pin() fails :holds_a_loop
}

test "flipping at a stop goes through every way that its streets can bend" {
  var editor = editor_at("B", "ABC", "A-5,2 B0,0 C5,2"), seen = Set<List<Heading>>()
  for _ in 0..4 {
    editor.flip_bend()
    seen.add(editor.plan.courses[0].steps)
  }

  expect seen.size == 4
  var straight = editor_at("B", "ABC", "A0,0 C4,0")
  expect straight.flip_bend() fails :no_bend
}

test "pinning a stop where it is doesn't bring back a bend that she has since flipped" {
  var editor = editor_at("B", "ABC", "A0,0 B6,0 C12,2")
  editor.flip_bend()
  editor.toggle_pin()
  editor.flip_bend()
  chosen = editor.plan.courses[0].steps
  editor.toggle_pin()
  expect editor.has_pins("A0,0 B6,0 C12,2") and editor.plan.courses[0].steps == chosen
}

type Action =
  | select(u8)
  | pick_up
  | drop
  | put_back
  | nudge(Heading)
  | toggle_pin
  | flip
  | undo
  | redo

fn Editor.act(edit self, action: Action) {
  match action {
    :select(stop) => @select(stop % @network.stops.size)
    :pick_up => @pick_up()
    :drop => @drop()
    :put_back => @put_back()
    :nudge(heading) => @nudge(heading)
    :toggle_pin => @toggle_pin()
    :flip => @flip_bend()
    :undo => @undo()
    :redo => @redo()
  }
}

test "no edit moves another stop's pin, and all can be undone" (
  tangle: Tangle,
  actions: List<Action>,
) {
  network = tangle.network()
  start = tangle.arrangement(network)
  var editor = Editor.new(network, start)
  for action in actions.first_items(12) {
    before = editor.arrangement.pins
    editor.act(action) catch _ { expect editor.arrangement.pins == before }
    if action is :undo | :redo { continue }
    for stop, pin in before {
      expect stop == editor.selected or editor.arrangement.pins[stop] == pin
    }
  }

  expect editor.plan.value == Plan.new(network, editor.arrangement.value)
  loop {
    editor.undo() catch _ { break }
  }

  expect editor.arrangement.value == start
}

test "a street keeps its flipped shape whichever stops she then pins, whatever came before" (
  before: List<(u8, Bool)>,
  pinned: List<u8>,
) {
  // The other route gives the program a reason to prefer one of the bends.
  var editor = editor_at("A", "ABCDE FG", "A0,0 E12,5 F-1,0 G13,0")
  for (stop, is_flip) in before.first_items(12) {
    editor.select(1 + stop % 3)
    editor.act(if is_flip { :flip } else { :toggle_pin }) catch _ {}
  }

  for stop in 1..4 {
    editor.select(stop)
    if editor.arrangement.is_pinned(stop) { editor.toggle_pin() }
  }

  editor.flip_bend()
  chosen = editor.plan.courses[0].steps
  for stop in pinned.first_items(4) {
    editor.select(1 + stop % 3)
    editor.toggle_pin()
    expect editor.plan.courses[0].steps == chosen
  }
}
