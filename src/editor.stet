// What the designer can do to a diagram. This knows nothing about the screen or files.
import ./arrangement { Arrangement }
import ./bends
import ./diagram { Drawing, Plan }
import ./fitting { Verdict }
import ./grid { Heading, Point }
import ./markers { Trouble }
import ./network { Network, StopId }
import ./shapes { Spot }
import ./streets

// The state is copied at every key, so whatever is large is shared.
pub type Editor {
  pub readonly network: Frozen<Network>,
  pub readonly arrangement: Frozen<Arrangement>,
  pub readonly plan: Frozen<Plan>,
  // The drawing that would be exported now without paper, and how the network's sheet would turn
  // out if there's one.
  pub readonly unfitted: Frozen<Drawing>,
  pub readonly verdict: Frozen<Verdict?>,
  pub readonly selected: StopId = 0,
  // How things were when the selected stop was picked up, if it's being dragged.
  before_drag: Frozen<Arrangement>? = none,
  past: List<Frozen<Arrangement>> = [],
  future: List<Frozen<Arrangement>> = [],
}
  // What's shown and exported is never out of date.
  claim @plan.value == Plan.new(@network.value, @arrangement.value)
  claim identical(@unfitted.value, @plan.value.draw_unfitted())
  claim @unfitted.value.is_honest_about(@network.value) and @plan.value.is_for(@network.value)
  claim identical(@verdict.value, fitting.verdict(@network.value, @plan.value, @unfitted.value))

pub table Refusal | message: Str {
  off_the_grid    | "That's the edge of the sheet."
  spot_taken      | "Another stop is pinned there."
  key_stop        | "A junction, or a stop where a route ends or turns back, stays pinned."
  holds_a_loop    | "This pin holds a loop open. Pin another of its stops first."
  no_bend         | "No street bends here."
  nothing_to_undo | "There's nothing to undo."
  nothing_to_redo | "There's nothing to redo."
}

pub fn Editor.new(network: Network, arrangement: Arrangement) -> Editor {
  plan = Plan.new(network, arrangement)
  unfitted = plan.draw_unfitted()
  Editor {
    verdict: Frozen.of(fitting.verdict(network, plan, unfitted)),
    network: Frozen.of(network),
    arrangement: Frozen.of(arrangement),
    unfitted: Frozen.of(unfitted),
    plan: Frozen.of(plan),
  }
}

pub fn Editor.is_dragging(self) -> Bool { @before_drag is not none }

// The stops that have no room on the network's map.
pub fn Editor.troubles(self) -> [Trouble] {
  if @verdict.value is some(verdict) { verdict.troubles[..] } else { @unfitted.troubles[..] }
}

// Those stops, the one that a refusal of the network's sheet would name, and those whose names are
// covered on that sheet, in listed order.
pub fn Editor.stops_to_mend(self) -> List<StopId> {
  var stops = @troubles().map(trouble => trouble.stop())
  if @verdict.value is some(verdict) {
    stops.extend(verdict.covered)
    if verdict.misfit?.stop() is some(stop) { stops.push(stop) }
  }

  stops.sorted()
}

// Where a stop's marker is, in grid steps.
pub fn Editor.spot_of(self, stop: StopId) -> Spot {
  @unfitted.markers[stop].outline().center() / @unfitted.scale.step
}

// A stop's pin, or the point on its street where it would get one.
pub fn Editor.point_of(self, stop: StopId) -> Point {
  if @arrangement.pins[stop] is some(pin) { return pin }
  for course in @plan.courses {
    if course.calls.first_where(call => call.stop == stop) is some(call) {
      return course.point_near(call.distance)
    }
  }

  panic("every stop is served")
}

pub fn Editor.select(edit self, stop: StopId) {
  @drop()
  @selected = stop
}

fn Editor.show(edit self, take arrangement: Frozen<Arrangement>) {
  plan = Plan.new(@network.value, arrangement.value)
  @unfitted = Frozen.of(plan.draw_unfitted())
  @verdict = Frozen.of(fitting.verdict(@network.value, plan, @unfitted.value))
  @plan = Frozen.of(plan)
  @arrangement = arrangement
}

fn Editor.remember(edit self, take earlier: Frozen<Arrangement>) {
  @past.push(earlier)
  @future.clear()
}

// A whole drag is one step to undo, which is remembered when it ends.
fn Editor.change_to(edit self, take arrangement: Arrangement) {
  if arrangement == @arrangement.value { return }
  if not @is_dragging() { @remember(@arrangement) }
  @show(Frozen.of(arrangement))
}

pub fn Editor.pick_up(edit self) {
  if not @is_dragging() { @before_drag = @arrangement }
}

pub fn Editor.drop(edit self) {
  earlier = @before_drag.take() else return
  if earlier.value != @arrangement.value { @remember(earlier) }
}

pub fn Editor.put_back(edit self) {
  if @before_drag.take() is some(earlier) { @show(earlier) }
}

// Pins the selected stop at this point.
pub fn Editor.move_to(edit self, point: Point) {
  claim @arrangement.value.differs_only_at(@selected, old @arrangement.value)
  claim if succeeds {
    @arrangement.pins[@selected] == point
  } else {
    @arrangement.pins == old @arrangement.pins
  }

  claim fails == any stop, pin in old @arrangement.pins { stop != @selected and pin == point }

  var next = copy @arrangement.value
  if not next.pin(@selected, point) { fail Refusal.spot_taken }
  @change_to(next)
}

// Moves the selected stop a step, hopping over any pins in the way.
pub fn Editor.nudge(edit self, heading: Heading) {
  claim @arrangement.value.differs_only_at(@selected, old @arrangement.value)

  var point = @point_of(@selected)
  loop {
    point = point.moved(heading) else fail Refusal.off_the_grid
    if @arrangement.stop_at(point) is none { return @move_to(point) }
  }
}

pub fn Editor.toggle_pin(edit self) {
  claim @arrangement.value.differs_only_at(@selected, old @arrangement.value)

  @drop()
  if not @arrangement.is_pinned(@selected) { return @move_to(@point_of(@selected)) }
  if streets.key_stops(@network.value)[@selected] { fail Refusal.key_stop }

  var next = copy @arrangement.value
  next.unpin(@selected)
  if not streets.are_held(@network.value, next) { fail Refusal.holds_a_loop }
  @change_to(next)
}

// Flips the bend in the selected stop's street. Where several bent streets meet, this counts
// through every combination of them, as a binary number would.
pub fn Editor.flip_bend(edit self) {
  claim @arrangement.pins == old @arrangement.pins

  now = bends.choose(@network.value, @arrangement.value)
  bent = streets
    .between_pins(@network.value, stop => @arrangement.is_pinned(stop))
    .filter(street => {
      (from, to) = street.ends(@arrangement.value)
      street.stops.has(@selected) and not from.is_in_line_with(to)
    })

  if bent.is_empty() { fail Refusal.no_bend }

  var next = copy @arrangement.value, should_flip = true
  for street in bent {
    bend = now.get(street.hop_from_first()) else panic("every street has a bend")
    next.bend_along(street.stops, if should_flip { bend.flipped() } else { bend })
    should_flip = should_flip and bend is :diagonal_first
  }

  @change_to(next)
}

pub fn Editor.undo(edit self) {
  @drop()
  earlier = @past.pop() else fail Refusal.nothing_to_undo
  @future.push(@arrangement)
  @show(earlier)
}

pub fn Editor.redo(edit self) {
  @drop()
  later = @future.pop() else fail Refusal.nothing_to_redo
  @past.push(@arrangement)
  @show(later)
}
