// What the designer has decided: where stops are pinned, and which way streets bend.
import ./grid { Bend, Point }
import ./network { StopId }

// A stop and the next one along a street. It names the street that leaves the first that way.
pub type Hop = (StopId, StopId)

pub type Arrangement {
  // For each stop. One that has no pin is a minor stop, which spaces itself.
  pub readonly pins: List<Point?>,
  // Only the bends that she chose by hand.
  pub bends: Map<Hop, Bend> = Map(),
}
  // No two stops are pinned to one spot.
  claim every a in 0..@pins.size {
    every b in 0..@pins.size {
      if a != b and @pins[a] is not none { @pins[a] != @pins[b] }
    }
  }

pub fn Arrangement.new(stop_count: Size) -> Arrangement {
  Arrangement { pins: List.filled_by(stop_count, _ => none) }
}

pub fn Arrangement.is_pinned(self, stop: StopId) -> Bool { @pins[stop] is not none }

pub fn Arrangement.place_of(self, pinned: StopId) -> Point {
  @pins[pinned] else panic("the stop is pinned")
}

pub fn Arrangement.stop_at(self, point: Point) -> StopId? { @pins.find_where(pin => pin == point) }

// Whether every stop but this one has the same pin in both, or has none in both.
pub spec fn Arrangement.differs_only_at(self, stop: StopId, other: Arrangement) -> Bool {
  @pins.size == other.pins.size and every at, pin in @pins { at == stop or pin == other.pins[at] }
}

pub spec fn Arrangement.has_pins_of(self, earlier: Arrangement) -> Bool {
  @pins.size == earlier.pins.size
    and every at, pin in earlier.pins { pin is none or @pins[at] == pin }
}

// Pins a stop, or moves its pin. Returns false if another stop is in the way.
pub fn Arrangement.pin(edit self, stop: StopId, point: Point) -> Bool {
  require stop < @pins.size
  claim result == every other in 0..@pins.size { other == stop or (old @pins)[other] != point }
  claim @pins.size == old @pins.size

  // The stop goes where she put it, and no other pin moves.
  claim every other in 0..@pins.size {
    @pins[other] == if result and other == stop { some(point) } else { (old @pins)[other] }
  }

  if @stop_at(point) is some(holder) and holder != stop { return false }
  @pins[stop] = point
  true
}

pub fn Arrangement.unpin(edit self, stop: StopId) {
  require stop < @pins.size
  claim @pins.size == old @pins.size
  claim every other in 0..@pins.size {
    @pins[other] == if other == stop { none } else { (old @pins)[other] }
  }

  @pins[stop] = none
}

// Bends a street by hand. Any part of it may become a street of its own, once she pins more of its
// stops, so every hop gets the bend.
pub fn Arrangement.bend_along(edit self, stops: [StopId], bend: Bend) {
  claim @pins == old @pins

  for at in 1..stops.size {
    @bends[(stops[at - 1], stops[at])] = bend
    @bends[(stops[at], stops[at - 1])] = bend.flipped()
  }
}

test "a spot is free again once its stop has moved" {
  var arrangement = Arrangement.new(2)
  spot = Point { x: 1, y: 2 }
  expect arrangement.pin(0, spot)
  expect not arrangement.pin(1, spot)
  expect arrangement.pin(0, Point { x: 0, y: 0 })
  expect arrangement.pin(1, spot)
}
