// Which part of the diagram is on the screen. A pixel is half of a cell, and so is about square.
import vectors { vec2 }
import ./shapes { Rect, Spot }

// Pixels to a grid step. They're whole from 1 up, so that diagonals are even.
const zooms = [0.0625, 0.125, 0.25, 0.5, 1.0, 2.0, 3.0, 4.0, 5.0, 6.0, 8.0, 10.0, 12.0, 16.0, 24.0]
const largest_fitting_zoom = 8.0

// The room that's kept around the diagram and the selected stop, in pixels, mostly for names.
const margin = vec2(8.0, 3.0)

// Columns and rows.
pub type Window = (Int, Int)

// `center` is in grid steps.
pub data Camera { center: Spot, level: Size } where level < zooms.size

fn half_of(window: Window) -> Spot { vec2(F64(window.0) / 2.0, F64(window.1)) }

fn room_in(window: Window) -> Spot {
  half = half_of(window)
  vec2(max(half.x - margin.x, 0.0), max(half.y - margin.y, 0.0))
}

pub fn Camera.fitting(spots: [Spot], window: Window) -> Camera {
  bounds = Rect.around(spots)
  half = bounds.size() / 2.0
  room = room_in(window)
  level = zooms.find_last_where(zoom => {
    zoom <= largest_fitting_zoom and half.x * zoom <= room.x and half.y * zoom <= room.y
  })

  Camera { center: bounds.low + half, level: level else 0 }
}

pub fn Camera.zoom(self) -> F64 { zooms[@level] }

// Where the window's top left pixel is in a drawing at this zoom. It's whole, so that lines keep
// their shape as the view moves.
pub fn Camera.origin(self, window: Window) -> Spot {
  corner = @center * @zoom() - half_of(window)
  vec2(corner.x.round(), corner.y.round())
}

// The middle of a cell, in grid steps.
pub fn Camera.spot_at(self, column: Int, row: Int, window: Window) -> Spot {
  (@origin(window) + vec2(F64(column), 2.0 * F64(row) + 0.5)) / @zoom()
}

// `anchor` stays where it is on the screen.
pub fn Camera.zoom_by(edit self, levels: Int, anchor: Spot) {
  before = @zoom()
  @level = (@level + levels).clamp(0, zooms.size - 1)
  @center = anchor + (@center - anchor) * (before / @zoom())
}

pub fn Camera.pan(edit self, pixels: Spot) { @center += pixels / @zoom() }

// Moves just far enough to show a spot.
pub fn Camera.follow(edit self, spot: Spot, window: Window) {
  room = room_in(window) / @zoom()
  @center = vec2(
    @center.x.clamp(spot.x - room.x, spot.x + room.x),
    @center.y.clamp(spot.y - room.y, spot.y + room.y),
  )
}

test "a fitted camera shows everything, as large as it can" {
  camera = Camera.fitting([vec2(0.0, 0.0), vec2(20.0, 4.0)], (80, 20))
  expect camera.zoom() == 3.0 and camera.origin((80, 20)) == vec2(-10.0, -14.0)
}

test "a camera follows a spot that's out of sight, and no other" {
  var camera = Camera { center: vec2(0.0, 0.0), level: 5 }
  camera.follow(vec2(5.0, 5.0), (80, 20))
  expect camera.center == vec2(0.0, 0.0)
  camera.follow(vec2(50.0, 0.0), (80, 20))
  expect camera.center == vec2(34.0, 0.0)
}
