// The state of the interface around the editor: what's in view, and what's highlighted.
import ./camera { Camera, Window }
import ./editor { Editor }
import ./grid { Heading }
import ./network { StopId }
import ./shapes { Spot }

// What the mouse holds: the selected stop, which is this far from the pointer, or this spot of the
// grid. Both are in grid steps.
pub type Grip = stop(Spot) | grid(Spot)

pub type Dialog = help | search

pub data App {
  editor: Editor,
  // Until the window's size is known, there's none.
  camera: Camera? = none,
  // The highlighted route.
  featured: Size? = none,
  // The answer to the last key.
  notice: Text = "",
  grip: Grip? = none,
  dialog: Dialog? = none,
  // What's typed in the search, and which of its matches is chosen.
  query: Text = "",
  chosen_match: Size = 0,
}

fn App.all_stops(self) -> List<StopId> {
  List.filled_by(@editor.network.stops.size, stop => Size(stop))
}

pub fn App.camera_for(self, window: Window) -> Camera {
  @camera else Camera.fitting(@all_stops().map(stop => @editor.spot_of(stop)), window)
}

pub fn App.aim(edit self, window: Window, change: fn(edit Camera)) {
  var camera = @camera_for(window)
  change(edit camera)
  @camera = camera
}

pub fn App.zoom_by(edit self, levels: Int, window: Window) {
  anchor = @editor.spot_of(@editor.selected)
  @aim(window, (edit camera) => camera.zoom_by(levels, anchor))
}

// Makes an edit or reports why not, and keeps the selected stop in view.
pub fn App.act(edit self, window: Window, action: fn(edit Editor) fails editor.Refusal) {
  // The view is fixed first, or it would be fitted again around the stop that moves.
  var camera = @camera_for(window)
  action(edit @editor) catch refusal { @notice = refusal.message }
  camera.follow(@editor.spot_of(@editor.selected), window)
  @camera = camera
}

pub fn App.select(edit self, stop: StopId, window: Window) {
  @act(window, (edit editor) => editor.select(stop))
}

// Drags the selected stop if it's held, and otherwise selects the nearest stop that way.
pub fn App.go(edit self, heading: Heading, window: Window) {
  if @editor.is_dragging() { return @act(window, (edit editor) => editor.nudge(heading)) }

  from = @editor.spot_of(@editor.selected)
  way = shapes.direction_of(heading)
  ahead = @all_stops().filter(stop => (@editor.spot_of(stop) - from).dot(way) > 0.25)
  nearest = ahead.min_by(stop => {
    apart = @editor.spot_of(stop) - from
    apart.dot(way) + 2.0 * apart.cross(way).abs()
  })

  @select(nearest else @editor.selected, window)
}

// Selects the next or the previous stop of the highlighted route, or else of the whole list.
pub fn App.step_through_stops(edit self, steps: Int, window: Window) {
  stops = if @featured is some(route) {
    Set.of(@editor.network.routes[route].stops()).keys()
  } else {
    @all_stops()
  }

  next = stops.find(@editor.selected).map(at => (at + steps).floor_mod(stops.size))
  @select(stops[next else 0], window)
}

// Highlights the next or the previous route. Between the last and the first, none is.
pub fn App.step_through_routes(edit self, steps: Int) {
  count = @editor.network.routes.size
  next = ((@featured else count) + steps).floor_mod(count + 1)
  @featured = if next < count { next } else { none }
}

pub fn App.select_next_trouble(edit self, window: Window) {
  stops = @editor.stops_to_mend()
  next = stops.first_where(stop => stop > @editor.selected) else stops.first()
  if next is some(stop) { @select(stop, window) } else { @notice = "Every stop is clear." }
}
