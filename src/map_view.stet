// Draws the map in a frame: the raster as half blocks, and as many names as there's room for.
import extra/tui { Frame, Style }
import ./camera { Camera, Window }
import ./editor { Editor }
import ./grid
import ./network { Color, StopId }
import ./raster { Ink, Raster }
import ./streets

// The map has its own background, since the routes' colors are chosen for paper.
const paper: tui.Color = :rgb(247, 245, 239)
const ink: tui.Color = :rgb(28, 31, 38)
const faded_ink: tui.Color = :rgb(160, 165, 174)
const faded_line: tui.Color = :rgb(216, 216, 216)
const white: tui.Color = :rgb(255, 255, 255)
const selection: tui.Color = :rgb(255, 214, 0)
const selected_ink: tui.Color = :rgb(255, 0, 200)
const held: tui.Color = :rgb(0, 230, 140)
const alarm: tui.Color = :rgb(220, 0, 0)

// In pixels. Minor stops that are any closer would bury their routes.
const least_stop_spacing = 3.0

// A column and a row.
type Cell = (Int, Int)

// Where a stop's name is shown.
data Name { stop: StopId, column: Int, row: Int, width: Int }

pub data Scene { editor: read Editor, featured: Size?, raster: Raster, window: Window }

pub fn terminal_color(color: Color) -> tui.Color { :rgb(color.red, color.green, color.blue) }

pub fn Scene.new(editor: Editor, camera: Camera, featured: Size?, window: Window) -> Scene {
  (plan, arrangement) = (editor.plan.value, editor.arrangement.value)
  painted =
    raster.paint(plan, arrangement, camera, window, featured, left_out(editor, camera.zoom()))
  Scene { editor, featured, raster: painted, window }
}

// The minor stops that are too close together to show, unless they're selected or have no room.
fn left_out(editor: Editor, zoom: F64) -> Set<StopId> {
  var stops = Set<StopId>()
  for street in streets.between_pins(
    editor.network.value,
    stop => editor.arrangement.is_pinned(stop),
  ) {
    (from, to) = street.ends(editor.arrangement.value)
    length = grid.steps_between(from, to, :straight_first).sum(step => step.length)
    gaps = street.stops.size - 1
    if F64(length) * zoom < least_stop_spacing * F64(gaps * grid.straight_step) {
      stops.extend(street.minor_stops())
    }
  }

  _ = stops.swap_remove(editor.selected)
  for trouble in editor.troubles() { _ = stops.swap_remove(trouble.stop()) }
  stops
}

pub fn Scene.draw(self, edit frame: Frame) {
  blank = " ".repeat(frame.columns)
  for row in 0..frame.rows { frame.put(0, row, blank, Style { background: paper }) }

  for (column, row) in @inked_cells() {
    top = @raster.inks.get((column, 2 * row)).map(what => @color_of(what))
    bottom = @raster.inks.get((column, 2 * row + 1)).map(what => @color_of(what))
    if top is some(color) {
      frame.put(column, row, if top == bottom { "█" } else { "▀" }, Style {
        color,
        background: bottom else paper,
      })
    } else if bottom is some(color) {
      frame.put(column, row, "▄", Style { color, background: paper })
    }
  }

  for name in @names() {
    frame.put(name.column, name.row, @editor.network.stops[name.stop], @style_of(name.stop))
  }
}

fn Scene.inked_cells(self) -> Set<Cell> {
  Set.of(@raster.inks.map(((x, y), _) => (x, y.floor_div(2))))
}

fn Scene.is_faded(self, stop: StopId) -> Bool {
  @featured is some(route) and not @editor.network.routes[route].serves(stop)
}

fn Scene.is_in_trouble(self, stop: StopId) -> Bool {
  @editor.troubles().any(trouble => trouble.stop() == stop)
}

fn Scene.highlight(self) -> tui.Color {
  if @editor.is_dragging() { held } else { selection }
}

fn Scene.color_of(self, what: Ink) -> tui.Color {
  match what {
    :line(route) if @featured is not none and @featured != route => faded_line
    :line(route) => terminal_color(@editor.network.routes[route].color)
    :hollow(stop) => if stop == @editor.selected { @highlight() } else { white }
    :solid(stop) if stop == @editor.selected => selected_ink
    :solid(stop) => if @is_faded(stop) { faded_ink } else { ink }
  }
}

// The selection is reversed, so that it shows on a terminal with no colors too.
fn Scene.style_of(self, stop: StopId) -> Style {
  bold = @editor.arrangement.is_pinned(stop)
  if stop == @editor.selected {
    return Style { color: @highlight(), background: ink, bold, reverse: true }
  }

  if @is_in_trouble(stop) {
    return Style { color: alarm, background: paper, bold, underline: true }
  }

  Style { color: if @is_faded(stop) { faded_ink } else { ink }, background: paper, bold }
}

// Places the names, most important first. Only the selected stop's may cover a line.
fn Scene.names(self) -> List<Name> {
  var visible = List<StopId>()
  for stop, (low, high) in @raster.bounds {
    if @raster.shows(low) or @raster.shows(high) { visible.push(stop) }
  }

  visible.sort_by(stop => {
    (stop != @editor.selected, @is_faded(stop), -@editor.unfitted.markers[stop].dots.size)
  })

  var taken = @inked_cells(), names = List<Name>()
  for stop in visible {
    places = @places_for(stop)
    name = places.min_by(place => cells_of(place).count(cell => taken.has(cell))) else continue
    if stop != @editor.selected and cells_of(name).any(cell => taken.has(cell)) { continue }

    // The spaces on either side keep two names from reading as one.
    taken.extend(cells_of(Name { ..name, column: name.column - 1, width: name.width + 2 }))
    names.push(name)
  }

  names
}

fn cells_of(name: Name) -> List<Cell> {
  List.filled_by(name.width, at => (name.column + at, name.row))
}

// The places around a marker where its name is wholly in the window, best first.
fn Scene.places_for(self, stop: StopId) -> List<Name> {
  width = min(tui.display_width(@editor.network.stops[stop]), @window.0)
  ((left, top), (right, bottom)) = @raster.bounds.get(stop) else panic("the stop has a marker")
  level = (top + bottom).floor_div(4)
  (above, below) = (top.floor_div(2) - 1, bottom.floor_div(2) + 1)
  centered = ((left + right + 1 - width) / 2).clamp(0, @window.0 - width)
  corners = [
    (right + 2, level),
    (left - 1 - width, level),
    (centered, above),
    (centered, below),
    (right + 1, above),
    (left - width, below),
    (right + 1, below),
    (left - width, above),
    (right + 4, level),
    (left - 3 - width, level),
    (centered, above - 1),
    (centered, below + 1),
  ]
  corners
    .filter(((column, row)) => 0 <= column <= @window.0 - width and 0 <= row < @window.1)
    .map(((column, row)) => Name { stop, column, row, width })
}

// Returns the stop whose name or marker is in this cell, or else one whose marker is next to it.
pub fn Scene.stop_at(self, column: Int, row: Int) -> StopId? {
  if @names().first_where(name => cells_of(name).has((column, row))) is some(name) {
    return name.stop
  }

  distances = @raster.bounds.map((stop, ((left, top), (right, bottom))) => {
    across = max(max(left - column, column - right), 0)
    (across + max(max(top - 2 * row - 1, 2 * row - bottom), 0), stop)
  })

  (distance, nearest) = try distances.min()
  if distance <= 2 { nearest } else { none }
}
