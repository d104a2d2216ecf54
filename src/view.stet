// What the screen shows, and what each key does.
import extra/term_ui as ui
import extra/tui { Run, Style }
import ./app { App }
import ./camera { Window }
import ./fitting { Verdict }
import ./grid { Heading }
import ./map_view { Scene }
import ./mouse
import ./network { Network, StopId }
import ./panels { badge }
import ./project { Project }
import ./shapes

const arrows: List<(tui.Key, Heading)> = [
  (:left, :west),
  (:right, :east),
  (:up, :north),
  (:down, :south),
]

// How far Shift and an arrow move the view, in pixels.
const pan_step = 10.0

const least_columns_for_sidebar = 110
const save_interval = 300ms

const warning = Style { color: :red, bold: true }

pub fn show(edit project: Project, path: Path) {
  screen(edit project.app, project.save_failure, project.kept)
  if ui.is_pressed(:char('e')) { project.export(path) }
  if ui.is_pressed(:char('r')) { project.reload(path) }
  if project.has_unsaved_changes() and ui.every("save", save_interval) { project.save(path) }
}

fn screen(edit app: App, save_failure: Text?, kept: [Text]) {
  ui.intercept_keys(_ => {
    app.notice.clear()
    false
  })

  title_bar(app)
  if save_failure is some(reason) { ui.label(" Not saved: {reason}", style: warning) }
  for name in kept {
    ui.label(" The layout.json that you put in place was kept as {name}", style: warning)
  }

  ui.with_size((columns, _) => ui.row(height: :fill, () => {
    ui.with_size((map_columns, map_rows) => map(edit app, (map_columns, map_rows)))
    if columns >= least_columns_for_sidebar { panels.sidebar(app) }
  }))

  ui.with_size(height: :auto, (columns, _) => footer(app, columns))
  if ui.is_pressed(:char('q')) { ui.quit() }
}

fn map(edit app: App, window: Window) {
  ui.canvas((edit frame) => {
    Scene.new(app.editor, app.camera_for(window), app.featured, window).draw(edit frame)
  })

  ui.on_event(event => {
    :mouse(action) = event else return false
    mouse.handle(edit app, action, window)
    true
  })

  editing_keys(edit app, window)
  viewing_keys(edit app, window)
  panels.dialog(edit app, window)
}

fn editing_keys(edit app: App, window: Window) {
  for (key, heading) in arrows {
    if ui.is_pressed(key) { app.go(heading, window) }
  }

  if ui.is_pressed(:char(' ')) or ui.is_pressed(:enter) {
    app.act(window, (edit editor) => if editor.is_dragging() {
      editor.drop()
    } else {
      editor.pick_up()
    })
  }

  if ui.is_pressed(:escape) {
    if app.editor.is_dragging() {
      app.act(window, (edit editor) => editor.put_back())
    } else {
      app.featured = none
    }
  }

  if ui.is_pressed(:char('p')) { app.act(window, (edit editor) => editor.toggle_pin()) }
  if ui.is_pressed(:char('b')) { app.act(window, (edit editor) => editor.flip_bend()) }
  if ui.is_pressed(:char('u')) { app.act(window, (edit editor) => editor.undo()) }
  if ui.is_pressed(:char('U')) { app.act(window, (edit editor) => editor.redo()) }
}

fn viewing_keys(edit app: App, window: Window) {
  for (key, heading) in arrows {
    if ui.is_pressed(key, mods: :shift) {
      app.aim(window, (edit camera) => camera.pan(shapes.direction_of(heading) * pan_step))
    }
  }

  if ui.is_pressed(:tab) { app.step_through_stops(1, window) }
  if ui.is_pressed(:tab, mods: :shift) { app.step_through_stops(-1, window) }
  if ui.is_pressed(:char('t')) { app.select_next_trouble(window) }
  if ui.is_pressed(:char(']')) { app.step_through_routes(1) }
  if ui.is_pressed(:char('[')) { app.step_through_routes(-1) }
  if ui.is_pressed(:char('+')) or ui.is_pressed(:char('=')) { app.zoom_by(1, window) }
  if ui.is_pressed(:char('-')) { app.zoom_by(-1, window) }
  if ui.is_pressed(:char('f')) { app.camera = none }
  if ui.is_pressed(:char('?')) { app.dialog = :help }
  if ui.is_pressed(:char('/')) { (app.dialog, app.query) = (:search, "") }
}

fn title_bar(app: App) {
  var runs: List<Run> = [Run { text: " {app.editor.network.title}  ", style: Style { bold: true } }]
  if app.featured is some(index) {
    route = app.editor.network.routes[index]
    runs.extend([badge(route), Run { text: " {route.name}  " }])
  }

  var notes = List<Run>()
  troubles = app.editor.troubles().size
  if troubles > 0 {
    notes.push(Run {
      text: "No room for {troubles.with_noun("stop", "stops")} (t)",
      style: warning,
    })
  }

  verdict = app.editor.verdict.value else return ui.styled_text(runs + notes, wraps: false)

  // A long title gives way to these.
  ui.row(gap: 2, () => {
    ui.styled_text(runs, wraps: false, width: :fill)
    if troubles > 0 { ui.styled_text(notes, wraps: false) }
    ui.styled_text([paper_note(verdict)], wraps: false)
  })
}

fn paper_note(verdict: Verdict) -> Run {
  paper = verdict.paper.describe()
  if verdict.misfit is some(misfit) {
    hint = if misfit.stop() is none { "" } else { "(t) " }
    return Run { text: "{paper}: doesn't fit {hint}", style: warning }
  }

  if verdict.covered.is_empty() { return Run { text: "{paper}: fits " } }
  count = verdict.covered.size.with_noun("name", "names")
  Run { text: "{paper}: {count} covered (t) ", style: warning }
}

// A long notice wraps over the hints, so that all of it can be read.
fn footer(app: App, columns: Int) {
  if tui.display_width(app.notice) >= columns {
    return ui.column(padding: (1, 0), () => ui.text(app.notice, style: Style { bold: true }))
  }

  status_line(app)
  ui.label(key_hints(app), style: Style { dim: true })
}

fn status_line(app: App) {
  if not app.notice.is_empty() {
    return ui.label(" {app.notice}", style: Style { bold: true })
  }

  (network, stop) = (app.editor.network.value, app.editor.selected)
  state = if app.editor.arrangement.pins[stop] is some(pin) {
    "pinned at {pin.x}, {pin.y}"
  } else {
    "evenly spaced"
  }

  var runs: List<Run> = [Run { text: " {network.stops[stop]}", style: Style { bold: true } }]
  if app.editor.troubles().first_where(trouble => trouble.stop() == stop) is some(trouble) {
    runs.push(Run { text: ": {trouble.describe(network)} ", style: warning })
  } else {
    runs.push(Run { text: ", {state} " })
  }

  for route in network.routes {
    if route.serves(stop) { runs.extend([Run { text: " " }, badge(route)]) }
  }

  if app.editor.verdict.value is some(verdict) and remark(verdict, stop, network) is some(text) {
    runs.push(Run { text: "  {text}", style: warning })
  }

  ui.styled_text(runs, wraps: false)
}

// Why `t` goes to this stop, unless it has no room, which the status line says already.
fn remark(verdict: Verdict, stop: StopId, network: Network) -> Text? {
  if verdict.misfit is some(misfit) and misfit.stop() == stop and misfit is not :no_room(_) {
    return misfit.describe(network)
  }

  if verdict.covered.has(stop) { "its name is covered" } else { none }
}

fn key_hints(app: App) -> Str {
  if app.editor.is_dragging() { return " arrows drag · Space drop · Esc put back · b bend" }
  " arrows select · Space drag · p pin · ] route · e export · ? keys · q quit"
}
