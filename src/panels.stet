// What's shown beside the map and over it: the list of routes, the search for a stop, and the help.
import extra/fuzzy
import extra/term_ui as ui
import extra/tui { Run, Style }
import ./app { App }
import ./camera { Window }
import ./map_view
import ./network { Route, key_of }

const max_matches = 8

const keys: List<(Text, Text)> = [
  ("arrows", "select the nearest stop that way, or drag the held one"),
  ("Space, Enter", "pick the stop up, or drop it. Dragging pins it"),
  ("Esc", "put the held stop back, or end the highlight"),
  ("p", "pin the stop, or free it to space itself"),
  ("b", "flip the bend in the stop's street"),
  ("u, U", "undo, redo"),
  ("Tab, Shift-Tab", "the next or the previous stop"),
  ("/", "find a stop by its name"),
  ("t", "the next stop that has no room, or whose name is covered"),
  ("], [", "highlight the next or the previous route"),
  ("+, -, f", "zoom in, zoom out, fit everything"),
  ("Shift-arrows", "move the view"),
  ("mouse", "drag a stop or the sheet. The wheel zooms"),
  ("e", "export the network's map and each route's"),
  ("r", "read routes.txt again, and layout.json if it was replaced"),
  ("q", "quit. Changes are saved as you go"),
]

pub fn badge(route: Route) -> Run {
  color: tui.Color = if route.color.is_light() { :rgb(0, 0, 0) } else { :rgb(255, 255, 255) }
  background = map_view.terminal_color(route.color)
  Run { text: " {route.number} ", style: Style { color, background, bold: true } }
}

// Lists the routes, or the stops of the highlighted one.
pub fn sidebar(app: App) {
  network = app.editor.network.value
  ui.with_size(width: :fixed(28), (_, rows) => ui.column(padding: (1, 0), () => {
    index = app.featured else {
      for route in network.routes {
        ui.styled_text([badge(route), Run { text: " {route.name}" }], wraps: false)
      }

      return
    }

    route = network.routes[index]
    line = Style { color: map_view.terminal_color(route.color) }
    selected = route.visits.find_where(visit => visit.stop == app.editor.selected) else 0
    first = (selected - rows / 2).clamp(0, max(route.visits.size - rows, 0))
    for visit in route.visits[first..].first_items(rows) {
      style = Style { dim: not visit.is_served, reverse: visit.stop == app.editor.selected }
      mark = Run { text: if visit.is_served { "● " } else { "│ " }, style: line }
      note = Run { text: if visit.is_served { "" } else { " (skips)" }, style: Style { dim: true } }
      ui.styled_text([mark, Run { text: network.stops[visit.stop], style }, note], wraps: false)
    }
  }))
}

pub fn dialog(edit app: App, window: Window) {
  match app.dialog {
    some(:help) => help(edit app)
    some(:search) => search(edit app, window)
    none => {}
  }
}

fn help(edit app: App) {
  ui.dialog("help", "Keys", width: :fixed(76), () => {
    for (key, meaning) in keys {
      ui.styled_text([
        Run { text: key.pad_end(16), style: Style { bold: true } },
        Run { text: meaning },
      ])
    }

    ui.label("A pinned stop has a bold name. The others space themselves evenly.", style: Style {
      dim: true,
    })

    if ui.is_pressed(:escape) or ui.is_pressed(:char('?')) or ui.is_pressed(:char('q')) {
      app.dialog = none
    }
  })
}

fn search(edit app: App, window: Window) {
  ui.dialog("search", "Find a stop", () => {
    is_submitted = ui.text_input("name", edit app.query)
    if ui.has_changed("query", app.query) { app.chosen_match = 0 }

    names = app.editor.network.stops
    matches = fuzzy.query(key_of(app.query))
      .best_match_indexes(names.map(name => key_of(name)), max_matches)
    app.chosen_match = ui.list(
      "matches",
      matches.size,
      app.chosen_match,
      takes_focus: false,
      height: :fixed(max_matches),
      at => ui.label(names[matches[at]]),
    )

    if is_submitted and matches.get(app.chosen_match) is some(stop) {
      app.select(stop, window)
      app.dialog = none
    }

    if ui.is_pressed(:escape) { app.dialog = none }
  })
}
