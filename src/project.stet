// A network that's open for editing, and the actions that reach its folder.
import ./app { App }
import ./arrangement { Arrangement }
import ./editor { Editor }
import ./folder
import ./layout { Layout }

pub type Project {
  pub app: App,
  // The layout that the arrangement came from, which may have pins for stops that aren't listed
  // now.
  origin: Frozen<Layout>,
  // The arrangement that the file holds, if that's known.
  saved: Frozen<Arrangement>?,
  // Why the last save failed, until one succeeds.
  pub readonly save_failure: Text? = none,
}

pub fn Project.open(path: Path) -> Project {
  network = folder.read_routes(path)
  origin = folder.read_layout(path)
  editor = Editor.new(network, origin.arrange(network))
  is_saved = origin.updated(network, editor.arrangement.value) == origin
  saved = if is_saved { some(editor.arrangement) } else { none }
  Project { app: App { editor }, origin: Frozen.of(origin), saved }
}

pub fn Project.layout(self) -> Layout {
  @origin.value.updated(@app.editor.network.value, @app.editor.arrangement.value)
}

pub fn Project.has_unsaved_changes(self) -> Bool {
  not (@saved is some(saved) and saved.value == @app.editor.arrangement.value)
}

pub fn Project.save(edit self, path: Path) {
  // Changes only count as saved once they've been written, and otherwise there's a failure to show.
  claim if (old self).has_unsaved_changes() {
    folder.save_layout returned _ or (@has_unsaved_changes() and @save_failure is not none)
  }

  if not @has_unsaved_changes() { return }

  // A save that fails may still reach the file, so an undo mustn't stop it being tried again.
  @saved = none
  folder.save_layout(path, @layout()) catch failure {
    @save_failure = failure.message
    return
  }

  @saved = @app.editor.arrangement
  @save_failure = none
}

pub fn Project.export(edit self, path: Path) {
  exported = folder.export(
    path, @app.editor.network.value, @app.editor.plan.value, @app.editor.printed.value,
  ) catch failure {
    @app.notice = "Not exported: {failure.message}."
    return
  }

  @app.notice = "Exported {exported.count} maps to maps/."
    + warning(
      exported.covered_names.map(covered => covered.name + covered.place()),
      "name",
      "covered",
    )
    + warning(exported.leftovers, "map", "left over")
  if exported.search_failure is some(reason) {
    @app.notice.add(" Can't look for left-over maps: {reason}.")
  }
}

// Counts the items, and gives the first.
fn warning(items: [Text], noun: Str, state: Str) -> Text {
  match items {
    [] => ""
    [only] => " 1 {noun} is {state}: {only}."
    [first, ..] => " {items.size} {noun}s are {state}, starting with {first}."
  }
}

// Reads the routes again, and keeps the arrangement and the view. A list with a mistake changes
// nothing.
pub fn Project.reload(edit self, path: Path) {
  network = folder.read_routes(path) catch failure {
    @app.notice = "Not reloaded: {failure.message}."
    return
  }

  if network == @app.editor.network.value {
    @app.notice = "The routes haven't changed."
    return
  }

  origin = @layout()
  var editor = Editor.new(network, origin.arrange(network))
  if network.stops.find(@app.editor.network.stops[@app.editor.selected]) is some(stop) {
    editor.select(stop)
  }

  notice =
    "Loaded {network.routes.size.with_noun("route", "routes")} and {network.stops.size} stops."
  @app = App { editor, camera: @app.camera, notice }
  @origin = Frozen.of(origin)
  @saved = none
}
