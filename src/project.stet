// A network that's open for editing, and the actions that reach its folder.
import ./app { App }
import ./arrangement { Arrangement }
import ./editor { Editor }
import ./folder { LayoutFile }
import ./layout { Layout }
import ./network { Network }

pub type Project {
  pub app: App,
  // The layout that the arrangement came from, which may have pins for stops that aren't listed
  // now.
  origin: Frozen<Layout>,
  file: LayoutFile,
  baseline: Baseline,
  // Whether the program has changed the layout itself since the last save, as by pinning a new
  // stop.
  has_automatic_changes: Bool,
  // Why the last save failed, until one succeeds.
  pub readonly save_failure: Text? = none,
  // The names of her layouts that were kept since she last reloaded.
  pub readonly kept: List<Text> = [],
}

// What tells her edits from the program's own changes. Only her edits are worth saving over a
// layout.json that she has replaced.
type Baseline =
  // The arrangement as it was last loaded or saved. Any difference from it is an edit.
  | unedited(Frozen<Arrangement>)
  // The routes were reloaded while her edits couldn't be saved, so even the first arrangement has
  // them.
  | edited_before_reload

pub fn Project.open(path: Path) -> Project {
  network = folder.read_routes(path)
  var file = LayoutFile.new()
  origin = file.read(path) else Layout {}
  editor = Editor.new(network, origin.arrange(network))
  Project {
    baseline: :unedited(editor.arrangement),
    has_automatic_changes: is_changed_by_opening(origin, editor),
    app: App { editor },
    origin: Frozen.of(origin),
    file,
  }
}

// `editor` has just been opened on the layout.
fn is_changed_by_opening(layout: Layout, editor: Editor) -> Bool {
  layout.updated(editor.network.value, editor.arrangement.value) != layout
}

pub fn Project.layout(self) -> Layout {
  @origin.value.updated(@app.editor.network.value, @app.editor.arrangement.value)
}

fn Project.has_edits(self) -> Bool {
  match @baseline {
    :unedited(arrangement) => arrangement.value != @app.editor.arrangement.value
    :edited_before_reload => true
  }
}

// Whether layout.json needs writing. A save that failed may still have reached the file, so it's
// tried again even if she has undone the edit.
pub fn Project.has_unsaved_changes(self) -> Bool {
  @has_automatic_changes or @save_failure is not none or @has_edits()
}

pub fn Project.save(edit self, path: Path) {
  // Changes only count as saved once they've been written, and otherwise there's a failure to show.
  claim if (old self).has_unsaved_changes() {
    folder.save_layout returned _ or (@has_unsaved_changes() and @save_failure is not none)
  }

  // Her edits are never passed off as something that needn't be written.
  claim before folder.save_layout(_, _, _, has_edits, _) { has_edits == (old self).has_edits() }

  if not @has_unsaved_changes() { return }
  folder.save_layout(path, edit @file, @layout(), @has_edits(), edit @kept) catch failure {
    @save_failure = failure.message
    return
  }

  @baseline = :unedited(@app.editor.arrangement)
  @has_automatic_changes = false
  @save_failure = none
}

pub fn Project.export(edit self, path: Path) {
  exported = folder.export(
    path, @app.editor.network.value, @app.editor.plan.value, @app.editor.unfitted.value,
  ) catch failure {
    @app.notice = "Not exported: {failure.message}."
    return
  }

  @app.notice = exported.notice()
}

// Reads the routes again, and the layout if she has replaced it, and keeps the view. A mistake in
// either changes nothing.
pub fn Project.reload(edit self, path: Path) {
  // A reload that works dismisses the names that she has been shown. But its own save may keep
  // another layout, and she has yet to see that one's.
  shown = replace(edit @kept, [])
  (network, loaded) = {
    (folder.read_routes(path), @replaced_layout(path))
  } catch failure {
    @kept = shown + @kept
    @app.notice = "Not reloaded: {failure.message}."
    return
  }

  (has_new_routes, has_new_layout) = (network != @app.editor.network.value, loaded is not none)
  if has_new_routes or has_new_layout { @reopen(network, loaded else @layout()) }
  @app.notice = reload_notice(network, has_new_routes, has_new_layout)
}

// Returns the layout that she has put in the folder, if any. None is loaded over edits that aren't
// saved, so this tries to save them first.
fn Project.replaced_layout(edit self, path: Path) -> Layout? {
  if @has_edits() { @save(path) }
  if @has_edits() { none } else { @file.read(path) }
}

// Starts a new editor, with the same view and the same stop selected.
fn Project.reopen(edit self, network: Network, take origin: Layout) {
  var editor = Editor.new(network, origin.arrange(network))
  if network.stops.find(@app.editor.network.stops[@app.editor.selected]) is some(stop) {
    editor.select(stop)
  }

  @baseline = if @has_edits() { :edited_before_reload } else { :unedited(editor.arrangement) }
  @has_automatic_changes = @has_automatic_changes or is_changed_by_opening(origin, editor)
  @app = App { editor, camera: @app.camera }
  @origin = Frozen.of(origin)
}

fn reload_notice(network: Network, has_new_routes: Bool, has_new_layout: Bool) -> Text {
  routes = "{network.routes.size.with_noun("route", "routes")} and {network.stops.size} stops"
  match (has_new_routes, has_new_layout) {
    (true, true) => "Loaded {routes}, and the layout in layout.json."
    (true, false) => "Loaded {routes}."
    (false, true) => "Loaded the layout in layout.json."
    (false, false) => "The routes haven't changed."
  }
}
