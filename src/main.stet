// busmap FOLDER [--export]
//
// Edits the diagram of the bus network in FOLDER, or exports its maps.
import cli
import io
import screen_io { ScreenIo }
import system
import terminal
import extra/term_ui as ui
import ./diagram { Plan }
import ./folder
import ./project { Project }
import ./view

// These two alone change files. Tests show that neither writes to her list of routes.
claim never uses files except [files.read, io.lock, folder.save_layout, folder.export]

// Arranges the routes in FOLDER/routes.txt as a diagram, and exports maps to FOLDER/maps.
data Options {
  folder: cli.File,
  export: Bool,  // export the maps without opening the editor
}

Options is cli.Cli { folder as "FOLDER" }

// How long the program has to finish after a signal such as SIGTERM.
const time_to_stop = 5s

// Takes over the terminal, runs the view until it ends, and then puts the terminal back.
fn run_on_screen(edit project: Project, path: Path) -> ui.Ending {
  (ending, received) = terminal.full_screen(time_to_stop, screen => with ScreenIo = screen.io() {
    ui.run(edit project, (edit draft, edit provider) => with ui.View = edit provider {
      view.show(edit draft, path)
    })
  })

  // If a signal stopped the program, it exits by that signal once main has returned.
  if received is some(signal) { Signals.exit_with_signal(signal) }
  ending
}

fn export(path: Path) {
  network = folder.read_routes(path)
  plan = Plan.new(network, folder.read_layout(path).arrange(network))
  exported = folder.export(path, network, plan, plan.draw_unfitted()) catch failure {
    fail folder.Failure { message: "can't export: {failure.message}" }
  }

  Console.print("Exported {exported.count} maps.")
  for warning in exported.warnings() { warn(warning) }
}

fn warn(message: Str) { Log.line("busmap: warning: {system.unquoted_line(message)}") }

fn report(failure: folder.Failure) -> u8 {
  io.report(1, "busmap: {system.unquoted_line(failure.message)}")
}

fn open_editor(path: Path) -> ui.Ending {
  _lock = folder.lock(path)
  var project = Project.open(path)
  ending = run_on_screen(edit project, path) catch e {
    fail folder.Failure { message: "can't use the terminal: {e}" }
  }

  project.save(path)
  for name in project.kept {
    warn("the layout.json that you put in place was kept as {name}")
  }

  if project.save_failure is some(reason) {
    Console.print(project.layout().to_json())
    fail folder.Failure { message: "can't save layout.json, so it's printed above: {reason}" }
  }

  ending
}

fn main() -> u8 {
  options = cli.read<Options>("busmap") catch e { return cli.report(e) }
  if options.export {
    export(options.folder.path()) catch failure { return report(failure) }
    return 0
  }

  ending = open_editor(options.folder.path()) catch failure { return report(failure) }
  match ending {
    :quit => 0
    :interrupted => 130  // as a shell reports Ctrl-C
  }
}
