// Her work is saved, and her own files are left alone.
import file_details
import io
import sockets { FakeSignals }
import system { FakeDisk, FakeEnv, FakeLog, FakeStdin, FakeStdout }
import unix { FakeTerminal }
import ../helpers { line_layout, routes_text }
import ../main
import ../project { Project }
import ./machine { has_logged, raise_b, saved_pins, start_with_a_line, write }

with Env = FakeEnv { vars: Map(), arguments: ["town"] },
  Fs, Disk, FileInfo, FileControl = FakeDisk.new(),
  Log = FakeLog.new(),
  Signals = FakeSignals.new(),
  Stdin = FakeStdin { input: [], stays_open: true },
  Stdout, Console = FakeStdout.new(),
  Terminal = FakeTerminal.new()

test "her work is saved however the editor ends, and her routes aren't touched" {
  start_with_a_line()
  Stdin.after(1s, raise_b)
  match each(0..3) {
    0 => Stdin.after(1001ms, "q")
    1 => Stdin.after(1001ms, "\x03")
    else => Signals.after(1001ms, :hup)
  }

  _ = main.main()
  expect saved_pins() == ["A0,0", "B2,-1", "C4,0"]
  expect io.read_text("town/routes.txt") == routes_text("ABC")
}

test "a layout with only pins gets the minor stops' places as soon as the editor opens it" {
  start_with_a_line()
  expect Project.open("town").has_unsaved_changes()
  Project.open("town").save("town")
  expect saved_pins() == ["A0,0", "C4,0"] and not Project.open("town").has_unsaved_changes()
}

test "a layout that can't be saved is reported, and printed at the end" {
  start_with_a_line()
  Fs.free_bytes = 0
  Stdin.after(1s, raise_b)
  Stdin.after(2s, "q")
  expect main.main() == 1 and Stdout.out.contains("Not saved") and Stdout.out.contains(`"y": -1`)
  expect io.read_text("town/layout.json") == line_layout
}

test "a save that failed is tried again, even if the change has been undone" {
  start_with_a_line()
  var project = Project.open("town")
  room = Fs.free_bytes
  Fs.free_bytes = 0
  project.app.editor.nudge(:north)
  project.save("town")
  is_undone = each(false, true)
  if is_undone { project.app.editor.undo() }
  expect project.has_unsaved_changes() and project.save_failure is not none

  Fs.free_bytes = room
  project.save("town")
  expect not project.has_unsaved_changes() and project.save_failure is none
  expect saved_pins() == [if is_undone { "A0,0" } else { "A0,-1" }, "C4,0"]
}

test "a layout that's a link to her routes isn't saved over them" {
  write("routes.txt", routes_text("ABC"))
  file_details.make_symlink("routes.txt", "town/layout.json")
  expect main.main() == 1 and io.read_text("town/routes.txt") == routes_text("ABC")
}

const street_of_no_length = `{"streets":[{"from":{"x":0,"y":0},"to":{"x":0,"y":0},"is_diagonal_first":true,"minor_stops":[]}]}`

test "a damaged layout is left as it is" {
  write("routes.txt", routes_text("ABC"))
  damaged = each("", line_layout[..20], line_layout.replace("4", "40000"), street_of_no_length)
  write("layout.json", damaged)
  expect main.main() == 1 and has_logged("layout.json is damaged")
  expect io.read_text("town/layout.json") == damaged
}
