// These tests run the real main on a fake terminal. Time is simulated, so waiting takes no time.
import sockets { FakeSignals }
import system { FakeDisk, FakeEnv, FakeLog, FakeStdin, FakeStdout }
import unix { FakeTerminal }
import ./helpers { routes_text }

with Env = FakeEnv { vars: Map(), arguments: ["town"] },
  Fs, Disk, FileInfo, FileControl = FakeDisk.new(),
  Log = FakeLog.new(),
  Signals = FakeSignals.new(),
  Stdin = FakeStdin { input: [], stays_open: true },
  Stdout, Console = FakeStdout.new(),
  Terminal = FakeTerminal.new()

test "q quits, and the terminal is put back" {
  // If the q were lost, the program would rightly keep running.
  write("routes.txt", routes_text("ABC"))
  run_as_written()
  Stdin.after(1s, "+")
  Stdin.after(2s, "q")
  expect main() == 0 and Terminal.mode is :normal
  expect Stdout.out.contains("Bus network")
}

test "Ctrl-C isn't a success" {
  write("routes.txt", routes_text("ABC"))
  run_as_written()
  Stdin.after(1s, "\x03")
  expect main() == 130
}

test "the terminal is put back after SIGTERM" {
  write("routes.txt", routes_text("ABC"))
  run_as_written()  // If the signal were lost, the program would rightly keep running.
  Signals.after(1s, :term)
  _ = main()
  expect Terminal.mode is :normal and Signals.exit_signal == :term
}

test "it says so if there's no terminal" {
  write("routes.txt", routes_text("ABC"))
  Terminal.attached = false
  expect main() == 1 and Log.lines.any(line => line.contains("can't use the terminal"))
}

fn write(name: Str, text: Str) {
  io.make_folders("town")
  io.save("town/{name}", text)
}

fn exit_code_of_export() -> u8 {
  Env.arguments = ["town", "--export"]
  main()
}

fn has_logged(text: Str) -> Bool { Log.lines.any(line => line.contains(text)) }

test "--export writes the network's map and one for each route" {
  write("routes.txt", routes_text("ABC AbC") + "route: ../N/9\nA\nD\n")
  expect exit_code_of_export() == 0 and Stdout.out.contains("Exported 4 maps.")
  expect io.list_names("town/maps")
    == ["network.svg", "route-..%2FN%2F9.svg", "route-1.svg", "route-2.svg"]
  expect io.read_text("town/maps/route-2.svg").contains("<title>Bus network: 2</title>")
}

test "a map that would mislead isn't exported" {
  write("routes.txt", routes_text("ABCDEFGH"))
  write("layout.json", `{"pins":[{"stop":"A","x":0,"y":0},{"stop":"H","x":1,"y":0}]}`)
  expect exit_code_of_export() == 1 and has_logged("B is too close to A")
  expect not io.exists("town/maps")
}

test "a missing list of routes is reported, and so is a mistake in one" {
  expect exit_code_of_export() == 1 and has_logged("routes.txt")
  write("routes.txt", "route: 1\nA\nA")
  expect exit_code_of_export() == 1 and has_logged("routes.txt, line 3: this stop comes twice")
}
