// How the program starts and ends. These tests and those in end_to_end/ run the real main on a fake
// disk and terminal. Time is simulated, so waiting takes no time.
import sockets { FakeSignals }
import system { FakeDisk, FakeEnv, FakeLog, FakeStdin, FakeStdout }
import unix { FakeTerminal }
import ./helpers { routes_text }
import ./end_to_end/machine { exit_code_of_export, has_logged, write }

with Env = FakeEnv { vars: Map(), arguments: ["town"] },
  Fs, Disk, FileInfo, FileControl = FakeDisk.new(),
  Log = FakeLog.new(),
  Signals = FakeSignals.new(),
  Stdin = FakeStdin { input: [], stays_open: true },
  Stdout, Console = FakeStdout.new(),
  Terminal = FakeTerminal.new()

test "q quits, and the terminal is put back" {
  // If the q were lost, the program would rightly keep running.
  write("routes.txt", routes_text("ABC"))
  run_as_written()
  Stdin.after(1s, "+")
  Stdin.after(2s, "q")
  expect main() == 0 and Terminal.mode is :normal
  expect Stdout.out.contains("Bus network")
}

test "Ctrl-C isn't a success" {
  write("routes.txt", routes_text("ABC"))
  run_as_written()
  Stdin.after(1s, "\x03")
  expect main() == 130
}

test "the terminal is put back after SIGTERM" {
  write("routes.txt", routes_text("ABC"))
  run_as_written()  // If the signal were lost, the program would rightly keep running.
  Signals.after(1s, :term)
  _ = main()
  expect Terminal.mode is :normal and Signals.exit_signal == :term
}

test "the editor says so if there's no terminal" {
  write("routes.txt", routes_text("ABC"))
  Terminal.attached = false
  expect main() == 1 and has_logged("can't use the terminal")
}

test "a missing list of routes is reported, and so is a mistake in one" {
  expect exit_code_of_export() == 1 and has_logged("routes.txt")
  write("routes.txt", "route: 1\nA\nA")
  expect exit_code_of_export() == 1 and has_logged("routes.txt, line 3: this stop comes twice")
}
