// A ring is exported unbroken, wherever its list begins.
import io
import sockets { FakeSignals }
import system { FakeDisk, FakeEnv, FakeLog, FakeStdin, FakeStdout }
import unix { FakeTerminal }
import ../passenger
import ./machine { exit_code_of_export, start_with_letters }

with Env = FakeEnv { vars: Map(), arguments: ["town"] },
  Fs, Disk, FileInfo, FileControl = FakeDisk.new(),
  Log = FakeLog.new(),
  Signals = FakeSignals.new(),
  Stdin = FakeStdin { input: [], stays_open: true },
  Stdout, Console = FakeStdout.new(),
  Terminal = FakeTerminal.new()

const ring_pins = "E0,0 A4,0 B8,0 C8,6 D0,6 F0,-3 G5,3"

fn exported_ring(routes: Str, settings: Str) -> passenger.Page {
  start_with_letters(routes, ring_pins, settings)
  expect exit_code_of_export() == 0
  passenger.read(io.read_text("town/maps/network.svg"))
}

// How far down the strand is on the street from E to B, at this distance across the page.
fn height_at(strand: passenger.Stroke, x: F64) -> F64 {
  for at in 1..strand.points.size {
    (from, to) = (strand.points[at - 1], strand.points[at])
    if min(from.x, to.x) < x < max(from.x, to.x) and from.y.abs() < 20.0 { return from.y }
  }

  panic("it's on that street")
}

test "a route keeps to one side of a ring where the ring's list begins" {
  routes = "{each("ABCDEA", "AEDCBA", "CDEABC")} {each("FEABG", "GBAEF")}"
  page = exported_ring(routes, each("", "paper: A4"))
  a = page.sign_of("A").outlines[0].points[0].x
  [before, after] = [0.5 * a, 1.5 * a].map(x => {
    height_at(page.strands[1], x) - height_at(page.strands[0], x)
  }) else panic("there are two")

  expect before == after
}

test "a ring is unbroken, with one marker, at a first stop that another route skips" {
  page = exported_ring("{each("ABCDEA", "AEDCBA")} FEaBG", each("", "paper: A4"))
  [ring, express] = page.strands else panic("there are two routes")
  expect ring.points.first() == ring.points.last() and page.sign_of("A").outlines.size == 1
  expect page.stops_touching(ring).has("A") and not page.stops_touching(express).has("A")
}
