// She may put another layout.json in the folder while the editor is open.
import io
import system { FakeDisk }
import ../grid { Point }
import ../helpers { layout_text, line_layout, routes_text, sample_layout }
import ../project { Project }
import ./machine {
  add_settings, pin_of, saved_pins, start_with_a_line, start_with_the_sample, write,
}

with Fs, Disk, FileInfo, FileControl = FakeDisk.new()

fn restored_layout() -> Text { sample_layout.replace(`"x":12,"y":6`, `"x":14,"y":6`) }

fn kept_files() -> List<Text> {
  io.list_names("town").filter(name => name.starts_with("layout-kept"))
}

test "r loads a layout that she has restored, whether or not the routes have changed" {
  start_with_the_sample()
  var project = Project.open("town")
  project.app.editor.nudge(:north)
  project.save("town")
  write("layout.json", restored_layout())
  if each(false, true) { add_settings("paper: A3") }
  project.reload("town")
  expect pin_of(project, "Airport") == Point { x: 14, y: 6 }
  expect project.app.notice.starts_with("Loaded") and project.app.notice.contains("the layout")
  expect project.app.editor.undo() fails :nothing_to_undo

  project.save("town")
  expect saved_pins().has("Airport14,6") and kept_files() == []
}

test "reloading reports a damaged layout, and changes nothing" {
  start_with_the_sample()
  var project = Project.open("town")
  write("layout.json", "\{")
  if each(false, true) { add_settings("paper: A3") }
  project.reload("town")
  project.save("town")
  expect project.app.notice.starts_with("Not reloaded: layout.json is damaged")
  expect pin_of(project, "Airport") == Point { x: 12, y: 6 }
  expect project.app.editor.network.printing is none
  expect io.read_text("town/layout.json") == "\{" and kept_files() == []
}

test "a missing layout isn't loaded, and is written again at the next save" {
  start_with_a_line()
  var project = Project.open("town")
  io.remove("town/layout.json")
  project.reload("town")
  project.app.editor.nudge(:north)
  project.save("town")
  expect saved_pins() == ["A0,-1", "C4,0"] and kept_files() == []
}

test "a restored layout is kept, once, before her edits are saved over it" {
  start_with_the_sample()
  var project = Project.open("town")
  write("layout.json", restored_layout())
  project.app.editor.nudge(:west)
  project.save("town")
  expect kept_files() == ["layout-kept-1.json"]
  expect saved_pins().has("Harbour-12,5") and saved_pins().has("Airport12,6")

  project.app.editor.nudge(:west)
  project.save("town")
  expect kept_files() == ["layout-kept-1.json"]

  second = each(restored_layout(), "\{")
  write("layout.json", second)
  project.app.editor.nudge(:west)
  project.save("town")
  expect io.read_text("town/layout-kept-1.json") == restored_layout()
  expect io.read_text("town/layout-kept-2.json") == second and saved_pins().has("Harbour-14,5")
}

test "with no edit of hers to save, a restored layout is left as she put it" {
  start_with_the_sample()
  var project = Project.open("town")
  if each(false, true) {
    add_settings("paper: A3")
    project.reload("town")
  }

  write("layout.json", restored_layout())
  project.save("town")
  expect io.read_text("town/layout.json") == restored_layout() and kept_files() == []
  expect project.save_failure is none
}

test "a kept file is named until she reloads" {
  start_with_a_line()
  var project = Project.open("town")
  write("layout.json", "hers")
  project.app.editor.nudge(:north)
  if each(false, true) { project.save("town") } else { project.reload("town") }
  expect project.kept == ["layout-kept-1.json"]
  write("layout.json", "\{")
  project.reload("town")
  expect project.kept == ["layout-kept-1.json"]
  write("layout.json", line_layout)
  project.reload("town")
  expect project.kept == []
}

test "a file that a reload keeps is named, even by a name that she has been shown before" {
  start_with_a_line()
  var project = Project.open("town")
  for text in ["first", "second"] {
    io.remove("town/layout-kept-1.json")
    write("layout.json", text)
    project.app.editor.nudge(:north)
    project.reload("town")
    expect project.kept == ["layout-kept-1.json"]
    expect io.read_text("town/layout-kept-1.json") == text
  }
}

test "if her file can't be kept, the save fails, and it's kept once it can be" {
  start_with_a_line()
  var project = Project.open("town")
  hers = line_layout + " ".repeat(100_000)
  write("layout.json", hers)
  room = Fs.free_bytes
  Fs.free_bytes = 50_000
  project.app.editor.nudge(:north)
  project.save("town")
  expect project.save_failure is not none and io.read_text("town/layout.json") == hers

  Fs.free_bytes = room
  project.save("town")
  expect project.save_failure is none and io.read_text("town/layout-kept-1.json") == hers
}

type Doing =
  | drag
  | save
  | reload
  | restore
  | damage
  | delete
  | change_routes
  | fill_disk
  | free_disk

// She drags A in the editor, and each layout that she restores has C somewhere new.
test "no arrangement is lost, whatever she does in the editor and in the folder" (
  doings: List<Doing>,
) {
  start_with_a_line()
  room = Fs.free_bytes
  var project = Project.open("town"), kept = List<Text>()

  // Her file and its pin for C, until the editor deals with it, and A's pin until that's saved.
  var waiting: (Text, Point?)? = none, dragged: Point? = none
  for at, doing in doings.first_items(25) + [:free_disk, :save] {
    was_full = Fs.free_bytes == 0
    Fs.free_bytes = room
    match doing {
      :restore => waiting = (layout_text("ABC", "A0,0 C{5 + at},0"), Point { x: 5 + at, y: 0 })
      :damage => waiting = ("\{ {at}", none)
      :delete => {
        io.remove("town/layout.json")
        waiting = none
      }
      :change_routes => write("routes.txt", "title: {at}\n{routes_text("ABC")}")
      else => {}
    }

    if doing is :restore | :damage and waiting is some((text, _)) { write("layout.json", text) }
    is_full = doing is :fill_disk or (was_full and doing is not :free_disk)
    if is_full { Fs.free_bytes = 0 }
    match doing {
      :drag => {
        project.app.editor.nudge(:north)
        dragged = pin_of(project, "A")
      }
      :save => project.save("town")
      :reload => project.reload("town")
      else => {}
    }

    if dragged is some(pin) {
      expect pin_of(project, "A") == pin
      if not is_full and doing is :save | :reload {
        expect saved_pins()[0] == "A{pin.x},{pin.y}"
        if waiting.take() is some((text, _)) { kept.push(text) }
        dragged = none
      }
    } else if doing is :reload and waiting is some((_, some(pin))) {
      expect pin_of(project, "C") == pin
      waiting = none
    }

    if waiting is some((text, _)) { expect io.read_text("town/layout.json") == text }
    expect kept_files().size == kept.size
    for nth, text in kept {
      expect io.read_text("town/layout-kept-{nth + 1}.json") == text
    }
  }
}

// The disk has these faults, or any if there's no `replay`.
fn check_failing_saves(is_restored: Bool, replay: Str?) {
  write("routes.txt", routes_text("ABC"))
  write("layout.json", line_layout)
  var project = Project.open("town")
  hers = layout_text("ABC", "A0,0 C9,0")
  if is_restored { write("layout.json", hers) }
  if replay is some(faults) {
    simulate(replay: faults, () => drag_and_save(edit project))
  } else {
    simulate(() => drag_and_save(edit project))
  }

  kept = kept_files().map(name => io.read_text("town/{name}"))
  expect kept.all(text => text == hers)
  expect is_restored == (not kept.is_empty() or io.read_text("town/layout.json") == hers)
}

fn drag_and_save(edit project: Project) {
  for _ in 0..3 {
    project.app.editor.nudge(:north)
    project.save("town")
  }
}

test "whatever fails, her file is in place or kept, and the editor keeps none of its own" {
  check_failing_saves(each(false, true), none)
}

test "the editor keeps no file of its own if a failed save lands, and the next can't open it" {
  check_failing_saves(
    true,
    "error(Disk.close, 4, failed(other)), error(Disk.open_to_change, 5, failed(other))",
  )
}
