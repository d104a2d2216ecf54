// These run whole copies of the program on a simulated machine.
import extra/tui
import server/scenarios { HostProcess, becomes_true, read_file, start_command, write_file }
import ../helpers { line_layout, routes_text }
import ../main

fn has_shown(editor: HostProcess, text: Str) -> Bool {
  becomes_true(2s, () => {
    var pane = tui.Pane.new(80, 24, 0)
    _ = pane.push(editor.terminal_output().bytes)
    pane.frame(0).text().contains(text)
  })
}

test "a second editor is kept out, and a killed one's work is there for the next" with scenarios {
  scenarios.run(main.main, autostart: false, () => {
    write_file("town/routes.txt", routes_text("ABC"))
    write_file("town/layout.json", line_layout)
    first = start_command("town", has_terminal: true)
    expect has_shown(first, "pinned at 0, 0")
    second = start_command("town", has_terminal: true)
    expect second.wait_for_exit(2s) == 1

    first.type_text(" \x1b[A ")
    expect becomes_true(2s, () => (read_file("town/layout.json") else "").contains("-1"))
    first.signal(:kill)
    _ = first.wait_for_exit(2s)
    expect has_shown(start_command("town", has_terminal: true), "pinned at 0, -1")
  })
}

test "a kept layout is named until she reloads, and again if she quits" with scenarios {
  scenarios.run(main.main, autostart: false, () => {
    write_file("town/routes.txt", routes_text("ABC"))
    write_file("town/layout.json", line_layout)
    editor = start_command("town", has_terminal: true)
    expect has_shown(editor, "pinned at 0, 0")
    write_file("town/layout.json", "first")
    editor.type_text(" \x1b[A ")
    expect has_shown(editor, "kept as layout-kept-1.json")
    editor.type_text("\t")
    expect has_shown(editor, "B, evenly spaced") and has_shown(editor, "layout-kept-1.json")
    editor.type_text("r")
    expect has_shown(editor, "haven't changed") and not has_shown(editor, "layout-kept-1.json")

    write_file("town/layout.json", "second")
    editor.type_text(" \x1b[A q")
    expect editor.wait_for_exit(2s) == 0 and editor.stderr().contains("kept as layout-kept-2.json")
    expect read_file("town/layout-kept-1.json") == "first"
    expect read_file("town/layout-kept-2.json") == "second"
  })
}
