// These run whole copies of the program on a simulated machine.
import extra/tui
import server/scenarios { HostProcess, becomes_true, read_file, start_command, write_file }
import ./helpers { routes_text }
import ./main

fn has_shown(editor: HostProcess, text: Str) -> Bool {
  becomes_true(2s, () => {
    var pane = tui.Pane.new(80, 24, 0)
    _ = pane.push(editor.terminal_output().bytes)
    pane.frame(0).text().contains(text)
  })
}

test "a second editor is kept out, and a killed one's work is there for the next" with scenarios {
  scenarios.run(main.main, autostart: false, () => {
    write_file("town/routes.txt", routes_text("ABC"))
    write_file("town/layout.json", `{"pins":[{"stop":"A","x":0,"y":0},{"stop":"C","x":4,"y":0}]}`)
    first = start_command("town", has_terminal: true)
    expect has_shown(first, "pinned at 0, 0")
    second = start_command("town", has_terminal: true)
    expect second.wait_for_exit(2s) == 1

    first.type_text(" \x1b[A ")
    expect becomes_true(2s, () => (read_file("town/layout.json") else "").contains("-1"))
    first.signal(:kill)
    _ = first.wait_for_exit(2s)
    expect has_shown(start_command("town", has_terminal: true), "pinned at 0, -1")
  })
}
