// These tests run copies of the whole program on a simulated machine.
import extra/tui
import server/scenarios {
  HostProcess, becomes_true, power_loss, read_file, start_command, wait, write_file,
}
import ./main
import ./samples { example }

fn shows(copy_of_program: HostProcess, text: Str) -> Bool {
  becomes_true(2s, () => {
    var pane = tui.Pane.new(80, 24, 0)
    _ = pane.push(copy_of_program.terminal_output().bytes)
    pane.frame(0).text().contains(text)
  })
}

fn open_example() -> HostProcess {
  running = start_command("web.plan", has_terminal: true)
  expect shows(running, "Unpack Debian")
  running
}

// The example after a merge of its second layer, or its third, into the one above.
fn merged_at(step: Str) -> Text { example.replace("layer\n\n{step}", step) }

test "of two copies that save at once, one wins and the other is told" with scenarios {
  scenarios.run(main.main, autostart: false, () => {
    write_file("web.plan", example)
    (first, second) = (open_example(), open_example())
    first.type_text("jjms")
    second.type_text("jjjjjms")
    (winner, loser, merged_step) = if shows(first, "Saved.") {
      (first, second, "step Copy the app")
    } else {
      (second, first, "# The key lets")
    }

    expect shows(winner, "Saved.") and shows(loser, "The file has changed")
    expect read_file("web.plan") == merged_at(merged_step)
  })
}

test "a save outlasts a power cut" with scenarios {
  scenarios.run(main.main, autostart: false, () => {
    write_file("web.plan", example)
    running = open_example()
    running.type_text("jjms")
    expect shows(running, "Saved.")
    power_loss()
    expect read_file("web.plan") == merged_at("step Copy the app")
  })
}
