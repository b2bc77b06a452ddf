// layers PLAN
//
// Shows the steps that build a server's image as an outline, to be reordered and grouped.
import cli
import io
import screen_io { ScreenIo }
import system
import terminal
import extra/term_ui as ui
import ./app { App }
import ./blocks { Mistake }
import ./plan
import ./plan_file { PlanFile }
import ./view

// Reorders and groups the steps that build a server's image, which PLAN lists.
data Options { file: cli.File }

Options is cli.Cli { file as "PLAN" }

// How long the program has to finish after a signal such as SIGTERM.
const time_to_stop = 5s

// A paste isn't cut into pieces, since a cut inside a CRLF would make two line breaks.
const screen_options = ui.Options { max_paste_bytes: Size.largest() }

// Takes over the terminal, runs the view until it ends, and then puts the terminal back.
fn run_on_screen(edit app: App) -> ui.Ending {
  (ending, received) = terminal.full_screen(time_to_stop, screen => with ScreenIo = screen.io() {
    ui.run(edit app, screen_options, (edit draft, edit provider) => with ui.View = edit provider {
      view.show(edit draft)
    })
  })

  // If a signal stopped the program, it exits by that signal once main has returned.
  if received is some(signal) { Signals.exit_with_signal(signal) }
  ending
}

pub fn main() -> u8 {
  options = cli.read<Options>("layers") catch e { return cli.report(e) }
  file = PlanFile.open(options.file.path()) catch e { return io.report(1, "layers: {e}") }
  opened = plan.parse(file.contents.value else "") catch Mistake(mistake) {
    return io.report(1, "layers: line {mistake.line}: {system.unquoted_line(mistake.message)}")
  }

  var app = App.new(file, opened)
  ending = run_on_screen(edit app) catch e {
    return io.report(1, "layers: can't use the terminal: {e}")
  }

  match ending {
    :quit => 0
    :interrupted => 130  // as a shell reports Ctrl-C
  }
}
