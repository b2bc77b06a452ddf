// A Session runs the view with no terminal.
import ./plan

const example: Str = embed "../examples/web-server.plan"

// Returns the screen after these keys are typed, with each run of spaces made one.
fn screen_after(keys: Str) -> Text {
  var app = App.new(plan.parse(example)), session = ui.Session.new((100, 50))
  session.send_keys(keys)
  frame = session.render((edit provider) => with ui.View = edit provider { show(edit app) })
  frame.text().lines().map(line => line.words().list().join(" ")).join("\n")
}

test "the outline shows each layer and its steps" {
  screen = screen_after("")
  expect screen.contains("Layer 2 53s") and screen.contains("Install OpenSSL 50s")
}

test "the details are those of the selected layer or step" {
  expect screen_after("").contains("Layer 1 ships 3 files")
  expect screen_after("\x1b[B").contains("adds /usr/lib/libssl.so (3.0.11, 5.0 MB)")
}
