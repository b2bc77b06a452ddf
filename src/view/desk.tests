// Runs the view with no terminal, for the tests beside this file.
import io
import system { FakeDisk }
import extra/term_ui as ui
import extra/tui
import ../app { App }
import ../plan
import ../plan_file { PlanFile }
import ../samples { app_plan, example, with_breaks }
import ../view

with Fs, Disk, FileInfo, FileControl = FakeDisk.new()

pub const apply = "\x13"
pub const escape = "\x1b"
pub const page_up = "\x1b[5~"
pub const page_down = "\x1b[6~"

// Keys for the tests that press them at random.
pub const every_key = [
  "j",
  "jjj",
  "k",
  "J",
  "K",
  "n",
  "m",
  "b",
  "b1",
  "b3",
  "u",
  "r",
  "1",
  "2",
  "3",
  "4",
  "h",
  "\t",
  "e",
  "s",
  "y",
  "?",
  "\r",
  "\x7f",
  "\x1b[F",
  page_down,
  apply,
  escape,
]

// The program with its screen.
pub data Desk { app: App, session: ui.Session }

pub fn Desk.new(text: Str = example, size: (Int, Int) = (100, 60)) -> Desk {
  listed = with_breaks(text)
  Fs.files["web.plan"] = copy listed.bytes
  Desk {
    app: App.new(PlanFile.open("web.plan"), plan.parse(listed)),
    session: ui.Session.new(size),
  }
}

pub fn Desk.render(edit self) -> tui.Frame {
  @session.render((edit provider) => with ui.View = edit provider { view.show(edit @app) })
}

// Returns the screen after these keys are typed, with each run of spaces made one.
pub fn Desk.press(edit self, keys: Str) -> Text {
  @session.send_keys(keys)
  @render().text().lines().map(line => line.words().list().join(" ")).join("\n")
}

// Selects the first row of the outline that has this text.
pub fn Desk.go_to(edit self, text: Str) {
  _ = @press("\x1b[H")
  for _ in @app.rows() {
    if ui.highlighted_text(@render()).contains(text) { return }
    _ = @press("j")
  }

  panic("no row has {text}")
}

pub fn screen_after(keys: Str, on_row: Str = "Layer 1") -> Text {
  var desk = Desk.new()
  desk.go_to(on_row)
  desk.press(keys)
}

pub fn saved() -> Text { io.read_text("web.plan") }

pub fn app_desk(layers: [Str], on_row: Str) -> Desk {
  var desk = Desk.new(app_plan(layers))
  desk.go_to(on_row)
  desk
}
