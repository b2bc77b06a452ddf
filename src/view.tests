// A Session runs the view with no terminal.
import io
import system { FakeDisk }
import extra/tui
import ./analysis { Analysis }
import ./plan
import ./plan_file { PlanFile }
import ./samples { example, with_breaks }

with Fs, Disk, FileInfo, FileControl = FakeDisk.new()

// The program with its screen.
data Desk { app: App, session: ui.Session }

fn Desk.new(text: Str = example, size: (Int, Int) = (100, 60)) -> Desk {
  listed = with_breaks(text)
  Fs.files["web.plan"] = copy listed.bytes
  Desk {
    app: App.new(PlanFile.open("web.plan"), plan.parse(listed)),
    session: ui.Session.new(size),
  }
}

fn Desk.render(edit self) -> tui.Frame {
  @session.render((edit provider) => with ui.View = edit provider { show(edit @app) })
}

// Returns the screen after these keys are typed, with each run of spaces made one.
fn Desk.press(edit self, keys: Str) -> Text {
  @session.send_keys(keys)
  @render().text().lines().map(line => line.words().list().join(" ")).join("\n")
}

// Selects the first row of the outline that has this text.
fn Desk.go_to(edit self, text: Str) {
  _ = @press("\x1b[H")
  for _ in @app.rows() {
    if ui.highlighted_text(@render()).contains(text) { return }
    _ = @press("j")
  }

  panic("no row has {text}")
}

fn screen_after(keys: Str, on_row: Str = "Layer 1") -> Text {
  var desk = Desk.new()
  desk.go_to(on_row)
  desk.press(keys)
}

test "the outline shows each layer and its steps" {
  screen = screen_after("")
  expect screen.contains("Layer 2 53s") and screen.contains("Install OpenSSL 50s")
}

test "the details are those of the selected layer or step" {
  expect screen_after("").contains("Layer 1 ships 3 files")
  expect screen_after("\x1b[B").contains("adds /usr/lib/libssl.so (3.0.11, 5.0 MB)")
}

test "the report is below the outline, and from 130 columns it's beside it" {
  columns = each(129, 130)
  lines = Desk.new(size: (columns, 24)).press("").lines().map(line => copy line)
  outline = lines.find_where(line => line.contains("╭ web.plan")) else panic("it has no outline")
  report = lines.find_where(line => line.contains("[1 Details]")) else panic("it has no report")
  expect if columns == 130 { report == outline } else { report > outline }
}

test "the selection follows a step as it moves, by either pair of keys" {
  (up, down) = each(("K", "J"), ("\x1b[1;2A", "\x1b[1;2B"))
  var desk = Desk.new()
  desk.go_to("Install OpenSSL")
  expect desk.press(up + up).contains("Layer 1 1m 15s")
  expect ui.highlighted_text(desk.render()).contains("Install OpenSSL")
  expect desk.press(down + down).contains("Layer 1 25s")
  expect desk.app.plan.value == plan.parse(example)
}

test "n starts a layer, and m merges one with the layer above" {
  expect screen_after("n", "Install OpenSSL").contains("Layer 3 50s")
  expect screen_after("m", "Install OpenSSL").contains("Layer 1 1m 18s")
}

test "a refused move says why, and isn't there to undo" {
  expect screen_after("K", "Compile the server").contains(
    "Not moved: “Compile the server” needs /build/packages, which “Fetch private packages” makes."
  )

  expect screen_after("Ku", "Compile the server").contains("There's nothing to undo.")
}

const two_steps = "step A\ntakes 1s\nstep B\ntakes 2s"

test "a move that has nowhere to go says so, and is neither unsaved work nor there to undo" {
  var desk = Desk.new(two_steps)
  for (key, notice) in [
    ("K", "It's already at the top."),
    ("J", "It's already at the bottom."),
    ("n", "A layer already starts here."),
    ("m", "There's no layer above to merge with."),
  ][..] {
    screen = desk.press(key)
    expect screen.contains(notice) and not screen.contains("unsaved")
  }

  expect desk.press("u").contains("There's nothing to undo.")
}

test "moves are undone and redone, until a new move is made" {
  expect screen_after("mu", "Layer 2") == screen_after("", "Layer 2")
  expect screen_after("mur", "Layer 2") == screen_after("m", "Layer 2")
  expect screen_after("muJr", "Layer 2").contains("There's nothing to redo.")
}

test "a private file that a later layer deletes is exposed" {
  screen = screen_after("3")
  expect screen.contains("! Copy the deploy key") and screen.contains("369.0 MB 1 file")
  expect screen.contains(
    "Private: /root/.ssh/deploy_key (3.0 kB) ships in layer 3, though deleted in layer 5"
  )
  expect screen.contains(
    "/usr/lib/libssl.so (3.0.11, 5.0 MB) ships in layer 1, though replaced in layer 2"
  )
}

test "it's no longer exposed once one layer both adds and deletes it" {
  screen = screen_after("3mm", "Remove the deploy key")
  expect screen.contains("No layer ships a private file.") and not screen.contains("! Copy")
  expect screen.contains("369.0 MB 1 file") and screen.contains("9.0 MB 0 files")
}

test "a private file that nothing deletes is exposed too" {
  var desk = Desk.new("private /key\nstep A\ntakes 1s\nadds /key 1")
  expect desk.press("3").contains("Private: /key (1 B) ships in layer 1, and is in the final image")
}

test "a private file that a later layer replaces is exposed in both, and counts once" {
  var desk = Desk.new(
    "private /key\nstep A\ntakes 1s\nadds /key 3kB\nlayer\nstep B\ntakes 1s\nadds /key 1kB"
  )

  screen = desk.press("")
  expect screen.contains("1 file 0\n") and screen.contains("! A") and screen.contains("! B")
  expect screen.contains("/key (3.0 kB), though replaced in layer 2 by “B”")
  _ = desk.press("3")
  expect desk.app.report().map(line => copy line.text) == [
    "Private: /key (3.0 kB) ships in layer 1, though replaced in layer 2 by “B”",
    "Private: /key (1.0 kB) ships in layer 2, and is in the final image",
  ]
}

// By hand: of the 12 updates, one rebuilds from layer 1 (634 s, 669 MB), eight from layer 2 (609 s,
// 577 MB), one from layer 3 (556 s, 567 MB) and two from layer 6 (117 s, 169 MB).
test "the history's cost is totaled, and shown for each update and each layer" {
  screen = screen_after("2")
  expect screen.contains("This order 1h 44m 6.2 GB")
  expect screen.contains("54m 11s 3.3 GB 7 security patches")
  expect screen.contains("50m 45s 2.9 GB 5 other updates")
  expect screen.contains("9m 16s 567.0 MB 3 Oct 22 rotate the deploy key")
  expect screen.contains("Layer 3 2m 11s 240.0 MB 240.0 MB 10 9m 16s 567.0 MB")
}

test "the history is replayed after each move, and compared with the order that was listed" {
  screen = screen_after("2n", "Harden nginx")
  expect screen.contains("2s 3.0 kB 7 Sep 02 disable weak ciphers (was 1m 57s, 169.0 MB)")
  expect screen.contains("As listed 1h 44m 6.2 GB") and screen.contains("This order 1h 43m 6.0 GB")
}

test "with no updates, the history says so and has no column headings" {
  screen = Desk.new(two_steps).press("2")
  expect screen.contains("The plan lists no updates.") and not screen.contains("From layer")
}

test "what an update used to cost is given, unless rounding hides the difference" {
  (size, was) = each(("1MB", " (was 5s, 101.0 MB)"), ("1kB", ""))
  var desk =
    Desk.new("step A\ntakes 0s\nadds /a {size}\nstep B\ntakes 5s\nadds /b 100MB\npatch P\nreruns B")

  screen = desk.press("2jjn")
  expect screen.contains("│ 5s 100.0 MB 2 P{was} │")
  expect screen.contains("│ 5s 100.0 MB 1 security patch{was} │")
}

test "a change to a source with an apostrophe is charged to the step that reads it" {
  (reads, sources) =
    each(("docs/what's-new.md docs/who's-who.md", 2), (`docs/what's-new.md # the site's "news`, 1))

  text = """
    layer

    step Base
    takes 10s
    adds /os 100MB

    layer

    step Notes
    takes 60s
    reads {reads}
    adds /srv/notes 50MB

    layer

    step Index
    takes 1s
    reads docs
    adds /srv/index 1MB

    update News
    changes "docs/what's-new.md"

    """

  var desk = Desk.new(text)
  desk.go_to("Notes")
  details = desk.press("1")
  expect details.count("(a source)") == sources
  expect details.contains("reads docs/what's-new.md (a source)")
  expect details.contains("reads docs/who's-who.md (a source)") == (sources == 2)
  expect desk.press("2").contains("1m 01s 51.0 MB 2 News")
  expect desk.press("s").contains("Saved.") and saved() == text
}

test "a private file with an apostrophe in its path is exposed" {
  var desk =
    Desk.new("private /home/o'brien/.ssh\nstep Key\ntakes 1s\nadds /home/o'brien/.ssh/key 3kB")
  screen = desk.press("3")
  expect screen.contains("0 B 1 file 0") and screen.contains("Private: /home/o'brien/.ssh/key (")
}

test "a move that changes a file's version is flagged, until it's taken back" {
  var desk = Desk.new()
  desk.go_to("Harden nginx")
  expect not desk.press("4K").contains("Flagged")

  change = "/etc/nginx/nginx.conf ends up as stock (2.0 kB) instead of hardened (3.0 kB)"
  expect desk.press("K").contains("Flagged: {change}.")
  later = desk.press("K")
  expect later.contains("│{change}")
    and later.contains("1 file 1\n")
    and not later.contains("Flagged")

  back = desk.press(each("JJ", "uu"))
  expect back.contains("Back as listed") and back.contains("their versions are as listed")
}

test "a move that adds or removes a final file is flagged" {
  (adder, deleter) = ("step A\ntakes 1s\nadds /f 1\n", "step D\ntakes 1s\ndeletes /f\n")
  expect Desk.new(adder + deleter).press("jJ").contains("Flagged: /f is now in the final image.")
  expect Desk.new(deleter + adder).press("jJ").contains("Flagged: /f is gone from the final image.")
}

test "files with no versions differ by their step, and equal versions don't differ" {
  unlabeled = "step A\ntakes 1s\nadds /f 1\nstep B\ntakes 1s\nadds /f 1\n"
  expect Desk.new(unlabeled).press("jJ").contains("as the one from “A” instead of the one from “B”")
  expect not Desk.new(unlabeled.replace("/f 1", "/f 1 v1")).press("jJ").contains("Flagged")
}

test "files of one version differ by their size" {
  var desk = Desk.new("step A\ntakes 1s\nadds /c 1kB v1\nstep B\ntakes 1s\nadds /c 2kB v1")
  screen = desk.press("jJ")
  expect screen.contains("Flagged: /c ends up as v1 (1.0 kB) instead of v1 (2.0 kB).")
  expect screen.contains("0 files 1\n")
}

test "a move that changes what a step reads is flagged, though the final labels are the same" {
  text = "step A;takes 1s;adds /f 1 v1;step R;takes 1s;reads /f;step B;takes 1s;adds /f 1 v2"
  expect Desk.new(text)
    .press("jjJ")
    .contains("Flagged: “R” reads /f as v2 (1 B) instead of v1 (1 B).")
}

// A plan in which Build reads a folder that two steps fill. Each of these parts is a layer.
const copy_app = "step Copy the app\ntakes 2s\nreads src\nadds /app 4MB"

const install =
  "step Install packages\ntakes 90s\nreads package-lock.json\nadds /app/node_modules 200MB"

const build = "step Build\ntakes 60s\nreads /app\nadds /app/dist 10MB"
const write_config = "step Write config\ntakes 1s\nadds /app/config.yml 1kB"
const remove_packages = "step Remove packages\ntakes 1s\ndeletes /app/node_modules"

fn app_plan(layers: [Str]) -> Text {
  layers.join("\nlayer\n") + "\npatch Update a package\nchanges package-lock.json\n"
}

fn app_desk(layers: [Str], on_row: Str) -> Desk {
  var desk = Desk.new(app_plan(layers))
  desk.go_to(on_row)
  desk
}

const needs_packages = "Not moved: “Build” needs /app/node_modules, which “Install packages” makes."

test "a step that reads a folder doesn't pass a step that fills it, whichever is moved" {
  (row, key) = each(("Layer 3", "K"), ("Layer 2", "J"))
  screen = app_desk([copy_app, install, build], row).press(key)
  expect screen.contains(needs_packages) and screen.contains("This order 2m 30s 210.0 MB")
}

test "a step that reads a folder may join the layer that fills it, and stops there" {
  var desk = app_desk([copy_app, install, build], "Build")
  expect desk.press("K").contains("Layer 2 2m 30s")
  expect desk.press("K").contains(needs_packages)
}

test "a folder that's read needs no adds line of its own" {
  copy_source = copy_app.replace("/app", "/app/src")
  expect app_desk([copy_source, install, build], "Layer 3").press("K").contains(needs_packages)
}

test "reading a folder doesn't cover a name that merely starts alike" {
  fill_cache = install.replace("/app/node_modules", "/app-cache")
  var desk = app_desk([copy_app, fill_cache, build], "Layer 3")
  expect desk.press("K").contains("This order 1m 30s 200.0 MB") and desk.app.changes.count() == 0
}

test "a move that puts a further file in a folder that's read is flagged once" {
  reader = build.replace("reads /app", each("reads /app", "reads /app /app/"))
  var desk = app_desk([copy_app, install, reader, write_config], "Layer 4")
  expect desk.press("K").contains("Flagged: “Build” now also reads /app/config.yml.")
  expect desk.app.changes.count() == 1
  expect desk.press("s").contains("Save an order with flags?")
  _ = desk.press(escape)
  expect desk.press("e").contains("accepts these flags")
  _ = desk.press(escape)
  expect desk.press("u").contains("Back as listed: “Build” no longer reads /app/config.yml.")
  expect desk.app.changes.count() == 0
}

test "a file in a folder isn't deleted before a step that finds it there" {
  expect app_desk([copy_app, install, build, remove_packages], "Layer 4")
    .press("K")
    .contains("Not moved: /app/node_modules would be deleted before “Build” reads it.")
}

test "a step that reads a folder may move above a deletion in it, and that's flagged" {
  var desk = app_desk([copy_app, install, remove_packages, build], "Layer 4")
  expect desk.press("K").contains("Flagged: “Build” now also reads /app/node_modules.")
  expect desk.app.changes.count() == 1
}

test "a file that's gone before a step reads its folder doesn't hold that step back" {
  var desk = app_desk([copy_app, "{install}\n{remove_packages}", build], "Layer 3")
  expect desk.press("K").contains("This order 1m 31s") and desk.app.changes.count() == 0
}

test "a step doesn't pass the maker of a file that it would then read" {
  vendored = "{copy_app}\nadds /app/node_modules 1MB"
  screen = app_desk([vendored, "{install}\n{remove_packages}", build], "Layer 3").press("K")
  expect screen.contains(needs_packages)
}

test "a step that doesn't move keeps the files that it finds in a folder" {
  expect app_desk([copy_app, remove_packages, install, build], "Layer 3")
    .press("K")
    .contains("Not moved: /app/node_modules would be deleted before “Build” reads it.")
}

// A plan in which one line stands for a folder, and another step hardens a file in it.
const install_nginx = "step Install nginx\ntakes 40s\nadds /etc/nginx 20kB\n"
const harden_nginx = "step Harden nginx\ntakes 2s\nadds /etc/nginx/nginx.conf 3kB hardened\n"
const overwritten = "/etc/nginx/nginx.conf may be overwritten by “Install nginx”"

fn layered_desk(layers: [Str]) -> Desk { Desk.new(layers.join("layer\n")) }

test "a move that adds a folder over a file is flagged, and changes no cost" {
  var desk = layered_desk([install_nginx, harden_nginx])
  screen = desk.press("4J")
  expect screen.contains("This order 0s 0 B 23.0 kB 0 B 0 files 1\n")
  expect screen.contains("Flagged: {overwritten}.") and screen.contains("│{overwritten}")
  expect desk.press("s").contains("Save an order with flags?")
  _ = desk.press(escape)
  expect desk.press("e").contains("accepts these flags")
  _ = desk.press(escape)
  expect desk.press("K").contains("Back as listed") and desk.app.changes.count() == 0
}

test "a folder that's listed over a file is flagged only once it no longer is" {
  var desk = layered_desk([harden_nginx, install_nginx])
  expect desk.press("").contains("0 files 0\n") and desk.press("jjjm").contains("0 files 0\n")
  expect desk.press("K")
    .contains("Flagged: /etc/nginx/nginx.conf no longer may be overwritten by “Install nginx”.")
  expect desk.app.changes.count() == 1
}

test "a folder isn't added over a name that merely starts alike" {
  var desk = layered_desk([harden_nginx, install_nginx.replace("/etc/nginx", "/etc/ngin")])
  expect desk.press("jjjmK").contains("0 files 0\n")
  expect desk.app.layout().steps[0].name == "Install nginx"
}

test "a step that reads a file is flagged while a folder is added over it first" {
  check = "step Check\ntakes 1s\nreads /etc/nginx/nginx.conf\n"
  var desk = layered_desk([install_nginx, harden_nginx, check])
  screen = desk.press("4J")
  expect desk.app.changes.count() == 2 and screen.contains("│{overwritten}")
  expect screen.contains(
    "│“Check” reads /etc/nginx/nginx.conf, which may be overwritten by “Install nginx”"
  )

  expect desk.press("J").contains("which no longer may be overwritten by “Install nginx”.")
  expect desk.app.layout().steps[2].name == "Install nginx" and desk.app.changes.count() == 1
}

test "a folder that's over a file in both orders doesn't hide another that's new" {
  copy_settings = "step Copy settings\ntakes 1s\nadds /etc 1kB\n"
  var desk = layered_desk([install_nginx, harden_nginx, copy_settings])
  expect desk.press("J").contains("Flagged: {overwritten}.") and desk.app.changes.count() == 1
}

fn saved() -> Text { io.read_text("web.plan") }

test "s saves the revised order, and undoing it is then a change to save" {
  var desk = Desk.new()
  desk.go_to("Layer 2")
  expect desk.press("m").contains("web.plan (unsaved)") and saved() == example
  screen = desk.press("s")
  expect screen.contains("Saved.") and not screen.contains("unsaved")
  expect plan.parse(saved()).outline == desk.app.plan.outline
  expect desk.press("u").contains("unsaved")
  expect desk.press("s").contains("Saved.") and saved() == example
}

test "an order with flags is saved only after y" {
  var desk = Desk.new()
  desk.go_to("Harden nginx")
  expect desk.press("KKs").contains("Save an order with flags?") and saved() == example
  expect not desk.press("\x1b").contains("with flags?") and saved() == example
  expect desk.press("sy").contains("Saved.") and saved() != example
}

test "saving on the way out asks about flags too, and counts those that it can't show" {
  files = List.filled_by(6, i => "adds /f/{i} 1\n").join("")
  text = "step A\ntakes 1s\n{files}step D\ntakes 1s\ndeletes /f\n"
  var desk = Desk.new(text)
  expect desk.press("jJ").contains("is now in the final image, and 5 more.")
  screen = desk.press("qs")
  expect screen.contains("Save an order with flags?") and screen.contains("and 2 more")
  expect saved() == text and not desk.session.has_quit()
  _ = desk.press("y")
  expect desk.session.has_quit() and plan.parse(saved()).outline == desk.app.plan.outline
}

test "quitting asks first if there's unsaved work" {
  var desk = Desk.new()
  desk.go_to("Layer 2")
  expect desk.press(each("mq", "m\x03")).contains("aren't saved") and not desk.session.has_quit()
  key = each("s", "d", "\x03")
  _ = desk.press(key)
  expect desk.session.has_quit() and (saved() != example) == (key == "s")
}

test "Ctrl-C in another dialog asks about unsaved work too" {
  var desk = Desk.new()
  desk.go_to("Harden nginx")
  io.save("web.plan", "# Theirs")
  (keys, title) = each(
    ("?", "Help"),
    ("b", "Suggestions"),
    ("s", "Save an order with flags?"),
    ("e", "accepts these flags"),
    ("sy", "The file has changed"),
  )

  expect desk.press("KK{keys}").contains(title)
  screen = desk.press("\x03")
  expect not desk.session.has_quit() and screen.contains("aren't saved")
  _ = desk.press("\x03")
  expect desk.session.has_quit() and saved() == "# Theirs"
}

test "a file that something else has changed is overwritten only after o" {
  var desk = Desk.new()
  desk.go_to("Layer 2")
  io.save("web.plan", "# Theirs")
  expect desk.press("mqs").contains("The file has changed") and saved() == "# Theirs"
  expect not desk.session.has_quit()
  _ = desk.press("o")
  expect desk.session.has_quit() and plan.parse(saved()).outline == desk.app.plan.outline
}

test "after a save fails, the file and the work are both still there" {
  var desk = Desk.new()
  desk.go_to("Layer 2")
  Fs.free_bytes = 0
  screen = desk.press("mqs")
  expect screen.contains("Not saved:") and screen.contains("unsaved") and saved() == example
  expect not desk.session.has_quit()
}

test "a save that fails after it has replaced the file isn't taken back by undo alone" {
  var desk = Desk.new()
  desk.go_to("Layer 2")
  Fs.syncs_before_failure = 1  // The new file is synced, and its folder isn't.
  expect desk.press("ms").contains("Not saved:") and saved() != example
  expect desk.press("u").contains("unsaved")
  expect desk.press("q").contains("aren't saved")
}

const apply = "\x13"
const escape = "\x1b"

test "a step is listed in the program, after the selected one, and the edit can be undone" {
  var desk = Desk.new()
  desk.go_to("Install nginx")
  expect desk.press("e").contains("step Install nginx")
  screen = desk.press("\r\x7f\x7fstep Scan\r  takes 9s\radds /report 1MB{apply}")
  expect screen.contains("Layer 6 2m 06s 170.0 MB") and screen.contains("unsaved")
  expect desk.app.plan.value.text().contains("step Scan\n  takes 9s\n  adds /report 1MB\n")
  expect desk.app.baseline.analysis == desk.app.analysis.value

  expect not desk.press("u").contains("Scan") and desk.app.is_saved
  expect desk.press("rs").contains("Saved.") and saved().contains("step Scan")
}

test "a mistake keeps the editor open, with the cursor on its line" {
  var desk = Desk.new("step A\ntakes 1s")
  expect desk.press("2estep B\rtakes 1s\rsteep\r{apply}").contains("Line 7: expected takes")
  expect desk.press("# {apply}").contains("Edited.")
  expect desk.app.plan.value.text().ends_with("# steep\n")
}

test "typing is discarded only at a second Escape" {
  var desk = Desk.new()
  expect not desk.press("e{escape}").contains("Editing")
  expect desk.press("eq{each(escape, "\x03")}").contains("Press Esc again")
  expect not desk.press(escape).contains("Editing") and desk.app.is_saved
  expect not desk.session.has_quit()
}

test "Escape asks again if a mistake has taken the place of its warning" {
  var desk = Desk.new("step A\ntakes 1s")
  expect desk.press("e\rsteep{escape}").contains("Press Esc again")
  expect not desk.press(apply).contains("Press Esc again")
  screen = desk.press(escape)
  expect screen.contains("steep") and screen.contains("Press Esc again")
}

test "Ctrl-R in the editor doesn't hide the plan or swallow typing" {
  var desk = Desk.new("step A\ntakes 1s")
  expect desk.press("e\r# one\x12 two").contains("step A")
  _ = desk.press(apply)
  expect desk.app.plan.value.text().ends_with("# one two\n")
}

const page_up = "\x1b[5~"

test "Page Up and Page Down move the cursor by fifteen lines" {
  comments = List.filled_by(40, i => "# {i + 1}\n").join("")
  var desk = Desk.new("layer\n\nstep A\ntakes 1s\n\n{comments}")
  _ = desk.press("2e{page_up}{page_up}{page_down}# here\r{apply}s")
  expect saved().contains("\n# 25\n# here\n# 26\n")
}

fn Desk.typed(self) -> Text { (@app.draft else panic("it isn't editing")).editor.text() }

fn paste(text: Str) -> Text { "\x1b[200~{text}\x1b[201~" }

// Opens the example in the editor, with the cursor at the start of the line that has this text.
fn editing_line(text: Str) -> Desk {
  var desk = Desk.new()
  lines = example.lines()
  at = lines.find_where(line => line.contains(text)) else panic("no line has {text}")

  // With the history shown, the editor opens at the end of the text.
  _ = desk.press("2e" + "\x1b[A".repeat(lines.size - at))
  desk
}

test "a comment that's pasted above a private line hides no private file" {
  (ending, kept) = each(("\n", "\n"), ("\r", "\n"), ("\r\n", "\n"), ("\r\r", "\n\n"))
  var desk = editing_line("private /root/.ssh")
  _ = desk.press(paste("# Keys must never ship{ending}"))
  expect desk.typed().contains("\n# Keys must never ship{kept}private /root/.ssh\n")
  expect desk.press("{apply}s").contains("This order 1h 44m 6.2 GB 669.0 MB 369.0 MB 1 file")
  expect saved().contains("\n# Keys must never ship{kept}private /root/.ssh\n")
}

test "a paste with no line break joins the line, as typing does" {
  var desk = editing_line("private /root/.ssh")
  _ = desk.press("{paste("# Keys must never ship")}{apply}s")
  expect saved().contains("\n# Keys must never shipprivate /root/.ssh\n")
}

test "a line that's pasted above a deletion leaves the deletion as it was" {
  var desk = editing_line("deletes /root/.ssh")
  screen = desk.press("{paste("reads scripts/clean.sh\n")}{apply}3")
  expect screen.contains("deploy_key (3.0 kB) ships in layer 3, though deleted in layer 5")
  desk.go_to("Remove the deploy key")
  screen_of_step = desk.press("1")
  expect screen_of_step.contains("reads scripts/clean.sh (a source)")
  expect screen_of_step.contains("deletes /root/.ssh/deploy_key")
}

test "a line break that's pasted alone splits the line at the cursor" {
  var desk = editing_line("private /root/.ssh")
  _ = desk.press("\x1b[C".repeat(3) + paste(each("\n", "\r", "\r\n")))
  expect desk.typed() == example.replace("private /root", "pri\nvate /root")
}

test "any two pastes, anywhere, put in just their text, with one line for each break" {
  text = "layer\n\nstep A\n  takes 1s\n"

  // The start, a blank line, inside a word, the end of a line, inside an indent, and the end.
  at = each(0, 6, 9, 13, 15, text.size)
  pastes = List.filled_by(2, _ => List.filled_by(each(0..3), _ => each("x", "\r", "\n")).join(""))

  var desk = Desk.new(text, size: (40, 12))
  _ = desk.press("2e" + "\x1b[D".repeat(text.size - at) + pastes.map(each => paste(each)).join(""))
  pasted = pastes.map(each => each.replace("\r\n", "\n").replace("\r", "\n")).join("")
  expect desk.typed() == "{text[..at]}{pasted}{text[at..]}"
}

test "outside the editor, a paste does nothing" {
  dialog = each("", "?", "b")
  expect screen_after(dialog + paste("m1q\n"), "Layer 2") == screen_after(dialog, "Layer 2")
}

test "flags have to be accepted before an edit clears them, and undo brings them back" {
  var desk = Desk.new()
  desk.go_to("Harden nginx")
  expect desk.press("KKe").contains("accepts these flags")
  expect not desk.press("y{apply}").contains("Edited.") and desk.app.changes.count() == 1
  expect desk.press("ey\r# Why{apply}").contains("Edited.") and desk.app.changes.count() == 0
  _ = desk.press("u")
  expect desk.app.changes.count() == 1
}

test "an empty plan takes every key, and starts from a template" {
  var desk = Desk.new("")
  expect desk.press("JKnmjk2341").contains("no steps yet")
  expect desk.press("e{apply}").contains("Layer 1 30s 5.0 MB")
}

test "b compares the present order with three suggestions, on a small terminal" {
  screen = Desk.new(size: (80, 24)).press("b")
  for text in [
    "Rebuilding Patches Downloads Image Layers Private",
    "Present 1h 44m 54m 11s 6.2 GB 669.0 MB 6 1 ",
    "1 1h 27m 50m 46s 712.0 MB 305.0 MB 6 0 ",
    "2 56m 10s 34m 58s 1.3 GB 665.0 MB 8 0 ",
    "3 56m 25s 32m 33s 1.4 GB 665.0 MB 8 0 ",
    "1 Least downloading",
    "Esc go back",
  ][..] {
    expect screen.contains(text)
  }

  expect not screen.contains("(present)") and not screen.contains("may not be the best")
  expect not screen.contains("final image has")
}

test "Escape closes the suggestions and changes nothing, and other keys do nothing there" {
  var desk = Desk.new()
  before = desk.press("j")
  _ = desk.press("b4Jmue")
  expect desk.press(escape) == before and desk.press("u").contains("There's nothing to undo.")
}

test "with no steps, b says that there's nothing to order" {
  screen = Desk.new("").press("b")
  expect screen.contains("There's nothing to order.") and not screen.contains("Suggestions")
}

// Only the third suggestion leaves this as it is.
const packages_last = [
  copy_app[..],
  "step Packages\ntakes 90s\nreads package-lock.json\nadds /deps 200MB",
]

fn packages_desk() -> Desk {
  base = "step Base\ntakes 10s\nadds /os 100MB\nlayer\n"
  Desk.new(base + app_plan(packages_last) + "update U\nchanges src\n".repeat(3))
}

test "a suggestion that is the present order is marked" {
  screen = packages_desk().press("b")
  expect screen.contains("3 (present) 6m 06s 1m 30s 812.0 MB 304.0 MB 3 0 ")
  expect screen.count("(present)") == 1
}

test "only the private files of the final image are said to be there to stay" {
  text = "private /k\nstep A\ntakes 1s\nadds /k/a 1\nadds /k/b 1\nlayer\n"
    + "step B\ntakes 1s\ndeletes /k/a\nadds /k/b 2"
  screen = Desk.new(text).press("b")
  expect screen.contains("Present 0s 0s 0 B 4 B 2 2 ") and screen.contains("2 B 1 1 ")
  expect screen.contains("The final image has 1 private file. No suggestion can remove it.")
}

test "a row with the amounts of a very large plan takes one line" {
  text = "step A\ntakes 900000h\nadds /f 900MB\npatch P\nreruns A"
  screen = Desk.new(text, size: (80, 24)).press("b")
  expect screen.contains("│ 3 (present) 900000h 00m 900000h 00m 900.0 MB 900.0 MB 1 0 │")
}

test "with all of its warnings and huge amounts, the dialog still fits a small terminal" {
  steps = List.filled_by(15, i => "step S{i}\ntakes 1000000000h\nadds /k/{i} 30000TB\n")
  text = "private /k\n" + steps.join("") + "patch P\nreruns S0\n".repeat(16)
  screen = Desk.new(text, size: (80, 24)).press("b")
  expect screen.contains("With more than 14 steps, these may not be the best.")
  expect screen.contains("The final image has 15 private files. No suggestion can remove them.")
  expect screen.count("240000000000h 00m") >= 8 and screen.count("(present)") == 3
  expect screen.contains("Suggestions") and screen.contains("Esc go back")
}

test "a suggestion is taken as one move, which is undone, redone and saved like any other" {
  var desk = Desk.new()
  screen = desk.press("b1")
  expect screen.contains("Took suggestion 1.") and not screen.contains("Suggestions")
  expect screen.contains("This order 1h 27m 712.0 MB 305.0 MB 5.0 MB 0 files 0\n")
  expect screen.contains("As listed 1h 44m 6.2 GB") and screen.contains("unsaved")
  expect saved() == example and desk.app.tab is :details

  expect not desk.press("u").contains("unsaved") and desk.app.plan.value == plan.parse(example)
  expect desk.press("u").contains("There's nothing to undo.")
  expect desk.press("rs").contains("Saved.")
  expect saved().contains("the company's own packages.\nstep Copy the deploy key\n")
  expect Desk.new(saved()).press("").contains("As listed 1h 27m 712.0 MB")
}

test "taking a suggestion gives the totals of its row" {
  (key, amounts) = each(
    ("1", "1h 27m 50m 46s 712.0 MB 305.0 MB 6 0"),
    ("2", "56m 10s 34m 58s 1.3 GB 665.0 MB 8 0"),
    ("3", "56m 25s 32m 33s 1.4 GB 665.0 MB 8 0"),
  )

  screen = Desk.new().press("b{key}b")
  expect screen.contains("Present {amounts}") and screen.contains("{key} (present) {amounts}")
}

test "taking a suggestion selects the same step, or the first of the layer that was selected" {
  (row, step) = each(("Install nginx", "Install nginx"), ("Layer 4", "Fetch private packages"))
  var desk = Desk.new()
  desk.go_to(row)
  _ = desk.press("b{each(1, 2, 3)}")
  expect ui.highlighted_text(desk.render()).contains(step)
  _ = desk.press("u")
  expect ui.highlighted_text(desk.render()).contains(row)
}

test "taking the present order says so, and leaves undo, redo and the saved state alone" {
  var desk = packages_desk()
  screen = desk.press("jjmub3")
  expect screen.contains("Suggestion 3 is the present order.") and not screen.contains("unsaved")
  expect not screen.contains("Suggestions") and desk.app.selected_row() == :layer(1)
  expect desk.press("u").contains("There's nothing to undo.")
  expect desk.press("r").contains("Layer 1 12s")
}

test "taking a suggestion keeps the flags that there were" {
  var desk = Desk.new()
  desk.go_to("Harden nginx")
  expect desk.press("KKb{each(1, 2, 3)}").contains("0 files 1\n")
  expect ui.highlighted_text(desk.render()).contains("Harden nginx")
  names = desk.app.layout().steps.map(step => copy step.name)
  expect names.filter(name => name.ends_with("nginx")) == ["Harden nginx", "Install nginx"]
  expect desk.press("s").contains("Save an order with flags?")
}

// A plan that leaves a cache of mostly small files behind.
const cache_plan = """
  step Base; takes 10s; adds /os 100MB; adds /etc/motd 2kB; layer
  step Install; takes 60s; adds /app 40MB; adds /cache/a 1MB; adds /cache/b 600kB
  adds /cache/c 700kB; adds /cache/lock 0B; layer
  step Clean; takes 1s; deletes /cache /etc/motd
  """

// Returns the report after these keys, with each file's line cut short after its path.
fn Desk.listed(edit self, keys: Str) -> List<Text> {
  _ = @press(keys)
  @app.report().map(line => copy line.text.cut_text(" (").0)
}

const none_private = "No layer ships a private file."
const four_hidden = "Hidden: 4 files under 1 MB, 1.3 MB in all."
const motd_hidden = "Hidden: 1 file under 1 MB, 2.0 kB in all."

test "h hides the small leftovers and changes no total, and another h shows them" {
  var desk = Desk.new(cache_plan)
  expect desk.listed("3")
    == [none_private, "/cache/a", "/cache/c", "/cache/b", "/etc/motd", "/cache/lock"]
  before = desk.app.report()

  screen = desk.press("h")
  expect screen.contains("Hiding small files.") and screen.contains(four_hidden)
  expect screen.contains("This order 0s 0 B 142.3 MB 2.3 MB 0 files 0\n")
  expect desk.listed("") == [none_private, "/cache/a", four_hidden]
  expect desk.press("h").contains("Showing all files.") and desk.app.report() == before
}

test "h hides a layer's small files, but its heading counts them and a step's details list them" {
  var desk = Desk.new(cache_plan)
  expect desk.listed("h") == ["Layer 1 ships 2 files", "/os", motd_hidden]
  expect desk.listed("jj")
    == ["Layer 2 ships 5 files", "/app", "/cache/a", "Hidden: 3 files under 1 MB, 1.3 MB in all."]
  expect desk.listed("jj") == ["Layer 3 ships 0 files"]
  expect desk.listed("k")
    == ["Install"]
      + ["app", "cache/a", "cache/b", "cache/c", "cache/lock"].map(name => "adds    /{name}")
}

test "there's a Hidden line even if all that's hidden is empty" {
  expect Desk.new("step A\ntakes 1s\nadds /lock 0B").listed("h")
    == ["Layer 1 ships 1 file", "Hidden: 1 file under 1 MB, 0 B in all."]
}

test "a file of 999,999 bytes is small" {
  expect Desk.new(cache_plan.replace("/cache/a 1MB", "/cache/a 999999B")).listed("3h")
    == [none_private, "Hidden: 5 files under 1 MB, 2.3 MB in all."]
}

test "a file that's left out for two layers counts twice" {
  expect Desk.new(cache_plan.replace("lock 0B", "lock 0B; adds /etc/motd 3kB")).listed("3h")
    == [none_private, "/cache/a", "Hidden: 5 files under 1 MB, 1.3 MB in all."]
}

test "the Hidden line follows a move, and h isn't there to undo" {
  var desk = Desk.new(cache_plan)
  _ = desk.press("3h")
  desk.go_to("Clean")
  expect desk.listed("m") == [none_private, motd_hidden]
  expect desk.listed("u") == [none_private, "/cache/a", four_hidden]
  expect desk.press("u").contains("There's nothing to undo.")
}

test "h hides no flag" {
  var desk = Desk.new(cache_plan)
  _ = desk.press("h")
  desk.go_to("Clean")
  expect desk.press("KK").contains("0 files 4\n")
  expect desk.listed("4").sorted()
    == ["a", "b", "c", "lock"].map(name => "/cache/{name} is now in the final image")
}

test "hiding isn't unsaved work, and is off when the plan is opened again" {
  var desk = Desk.new(cache_plan)
  all_leftovers = desk.listed("3")
  _ = desk.press("hq")
  expect desk.session.has_quit() and Desk.new(saved()).listed("3") == all_leftovers
}

test "h does nothing in a dialog" {
  (keys, title) = each(
    ("?", "Help"),
    ("b", "Suggestions"),
    ("q", "aren't saved"),
    ("s", "Save an order with flags?"),
    ("e", "accepts these flags"),
  )

  var desk = Desk.new(cache_plan)
  desk.go_to("Clean")
  before = desk.listed("KK3{each("", "h")}")
  expect desk.press("{keys}h").contains(title) and desk.listed(escape) == before
}

test "h types an h in the editor" {
  var desk = Desk.new(cache_plan)
  expect desk.listed("3e\r# h{apply}").size == 6 and desk.app.plan.value.text().contains("# h\n")
}

test "hiding stays as it was set through moves, suggestions, edits, undo, redo and saving" {
  is_hiding = each(false, true)
  var desk = Desk.new(cache_plan)
  desk.go_to("Install")
  if is_hiding { _ = desk.press("h") }
  for keys in ["m", "b1", "e\r# Why{apply}", "u", "u", "u", "r", "s"][..] {
    was = (desk.app.plan.value.text(), desk.app.is_saved)
    _ = desk.press(keys)
    expect (desk.app.plan.value.text(), desk.app.is_saved) != was
    expect desk.app.hides_small_files == is_hiding
  }
}

test "after the example's first suggestion, one small leftover is hidden" {
  var desk = Desk.new()
  expect desk.listed("b13h") == [none_private, "/usr/lib/libssl.so", motd_hidden]
  expect desk.press("").contains("305.0 MB 5.0 MB 0 files")
}

test "a small private file stays in Leftovers, and isn't counted as hidden" {
  screen = screen_after("3h")
  expect screen.contains("Private: /root/.ssh/deploy_key (3.0 kB) ships in layer 3")
  expect screen.contains("! Copy the deploy key") and not screen.contains(none_private)

  expect Desk.new("private /cache/b; {cache_plan}").listed("3h")
    == ["Private: /cache/b", "/cache/a", "Hidden: 3 files under 1 MB, 702.0 kB in all."]
}

test "a small private file stays in its layer's details too" {
  expect Desk.new("private /cache/b; {cache_plan}").listed("hjj") == [
    "Layer 2 ships 5 files",
    "/app",
    "/cache/a",
    "/cache/b",
    "Hidden: 2 files under 1 MB, 700.0 kB in all.",
  ]
}

// Every report of this plan is too long for the screen, and its first step adds one more file.
fn long_desk(extra_file: Str, columns: Int = 80) -> Desk {
  files = List.filled_by(40, i => "adds /f/{i} 1MB\n").join("")
  text = "step A\ntakes 1s\n{files}adds {extra_file}\nlayer\nstep D\ntakes 1s\ndeletes /f\n"
  Desk.new(text + List.filled_by(40, i => "patch P{i}\nreruns A\n").join(""), size: (columns, 24))
}

const page_down = "\x1b[6~"

test "a report starts from its top when h changes it, wherever the focus is" {
  (key, top) = each(("1", "Layer 1 ships 41 files"), ("3", none_private))
  var desk = long_desk("/f/small 1kB", each(80, 140))
  expect desk.press("{key}\t").contains(top)

  tab = each("", "\t")
  for notice in ["Hiding small files.", "Showing all files."][..] {
    expect not desk.press(page_down).contains(top)
    screen = desk.press("{tab}h{tab}")
    expect screen.contains(top) and screen.contains(notice)
  }
}

test "a report that h doesn't change stays scrolled where it was" {
  (keys, extra_file) = each(
    ("1", "/f/large 1MB"),
    ("3", "/stays 1kB"),
    ("j1", "/f/small 1kB"),
    ("2", "/f/small 1kB"),
    ("J4", "/f/small 1kB"),
  )

  var desk = long_desk(extra_file)
  at_top = desk.press("{keys}\thh")
  scrolled = desk.press(page_down)
  expect scrolled != at_top
  expect desk.press("h") == scrolled.replace("Showing all files.", "Hiding small files.")
  expect desk.press("h") == scrolled
}

test "the help fits a small terminal" {
  var desk = Desk.new(size: (80, 24))
  screen = desk.press("?")
  expect screen.contains("select a step") and screen.contains("Esc go back")
  expect screen.contains("b suggest the best") and screen.contains("b best")
  expect screen.contains("│ h hide files under 1 MB, unless private, or show them │")
  expect screen.contains("? help q quit") and not desk.press(escape).contains("select a step")
}

test "a screen of any size can be drawn" (columns: u8, rows: u8) {
  _ = Desk.new(size: (Int(columns), Int(rows))).press(each("", "2\t", "?", "e", "b"))
}

const every_key = [
  "j",
  "jjj",
  "k",
  "J",
  "K",
  "n",
  "m",
  "b",
  "b1",
  "b3",
  "u",
  "r",
  "1",
  "2",
  "3",
  "4",
  "h",
  "\t",
  "e",
  "s",
  "y",
  "?",
  "\r",
  "\x7f",
  "\x1b[F",
  page_down,
  apply,
  escape,
]

test "after any keys, the selection is a row and the totals are up to date" (choices: List<u8>) {
  set_time_limit(120s)
  var desk = Desk.new(size: (80, 24))
  for choice in choices {
    desk.session.send_keys(every_key[choice % every_key.size])
    _ = desk.render()
    current = desk.app.plan.value
    expect desk.app.selected_row() is not none
    expect desk.app.analysis.value == Analysis.new(current.outline.layout, current)
    expect desk.app.is_saved == (saved() == current.text())
  }
}

fn every_report(take app: App) -> List<List<Line>> {
  Tab.all.map(tab => {
    app.tab = tab
    app.report()
  })
}

test "after any keys, h changes no total, flag or plan, and a second h restores every report" (
  choices: List<u8>,
) {
  set_time_limit(120s)
  var desk = Desk.new(size: (80, 24))
  for choice in choices { _ = desk.press(every_key[choice % every_key.size]) }
  while desk.app.dialog is not none or desk.app.draft is not none { _ = desk.press(escape) }

  (before, file) = (copy desk.app, saved())
  _ = desk.press("h")
  expect desk.app.hides_small_files != before.hides_small_files
  expect desk.app.analysis == before.analysis and desk.app.changes == before.changes
  expect desk.app.plan == before.plan and desk.app.is_saved == before.is_saved and saved() == file
  _ = desk.press("h")
  expect every_report(desk.app) == every_report(before)
}

// Swapping these two steps is flagged.
const two_versions = "step A\ntakes 1s\nadds /f 1 v1\nstep B\ntakes 1s\nadds /f 1 v2\n"

test "whatever is pressed, unsaved work is left behind only in answer to the question about it" (
  is_changed_on_disk: Bool,
  choices: List<u8>,
) {
  var desk = Desk.new(two_versions, size: (80, 24))
  var screen = desk.press("jJ")
  if is_changed_on_disk { io.save("web.plan", "# Theirs") }

  keys = every_key[..] + ["q", "d", "o", "\x03"]
  for choice in choices {
    (was_asked, key) = (screen.contains("aren't saved"), keys[choice % keys.size])
    screen = desk.press(key)
    if not desk.session.has_quit() { continue }

    text = desk.app.plan.value.text()
    is_kept = text == saved() or text == plan.parse(two_versions).text()
    expect is_kept or (was_asked and key is "d" | "\x03")
    return
  }
}

test "in every run of four keys, typing is thrown away only while the screen warns of that" {
  var desk = Desk.new("step A\ntakes 1s", size: (80, 16))
  var screen = desk.press("e\r{each("# § is a comment", "§ is a mistake")}")
  for _ in 0..4 {
    (was_warned, key) =
      (screen.contains("Press Esc again"), each(escape, "\x03", apply, "x", "\x7f"))
    screen = desk.press(key)
    if screen.contains("Editing") { continue }

    expect desk.app.plan.value.text().contains("§") or (was_warned and key != apply)
    return
  }
}

test "after any key with Ctrl or Alt, the editor still shows the plan and takes typing" {
  var desk = Desk.new("step A\ntakes 1s\n  # one\n  # two", size: (80, 16))
  key = each("", escape) + "{Char(u8(each(1..128)))}"
  if key == "\x1a" { return }  // Ctrl-Z suspends the program, and a Session can't be resumed.

  if not desk.press("e{key}").contains("Editing") {
    expect key.ends_with(escape) or key == apply or key == "\x03"
    return
  }

  screen = desk.press("§")
  expect screen.contains("step A") and screen.contains("§")
}

test "the editor leaves tabs and other scripts as they were" {
  var desk = Desk.new("layer\n\nstep 构建 é\n\ttakes 1s\n")
  expect not desk.press("e{each(apply, escape)}").contains("Editing") and desk.app.is_saved
}
