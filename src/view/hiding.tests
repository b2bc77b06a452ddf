// Hiding small files with `h`.
import system { FakeDisk }
import ../app { App, Tab }
import ../lines { Line }
import ./desk { Desk, apply, escape, every_key, page_down, saved, screen_after }

with Fs, Disk, FileInfo, FileControl = FakeDisk.new()

// A plan that leaves a cache of mostly small files behind.
const cache_plan = """
  step Base; takes 10s; adds /os 100MB; adds /etc/motd 2kB; layer
  step Install; takes 60s; adds /app 40MB; adds /cache/a 1MB; adds /cache/b 600kB
  adds /cache/c 700kB; adds /cache/lock 0B; layer
  step Clean; takes 1s; deletes /cache /etc/motd
  """

// Returns the report after these keys, with each file's line cut short after its path.
fn Desk.listed(edit self, keys: Str) -> List<Text> {
  _ = @press(keys)
  @app.report().map(line => copy line.text.cut_text(" (").0)
}

const none_private = "No layer ships a private file."
const four_hidden = "Hidden: 4 files under 1 MB, 1.3 MB in all."
const motd_hidden = "Hidden: 1 file under 1 MB, 2.0 kB in all."

test "h hides the small leftovers and changes no total, and another h shows them" {
  var desk = Desk.new(cache_plan)
  expect desk.listed("3")
    == [none_private, "/cache/a", "/cache/c", "/cache/b", "/etc/motd", "/cache/lock"]
  before = desk.app.report()

  screen = desk.press("h")
  expect screen.contains("Hiding small files.") and screen.contains(four_hidden)
  expect screen.contains("This order 0s 0 B 142.3 MB 2.3 MB 0 files 0\n")
  expect desk.listed("") == [none_private, "/cache/a", four_hidden]
  expect desk.press("h").contains("Showing all files.") and desk.app.report() == before
}

test "h hides a layer's small files, but its heading counts them and a step's details list them" {
  var desk = Desk.new(cache_plan)
  expect desk.listed("h") == ["Layer 1 ships 2 files", "/os", motd_hidden]
  expect desk.listed("jj")
    == ["Layer 2 ships 5 files", "/app", "/cache/a", "Hidden: 3 files under 1 MB, 1.3 MB in all."]
  expect desk.listed("jj") == ["Layer 3 ships 0 files"]
  expect desk.listed("k")
    == ["Install"]
      + ["app", "cache/a", "cache/b", "cache/c", "cache/lock"].map(name => "adds    /{name}")
}

test "there's a Hidden line even if all that's hidden is empty" {
  expect Desk.new("step A\ntakes 1s\nadds /lock 0B").listed("h")
    == ["Layer 1 ships 1 file", "Hidden: 1 file under 1 MB, 0 B in all."]
}

test "a file of 999,999 bytes is small" {
  expect Desk.new(cache_plan.replace("/cache/a 1MB", "/cache/a 999999B")).listed("3h")
    == [none_private, "Hidden: 5 files under 1 MB, 2.3 MB in all."]
}

test "a file that's left out for two layers counts twice" {
  expect Desk.new(cache_plan.replace("lock 0B", "lock 0B; adds /etc/motd 3kB")).listed("3h")
    == [none_private, "/cache/a", "Hidden: 5 files under 1 MB, 1.3 MB in all."]
}

test "the Hidden line follows a move, and h isn't there to undo" {
  var desk = Desk.new(cache_plan)
  _ = desk.press("3h")
  desk.go_to("Clean")
  expect desk.listed("m") == [none_private, motd_hidden]
  expect desk.listed("u") == [none_private, "/cache/a", four_hidden]
  expect desk.press("u").contains("There's nothing to undo.")
}

test "h hides no flag" {
  var desk = Desk.new(cache_plan)
  _ = desk.press("h")
  desk.go_to("Clean")
  expect desk.press("KK").contains("0 files 4\n")
  expect desk.listed("4").sorted()
    == ["a", "b", "c", "lock"].map(name => "/cache/{name} is now in the final image")
}

test "hiding isn't unsaved work, and is off when the plan is opened again" {
  var desk = Desk.new(cache_plan)
  all_leftovers = desk.listed("3")
  _ = desk.press("hq")
  expect desk.session.has_quit() and Desk.new(saved()).listed("3") == all_leftovers
}

test "h does nothing in a dialog" {
  (keys, title) = each(
    ("?", "Help"),
    ("b", "Suggestions"),
    ("q", "aren't saved"),
    ("s", "Save an order with flags?"),
    ("e", "accepts these flags"),
  )

  var desk = Desk.new(cache_plan)
  desk.go_to("Clean")
  before = desk.listed("KK3{each("", "h")}")
  expect desk.press("{keys}h").contains(title) and desk.listed(escape) == before
}

test "h types an h in the editor" {
  var desk = Desk.new(cache_plan)
  expect desk.listed("3e\r# h{apply}").size == 6 and desk.app.plan.value.text().contains("# h\n")
}

test "hiding stays as it was set through moves, suggestions, edits, undo, redo and saving" {
  is_hiding = each(false, true)
  var desk = Desk.new(cache_plan)
  desk.go_to("Install")
  if is_hiding { _ = desk.press("h") }
  for keys in ["m", "b1", "e\r# Why{apply}", "u", "u", "u", "r", "s"][..] {
    was = (desk.app.plan.value.text(), desk.app.is_saved)
    _ = desk.press(keys)
    expect (desk.app.plan.value.text(), desk.app.is_saved) != was
    expect desk.app.hides_small_files == is_hiding
  }
}

test "after the example's first suggestion, one small leftover is hidden" {
  var desk = Desk.new()
  expect desk.listed("b13h") == [none_private, "/usr/lib/libssl.so", motd_hidden]
  expect desk.press("").contains("305.0 MB 5.0 MB 0 files")
}

test "a small private file stays in Leftovers, and isn't counted as hidden" {
  screen = screen_after("3h")
  expect screen.contains("Private: /root/.ssh/deploy_key (3.0 kB) ships in layer 3")
  expect screen.contains("! Copy the deploy key") and not screen.contains(none_private)

  expect Desk.new("private /cache/b; {cache_plan}").listed("3h")
    == ["Private: /cache/b", "/cache/a", "Hidden: 3 files under 1 MB, 702.0 kB in all."]
}

test "a small private file stays in its layer's details too" {
  expect Desk.new("private /cache/b; {cache_plan}").listed("hjj") == [
    "Layer 2 ships 5 files",
    "/app",
    "/cache/a",
    "/cache/b",
    "Hidden: 2 files under 1 MB, 700.0 kB in all.",
  ]
}

// Every report of this plan is too long for the screen, and its first step adds one more file.
fn long_desk(extra_file: Str, columns: Int = 80) -> Desk {
  files = List.filled_by(40, i => "adds /f/{i} 1MB\n").join("")
  text = "step A\ntakes 1s\n{files}adds {extra_file}\nlayer\nstep D\ntakes 1s\ndeletes /f\n"
  Desk.new(text + List.filled_by(40, i => "patch P{i}\nreruns A\n").join(""), size: (columns, 24))
}

test "a report starts from its top when h changes it, wherever the focus is" {
  (key, top) = each(("1", "Layer 1 ships 41 files"), ("3", none_private))
  var desk = long_desk("/f/small 1kB", each(80, 140))
  expect desk.press("{key}\t").contains(top)

  tab = each("", "\t")
  for notice in ["Hiding small files.", "Showing all files."][..] {
    expect not desk.press(page_down).contains(top)
    screen = desk.press("{tab}h{tab}")
    expect screen.contains(top) and screen.contains(notice)
  }
}

test "a report that h doesn't change stays scrolled where it was" {
  (keys, extra_file) = each(
    ("1", "/f/large 1MB"),
    ("3", "/stays 1kB"),
    ("j1", "/f/small 1kB"),
    ("2", "/f/small 1kB"),
    ("J4", "/f/small 1kB"),
  )

  var desk = long_desk(extra_file)
  at_top = desk.press("{keys}\thh")
  scrolled = desk.press(page_down)
  expect scrolled != at_top
  expect desk.press("h") == scrolled.replace("Showing all files.", "Hiding small files.")
  expect desk.press("h") == scrolled
}

fn every_report(take app: App) -> List<List<Line>> {
  Tab.all.map(tab => {
    app.tab = tab
    app.report()
  })
}

test "after any keys, h changes no total, flag or plan, and a second h restores every report" (
  choices: List<u8>,
) {
  set_time_limit(120s)
  var desk = Desk.new(size: (80, 24))
  for choice in choices { _ = desk.press(every_key[choice % every_key.size]) }
  while desk.app.dialog is not none or desk.app.draft is not none { _ = desk.press(escape) }

  (before, file) = (copy desk.app, saved())
  _ = desk.press("h")
  expect desk.app.hides_small_files != before.hides_small_files
  expect desk.app.analysis == before.analysis and desk.app.changes == before.changes
  expect desk.app.plan == before.plan and desk.app.is_saved == before.is_saved and saved() == file
  _ = desk.press("h")
  expect every_report(desk.app) == every_report(before)
}
