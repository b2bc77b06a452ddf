// Moving, grouping, undo and redo, and the moves that are refused.
import system { FakeDisk }
import extra/term_ui as ui
import ../plan
import ../samples { build, copy_app, example, install, remove_packages, two_steps }
import ./desk { Desk, app_desk, screen_after }

with Fs, Disk, FileInfo, FileControl = FakeDisk.new()

test "the selection follows a step as it moves, by either pair of keys" {
  (up, down) = each(("K", "J"), ("\x1b[1;2A", "\x1b[1;2B"))
  var desk = Desk.new()
  desk.go_to("Install OpenSSL")
  expect desk.press(up + up).contains("Layer 1 1m 15s")
  expect ui.highlighted_text(desk.render()).contains("Install OpenSSL")
  expect desk.press(down + down).contains("Layer 1 25s")
  expect desk.app.plan.value == plan.parse(example)
}

test "n starts a layer, and m merges one with the layer above" {
  expect screen_after("n", "Install OpenSSL").contains("Layer 3 50s")
  expect screen_after("m", "Install OpenSSL").contains("Layer 1 1m 18s")
}

test "a refused move says why, and isn't there to undo" {
  expect screen_after("K", "Compile the server").contains(
    "Not moved: “Compile the server” needs /build/packages, which “Fetch private packages” makes."
  )

  expect screen_after("Ku", "Compile the server").contains("There's nothing to undo.")
}

test "a move that has nowhere to go says so, and is neither unsaved work nor there to undo" {
  var desk = Desk.new(two_steps)
  for (key, notice) in [
    ("K", "It's already at the top."),
    ("J", "It's already at the bottom."),
    ("n", "A layer already starts here."),
    ("m", "There's no layer above to merge with."),
  ][..] {
    screen = desk.press(key)
    expect screen.contains(notice) and not screen.contains("unsaved")
  }

  expect desk.press("u").contains("There's nothing to undo.")
}

test "moves are undone and redone, until a new move is made" {
  expect screen_after("mu", "Layer 2") == screen_after("", "Layer 2")
  expect screen_after("mur", "Layer 2") == screen_after("m", "Layer 2")
  expect screen_after("muJr", "Layer 2").contains("There's nothing to redo.")
}

const needs_packages = "Not moved: “Build” needs /app/node_modules, which “Install packages” makes."

test "a step that reads a folder doesn't pass a step that fills it, whichever is moved" {
  (row, key) = each(("Layer 3", "K"), ("Layer 2", "J"))
  screen = app_desk([copy_app, install, build], row).press(key)
  expect screen.contains(needs_packages) and screen.contains("This order 2m 30s 210.0 MB")
}

test "a step that reads a folder may join the layer that fills it, and stops there" {
  var desk = app_desk([copy_app, install, build], "Build")
  expect desk.press("K").contains("Layer 2 2m 30s")
  expect desk.press("K").contains(needs_packages)
}

test "a folder that's read needs no adds line of its own" {
  copy_source = copy_app.replace("/app", "/app/src")
  expect app_desk([copy_source, install, build], "Layer 3").press("K").contains(needs_packages)
}

test "reading a folder doesn't cover a name that merely starts alike" {
  fill_cache = install.replace("/app/node_modules", "/app-cache")
  var desk = app_desk([copy_app, fill_cache, build], "Layer 3")
  expect desk.press("K").contains("This order 1m 30s 200.0 MB") and desk.app.changes.count() == 0
}

test "a file in a folder isn't deleted before a step that finds it there" {
  expect app_desk([copy_app, install, build, remove_packages], "Layer 4")
    .press("K")
    .contains("Not moved: /app/node_modules would be deleted before “Build” reads it.")
}

test "a file that's gone before a step reads its folder doesn't hold that step back" {
  var desk = app_desk([copy_app, "{install}\n{remove_packages}", build], "Layer 3")
  expect desk.press("K").contains("This order 1m 31s") and desk.app.changes.count() == 0
}

test "a step doesn't pass the maker of a file that it would then read" {
  vendored = "{copy_app}\nadds /app/node_modules 1MB"
  screen = app_desk([vendored, "{install}\n{remove_packages}", build], "Layer 3").press("K")
  expect screen.contains(needs_packages)
}

test "a step that doesn't move keeps the files that it finds in a folder" {
  expect app_desk([copy_app, remove_packages, install, build], "Layer 3")
    .press("K")
    .contains("Not moved: /app/node_modules would be deleted before “Build” reads it.")
}
