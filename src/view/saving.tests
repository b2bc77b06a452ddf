// Saving and quitting.
import io
import system { FakeDisk }
import ../plan
import ../samples { example }
import ./desk { Desk, every_key, saved }

with Fs, Disk, FileInfo, FileControl = FakeDisk.new()

test "s saves the revised order, and undoing it is then a change to save" {
  var desk = Desk.new()
  desk.go_to("Layer 2")
  expect desk.press("m").contains("web.plan (unsaved)") and saved() == example
  screen = desk.press("s")
  expect screen.contains("Saved.") and not screen.contains("unsaved")
  expect plan.parse(saved()).outline == desk.app.plan.outline
  expect desk.press("u").contains("unsaved")
  expect desk.press("s").contains("Saved.") and saved() == example
}

test "an order with flags is saved only after y" {
  var desk = Desk.new()
  desk.go_to("Harden nginx")
  expect desk.press("KKs").contains("Save an order with flags?") and saved() == example
  expect not desk.press("\x1b").contains("with flags?") and saved() == example
  expect desk.press("sy").contains("Saved.") and saved() != example
}

test "saving on the way out asks about flags too, and counts those that it can't show" {
  files = List.filled_by(6, i => "adds /f/{i} 1\n").join("")
  text = "step A\ntakes 1s\n{files}step D\ntakes 1s\ndeletes /f\n"
  var desk = Desk.new(text)
  expect desk.press("jJ").contains("is now in the final image, and 5 more.")
  screen = desk.press("qs")
  expect screen.contains("Save an order with flags?") and screen.contains("and 2 more")
  expect saved() == text and not desk.session.has_quit()
  _ = desk.press("y")
  expect desk.session.has_quit() and plan.parse(saved()).outline == desk.app.plan.outline
}

test "quitting asks first if there's unsaved work" {
  var desk = Desk.new()
  desk.go_to("Layer 2")
  expect desk.press(each("mq", "m\x03")).contains("aren't saved") and not desk.session.has_quit()
  key = each("s", "d", "\x03")
  _ = desk.press(key)
  expect desk.session.has_quit() and (saved() != example) == (key == "s")
}

test "Ctrl-C in another dialog asks about unsaved work too" {
  var desk = Desk.new()
  desk.go_to("Harden nginx")
  io.save("web.plan", "# Theirs")
  (keys, title) = each(
    ("?", "Help"),
    ("b", "Suggestions"),
    ("s", "Save an order with flags?"),
    ("e", "accepts these flags"),
    ("sy", "The file has changed"),
  )

  expect desk.press("KK{keys}").contains(title)
  screen = desk.press("\x03")
  expect not desk.session.has_quit() and screen.contains("aren't saved")
  _ = desk.press("\x03")
  expect desk.session.has_quit() and saved() == "# Theirs"
}

test "a file that something else has changed is overwritten only after o" {
  var desk = Desk.new()
  desk.go_to("Layer 2")
  io.save("web.plan", "# Theirs")
  expect desk.press("mqs").contains("The file has changed") and saved() == "# Theirs"
  expect not desk.session.has_quit()
  _ = desk.press("o")
  expect desk.session.has_quit() and plan.parse(saved()).outline == desk.app.plan.outline
}

test "after a save fails, the file and the work are both still there" {
  var desk = Desk.new()
  desk.go_to("Layer 2")
  Fs.free_bytes = 0
  screen = desk.press("mqs")
  expect screen.contains("Not saved:") and screen.contains("unsaved") and saved() == example
  expect not desk.session.has_quit()
}

test "a save that fails after it has replaced the file isn't taken back by undo alone" {
  var desk = Desk.new()
  desk.go_to("Layer 2")
  Fs.syncs_before_failure = 1  // The new file is synced, and its folder isn't.
  expect desk.press("ms").contains("Not saved:") and saved() != example
  expect desk.press("u").contains("unsaved")
  expect desk.press("q").contains("aren't saved")
}

// Swapping these two steps is flagged.
const two_versions = "step A\ntakes 1s\nadds /f 1 v1\nstep B\ntakes 1s\nadds /f 1 v2\n"

test "whatever is pressed, unsaved work is left behind only in answer to the question about it" (
  is_changed_on_disk: Bool,
  choices: List<u8>,
) {
  var desk = Desk.new(two_versions, size: (80, 24))
  var screen = desk.press("jJ")
  if is_changed_on_disk { io.save("web.plan", "# Theirs") }

  keys = every_key[..] + ["q", "d", "o", "\x03"]
  for choice in choices {
    (was_asked, key) = (screen.contains("aren't saved"), keys[choice % keys.size])
    screen = desk.press(key)
    if not desk.session.has_quit() { continue }

    text = desk.app.plan.value.text()
    is_kept = text == saved() or text == plan.parse(two_versions).text()
    expect is_kept or (was_asked and key is "d" | "\x03")
    return
  }
}
