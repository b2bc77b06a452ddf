// Editing the plan's text, by typing and by pasting.
import system { FakeDisk }
import ../samples { example }
import ./desk { Desk, apply, escape, page_down, page_up, saved, screen_after }

with Fs, Disk, FileInfo, FileControl = FakeDisk.new()

test "a step is listed in the program, after the selected one, and the edit can be undone" {
  var desk = Desk.new()
  desk.go_to("Install nginx")
  expect desk.press("e").contains("step Install nginx")
  screen = desk.press("\r\x7f\x7fstep Scan\r  takes 9s\radds /report 1MB{apply}")
  expect screen.contains("Layer 6 2m 06s 170.0 MB") and screen.contains("unsaved")
  expect desk.app.plan.value.text().contains("step Scan\n  takes 9s\n  adds /report 1MB\n")
  expect desk.app.baseline.analysis == desk.app.analysis.value

  expect not desk.press("u").contains("Scan") and desk.app.is_saved
  expect desk.press("rs").contains("Saved.") and saved().contains("step Scan")
}

test "flags have to be accepted before an edit clears them, and undo brings them back" {
  var desk = Desk.new()
  desk.go_to("Harden nginx")
  expect desk.press("KKe").contains("accepts these flags")
  expect not desk.press("y{apply}").contains("Edited.") and desk.app.changes.count() == 1
  expect desk.press("ey\r# Why{apply}").contains("Edited.") and desk.app.changes.count() == 0
  _ = desk.press("u")
  expect desk.app.changes.count() == 1
}

test "a mistake keeps the editor open, with the cursor on its line" {
  var desk = Desk.new("step A\ntakes 1s")
  expect desk.press("2estep B\rtakes 1s\rsteep\r{apply}").contains("Line 7: expected takes")
  expect desk.press("# {apply}").contains("Edited.")
  expect desk.app.plan.value.text().ends_with("# steep\n")
}

test "typing is discarded only at a second Escape" {
  var desk = Desk.new()
  expect not desk.press("e{escape}").contains("Editing")
  expect desk.press("eq{each(escape, "\x03")}").contains("Press Esc again")
  expect not desk.press(escape).contains("Editing") and desk.app.is_saved
  expect not desk.session.has_quit()
}

test "Escape asks again if a mistake has taken the place of its warning" {
  var desk = Desk.new("step A\ntakes 1s")
  expect desk.press("e\rsteep{escape}").contains("Press Esc again")
  expect not desk.press(apply).contains("Press Esc again")
  screen = desk.press(escape)
  expect screen.contains("steep") and screen.contains("Press Esc again")
}

test "Ctrl-R in the editor doesn't hide the plan or swallow typing" {
  var desk = Desk.new("step A\ntakes 1s")
  expect desk.press("e\r# one\x12 two").contains("step A")
  _ = desk.press(apply)
  expect desk.app.plan.value.text().ends_with("# one two\n")
}

test "Page Up and Page Down move the cursor by fifteen lines" {
  comments = List.filled_by(40, i => "# {i + 1}\n").join("")
  var desk = Desk.new("layer\n\nstep A\ntakes 1s\n\n{comments}")
  _ = desk.press("2e{page_up}{page_up}{page_down}# here\r{apply}s")
  expect saved().contains("\n# 25\n# here\n# 26\n")
}

test "in every run of four keys, typing is thrown away only while the screen warns of that" {
  var desk = Desk.new("step A\ntakes 1s", size: (80, 16))
  var screen = desk.press("e\r{each("# § is a comment", "§ is a mistake")}")
  for _ in 0..4 {
    (was_warned, key) =
      (screen.contains("Press Esc again"), each(escape, "\x03", apply, "x", "\x7f"))
    screen = desk.press(key)
    if screen.contains("Editing") { continue }

    expect desk.app.plan.value.text().contains("§") or (was_warned and key != apply)
    return
  }
}

test "after any key with Ctrl or Alt, the editor still shows the plan and takes typing" {
  var desk = Desk.new("step A\ntakes 1s\n  # one\n  # two", size: (80, 16))
  key = each("", escape) + "{Char(u8(each(1..128)))}"
  if key == "\x1a" { return }  // Ctrl-Z suspends the program, and a Session can't be resumed.

  if not desk.press("e{key}").contains("Editing") {
    expect key.ends_with(escape) or key == apply or key == "\x03"
    return
  }

  screen = desk.press("§")
  expect screen.contains("step A") and screen.contains("§")
}

test "the editor leaves tabs and other scripts as they were" {
  var desk = Desk.new("layer\n\nstep 构建 é\n\ttakes 1s\n")
  expect not desk.press("e{each(apply, escape)}").contains("Editing") and desk.app.is_saved
}

fn Desk.typed(self) -> Text { (@app.draft else panic("it isn't editing")).editor.text() }

fn paste(text: Str) -> Text { "\x1b[200~{text}\x1b[201~" }

// Opens the example in the editor, with the cursor at the start of the line that has this text.
fn editing_line(text: Str) -> Desk {
  var desk = Desk.new()
  lines = example.lines()
  at = lines.find_where(line => line.contains(text)) else panic("no line has {text}")

  // With the history shown, the editor opens at the end of the text.
  _ = desk.press("2e" + "\x1b[A".repeat(lines.size - at))
  desk
}

test "a comment that's pasted above a private line hides no private file" {
  (ending, kept) = each(("\n", "\n"), ("\r", "\n"), ("\r\n", "\n"), ("\r\r", "\n\n"))
  var desk = editing_line("private /root/.ssh")
  _ = desk.press(paste("# Keys must never ship{ending}"))
  expect desk.typed().contains("\n# Keys must never ship{kept}private /root/.ssh\n")
  expect desk.press("{apply}s").contains("This order 1h 44m 6.2 GB 669.0 MB 369.0 MB 1 file")
  expect saved().contains("\n# Keys must never ship{kept}private /root/.ssh\n")
}

test "a paste with no line break joins the line, as typing does" {
  var desk = editing_line("private /root/.ssh")
  _ = desk.press("{paste("# Keys must never ship")}{apply}s")
  expect saved().contains("\n# Keys must never shipprivate /root/.ssh\n")
}

test "a line that's pasted above a deletion leaves the deletion as it was" {
  var desk = editing_line("deletes /root/.ssh")
  screen = desk.press("{paste("reads scripts/clean.sh\n")}{apply}3")
  expect screen.contains("deploy_key (3.0 kB) ships in layer 3, though deleted in layer 5")
  desk.go_to("Remove the deploy key")
  screen_of_step = desk.press("1")
  expect screen_of_step.contains("reads scripts/clean.sh (a source)")
  expect screen_of_step.contains("deletes /root/.ssh/deploy_key")
}

test "a line break that's pasted alone splits the line at the cursor" {
  var desk = editing_line("private /root/.ssh")
  _ = desk.press("\x1b[C".repeat(3) + paste(each("\n", "\r", "\r\n")))
  expect desk.typed() == example.replace("private /root", "pri\nvate /root")
}

test "any two pastes, anywhere, put in just their text, with one line for each break" {
  text = "layer\n\nstep A\n  takes 1s\n"

  // The start, a blank line, inside a word, the end of a line, inside an indent, and the end.
  at = each(0, 6, 9, 13, 15, text.size)
  pastes = List.filled_by(2, _ => List.filled_by(each(0..3), _ => each("x", "\r", "\n")).join(""))

  var desk = Desk.new(text, size: (40, 12))
  _ = desk.press("2e" + "\x1b[D".repeat(text.size - at) + pastes.map(each => paste(each)).join(""))
  pasted = pastes.map(each => each.replace("\r\n", "\n").replace("\r", "\n")).join("")
  expect desk.typed() == "{text[..at]}{pasted}{text[at..]}"
}

test "outside the editor, a paste does nothing" {
  dialog = each("", "?", "b")
  expect screen_after(dialog + paste("m1q\n"), "Layer 2") == screen_after(dialog, "Layer 2")
}
