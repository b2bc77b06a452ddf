// The screen as a whole, and what holds after any keys.
import system { FakeDisk }
import ../analysis { Analysis }
import ./desk { Desk, apply, escape, every_key, saved, screen_after }

with Fs, Disk, FileInfo, FileControl = FakeDisk.new()

test "the outline shows each layer and its steps" {
  screen = screen_after("")
  expect screen.contains("Layer 2 53s") and screen.contains("Install OpenSSL 50s")
}

test "the details are those of the selected layer or step" {
  expect screen_after("").contains("Layer 1 ships 3 files")
  expect screen_after("\x1b[B").contains("adds /usr/lib/libssl.so (3.0.11, 5.0 MB)")
}

test "the report is below the outline, and from 130 columns it's beside it" {
  columns = each(129, 130)
  lines = Desk.new(size: (columns, 24)).press("").lines().map(line => copy line)
  outline = lines.find_where(line => line.contains("╭ web.plan")) else panic("it has no outline")
  report = lines.find_where(line => line.contains("[1 Details]")) else panic("it has no report")
  expect if columns == 130 { report == outline } else { report > outline }
}

test "the help fits a small terminal" {
  var desk = Desk.new(size: (80, 24))
  screen = desk.press("?")
  expect screen.contains("select a step") and screen.contains("Esc go back")
  expect screen.contains("b suggest the best") and screen.contains("b best")
  expect screen.contains("│ h hide files under 1 MB, unless private, or show them │")
  expect screen.contains("? help q quit") and not desk.press(escape).contains("select a step")
}

test "a screen of any size can be drawn" (columns: u8, rows: u8) {
  _ = Desk.new(size: (Int(columns), Int(rows))).press(each("", "2\t", "?", "e", "b"))
}

test "an empty plan takes every key, and starts from a template" {
  var desk = Desk.new("")
  expect desk.press("JKnmjk2341").contains("no steps yet")
  expect desk.press("e{apply}").contains("Layer 1 30s 5.0 MB")
}

test "after any keys, the selection is a row and the totals are up to date" (choices: List<u8>) {
  set_time_limit(120s)
  var desk = Desk.new(size: (80, 24))
  for choice in choices {
    desk.session.send_keys(every_key[choice % every_key.size])
    _ = desk.render()
    current = desk.app.plan.value
    expect desk.app.selected_row() is not none
    expect desk.app.analysis.value == Analysis.new(current.outline.layout, current)
    expect desk.app.is_saved == (saved() == current.text())
  }
}
