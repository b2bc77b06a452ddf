// The dialog of suggestions, and taking one.
import system { FakeDisk }
import extra/term_ui as ui
import ../plan
import ../samples { app_plan, copy_app, example }
import ./desk { Desk, escape, saved }

with Fs, Disk, FileInfo, FileControl = FakeDisk.new()

test "b compares the present order with three suggestions, on a small terminal" {
  screen = Desk.new(size: (80, 24)).press("b")
  for text in [
    "Rebuilding Patches Downloads Image Layers Private",
    "Present 1h 44m 54m 11s 6.2 GB 669.0 MB 6 1 ",
    "1 1h 27m 50m 46s 712.0 MB 305.0 MB 6 0 ",
    "2 56m 10s 34m 58s 1.3 GB 665.0 MB 8 0 ",
    "3 56m 25s 32m 33s 1.4 GB 665.0 MB 8 0 ",
    "1 Least downloading",
    "Esc go back",
  ][..] {
    expect screen.contains(text)
  }

  expect not screen.contains("(present)") and not screen.contains("may not be the best")
  expect not screen.contains("final image has")
}

test "Escape closes the suggestions and changes nothing, and other keys do nothing there" {
  var desk = Desk.new()
  before = desk.press("j")
  _ = desk.press("b4Jmue")
  expect desk.press(escape) == before and desk.press("u").contains("There's nothing to undo.")
}

test "with no steps, b says that there's nothing to order" {
  screen = Desk.new("").press("b")
  expect screen.contains("There's nothing to order.") and not screen.contains("Suggestions")
}

// Only the third suggestion leaves this as it is.
const packages_last = [
  copy_app[..],
  "step Packages\ntakes 90s\nreads package-lock.json\nadds /deps 200MB",
]

fn packages_desk() -> Desk {
  base = "step Base\ntakes 10s\nadds /os 100MB\nlayer\n"
  Desk.new(base + app_plan(packages_last) + "update U\nchanges src\n".repeat(3))
}

test "a suggestion that is the present order is marked" {
  screen = packages_desk().press("b")
  expect screen.contains("3 (present) 6m 06s 1m 30s 812.0 MB 304.0 MB 3 0 ")
  expect screen.count("(present)") == 1
}

test "only the private files of the final image are said to be there to stay" {
  text = "private /k\nstep A\ntakes 1s\nadds /k/a 1\nadds /k/b 1\nlayer\n"
    + "step B\ntakes 1s\ndeletes /k/a\nadds /k/b 2"
  screen = Desk.new(text).press("b")
  expect screen.contains("Present 0s 0s 0 B 4 B 2 2 ") and screen.contains("2 B 1 1 ")
  expect screen.contains("The final image has 1 private file. No suggestion can remove it.")
}

test "a row with the amounts of a very large plan takes one line" {
  text = "step A\ntakes 900000h\nadds /f 900MB\npatch P\nreruns A"
  screen = Desk.new(text, size: (80, 24)).press("b")
  expect screen.contains("│ 3 (present) 900000h 00m 900000h 00m 900.0 MB 900.0 MB 1 0 │")
}

test "with all of its warnings and huge amounts, the dialog still fits a small terminal" {
  steps = List.filled_by(15, i => "step S{i}\ntakes 1000000000h\nadds /k/{i} 30000TB\n")
  text = "private /k\n" + steps.join("") + "patch P\nreruns S0\n".repeat(16)
  screen = Desk.new(text, size: (80, 24)).press("b")
  expect screen.contains("With more than 14 steps, these may not be the best.")
  expect screen.contains("The final image has 15 private files. No suggestion can remove them.")
  expect screen.count("240000000000h 00m") >= 8 and screen.count("(present)") == 3
  expect screen.contains("Suggestions") and screen.contains("Esc go back")
}

test "a suggestion is taken as one move, which is undone, redone and saved like any other" {
  var desk = Desk.new()
  screen = desk.press("b1")
  expect screen.contains("Took suggestion 1.") and not screen.contains("Suggestions")
  expect screen.contains("This order 1h 27m 712.0 MB 305.0 MB 5.0 MB 0 files 0\n")
  expect screen.contains("As listed 1h 44m 6.2 GB") and screen.contains("unsaved")
  expect saved() == example and desk.app.tab is :details

  expect not desk.press("u").contains("unsaved") and desk.app.plan.value == plan.parse(example)
  expect desk.press("u").contains("There's nothing to undo.")
  expect desk.press("rs").contains("Saved.")
  expect saved().contains("the company's own packages.\nstep Copy the deploy key\n")
  expect Desk.new(saved()).press("").contains("As listed 1h 27m 712.0 MB")
}

test "taking a suggestion gives the totals of its row" {
  (key, amounts) = each(
    ("1", "1h 27m 50m 46s 712.0 MB 305.0 MB 6 0"),
    ("2", "56m 10s 34m 58s 1.3 GB 665.0 MB 8 0"),
    ("3", "56m 25s 32m 33s 1.4 GB 665.0 MB 8 0"),
  )

  screen = Desk.new().press("b{key}b")
  expect screen.contains("Present {amounts}") and screen.contains("{key} (present) {amounts}")
}

test "taking a suggestion selects the same step, or the first of the layer that was selected" {
  (row, step) = each(("Install nginx", "Install nginx"), ("Layer 4", "Fetch private packages"))
  var desk = Desk.new()
  desk.go_to(row)
  _ = desk.press("b{each(1, 2, 3)}")
  expect ui.highlighted_text(desk.render()).contains(step)
  _ = desk.press("u")
  expect ui.highlighted_text(desk.render()).contains(row)
}

test "taking the present order says so, and leaves undo, redo and the saved state alone" {
  var desk = packages_desk()
  screen = desk.press("jjmub3")
  expect screen.contains("Suggestion 3 is the present order.") and not screen.contains("unsaved")
  expect not screen.contains("Suggestions") and desk.app.selected_row() == :layer(1)
  expect desk.press("u").contains("There's nothing to undo.")
  expect desk.press("r").contains("Layer 1 12s")
}

test "taking a suggestion keeps the flags that there were" {
  var desk = Desk.new()
  desk.go_to("Harden nginx")
  expect desk.press("KKb{each(1, 2, 3)}").contains("0 files 1\n")
  expect ui.highlighted_text(desk.render()).contains("Harden nginx")
  names = desk.app.layout().steps.map(step => copy step.name)
  expect names.filter(name => name.ends_with("nginx")) == ["Harden nginx", "Install nginx"]
  expect desk.press("s").contains("Save an order with flags?")
}
