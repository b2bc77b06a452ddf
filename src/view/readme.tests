// Follows the example in README.md, to see that it runs as shown.
import system { FakeDisk }
import ../plan
import ./desk { Desk, saved }

with Fs, Disk, FileInfo, FileControl = FakeDisk.new()

const readme: Str = embed "../../README.md"

// Returns what the fenced passage with this index shows. They count from 0.
fn shown(index: Size) -> Text { readme.split_text("```\n")[2 * index + 1].trim_end() }

fn Desk.drawn_after(edit self, keys: Str) -> Text {
  _ = @press(keys)
  @render().text()
}

test "the README's screens and figures are what its keys give" {
  var desk = Desk.new(size: (80, 24))
  expect desk.drawn_after("").contains(shown(0))
  expect desk.drawn_after("3").contains(shown(1))

  desk.go_to("Remove the deploy key")
  expect desk.press("mm").contains("This order 1h 44m 2.6 GB 309.0 MB 9.0 MB 0 files")
  expect desk.drawn_after("uub").contains(shown(2))
  expect desk.press("1").contains("This order 1h 27m 712.0 MB 305.0 MB 5.0 MB 0 files")
  _ = desk.press("sq")
  expect desk.session.has_quit() and plan.parse(saved()).outline == desk.app.plan.outline
}

test "the README's plan opens" { expect plan.parse(shown(3)) succeeds }
