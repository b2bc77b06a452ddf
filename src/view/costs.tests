// What the history is shown to cost.
import system { FakeDisk }
import ../samples { two_steps }
import ./desk { Desk, saved, screen_after }

with Fs, Disk, FileInfo, FileControl = FakeDisk.new()

// By hand: of the 12 updates, one rebuilds from layer 1 (634 s, 669 MB), eight from layer 2 (609 s,
// 577 MB), one from layer 3 (556 s, 567 MB) and two from layer 6 (117 s, 169 MB).
test "the history's cost is totaled, and shown for each update and each layer" {
  screen = screen_after("2")
  expect screen.contains("This order 1h 44m 6.2 GB")
  expect screen.contains("54m 11s 3.3 GB 7 security patches")
  expect screen.contains("50m 45s 2.9 GB 5 other updates")
  expect screen.contains("9m 16s 567.0 MB 3 Oct 22 rotate the deploy key")
  expect screen.contains("Layer 3 2m 11s 240.0 MB 240.0 MB 10 9m 16s 567.0 MB")
}

test "the history is replayed after each move, and compared with the order that was listed" {
  screen = screen_after("2n", "Harden nginx")
  expect screen.contains("2s 3.0 kB 7 Sep 02 disable weak ciphers (was 1m 57s, 169.0 MB)")
  expect screen.contains("As listed 1h 44m 6.2 GB") and screen.contains("This order 1h 43m 6.0 GB")
}

test "with no updates, the history says so and has no column headings" {
  screen = Desk.new(two_steps).press("2")
  expect screen.contains("The plan lists no updates.") and not screen.contains("From layer")
}

test "what an update used to cost is given, unless rounding hides the difference" {
  (size, was) = each(("1MB", " (was 5s, 101.0 MB)"), ("1kB", ""))
  var desk =
    Desk.new("step A\ntakes 0s\nadds /a {size}\nstep B\ntakes 5s\nadds /b 100MB\npatch P\nreruns B")

  screen = desk.press("2jjn")
  expect screen.contains("│ 5s 100.0 MB 2 P{was} │")
  expect screen.contains("│ 5s 100.0 MB 1 security patch{was} │")
}

test "a change to a source with an apostrophe is charged to the step that reads it" {
  (reads, sources) =
    each(("docs/what's-new.md docs/who's-who.md", 2), (`docs/what's-new.md # the site's "news`, 1))

  text = """
    layer

    step Base
    takes 10s
    adds /os 100MB

    layer

    step Notes
    takes 60s
    reads {reads}
    adds /srv/notes 50MB

    layer

    step Index
    takes 1s
    reads docs
    adds /srv/index 1MB

    update News
    changes "docs/what's-new.md"

    """

  var desk = Desk.new(text)
  desk.go_to("Notes")
  details = desk.press("1")
  expect details.count("(a source)") == sources
  expect details.contains("reads docs/what's-new.md (a source)")
  expect details.contains("reads docs/who's-who.md (a source)") == (sources == 2)
  expect desk.press("2").contains("1m 01s 51.0 MB 2 News")
  expect desk.press("s").contains("Saved.") and saved() == text
}
