// The private files that are exposed, and the other files that linger.
import system { FakeDisk }
import ./desk { Desk, screen_after }

with Fs, Disk, FileInfo, FileControl = FakeDisk.new()

test "a private file that a later layer deletes is exposed" {
  screen = screen_after("3")
  expect screen.contains("! Copy the deploy key") and screen.contains("369.0 MB 1 file")
  expect screen.contains(
    "Private: /root/.ssh/deploy_key (3.0 kB) ships in layer 3, though deleted in layer 5"
  )
  expect screen.contains(
    "/usr/lib/libssl.so (3.0.11, 5.0 MB) ships in layer 1, though replaced in layer 2"
  )
}

test "it's no longer exposed once one layer both adds and deletes it" {
  screen = screen_after("3mm", "Remove the deploy key")
  expect screen.contains("No layer ships a private file.") and not screen.contains("! Copy")
  expect screen.contains("369.0 MB 1 file") and screen.contains("9.0 MB 0 files")
}

test "a private file that nothing deletes is exposed too" {
  var desk = Desk.new("private /key\nstep A\ntakes 1s\nadds /key 1")
  expect desk.press("3").contains("Private: /key (1 B) ships in layer 1, and is in the final image")
}

test "a private file that a later layer replaces is exposed in both, and counts once" {
  var desk = Desk.new(
    "private /key\nstep A\ntakes 1s\nadds /key 3kB\nlayer\nstep B\ntakes 1s\nadds /key 1kB"
  )

  screen = desk.press("")
  expect screen.contains("1 file 0\n") and screen.contains("! A") and screen.contains("! B")
  expect screen.contains("/key (3.0 kB), though replaced in layer 2 by “B”")
  _ = desk.press("3")
  expect desk.app.report().map(line => copy line.text) == [
    "Private: /key (3.0 kB) ships in layer 1, though replaced in layer 2 by “B”",
    "Private: /key (1.0 kB) ships in layer 2, and is in the final image",
  ]
}

test "a private file with an apostrophe in its path is exposed" {
  var desk =
    Desk.new("private /home/o'brien/.ssh\nstep Key\ntakes 1s\nadds /home/o'brien/.ssh/key 3kB")
  screen = desk.press("3")
  expect screen.contains("0 B 1 file 0") and screen.contains("Private: /home/o'brien/.ssh/key (")
}
