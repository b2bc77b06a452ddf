// The flags that a move makes and clears.
import system { FakeDisk }
import ../samples { build, copy_app, install, remove_packages, write_config }
import ./desk { Desk, app_desk, escape }

with Fs, Disk, FileInfo, FileControl = FakeDisk.new()

test "a move that changes a file's version is flagged, until it's taken back" {
  var desk = Desk.new()
  desk.go_to("Harden nginx")
  expect not desk.press("4K").contains("Flagged")

  change = "/etc/nginx/nginx.conf ends up as stock (2.0 kB) instead of hardened (3.0 kB)"
  expect desk.press("K").contains("Flagged: {change}.")
  later = desk.press("K")
  expect later.contains("│{change}")
    and later.contains("1 file 1\n")
    and not later.contains("Flagged")

  back = desk.press(each("JJ", "uu"))
  expect back.contains("Back as listed") and back.contains("their versions are as listed")
}

test "a move that adds or removes a final file is flagged" {
  (adder, deleter) = ("step A\ntakes 1s\nadds /f 1\n", "step D\ntakes 1s\ndeletes /f\n")
  expect Desk.new(adder + deleter).press("jJ").contains("Flagged: /f is now in the final image.")
  expect Desk.new(deleter + adder).press("jJ").contains("Flagged: /f is gone from the final image.")
}

test "files with no versions differ by their step, and equal versions don't differ" {
  unlabeled = "step A\ntakes 1s\nadds /f 1\nstep B\ntakes 1s\nadds /f 1\n"
  expect Desk.new(unlabeled).press("jJ").contains("as the one from “A” instead of the one from “B”")
  expect not Desk.new(unlabeled.replace("/f 1", "/f 1 v1")).press("jJ").contains("Flagged")
}

test "files of one version differ by their size" {
  var desk = Desk.new("step A\ntakes 1s\nadds /c 1kB v1\nstep B\ntakes 1s\nadds /c 2kB v1")
  screen = desk.press("jJ")
  expect screen.contains("Flagged: /c ends up as v1 (1.0 kB) instead of v1 (2.0 kB).")
  expect screen.contains("0 files 1\n")
}

test "a move that changes what a step reads is flagged, though the final labels are the same" {
  text = "step A;takes 1s;adds /f 1 v1;step R;takes 1s;reads /f;step B;takes 1s;adds /f 1 v2"
  expect Desk.new(text)
    .press("jjJ")
    .contains("Flagged: “R” reads /f as v2 (1 B) instead of v1 (1 B).")
}

test "a move that puts a further file in a folder that's read is flagged once" {
  reader = build.replace("reads /app", each("reads /app", "reads /app /app/"))
  var desk = app_desk([copy_app, install, reader, write_config], "Layer 4")
  expect desk.press("K").contains("Flagged: “Build” now also reads /app/config.yml.")
  expect desk.app.changes.count() == 1
  expect desk.press("s").contains("Save an order with flags?")
  _ = desk.press(escape)
  expect desk.press("e").contains("accepts these flags")
  _ = desk.press(escape)
  expect desk.press("u").contains("Back as listed: “Build” no longer reads /app/config.yml.")
  expect desk.app.changes.count() == 0
}

test "a step that reads a folder may move above a deletion in it, and that's flagged" {
  var desk = app_desk([copy_app, install, remove_packages, build], "Layer 4")
  expect desk.press("K").contains("Flagged: “Build” now also reads /app/node_modules.")
  expect desk.app.changes.count() == 1
}

// A plan in which one line stands for a folder, and another step hardens a file in it.
const install_nginx = "step Install nginx\ntakes 40s\nadds /etc/nginx 20kB\n"
const harden_nginx = "step Harden nginx\ntakes 2s\nadds /etc/nginx/nginx.conf 3kB hardened\n"
const overwritten = "/etc/nginx/nginx.conf may be overwritten by “Install nginx”"

fn layered_desk(layers: [Str]) -> Desk { Desk.new(layers.join("layer\n")) }

test "a move that adds a folder over a file is flagged, and changes no cost" {
  var desk = layered_desk([install_nginx, harden_nginx])
  screen = desk.press("4J")
  expect screen.contains("This order 0s 0 B 23.0 kB 0 B 0 files 1\n")
  expect screen.contains("Flagged: {overwritten}.") and screen.contains("│{overwritten}")
  expect desk.press("s").contains("Save an order with flags?")
  _ = desk.press(escape)
  expect desk.press("e").contains("accepts these flags")
  _ = desk.press(escape)
  expect desk.press("K").contains("Back as listed") and desk.app.changes.count() == 0
}

test "a folder that's listed over a file is flagged only once it no longer is" {
  var desk = layered_desk([harden_nginx, install_nginx])
  expect desk.press("").contains("0 files 0\n") and desk.press("jjjm").contains("0 files 0\n")
  expect desk.press("K")
    .contains("Flagged: /etc/nginx/nginx.conf no longer may be overwritten by “Install nginx”.")
  expect desk.app.changes.count() == 1
}

test "a folder isn't added over a name that merely starts alike" {
  var desk = layered_desk([harden_nginx, install_nginx.replace("/etc/nginx", "/etc/ngin")])
  expect desk.press("jjjmK").contains("0 files 0\n")
  expect desk.app.layout().steps[0].name == "Install nginx"
}

test "a step that reads a file is flagged while a folder is added over it first" {
  check = "step Check\ntakes 1s\nreads /etc/nginx/nginx.conf\n"
  var desk = layered_desk([install_nginx, harden_nginx, check])
  screen = desk.press("4J")
  expect desk.app.changes.count() == 2 and screen.contains("│{overwritten}")
  expect screen.contains(
    "│“Check” reads /etc/nginx/nginx.conf, which may be overwritten by “Install nginx”"
  )

  expect desk.press("J").contains("which no longer may be overwritten by “Install nginx”.")
  expect desk.app.layout().steps[2].name == "Install nginx" and desk.app.changes.count() == 1
}

test "a folder that's over a file in both orders doesn't hide another that's new" {
  copy_settings = "step Copy settings\ntakes 1s\nadds /etc 1kB\n"
  var desk = layered_desk([install_nginx, harden_nginx, copy_settings])
  expect desk.press("J").contains("Flagged: {overwritten}.") and desk.app.changes.count() == 1
}

test "a flag about a folder comes after the others, for the final image and for each reader" {
  var desk = Desk.new(
    "step A;takes 1s;adds /d/f 1;adds /z 1 v1;step B;takes 1s;adds /d 1;adds /z 1 v2;"
      + "step R;takes 1s;reads /d /z"
  )

  _ = desk.press("jJ4")
  expect desk.app.report().map(line => copy line.text) == [
    "/z ends up as v1 (1 B) instead of v2 (1 B)",
    "/d/f no longer may be overwritten by “B”",
    "“R” reads /z as v1 (1 B) instead of v2 (1 B)",
    "“R” reads /d/f, which no longer may be overwritten by “B”",
  ]
}
