import ./blocks { Mistake }
import ./moves
import ./samples { example, with_breaks }

fn mistake(lines: Str) -> Text {
  _ = parse(with_breaks(lines)) catch Mistake(found) { return "{found.line}: {found.message}" }

  "none"
}

test "steps are grouped by the layer lines between them" {
  layout = parse(
    "# A comment\nstep A b\n\ttakes 1s\nstep C\ntakes 2m\n\nlayer\nlayer\nstep D\ntakes 0s"
  ).outline.layout
  expect layout.steps.map(step => "{step.name} {step.ms}") == ["A b 1000", "C 120000", "D 0"]
  expect layout.layers().map(layer => (layer.start, layer.end)) == [(0, 2), (2, 3)]
}

test "a plan may be empty, or come from Windows" {
  expect parse("").outline.layout.layers().is_empty()
  expect parse("\u{feff}step A\r\ntakes 1s\r\n").outline.layout.steps[0].name == "A"
}

test "a mistake in a step is reported with its line" {
  expect mistake("takes 1s").starts_with("1: expected one of these: layer, step")
  expect mistake("step") == "1: a step needs a name"
  expect mistake(";step A") == "2: this step needs a duration, such as `takes 40s`"
  expect mistake("step A;takes soon") == "2: expected a duration, such as 40s or 2m30s"
  expect mistake("step A;takes 1s;takes 1s") == "3: this step already has a duration"
  expect mistake("step A;takes 1s;step A;takes 1s") == "3: another step has this name"
  expect mistake("step A;tkaes 1s").starts_with("2: expected takes")
  expect mistake("layer Base") == "1: layers are numbered for you, so write just `layer`"
  expect mistake("layer;takes 1s") == "2: expected a step"
}

test "no text makes the reader panic" (text: Text) { _ = mistake(text) }

fn steps_of(lines: Str) -> image.Steps { parse(with_breaks(lines)).outline.layout.steps }

test "a comment may follow a duration, and is saved as written" {
  text = "layer\n\nstep A\n  takes 1m 30s # measured in June\n"
  expect parse(text).outline.layout.steps[0].ms == 90_000 and parse(text).text() == text
  expect mistake("step A;takes {each("# soon", "40s#1")}")
    == "2: expected a duration, such as 40s or 2m30s"
}

test "any comment after a line of durations, sizes or paths changes nothing, and is saved" (
  words: Text,
) {
  var lines: List<Text> = [
    "private /key",
    "step A",
    "takes 1m 30s",
    "adds /key 1",
    "adds /a 2kB 1.0",
    "step B",
    "takes 2s",
    "reads src /a",
    "deletes /key",
    "patch P",
    "changes src",
  ]

  bare = parse(lines.join("\n"))
  comment = each(" #", "\t# it's 5s * \"", " # ") + words.words().list().join(" ")
  for edit line in lines {
    if line.cut(' ').0 is not "step" | "patch" { line.add(comment) }
  }

  commented = parse(lines.join("\n"))
  expect commented.outline == bare.outline and commented.updates == bare.updates
  expect commented.private == bare.private
  expect_saved_whole(commented, lines.join("\n"))
}

test "a # is part of a step's name or an update's title" {
  update = parse("step Fix #12\ntakes 1s\npatch Issue #3\nreruns Fix #12").updates.value[0]
  expect update.title == "Issue #3" and update.changed_steps == Set.of(["Fix #12"])
}

test "a step's files are read" {
  steps =
    steps_of("step A;takes 1s;adds '/my file' 2kB 1.0 # why;step B;takes 1s;reads src/ '/my file'")
  expect steps[0].adds.get("/my file") == image.Content { version: :labeled("1.0"), bytes: 2000 }
  expect steps[1].needs == ["/my file"] and steps[1].sources == ["src"]
}

test "a backslash is ordinary, even in quotes" {
  path = each(`/lib/a\x2db`, `"/lib/a\x2db"`, `'/lib/a\x2db'`)
  expect steps_of("step A;takes 1s;adds {path} 1kB")[0].adds.keys() == [`/lib/a\x2db`]
  expect steps_of(`step A;takes 1s;reads $'\x2a'`)[0].sources == [`$'\x2a'`]
}

test "quotes hold spaces, and the other kind of quote" {
  step =
    steps_of(`step A;takes 1s;adds '/my docs/a' 1kB '1.2 beta';reads "what's new.md" 'a "b".md'`)[0]
  expect step.adds.get("/my docs/a") == image.Content { version: :labeled("1.2 beta"), bytes: 1000 }
  expect step.sources == ["what's new.md", `a "b".md`]
}

const quote_it_all = "put quotes around the whole path"

test "a word whose quotes could be misread is refused, with what to do" {
  (words, problem) = each(
    (`"my docs`, "a quote isn't closed"),
    (`"my docs"/a`, "text follows a closing quote"),
    (`'what's new.md'`, "text follows a closing quote"),
    (`docs/"my notes"`, `a word has " in it`),
    (`my\ docs`, "a word ends in a backslash"),
  )

  expect mistake("step A;takes 1s;reads {words}") == "3: {problem}, so {quote_it_all}"
}

test "a step adds and deletes in the order written, and deleting a folder deletes what's in it" {
  steps = steps_of(
    "step A;takes 1s;adds /a/old 1;adds /a/kept 1;adds /ab 1;"
      + "step B;takes 1s;adds /a/temp 1;deletes /a;adds /a/kept 2"
  )

  files = image.files_after(steps)
  expect files.keys().sorted() == ["/a/kept", "/ab"]
  expect steps[1].deletes == Set.of(["/a/old", "/a/temp"])
  expect files["/a/kept"] == image.Content { version: :made_by("B"), bytes: 2 }
}

test "a mistake about a file is reported with its line" {
  expect mistake("step A;adds /a").starts_with("2: expected a path, a size and perhaps a version")
  expect mistake("step A;adds /a big") == "2: expected a size, such as 12MB"
  expect mistake("step A;adds /a 5 MB") == "2: write the size without a space, as in 12MB"
  expect mistake("step A;takes 1s;adds /a {each("5 5", "5 0.1", "5MB B", "5 e3")}") == "none"
  expect mistake("step A;adds a 1") == "2: a path in the image starts with /"
  expect mistake("step A;adds /a/../b 1") == "2: name a file or a folder, without `..`"
  expect mistake("step A;reads") == "2: expected a path"
  expect mistake("step A;reads 'a") == "2: a quote isn't closed, so {quote_it_all}"
  expect mistake("step A;{each("reads", "deletes")} /typo") == "2: no step adds /typo"
}

test "/ alone is refused everywhere, with advice that fits" {
  root = each("/", "//", "/.")
  lines = each("reads {root}", "adds {root} 1", "deletes {root}", "private {root}")
  expect mistake("step A;takes 1s;{lines}") == "3: instead of /, name the folders inside it"
  expect mistake("patch P;changes {root}") == "2: instead of /, name the folders inside it"
}

test ". is refused where a path has to be in the image, and an empty path everywhere" {
  expect mistake("step A;takes 1s;reads .;adds . 1") == "4: a path in the image starts with /"
  expect mistake("step A;takes 1s;adds /a 1;{each("deletes", "private")} .") == "4: no step adds ."
  expect mistake("step A;takes 1s;adds /a 1;patch P;changes .") == "5: no step reads or adds ."
  expect mistake("step A;takes 1s;reads {each("''", "..", "./..")}").starts_with("3: name a file")
}

const size_first = "the size comes first and then the version, as in `adds /bin/sh 1MB 5.2`"

test "a size and a version the wrong way round are refused" {
  expect mistake("step A;takes 1s;adds /usr/bin/gcc 12 240MB") == "3: {size_first}"

  (words, bytes) = each(("240MB 12", 240_000_000), ("12 3", 12), ("12B 240MB", 12))
  expect steps_of("step A;takes 1s;adds /a {words}")[0].adds["/a"].bytes == bytes
}

test "a line is refused just when its version has a size's unit and its size has none" {
  numbers: List<Text> = ["0", "12", "3.0", "12.", "1e3", "1E3"]
  units = ["B", "b", "k", "kB", "MB", "mb", "Mi", "GiB", "TB", " MB"]
  sizes = ["12", "3.0", "1e3"].flat_map(number => units.map(unit => "{number}{unit}"))
  other_versions: List<Text> = ["v1", "1.2.3", "1.1.1k", "2rc", "1.0-beta", "hardened"]

  size = (numbers + sizes)[each(0..numbers.size + sizes.size)]
  versions = numbers + sizes + other_versions
  version = versions[each(0..versions.size)]
  is_swapped = numbers.has(size) and sizes.has(version)
  expect mistake("step A;takes 1s;adds /a '{size}' '{version}'")
    == if is_swapped { "3: {size_first}" } else { "none" }
}

const short_unit = "write the size as in 12MB, and don't spell out its unit"

test "a unit that's spelled out isn't taken for a version" {
  words = each("/big 240 megabytes", "/c 512 bytes", "/c 1 Byte", "/big 240 MBytes")
  expect mistake("step A;takes 1s;adds {words}") == "3: {short_unit}"
}

test "any other word after a size is a version" {
  (size, version, bytes) = each(("2048", "stock", 2048), ("12", "3", 12), ("12B", "bytes", 12))
  expect steps_of("step A;takes 1s;adds /c {size} {version}")[0].adds.get("/c")
    == image.Content { version: :labeled(version), bytes }
}

test "a version that ends in byte or bytes is refused just when the size has no unit" {
  (size, has_unit) = each(("0", false), ("12.", false), ("1e3", false), ("1b", true), ("2Ki", true))
  (ending, is_unit) =
    each(("byte", true), ("bytes", true), ("byt", false), ("bytes2", false), ("bytess", false))
  var version = copy each("", "kilo", "M", "Gibi", "mega ", "é-")
  for letter in ending.bytes { version.push(each(letter, letter.upper_ascii())) }

  expect mistake("step A;takes 1s;adds /a {size} '{version}'")
    == if is_unit and not has_unit { "3: {short_unit}" } else { "none" }
}

const no_patterns = "a path can't have `*` in it, so list the files or name their folder"

test "on every line that names a path, * is refused and any other character is ordinary" {
  character = Char(u8(each(32..127)))
  name = each("a{character}", "a/{character}b/c")
  quote = if character == '\'' { "\"" } else { "'" }
  (file, source) = ("{quote}/{name}{quote}", "{quote}{name}{quote}")
  last_line = each(
    "reads src {source}",
    "reads /c {file}",
    "adds {file} 1",
    "deletes /c {file}",
    "private /c {file}",
    "patch P\nchanges src {source}",
    "patch P\nchanges /c {file}",
  )

  listing = if character == '*' { "" } else { "reads {source}\nadds {file} 1\n" }
  text = "step A\ntakes 1s\nreads src\nadds /c 1\n{listing}step B\ntakes 1s\n{last_line}"
  if character == '*' {
    expect mistake(text) == "{text.lines().size}: {no_patterns}"
  } else {
    expect parse(text) succeeds
  }
}

test "* is refused however it's quoted, and only in a path" {
  path = each("*", "\"*.c\"", `a\*`, `$'*'`, "**/a")
  expect mistake("step A;takes 1s;reads {path}") == "3: {no_patterns}"
  expect mistake("step *;takes 1s;adds /a 1 1.* # *;patch *;reruns *") == "none"
}

test "a plan that can't be built is refused" {
  (maker, reader) = ("step M;takes 1s;adds /a 1", "step R;takes 1s;reads /a")
  expect mistake("{maker};{reader}") == "none"
  expect mistake("{reader};{maker}") == "1: /a isn't in the image when this step reads it"
  expect mistake("{maker};step D;takes 1s;deletes /a;{reader}").starts_with("7: /a isn't in")
}

test "a plan doesn't open if a path that's read covers no file by then" {
  makers = "step Copy the app;takes 2s;reads src;adds /app 4MB;layer;"
    + "step Install packages;takes 90s;reads package-lock.json;adds /app/node_modules 200MB"
  build = "step Build;takes 60s;reads /app;adds /app/dist 10MB"
  patch = "patch Update a package;changes package-lock.json"
  expect mistake("{build};layer;{makers};{patch}")
    == "1: /app isn't in the image when this step reads it"

  path = each("/ap", "/app/package.json")
  expect mistake("{makers};layer;{build.replace("reads /app", "reads {path}")};{patch}")
    == "13: no step adds {path}"
}

test "private marks a file, or all that's in a folder, and a misspelled one is refused" {
  step = "step A\ntakes 1s\nadds /a/b 1\nadds /c 1\nadds /d 1"
  expect parse("private /a/ /c\n{step}").private.value == Set.of(["/a/b", "/c"])
  expect mistake("private /typo;{step}") == "1: no step adds /typo"
  expect mistake("private /a;/c;{step}") == "2: expected a step"
}

test "sizes that can't be added up are refused" {
  var lines = "step A;takes 1s"
  for i in 0..200 { lines.add(";adds /{i} 70PB") }
  expect mistake(lines) == "1: the durations or sizes are too large to add up"
}

test "a history whose cost can't be added up is refused" {
  lines = "step A;takes 1s;adds /a 70PB" + ";update U;reruns A".repeat(200)
  expect mistake(lines) == "1: the durations or sizes are too large to add up"
}

test "a mistake in the history is reported with its line" {
  expect mistake("patch") == "1: this needs a title"
  expect mistake("update U").starts_with("1: say what this changes")
  expect mistake("patch P;changes /typo") == "2: no step reads or adds /typo"
  expect mistake("patch P;reruns Typo") == "2: no step has this name"
  expect mistake("patch P;takes 1s") == "2: expected changes or reruns"
}

test "a tidy plan is written back as it was" {
  expect parse(example).text() == example
  expect parse("").text() == "" and parse("# Only this\n").text() == "# Only this\n"
}

test "comments go with their steps, and those at either end stay there" {
  listed =
    "# top;;# on A;step A;# in A; takes 1s; # adds /off 1;# on layer;layer;step B;takes 2s;# end"
  var plan = parse(with_breaks(listed))
  _ = moves.make(edit plan.outline, :up, :layer(1))
  expect plan.text() == with_breaks(
    "# top;;layer;;# on layer;step B;takes 2s;;"
      + "layer;;# on A;step A;# in A; takes 1s; # adds /off 1;;# end;"
  )
}

test "a comment that a save brings to the top is spaced as the next save would space it" {
  saved = parse("layer\n  # 1\n\n\npatch P\nreruns A\nstep A\ntakes 0s").text()
  expect parse(saved).text() == saved
}

type Piece = layer | step | patch | private | comment | indented_comment | blank

test "however a plan is laid out and moved, writing it keeps every line and its meaning" (
  pieces: List<Piece>,
  attempts: List<(moves.Move, u8)>,
) {
  var text = ""
  for i, piece in pieces {
    text.add(match piece {
      :layer => "layer\n"
      :step => "step S{i}\n takes {i}s\n"
      :patch => "patch P{i}\n reruns Last\n"
      :private => "private /key\n"
      :comment => "# {i}\n"
      :indented_comment => "  # {i}\n"
      :blank => "\n"
    })
  }

  text.add("step Last\ntakes 0s\nadds /key 1")
  var plan = parse(text)
  expect_saved_whole(plan, text)
  for (move, choice) in attempts {
    rows = moves.rows(plan.outline.layout)
    _ = moves.make(edit plan.outline, move, rows[choice % rows.size]) catch moves.NoMove(_) {
      continue
    }

    expect_saved_whole(plan, text)
  }
}

fn expect_saved_whole(plan: Plan, text: Str) {
  reopened = parse(plan.text())
  expect reopened.outline == plan.outline and reopened.updates == plan.updates
  expect reopened.private == plan.private and reopened.wording.steps == plan.wording.steps
  expect reopened.text() == plan.text()
  expect own_lines(plan.text()) == own_lines(text)
}

fn own_lines(text: Str) -> List<Str> {
  text.lines().filter(line => line != "" and line != "layer").sorted()
}
