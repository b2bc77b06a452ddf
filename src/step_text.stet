// Reads the block of a plan that describes one step.
import ./amounts
import ./blocks { Block, PlanLine, Mistake }
import ./image { Content, Step }
import ./paths

// `listed` has every file that any step of the plan adds.
pub fn parse(block: Block, listed: paths.Index) -> Step {
  name = block.heading.rest
  if name.is_empty() { fail block.heading.mistake("a step needs a name") }

  var step = Step { name, ms: 0 }, has_duration = false
  for line in block.details {
    match line.keyword {
      "takes" => {
        if has_duration { fail line.mistake("this step already has a duration") }
        has_duration = true
        step.ms = amounts.parse_time(without_comment(line))
          else fail line.mistake("expected a duration, such as 40s or 2m30s")
      }
      "reads" => for path in paths_on(line) {
        if paths.is_in_image(path) and not listed.has_within(path) {
          fail line.mistake("no step adds {path}")
        }

        if paths.is_in_image(path) { step.needs.push(path) } else { step.sources.push(path) }
      }
      "adds" => {
        (path, content) = parse_addition(line, name)
        step.ever_added.push(path)
        step.deletes.swap_remove(path)
        step.adds[path] = content
      }
      "deletes" => for path in listed_files_on(line, listed) {
        step.adds.swap_remove(path)
        step.deletes.add(path)
      }
      else => fail line.mistake("expected takes, reads, adds or deletes")
    }
  }

  if not has_duration {
    fail block.heading.mistake("this step needs a duration, such as `takes 40s`")
  }

  step
}

// Returns every path that this block's `adds` lines name.
pub fn added_paths(block: Block) -> List<Text> {
  block.details
    .filter(line => line.keyword == "adds")
    .map(line => parse_addition(line, block.heading.rest).0)
}

fn parse_addition(line: PlanLine, step_name: Str) -> (Text, Content) {
  words = words_on(line)
  if not 2 <= words.size <= 3 {
    fail line.mistake("expected a path, a size and perhaps a version, as in `adds /bin/sh 1MB 5.2`")
  }

  path = parse_path(line, words[0])
  if not paths.is_in_image(path) { fail line.mistake("a path in the image starts with /") }
  bytes = amounts.parse_size(words[1]) else fail line.mistake("expected a size, such as 12MB")
  label = words.get(2) else return (path, Content { version: :made_by(step_name), bytes })
  if misread_size(words[1], label) is some(advice) { fail line.mistake(advice) }
  (path, Content { version: :labeled(label), bytes })
}

// Returns what to write instead, if the word in the version's place looks meant for the size. Each
// of these examples would otherwise be a few bytes, at a strange version.
fn misread_size(size: Str, version: Str) -> Text? {
  // As in `5 MB`.
  if amounts.parse_size("{size} {version}") is not none {
    return "write the size without a space, as in 12MB"
  }

  if amounts.is_size_with_unit(size) { return none }

  // As in `12 240MB`.
  if amounts.is_size_with_unit(version) {
    return "the size comes first and then the version, as in `adds /bin/sh 1MB 5.2`"
  }

  // As in `240 megabytes`.
  if version.lower_ascii().trim_suffix("s").ends_with("byte") {
    return "write the size as in 12MB, and don't spell out its unit"
  }

  none
}

// Returns the files that a line names, where a folder stands for all that's listed inside it.
pub fn listed_files_on(line: PlanLine, listed: paths.Index) -> List<Text> {
  paths_on(line).flat_map(path => {
    files = listed.within(path)
    if files.is_empty() { fail line.mistake("no step adds {path}") }
    files
  })
}

pub fn paths_on(line: PlanLine) -> List<Text> {
  words = words_on(line)
  if words.is_empty() { fail line.mistake("expected a path") }
  words.map(word => parse_path(line, word))
}

// As in `words_on`, a comment starts at a # that begins a word. A duration has no quotes to hide
// one.
fn without_comment(line: PlanLine) -> Text {
  line.rest.words().list().split_where(word => word.starts_with("#"))[0].join(" ")
}

const separators = ascii_set(" \t\r")

// Returns the words before any comment. Each is a piece of the line, so it's just as it was
// written.
fn words_on(line: PlanLine) -> List<Str> {
  var words = List<Str>(), rest = line.rest[..]
  while not rest.is_empty() and not rest.starts_with("#") {
    (word, after) = first_word(line, rest)
    words.push(word)
    rest = after[after.skip(0, separators)..]
  }

  words
}

// Returns the word that begins this part of the line, without its quotes, and what follows it.
fn first_word(line: PlanLine, rest: Str) -> (Str, Str) {
  from rest

  if rest[0] is '\'' | '"' {
    end = 1 + (rest[1..].find(rest[0]) else fail misquoted(line, "a quote isn't closed"))
    if rest.get(end + 1) is some(next) and not separators.has(next) {
      fail misquoted(line, "text follows a closing quote")
    }

    return (rest[1..end], rest[end + 1..])
  }

  // These are how a shell would put a space in a path, which here would make two paths of it.
  word = rest[..rest.find_in(separators) else rest.size]
  if word.has('"') { fail misquoted(line, "a word has \" in it") }
  if word.ends_with("\\") { fail misquoted(line, "a word ends in a backslash") }
  (word, rest[word.size..])
}

fn misquoted(line: PlanLine, problem: Str) -> Mistake {
  line.mistake("{problem}, so put quotes around the whole path")
}

fn parse_path(line: PlanLine, word: Str) -> Text {
  // A pattern would be taken for one name, and miss changes to the files that it matches.
  if word.has('*') {
    fail line.mistake("a path can't have `*` in it, so list the files or name their folder")
  }

  path = paths.normalize(word) else fail line.mistake("name a file or a folder, without `..`")
  if path == "/" {
    fail line.mistake("instead of /, name the folders inside it")
  }

  path
}
