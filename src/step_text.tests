import ./blocks { Mistake }
import ./plan

// Where a reader is, as it goes through a line one character at a time.
type Place = between | in_word | in_quotes(Char) | after_quotes

// The words of a line, by the rule in README.md, or none if it has to be refused.
fn model_words(line: Str) -> List<Text>? {
  var words = List<Text>(), word = "", place = Place.between
  for character in "{line} ".chars {
    match place {
      :between if character == '#' => break
      :between if character is '\'' | '"' => place = :in_quotes(character)
      :in_quotes(quote) if character == quote => place = :after_quotes
      :in_quotes(_) => word.push_char(character)
      :between if character is ' ' | '\t' => {}
      :in_word | :after_quotes if character is ' ' | '\t' => {
        if place is :in_word and word.ends_with("\\") { return none }
        words.push(replace(edit word, ""))
        place = :between
      }
      :after_quotes => return none
      :between | :in_word => {
        if character == '"' { return none }
        word.push_char(character)
        place = :in_word
      }
    }
  }

  if place is :between { words } else { none }
}

test "every short line of paths is read as the model reads it, or is refused with its line" {
  line = List.filled_by(each(1..6), _ => each("é", "'", "\"", "\\", "$", "#", " ", "\t")).join("")
  text = "step A\ntakes 1s\nreads {line}"
  if model_words(line) is some(words) and not words.is_empty() and not words.has("") {
    expect plan.parse(text).outline.layout.steps[0].sources == words
  } else {
    expect plan.parse(text) fails Mistake { line: 3, .. }
  }
}

test "in quotes that it doesn't have, a path or a version is read as written on every line" {
  quote = each("'", "\"")
  other = if quote == "'" { "\"" } else { "'" }
  name = List.filled_by(3, _ => each("n", other[..], "\\", "$", "#", " ")).join("")
  (file, source) = ("{quote}/{name}{quote}", "{quote}{name}{quote}")
  opened = plan.parse("""
    private {file}
    step A
      takes 1s
      adds {file} 1kB {source}
    step B
      takes 1s
      reads {file} {source}
      deletes {file}
    patch P
      changes {file} {source}
    """)

  (path, steps) = ("/{name}", opened.outline.layout.steps)
  expect opened.private.value.keys() == [path] and steps[1].deletes.keys() == [path]
  expect steps[0].adds.get(path) == Content { version: :labeled(name), bytes: 1000 }
  expect steps[1].needs == [path] and steps[1].sources == [name]
  expect opened.updates.value[0].changed_steps == Set.of(["A", "B"])
}

test "a stray CR parts two words, and a form feed or a no-break space doesn't" {
  step = plan.parse("step A\ntakes 1s\nreads a\rb c\x0cd e\u{a0}f").outline.layout.steps[0]
  expect step.sources == ["a", "b", "c\x0cd", "e\u{a0}f"]
}
