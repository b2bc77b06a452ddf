import ./blocks { Mistake }

// Returns the mistake in a plan whose lines are separated by semicolons.
fn mistake(lines: Str) -> Text {
  _ = parse(lines.replace(";", "\n")) catch Mistake(found) {
    return "{found.line}: {found.message}"
  }

  "none"
}

test "steps are grouped by the layer lines between them" {
  layout = parse(
    "# A comment\nstep A b\n\ttakes 1s\nstep C\ntakes 2m\n\nlayer\nlayer\nstep D\ntakes 0s"
  ).layout
  expect layout.steps.map(step => "{step.name} {step.ms}") == ["A b 1000", "C 120000", "D 0"]
  expect layout.layers().map(layer => (layer.start, layer.end)) == [(0, 2), (2, 3)]
}

test "a plan may be empty, or come from Windows" {
  expect parse("").layout.layers().is_empty()
  expect parse("\u{feff}step A\r\ntakes 1s\r\n").layout.steps[0].name == "A"
}

test "a mistake in a step is reported with its line" {
  expect mistake("takes 1s").starts_with("1: expected one of these: layer, step")
  expect mistake("step") == "1: a step needs a name"
  expect mistake(";step A") == "2: this step needs a duration, such as `takes 40s`"
  expect mistake("step A;takes soon") == "2: expected a duration, such as 40s or 2m30s"
  expect mistake("step A;takes 1s;takes 1s") == "3: this step already has a duration"
  expect mistake("step A;takes 1s;step A;takes 1s") == "3: another step has this name"
  expect mistake("step A;tkaes 1s").starts_with("2: expected takes")
  expect mistake("layer Base") == "1: layers are numbered for you, so write just `layer`"
  expect mistake("layer;takes 1s") == "2: expected a step"
}

test "no text makes the reader panic" (text: Text) { _ = mistake(text) }
