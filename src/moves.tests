import ./outline { Refusal }
import ./plan

// Makes an outline from a sketch such as "ab|c", in which each letter is a step and a bar is a
// boundary between layers. M and N make /f, R reads it, and D deletes it.
fn sketched(sketch: Str) -> Outline {
  var text = ""
  for letter in sketch.chars {
    text.add(if letter == '|' { "layer\n" } else { "step {letter}\ntakes 1s\n" })
    if letter is 'M' | 'N' { text.add("adds /f 1\n") }
    if letter == 'R' { text.add("reads /f\n") }
    if letter == 'D' { text.add("deletes /f\n") }
  }

  plan.parse(text).outline
}

fn after(sketch: Str, move: Move, row: Row) -> (Text, Row) {
  var outline = sketched(sketch)
  moved_to = make(edit outline, move, row)
  layout = outline.layout
  layers = layout.layers().map(layer => layout.steps_in(layer).map(step => step.name).join(""))
  (layers.join("|"), moved_to)
}

test "a step passes its neighbor in the same layer" {
  expect after("ab|c", :up, :step(1)) == ("ba|c", :step(0))
  expect after("a|bc", :down, :step(1)) == ("a|cb", :step(2))
}

test "a step at the edge of its layer joins the next, and an empty layer goes" {
  expect after("a|bc", :up, :step(1)) == ("ab|c", :step(1))
  expect after("ab|c", :down, :step(1)) == ("a|bc", :step(1))
  expect after("a|b|c", :up, :step(1)).0 == "ab|c"
  expect after("a|b|c", :down, :step(1)).0 == "a|bc"
  expect after("a|b", :down, :step(0)).0 == "ab" and after("a|b", :up, :step(1)).0 == "ab"
}

test "a step at either end gets a layer of its own, and then stops" {
  expect after("abc", :up, :step(0)).0 == "a|bc" and after("abc", :down, :step(2)).0 == "ab|c"
  expect after("a|b", :up, :step(0)) fails NoMove.at_top
  expect after("a|b", :down, :step(1)) fails NoMove.at_bottom
}

test "a layer moves whole" {
  expect after("a|bcd|ef", :up, :layer(1)) == ("bcd|a|ef", :layer(0))
  expect after("a|bcd|ef", :down, :layer(1)) == ("a|ef|bcd", :layer(2))
  expect after("a|b", :up, :layer(0)) fails NoMove.at_top
  expect after("a|b", :down, :layer(1)) fails NoMove.at_bottom
}

test "layers are split and merged" {
  expect after("abc", :split, :step(1)) == ("a|bc", :step(1))
  expect after("a|bc|d", :merge, :step(2)) == ("abc|d", :step(2))
  expect after("a|bc|d", :merge, :layer(2)) == ("a|bcd", :layer(1))
  expect after("a|bc", :split, each(Row.step(1), Row.layer(1))) fails NoMove.starts_layer
  expect after("ab|c", :merge, each(Row.step(1), Row.layer(0))) fails NoMove.first_layer
}

test "no step goes before one that makes a file it needs, even if another makes it too" {
  expect after("MR", :up, :step(1)) fails Refusal.before_maker("R", "M", "/f")
  expect after("MR", :down, :step(0)) fails Refusal.before_maker("R", "M", "/f")
  expect after("aM|bRc", :up, :layer(1)) fails Refusal.before_maker("R", "M", "/f")
  expect after("MNR", :up, :step(2)) fails Refusal.before_maker("R", "N", "/f")
  expect after("MRN", :down, :step(1)).0 == "MNR"
}

test "a file isn't deleted before a step that needs it" {
  expect after("MRD", :up, :step(2)) fails Refusal.after_deletion("R", "/f")
  expect after("DMaR", :down, :step(0)) fails Refusal.after_deletion("R", "/f")
}
