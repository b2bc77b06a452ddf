// Compares the program, from a plan's text to its totals, with a slow model that's written from the
// spec's words and uses none of the program's rules.
import ./analysis { Analysis }
import ./changes
import ./moves { Move }
import ./plan { Plan }

// With so few files, steps often meet on one. `a` is the private one.
type File = a | b | c
type Action = reads(File) | adds(File, u8) | deletes(File)
data Sketch { opens_layer: Bool, seconds: u8, actions: List<Action> }
data ModelStep { name: Text, seconds: Int, actions: List<Action> }
type Layers = List<List<ModelStep>>

// A file's size is also its version.
type Image = Map<File, Int>

fn run(steps: [ModelStep]) -> Image {
  var image: Image = Map()
  for action in steps.flat_map(step => copy step.actions) {
    if action is :adds(file, size) { image[file] = size }
    if action is :deletes(file) { image.swap_remove(file) }
  }

  image
}

fn flat(layers: Layers) -> List<ModelStep> { layers.flat_map(layer => copy layer) }

fn size_of(layers: [List<ModelStep>]) -> Int { layers.sum(layer => run(layer).values().sum()) }

fn ModelStep.reads(self, file: File) -> Bool { @actions.has(:reads(file)) }

fn ModelStep.writes(self, file: File) -> Bool {
  @actions.any(action => action is :adds(written, _) | :deletes(written) and written == file)
}

// What each step finds in the files that it reads, sorted so that two orders can be compared.
fn readings(steps: [ModelStep]) -> List<(Text, Int, Int)> {
  var found = List<(Text, Int, Int)>()
  for at, step in steps {
    for file in File.all {
      if step.reads(file) {
        found.push((step.name, Int(file), run(steps[..at]).get(file) else -1))
      }
    }
  }

  found.sorted()
}

// The first step adds every file. A read of a file that has since been deleted is left out, as the
// program refuses such a plan.
fn build(sketches: [Sketch]) -> Layers {
  base = ModelStep { name: "S", seconds: 1, actions: File.all.map(file => Action.adds(file, 1)) }
  var layers: Layers = [[base]]
  for i, sketch in sketches {
    present = run(flat(layers))
    actions =
      sketch.actions.filter(action => not (action is :reads(file) and not present.has(file)))
    if sketch.opens_layer { layers.push([]) }
    layers[layers.size - 1].push(ModelStep { name: "S{i}", seconds: sketch.seconds, actions })
  }

  layers
}

// The history has one update for each step.
fn text_of(layers: Layers) -> Text {
  var text = "private /a\n"
  for layer in layers {
    text.add("layer\n")
    for step in layer {
      text.add("update U\nreruns {step.name}\nstep {step.name}\ntakes {step.seconds}s\n")
      for action in step.actions {
        text.add(match action {
          :reads(file) => "reads /{file.name}\n"
          :adds(file, size) => "adds /{file.name} {size} v{size}\n"
          :deletes(file) => "deletes /{file.name}\n"
        })
      }
    }
  }

  text
}

fn layers_of(revised: Plan, steps: [ModelStep]) -> Layers {
  var layers: Layers = []
  for at, step in revised.outline.layout.steps {
    if revised.outline.layout.opens_layer[at] { layers.push([]) }
    layers[layers.size - 1].append(steps.filter(each => each.name == step.name))
  }

  layers
}

fn expect_totals(revised: Plan, layers: Layers) {
  var seconds = 0, downloaded = 0, lingering = 0
  for index, layer in layers {
    seconds += layer.size * flat(copy layers[index..]).sum(step => step.seconds)
    downloaded += layer.size * size_of(layers[index..])
    for file, size in run(layer) {
      if flat(copy layers[index + 1..]).any(step => step.writes(file)) { lingering += size }
    }
  }

  totals = Analysis.new(revised.outline.layout, revised).totals
  expect (totals.history.ms, totals.history.bytes) == (seconds * 1000, downloaded)
  expect (totals.image_bytes, totals.lingering_bytes) == (size_of(layers), lingering)
  expect totals.exposed_files == if layers.any(layer => run(layer).has(:a)) { 1 } else { 0 }
}

fn expect_makers_stay_first(before: [ModelStep], after: [ModelStep]) {
  for at, reader in before {
    for maker in before[..at] {
      if File.all.any(file => reader.reads(file) and run([maker]).has(file)) {
        expect (after.find(maker) else panic("lost")) < (after.find(reader) else panic("lost"))
      }
    }
  }
}

test "moves, totals, flags and saving agree with the model" (
  sketches: List<Sketch>,
  attempts: List<(Move, u8)>,
) {
  listed = build(sketches.first_items(8))
  var revised = plan.parse(text_of(listed))
  expect layers_of(revised, flat(listed)) == listed
  expect_totals(revised, listed)

  for (move, choice) in attempts.first_items(20) {
    previous = copy revised
    rows = moves.rows(revised.outline.layout)
    _ = moves.make(edit revised.outline, move, rows[choice % rows.size]) catch _ { continue }

    layers = layers_of(revised, flat(listed))
    (before, after) = (flat(layers_of(previous, flat(listed))), flat(layers))
    expect_totals(revised, layers)
    expect_makers_stay_first(before, after)
    expect readings(after).all(((_, _, size)) => size >= 0)

    flagged = changes.between(previous.outline.layout.steps, revised.outline.layout.steps)
    expect flagged.files.is_empty() == (run(before) == run(after))
    expect flagged.inputs.is_empty() == (readings(before) == readings(after))
    expect plan.parse(revised.text()).outline == revised.outline
  }
}
