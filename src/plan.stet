// Reads a plan from its text, and writes it back. README.md describes the format.
import ./blocks { Block }
import ./history { Update }
import ./image { UnmetNeed, have_own_names }
import ./layout { Layout }
import ./outline { Outline }
import ./paths
import ./step_text
import ./update_text { StepFinder }

pub data Plan {
  outline: Outline,
  private: Frozen<Set<Text>>,
  updates: Frozen<List<Update>>,
  wording: Frozen<Wording>,
}

// The plan as its author wrote it: the paragraphs above the steps, each step's by its name, and the
// rest.
pub data Wording { above: List<Text>, steps: Map<Text, Text>, below: List<Text> }

// Fails with a `blocks.Mistake`.
pub fn parse(text: Str) -> Plan {
  document = blocks.split(text)
  all_blocks = document.blocks
  step_blocks = all_blocks.filter(block => block.kind is :step)
  listed = paths.Index.new(step_blocks.flat_map(block => step_text.added_paths(block)))

  outline = Outline.new(parse_layout(all_blocks, listed)) catch UnmetNeed(need) {
    fail step_blocks[need.at].heading.mistake(
      "{need.path} isn't in the image when this step reads it"
    )
  }

  var finder = StepFinder.new(outline.layout.steps)
  updates = all_blocks
    .filter(block => block.kind is :patch | :update)
    .map(block => update_text.parse(block, edit finder))

  check_totals_fit(outline.layout, updates.size, step_blocks)
  Plan {
    outline,
    private: Frozen.of(parse_private(all_blocks, listed)),
    updates: Frozen.of(updates),
    wording: Frozen.of(wording_of(document)),
  }
}

fn wording_of(document: blocks.Document) -> Wording {
  var wording = Wording { above: [document.opening], steps: Map(), below: [] }
  for block in document.blocks {
    if block.kind is :step {
      wording.steps[block.heading.rest] = block.written
    } else if wording.steps.is_empty() {
      wording.above.push(block.written)
    } else {
      wording.below.push(block.written)
    }
  }

  wording.below.push(document.closing)
  wording
}

// Returns the plan's text, with the steps in their present order and layers.
pub fn Plan.text(self) -> Text {
  layout = @outline.layout
  var paragraphs = @wording.above.map(each => each[..])
  for at, step in layout.steps {
    if layout.opens_layer[at] { paragraphs.push("layer") }
    paragraphs.push(@wording.steps[step.name])
  }

  for each in @wording.below { paragraphs.push(each) }
  paragraphs.filter(each => not each.is_empty()).map(each => "{each}\n").join("\n")
}

fn parse_layout(all_blocks: [Block], listed: paths.Index) -> Layout {
  claim if succeeds { have_own_names(result.steps) }

  var layout = Layout.new(), names = Set<Text>(), opens_layer = false
  for block in all_blocks {
    invariant every step in layout.steps { names.has(step.name) }

    match block.kind {
      :layer => {
        check_layer(block)
        opens_layer = true
      }
      :step => {
        step = step_text.parse(block, listed)
        if names.has(step.name) { fail block.heading.mistake("another step has this name") }
        names.add(step.name)
        layout.push(Frozen.of(step), opens_layer)
        opens_layer = false
      }
      :private | :patch | :update => {}
    }
  }

  layout
}

fn check_layer(block: Block) {
  if not block.heading.rest.is_empty() {
    fail block.heading.mistake("layers are numbered for you, so write just `layer`")
  }

  if block.details.first() is some(line) { fail line.mistake("expected a step") }
}

fn parse_private(all_blocks: [Block], listed: paths.Index) -> Set<Text> {
  var private = Set<Text>()
  for block in all_blocks {
    if block.kind is not :private { continue }
    if block.details.first() is some(line) { fail line.mistake("expected a step") }
    private.extend(step_text.listed_files_on(block.heading, listed))
  }

  private
}

// No order can cost more than every step's time and files for every update. Checking that here
// means that no sum overflows later.
fn check_totals_fit(layout: Layout, update_count: Size, step_blocks: [Block]) {
  var ms: i128 = 0, bytes: i128 = 0
  for at, step in layout.steps {
    ms += step.ms
    for _, content in step.adds { bytes += content.bytes }
    if max(ms, bytes) > Int.max_value() / max(update_count, 1) {
      fail step_blocks[at].heading.mistake("the durations or sizes are too large to add up")
    }
  }
}
