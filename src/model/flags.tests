// Compares the flags between two orders with the model's.
import random
import ../changes { Difference }
import ../image { Content }
import ../model {
  Action, Edition, File, Held, ModelStep, changed_overwriters, flagged_files, flat, position, run,
}
import ../plan { Plan }
import ../reports
import ./plans { Sketch, build, layers_of, plan_of }

// A path, with what was there and what is now.
type Flag = (Text, Held?, Held?)

// Returns the model's flags for these files. Where a folder is all that differs, one of the
// report's `lines` has to name a step that adds it, after the words from `subject`.
fn expected_flags(
  files: [File],
  before: [ModelStep],
  after: [ModelStep],
  lines: [Text],
  subject: fn(File) -> Text,
) -> List<Flag> {
  (had, has) = (run(before), run(after))
  var flags = List<Flag>()
  for file in flagged_files(files, before, after) {
    if had.get(file) == has.get(file) {
      (is_new, names) = changed_overwriters(before, after, file)
      verb = if is_new { "may be" } else { "no longer may be" }
      expect names.any(name => lines.has("{subject(file)} {verb} overwritten by “{name}”"))
    }

    flags.push((copy file.path, copy had.get(file), copy has.get(file)))
  }

  flags.sorted_by(flag => copy flag.0)
}

fn as_held(content: Content) -> Held {
  version = match content.version {
    :labeled(label) => copy label
    :made_by(step) => "from {step}"
  }

  Held { bytes: content.bytes, version }
}

fn as_flags(differences: [Difference]) -> List<Flag> {
  differences
    .map(each => (copy each.path, each.before.map(as_held), each.after.map(as_held)))
    .sorted_by(flag => copy flag.0)
}

pub fn expect_flags(earlier: Plan, later: Plan, steps: [ModelStep]) {
  (before, after) = (flat(layers_of(earlier, steps)), flat(layers_of(later, steps)))
  flagged = changes.between(earlier.outline.layout.steps, later.outline.layout.steps)
  lines =
    reports.change_list(flagged).filter(line => line.tone is not :good).map(line => copy line.text)
  var wanted = expected_flags(File.all, before, after, lines, file => copy file.path)
  expect as_flags(flagged.files) == wanted

  for reader in steps {
    inputs = expected_flags(
      File.all.filter(file => reader.reads(file)),
      before[..position(before, reader)],
      after[..position(after, reader)],
      lines,
      file => "“{reader.name}” reads {file.path}, which",
    )

    own = flagged.inputs.filter(change => change.reader == reader.name)
    expect as_flags(own.map(change => copy change.difference)) == inputs
    wanted.append(inputs)
  }

  expect flagged.count() == wanted.size and lines.size == wanted.size
  for (path, _, _) in wanted { expect lines.any(line => line.contains(path)) }
}

// Readers that have moved together are compared together, so these plans have many of them. No step
// deletes /app/lib/one, so they can be built in any order.
test "the flags between any two orders of many readers agree with the model" (seed: u32) {
  var rng = random.new(seed)
  files = [File.app, :two, :inner]
  sketches = List.filled_by(9, _ => {
    actions = List.filled_by(rng.between(1, 2), _ => match rng.below(8) {
      0 | 1 | 2 => Action.reads(:lib)
      3 => Action.reads(:file(:app))
      4 => Action.deletes(:file(files[rng.between(1, 2)]))
      else => Action.adds(files[rng.below(3)], Edition { bytes: u8(rng.below(4) / 3), label: :v1 })
    })

    Sketch { opens_layer: false, seconds: 1, actions }
  })

  steps = flat(build([], sketches))
  var order = copy steps
  for _ in 0..4 {
    cuts = List.filled_by(3, _ => rng.between(1, order.size)).sorted()
    order = order[..cuts[0]] + order[cuts[1]..cuts[2]] + order[cuts[0]..cuts[1]] + order[cuts[2]..]
    expect_flags(plan.parse(plan_of([steps]).text()), plan.parse(plan_of([order]).text()), steps)
  }
}
