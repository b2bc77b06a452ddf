// Reads the blocks of a plan that describe its history.
import ./blocks { Block }
import ./history { Update }
import ./image { Step }
import ./paths
import ./step_text

// Finds the steps that a change to a file affects.
pub type StepFinder {
  step_names: Set<Text>,
  // The names of the steps that add each file in the image, or that read each source.
  steps_by_path: Map<Text, List<Text>>,
  index: paths.Index,
  // The answers so far. A history may name one large folder thousands of times.
  affected: Map<Text, Set<Text>> = Map(),
}

pub fn StepFinder.new(steps: [Frozen<Step>]) -> StepFinder {
  var steps_by_path = Map<Text, List<Text>>()
  for step in steps {
    // A step has to run again even for a file that it adds and then deletes.
    for path in Set.of(step.sources + step.makes) {
      steps_by_path.get_or_insert(path, []).push(step.name)
    }
  }

  StepFinder {
    step_names: Set.of(steps.map(step => copy step.name)),
    index: paths.Index.new(steps_by_path.keys()),
    steps_by_path,
  }
}

// A step that reads a folder of sources is affected by a change to anything in it.
fn StepFinder.affected_by(edit self, path: Str) -> Set<Text> {
  @affected.get_or_insert_by(path, () => {
    var related = @index.within(path)
    if not paths.is_in_image(path) {
      for folder in paths.folders_around(path) {
        if @index.has(folder) { related.push(folder) }
      }
    }

    Set.of(related.flat_map(each => copy @steps_by_path[each]))
  })
}

pub fn parse(block: Block, edit finder: StepFinder) -> Update {
  if block.heading.rest.is_empty() { fail block.heading.mistake("this needs a title") }
  if block.details.is_empty() {
    fail block.heading.mistake("say what this changes, with a line of `changes` or `reruns`")
  }

  var changed_steps = Set<Text>()
  for line in block.details {
    match line.keyword {
      "changes" => for path in step_text.paths_on(line) {
        affected = finder.affected_by(path)
        if affected.is_empty() { fail line.mistake("no step reads or adds {path}") }
        changed_steps.add_all(affected)
      }
      "reruns" => {
        if not finder.step_names.has(line.rest) { fail line.mistake("no step has this name") }
        changed_steps.add(line.rest)
      }
      else => fail line.mistake("expected changes or reruns")
    }
  }

  Update { title: block.heading.rest, is_security_patch: block.kind is :patch, changed_steps }
}
