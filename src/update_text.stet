// Reads the blocks of a plan that describe its history.
import ./blocks { Block }
import ./history { Update }
import ./image { Step, Steps }
import ./paths { all_sources, covers }
import ./step_text

// Finds the steps that a change to a file affects.
pub type StepFinder {
  // Only the claims read these.
  steps: Steps,
  step_names: Set<Text>,
  // The names of the steps that add each file in the image, or that read each source.
  steps_by_path: Map<Text, List<Text>>,
  index: paths.Index,
  // The answers so far. A history may name one large folder thousands of times.
  affected: Map<Text, Set<Text>> = Map(),
}
  claim lists_sources(@steps_by_path, @steps)
  claim every path, _ in @steps_by_path { @index.holds(path) }
  claim every path, names in @affected { has_readers(names, @steps, path) }

spec fn lists_sources(steps_by_path: Map<Text, List<Text>>, steps: [Frozen<Step>]) -> Bool {
  every step in steps {
    every source in step.sources {
      steps_by_path.get(source) is some(names) and names.has(step.name)
    }
  }
}

// If the path is a source, these names include each step that reads it or a folder around it.
spec fn has_readers(names: Set<Text>, steps: [Frozen<Step>], path: Str) -> Bool {
  paths.is_in_image(path) or every step in steps {
    if any source in step.sources { source == "." or covers(source, path) } { names.has(step.name) }
  }
}

pub fn StepFinder.new(steps: [Frozen<Step>]) -> StepFinder {
  var steps_by_path = Map<Text, List<Text>>()
  for at, step in steps {
    invariant lists_sources(steps_by_path, steps[..at])

    // A step has to run again even for a file that it adds and then deletes.
    own = Set.of(step.sources + step.makes)
    for path in own {
      invariant lists_sources(steps_by_path, steps[..at])
      invariant every each in own {
        _rest.has(each) or steps_by_path.get(each) is some(names) and names.has(step.name)
      }

      steps_by_path.get_or_insert(path, []).push(step.name)
    }
  }

  StepFinder {
    steps,
    step_names: Set.of(steps.map(step => copy step.name)),
    index: paths.Index.new(steps_by_path.keys()),
    steps_by_path,
  }
}

// A step that reads a folder of sources is affected by a change to anything in it.
fn StepFinder.affected_by(edit self, path: Str) -> Set<Text> {
  // The harm: a change to a source never passes over a step that reads it.
  claim has_readers(result, @steps, path)

  if not @affected.has(path) {
    @affected[path] = Set.of(@related_paths(path).flat_map(each => copy @steps_by_path[each]))
  }

  @affected[path]
}

// Returns the known paths that this one covers and, for a source, the folders around it.
fn StepFinder.related_paths(self, path: Str) -> List<Text> {
  claim every source, _ in @steps_by_path {
    if not paths.is_in_image(path) and (source == "." or covers(source, path)) {
      result.has(source)
    }
  }

  if paths.is_in_image(path) { return @index.within(path) }
  if path == all_sources {
    return @steps_by_path.keys().filter(each => not paths.is_in_image(each))
  }

  around = [all_sources[..]] + paths.folders_around(path)
  @index.within(path) + around.filter(folder => @index.has(folder)).map(folder => copy folder)
}

pub fn parse(block: Block, edit finder: StepFinder) -> Update {
  if block.heading.rest.is_empty() { fail block.heading.mistake("this needs a title") }
  if block.details.is_empty() {
    fail block.heading.mistake("say what this changes, with a line of `changes` or `reruns`")
  }

  var changed_steps = Set<Text>()
  for line in block.details {
    match line.keyword {
      "changes" => for path in step_text.paths_on(line) {
        affected = finder.affected_by(path)
        if affected.is_empty() { fail line.mistake("no step reads or adds {path}") }
        changed_steps.add_all(affected)
      }
      "reruns" => {
        if not finder.step_names.has(line.rest) { fail line.mistake("no step has this name") }
        changed_steps.add(line.rest)
      }
      else => fail line.mistake("expected changes or reruns")
    }
  }

  Update { title: block.heading.rest, is_security_patch: block.kind is :patch, changed_steps }
}
