// Reads the blocks of a plan that describe its history.
import bitset { BitSet }
import ./blocks { Block }
import ./history { Update }
import ./image { Step, Steps }
import ./paths { all_sources, covers }
import ./step_text

// Finds the steps that a change to a file affects. It keeps them by their positions, a bit for
// each, since a history may name 100,000 files that hundreds of steps read.
pub type StepFinder {
  steps: Steps,
  positions: Map<Text, Size>,
  // The steps that add each file in the image, or that read each source.
  steps_by_path: Map<Text, BitSet>,
  index: paths.Index,
  // The answers so far. A history may name one large folder thousands of times.
  affected: Map<Text, BitSet> = Map(),
}
  claim lists_sources(@steps_by_path, @steps)
  claim every path, _ in @steps_by_path { @index.holds(path) }
  claim every path, found in @affected { has_readers(found, @steps, path) }

spec fn lists_sources(steps_by_path: Map<Text, BitSet>, steps: [Frozen<Step>]) -> Bool {
  every at, step in steps {
    every source in step.sources { steps_by_path.get(source) is some(found) and found.has(at) }
  }
}

// If the path is a source, these include each step that reads it or a folder around it.
spec fn has_readers(found: BitSet, steps: [Frozen<Step>], path: Str) -> Bool {
  paths.is_in_image(path) or every at, step in steps {
    if any source in step.sources { source == "." or covers(source, path) } { found.has(at) }
  }
}

pub fn StepFinder.new(steps: [Frozen<Step>]) -> StepFinder {
  var steps_by_path = Map<Text, BitSet>(), positions = Map<Text, Size>()
  for at, step in steps {
    invariant lists_sources(steps_by_path, steps[..at])

    positions[step.name] = at

    // A step has to run again even for a file that it adds and then deletes.
    own = Set.of(step.sources + step.ever_added)
    for path in own {
      invariant lists_sources(steps_by_path, steps[..at])
      invariant every each in own {
        _rest.has(each) or steps_by_path.get(each) is some(found) and found.has(at)
      }

      steps_by_path.get_or_insert(path, BitSet.new()).add(at)
    }
  }

  StepFinder { steps, positions, index: paths.Index.new(steps_by_path.keys()), steps_by_path }
}

// A step that reads a folder of sources is affected by a change to anything in it.
fn StepFinder.affected_by(edit self, path: Str) -> BitSet {
  // The harm: a change to a source never passes over a step that reads it.
  claim has_readers(result, @steps, path)

  if not @affected.has(path) { @affected[path] = @steps_using(@related_paths(path)) }

  @affected[path]
}

fn StepFinder.steps_using(self, known_paths: [Text]) -> BitSet {
  claim every path in known_paths {
    every at: Int {
      if @steps_by_path[path].has(at) { result.has(at) }
    }
  }

  var found = BitSet.new()
  for path in known_paths { found.add_all(@steps_by_path[path]) }
  found
}

// Returns the known paths that this one covers and, for a source, the folders around it.
fn StepFinder.related_paths(self, path: Str) -> List<Text> {
  claim every source, _ in @steps_by_path {
    if not paths.is_in_image(path) and (source == "." or covers(source, path)) {
      result.has(source)
    }
  }

  if paths.is_in_image(path) { return @index.within(path) }
  if path == all_sources {
    return @steps_by_path.keys().filter(each => not paths.is_in_image(each))
  }

  around = [all_sources[..]] + paths.folders_around(path)
  @index.within(path) + around.filter(folder => @index.has(folder)).map(folder => copy folder)
}

pub fn parse(block: Block, edit finder: StepFinder) -> Update {
  if block.heading.rest.is_empty() { fail block.heading.mistake("this needs a title") }
  if block.details.is_empty() {
    fail block.heading.mistake("say what this changes, with a line of `changes` or `reruns`")
  }

  var changed = BitSet.new()
  for line in block.details {
    match line.keyword {
      "changes" => for path in step_text.paths_on(line) {
        affected = finder.affected_by(path)
        if affected.is_empty() { fail line.mistake("no step reads or adds {path}") }
        changed.add_all(affected)
      }
      "reruns" => {
        changed.add(finder.positions.get(line.rest) else fail line.mistake("no step has this name"))
      }
      else => fail line.mistake("expected changes or reruns")
    }
  }

  changed_steps = Set.of(changed.list().map(at => copy finder.steps[at].name))
  Update { title: block.heading.rest, is_security_patch: block.kind is :patch, changed_steps }
}
