// Finds how the result of one order differs from another's.
import ./image { Content, Files, Step, content_after }
import ./paths

// A file that's missing on one side is none there.
pub data Difference { path: Text, before: Content?, after: Content? }

fn differences(before: Files, after: Files) -> List<Difference> {
  claim every found in result {
    found.before == before.get(found.path)
      and found.after == after.get(found.path)
      and found.before != found.after
  }

  claim every path: Text {
    if before.get(path) != after.get(path) {
      any found in result { found.path == path }
    }
  }

  paths = before.keys() + after.keys().filter(path => not before.has(path))
  paths
    .filter(path => before.get(path) != after.get(path))
    .map(path => Difference { path, before: before.get(path), after: after.get(path) })
}

// Returns each file of the final image that's new, gone or at another version.
pub fn in_final_image(before: [Frozen<Step>], after: [Frozen<Step>]) -> List<Difference> {
  // There are no false alarms, and nothing is missed.
  claim every found in result {
    found.before == content_after(before, found.path)
      and found.after == content_after(after, found.path)
      and found.before != found.after
  }

  claim every path: Text {
    if content_after(before, path) != content_after(after, path) {
      any found in result { found.path == path }
    }
  }

  differences(image.files_after(before), image.files_after(after))
}

// A step doesn't read the same as it did at this path, so what it makes may differ too.
pub data InputChange { reader: Text, difference: Difference }

// Files, by the positions of the steps that add or delete them. Whichever of those runs last before
// a reader decides what it finds in all of a batch, so a large folder is compared a batch at a
// time.
type Batches = Map<List<Size>, List<Text>>

// Returns the files that are covered by each path that a step reads.
fn batches_by_path(steps: [Frozen<Step>]) -> Map<Text, Batches> {
  var writers = Map<Text, List<Size>>()
  for at, step in steps {
    for file in step.adds.keys() + step.deletes.keys() { writers.get_or_insert(file, []).push(at) }
  }

  written = paths.Index.new(writers.keys())
  Map.of(Set.of(steps.flat_map(step => copy step.needs)).keys(), path => {
    (copy path, written.within(path).group_by(file => copy writers[file]))
  })
}

// Returns one change for each step and file. Both orders are of the same steps.
pub fn in_inputs(before: [Frozen<Step>], after: [Frozen<Step>]) -> List<InputChange> {
  var position_before = Map<Text, Size>()
  for at, step in before { position_before[step.name] = at }

  was_at = after.map(step => position_before[step.name])
  batches = batches_by_path(after)
  var changed = List<InputChange>()
  for at, reader in after {
    var had: Files = Map(), has: Files = Map()
    for path in reader.needs {
      for writers, files in batches[path] {
        last_before = writers.filter(each => was_at[each] < was_at[at]).max_by(each => was_at[each])
        last_after = writers.last_where(each => each < at)
        if last_before == last_after { continue }
        if last_before is some(writer) { note_additions(edit had, after[writer].value, files) }
        if last_after is some(writer) { note_additions(edit has, after[writer].value, files) }
      }
    }

    for difference in differences(had, has) {
      changed.push(InputChange { reader: reader.name, difference })
    }
  }

  changed
}

fn note_additions(edit found: Files, writer: Step, files: [Text]) {
  for file in files {
    if writer.adds.get(file) is some(content) { found[file] = content }
  }
}

pub data Changes { files: List<Difference>, inputs: List<InputChange> }

pub fn between(before: [Frozen<Step>], after: [Frozen<Step>]) -> Changes {
  Changes { files: in_final_image(before, after), inputs: in_inputs(before, after) }
}

pub fn Changes.count(self) -> Int { @files.size + @inputs.size }
