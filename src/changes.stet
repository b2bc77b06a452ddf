// Finds how the result of one order differs from another's.
import ./image { Content, Files, Step, content_after }

// A file that's missing on one side is none there.
pub data Difference { path: Text, before: Content?, after: Content? }

fn differences(before: Files, after: Files) -> List<Difference> {
  claim every found in result {
    found.before == before.get(found.path)
      and found.after == after.get(found.path)
      and found.before != found.after
  }

  claim every path: Text {
    if before.get(path) != after.get(path) {
      any found in result { found.path == path }
    }
  }

  paths = before.keys() + after.keys().filter(path => not before.has(path))
  paths
    .filter(path => before.get(path) != after.get(path))
    .map(path => Difference { path, before: before.get(path), after: after.get(path) })
}

// Returns each file of the final image that's new, gone or at another version.
pub fn in_final_image(before: [Frozen<Step>], after: [Frozen<Step>]) -> List<Difference> {
  // There are no false alarms, and nothing is missed.
  claim every found in result {
    found.before == content_after(before, found.path)
      and found.after == content_after(after, found.path)
      and found.before != found.after
  }

  claim every path: Text {
    if content_after(before, path) != content_after(after, path) {
      any found in result { found.path == path }
    }
  }

  differences(image.files_after(before), image.files_after(after))
}

// A step reads another version of a file than it did, so what it makes may differ too.
pub data InputChange { reader: Text, difference: Difference }

// Both orders are of the same steps.
pub fn in_inputs(before: [Frozen<Step>], after: [Frozen<Step>]) -> List<InputChange> {
  inputs_before = image.inputs(before)
  var changed = List<InputChange>()
  for reader, files in image.inputs(after) {
    for difference in differences(inputs_before[reader], files) {
      changed.push(InputChange { reader, difference })
    }
  }

  changed
}

pub data Changes { files: List<Difference>, inputs: List<InputChange> }

pub fn between(before: [Frozen<Step>], after: [Frozen<Step>]) -> Changes {
  Changes { files: in_final_image(before, after), inputs: in_inputs(before, after) }
}

pub fn Changes.count(self) -> Int { @files.size + @inputs.size }
