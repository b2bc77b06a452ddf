// The steps of a build, and the files that they leave in the image.
import ./paths { covers }

// A file with no label is known by the step that made it, so two such files are never taken for
// the same.
pub type Version = labeled(Text) | made_by(Text)

pub data Content { version: Version, bytes: Size }

// Files by their paths.
pub type Files = Map<Text, Content>

pub data Step {
  name: Text,
  ms: Size,
  // The paths that it reads in the image. Each is a file or a folder, which earlier steps have to
  // make or fill.
  needs: List<Text> = [],
  // The files that it reads outside the image, such as source code.
  sources: List<Text> = [],
  // Every file that it adds, even one that it then deletes.
  makes: List<Text> = [],
  // The step's net effect. A file that's in both is added.
  adds: Files = Map(),
  deletes: Set<Text> = Set(),
}

// Orders share their steps, since a step may list thousands of files.
pub type Steps = List<Frozen<Step>>

pub fn build_ms(steps: [Frozen<Step>]) -> Int { steps.sum(step => step.ms) }

// What's at this path after these steps. The last one that adds or deletes it decides.
pub spec fn content_after(steps: [Frozen<Step>], path: Text) -> Content? {
  last = steps.last() else return none
  if last.adds.has(path) { return last.adds.get(path) }
  if last.deletes.has(path) { none } else { content_after(steps[..steps.size - 1], path) }
}

fn apply(edit files: Files, step: Step) {
  claim every path: Text {
    files.get(path)
      == if step.adds.has(path) {
        step.adds.get(path)
      } else if step.deletes.has(path) {
        none
      } else {
        (old files).get(path)
      }
  }

  for path in step.deletes { files.swap_remove(path) }
  for path, content in step.adds { files[path] = content }
}

// For all of a build's steps, this is the final image. For one layer's, it's what that layer ships.
pub fn files_after(steps: [Frozen<Step>]) -> Files {
  claim every path: Text { result.get(path) == content_after(steps, path) }

  var files: Files = Map()
  for step in steps { apply(edit files, step.value) }

  files
}

// The step at this position reads this file, by name or through a folder, and it's there by then.
pub spec fn finds(steps: [Frozen<Step>], at: Int, file: Text) -> Bool {
  (any path in steps[at].needs { covers(path, file) })
    and content_after(steps[..at], file) is not none
}

// The step at position `at` reads `path`, which covers no file by then.
pub data UnmetNeed { at: Size, path: Text }

// Every step finds a file at each path that it reads.
pub spec fn can_build(steps: [Frozen<Step>]) -> Bool {
  every at in 0..steps.size {
    every path in steps[at].needs {
      any file: Text {
        covers(path, file) and content_after(steps[..at], file) is not none
      }
    }
  }
}

pub fn first_unmet_need(steps: [Frozen<Step>]) -> UnmetNeed? {
  claim (result is none) == can_build(steps)

  var files: Files = Map()
  for at, step in steps {
    invariant every path: Text { files.get(path) == content_after(steps[..at], path) }

    if step.needs.first_where(path => not files.has(path)) is some(path) {
      return UnmetNeed { at, path }
    }

    apply(edit files, step.value)
  }

  none
}

// Returns the files that each step finds when it reads, by the step's name.
pub fn inputs(steps: [Frozen<Step>]) -> Map<Text, Files> {
  var files: Files = Map(), found = Map<Text, Files>()
  for step in steps {
    found[step.name] =
      Map.of_pairs(step.needs.filter_map(path => (copy path, copy try files.get(path))))
    apply(edit files, step.value)
  }

  found
}
