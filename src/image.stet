// The steps of a build, and the files that they leave in the image.
import ./paths { covers, is_inside }

// A file with no label is known by the step that made it, so two such files are never taken for
// the same.
pub type Version = labeled(Text) | made_by(Text)

pub data Content { version: Version, bytes: Size }

// Files by their paths.
pub type Files = Map<Text, Content>

pub data Step {
  name: Text,
  ms: Size,
  // The paths that it reads in the image. Each is a file or a folder, which earlier steps have to
  // make or fill.
  needs: List<Text> = [],
  // The files that it reads outside the image, such as source code.
  sources: List<Text> = [],
  // Every file that it adds, even one that it then deletes and so doesn't make.
  ever_added: List<Text> = [],
  // The step's net effect. A file that's in both is added.
  adds: Files = Map(),
  deletes: Set<Text> = Set(),
}

// Orders share their steps, since a step may list thousands of files.
pub type Steps = List<Frozen<Step>>

// Flags, refusals and updates all know a step by its name.
pub spec fn have_own_names(steps: [Frozen<Step>]) -> Bool { steps.all_distinct(step => step.name) }

pub fn build_ms(steps: [Frozen<Step>]) -> Int { steps.sum(step => step.ms) }

pub fn added_files(steps: [Frozen<Step>]) -> List<Text> {
  claim every file: Text {
    result.has(file) == any step in steps { step.adds.has(file) }
  }

  steps.flat_map(step => step.adds.keys())
}

pub fn deleted_files(steps: [Frozen<Step>]) -> List<Text> {
  claim every file: Text {
    result.has(file) == any step in steps { step.deletes.has(file) }
  }

  steps.flat_map(step => step.deletes.keys())
}

pub spec fn Step.writes(self, path: Text) -> Bool { @adds.has(path) or @deletes.has(path) }

// What's at this path after these steps. The last one that adds or deletes it decides.
pub spec fn content_after(steps: [Frozen<Step>], path: Text) -> Content? {
  last = steps.last() else return none
  if last.adds.has(path) { return last.adds.get(path) }
  if last.deletes.has(path) { none } else { content_after(steps[..steps.size - 1], path) }
}

pub spec fn Step.adds_around(self, file: Text) -> Bool {
  any folder: Text { @adds.has(folder) and is_inside(file, folder) }
}

// The file is there after these steps, and the one with this name has added a folder around it
// since it was last added. A plan can't say whether that folder holds a copy of its own.
pub spec fn may_overwrite(steps: [Frozen<Step>], name: Text, file: Text) -> Bool {
  content_after(steps, file) is not none and any at in 0..steps.size {
    steps[at].name == name
      and steps[at].adds_around(file)
      and every later in at..steps.size { not steps[later].writes(file) }
  }
}

fn apply(edit files: Files, step: Step) {
  claim every path: Text {
    files.get(path)
      == if step.adds.has(path) {
        step.adds.get(path)
      } else if step.deletes.has(path) {
        none
      } else {
        (old files).get(path)
      }
  }

  for path in step.deletes { files.swap_remove(path) }
  for path, content in step.adds { files[path] = content }
}

// For all of a build's steps, this is the final image. For one layer's, it's what that layer ships.
pub fn files_after(steps: [Frozen<Step>]) -> Files {
  claim every path: Text { result.get(path) == content_after(steps, path) }

  var files: Files = Map()
  for step in steps { apply(edit files, step.value) }

  files
}

// The step reads this file, by name or through a folder, if it's there.
pub spec fn looks_for(step: Step, file: Text) -> Bool {
  any path in step.needs { covers(path, file) }
}

// The step at this position reads this file, which is there by then.
pub spec fn finds(steps: [Frozen<Step>], at: Int, file: Text) -> Bool {
  looks_for(steps[at].value, file) and content_after(steps[..at], file) is not none
}

// What the step at this position reads of this file, which is none if it doesn't find it.
pub spec fn content_read(steps: [Frozen<Step>], at: Int, file: Text) -> Content? {
  if looks_for(steps[at].value, file) { content_after(steps[..at], file) } else { none }
}

// The step at position `at` reads `path`, which covers no file by then.
pub data UnmetNeed { at: Size, path: Text }

// Every step finds a file at each path that it reads.
pub spec fn can_build(steps: [Frozen<Step>]) -> Bool {
  every at in 0..steps.size {
    every path in steps[at].needs {
      any file: Text {
        covers(path, file) and content_after(steps[..at], file) is not none
      }
    }
  }
}

pub fn first_unmet_need(steps: [Frozen<Step>]) -> UnmetNeed? {
  claim (result is none) == can_build(steps)

  added = paths.Index.new(added_files(steps))
  var files: Files = Map()
  for at, step in steps {
    invariant every path: Text { files.get(path) == content_after(steps[..at], path) }
    invariant every path: Text {
      if files.has(path) { added.holds(path) }
    }

    for path in step.needs {
      if not files.has(path) and not added.inside(path).any(file => files.has(file)) {
        return UnmetNeed { at, path }
      }
    }

    apply(edit files, step.value)
  }

  none
}

// A step, by its name, and a file that it looks for.
pub data Reading { reader: Text, file: Text }

pub spec fn is_faulty(
  readers: [Frozen<Step>],
  before: [Frozen<Step>],
  after: [Frozen<Step>],
  is_fault: fn(Bool, Bool) -> Bool,
  at: Int,
  file: Text,
) -> Bool {
  looks_for(readers[at].value, file)
    and is_fault(
      content_after(before + readers[..at], file) is not none,
      content_after(after + readers[..at], file) is not none,
    )
}

// Runs the `readers` after each of two lists of steps. Returns the first of the `suspects` that one
// of them looks for and that `is_fault` accepts, given whether it's there in each run.
pub fn find_faulty_reading(
  readers: [Frozen<Step>],
  before: [Frozen<Step>],
  after: [Frozen<Step>],
  take suspects: List<Text>,
  is_fault: fn(Bool, Bool) -> Bool,
) -> Reading? {
  claim (result is not none) == any at in 0..readers.size {
    any file in old suspects { is_faulty(readers, before, after, is_fault, at, file) }
  }

  index = paths.Index.new(suspects)

  // Most moves have nothing to do with what's read, and needn't build either image.
  if not readers.any(reader => reader.needs.any(path => index.has_within(path))) { return none }

  var had = files_after(before), has = files_after(after)
  for at, reader in readers {
    invariant every file: Text { had.get(file) == content_after(before + readers[..at], file) }
    invariant every file: Text { has.get(file) == content_after(after + readers[..at], file) }
    invariant every done in 0..at {
      every file: Text {
        not (index.holds(file) and is_faulty(readers, before, after, is_fault, done, file))
      }
    }

    looked_for = reader.needs.flat_map(path => index.within(path))
    prove every file: Text {
      looked_for.has(file) == (index.holds(file) and looks_for(reader.value, file))
    }

    if looked_for.first_where(file => is_fault(had.has(file), has.has(file))) is some(file) {
      prove is_faulty(readers, before, after, is_fault, at, file)
      return Reading { reader: reader.name, file }
    }

    apply(edit had, reader.value)
    apply(edit has, reader.value)
  }

  none
}
