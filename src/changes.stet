// Finds how the result of one order differs from another's.
import bitset { BitSet }
import ./image {
  Content, Files, Step, Steps, content_after, content_read, have_own_names, looks_for,
  may_overwrite,
}
import ./paths { covers, is_inside }

part crossings, overwrites, proofs/changes, proofs/crossings, proofs/overwrites

// A step that adds a folder over a file in just one of two orders, and whether that's the new one.
pub data Overwrite { step: Text, is_new: Bool }

// A file that's missing on one side is none there. It has an `overwrite` if that's all that
// differs.
pub data Difference { path: Text, before: Content?, after: Content?, overwrite: Overwrite? = none }

// Both runs of steps leave the same at this path, and the same steps may have overwritten it.
pub spec fn leave_alike(before: [Frozen<Step>], after: [Frozen<Step>], file: Text) -> Bool {
  content_after(before, file) == content_after(after, file) and every name: Text {
    may_overwrite(before, name, file) == may_overwrite(after, name, file)
  }
}

// If any step is newly over the file, it's one of those that's named.
spec fn Overwrite.is_between(
  self,
  before: [Frozen<Step>],
  after: [Frozen<Step>],
  file: Text,
) -> Bool {
  may_overwrite(after, @step, file) == @is_new
    and may_overwrite(before, @step, file) != @is_new
    and (@is_new or every name: Text {
      if may_overwrite(after, name, file) { may_overwrite(before, name, file) }
    })
}

// This is truly how two runs of steps differ at its path.
spec fn Difference.is_between(self, before: [Frozen<Step>], after: [Frozen<Step>]) -> Bool {
  @before == content_after(before, @path)
    and @after == content_after(after, @path)
    and if @overwrite is some(overwrite) {
      @before == @after and overwrite.is_between(before, after, @path)
    } else {
      @before != @after
    }
}

fn differences(before: Files, after: Files) -> List<Difference> {
  claim every found in result {
    found.before == before.get(found.path)
      and found.after == after.get(found.path)
      and found.before != found.after
      and found.overwrite is none
  }

  claim every path: Text {
    if before.get(path) != after.get(path) {
      any found in result { found.path == path }
    }
  }

  claim result.all_distinct(found => found.path)

  paths = before.keys() + after.keys().filter(path => not before.has(path))
  prove paths.all_distinct(path => path)

  paths
    .filter(path => before.get(path) != after.get(path))
    .map(path => Difference { path, before: before.get(path), after: after.get(path) })
}

// There are no false alarms, nothing is missed, and no file is flagged twice.
spec fn are_final_changes(
  changed: [Difference],
  before: [Frozen<Step>],
  after: [Frozen<Step>],
) -> Bool {
  (every found in changed { found.is_between(before, after) })
    and (every path: Text {
      if not leave_alike(before, after, path) {
        any found in changed { found.path == path }
      }
    })
    and changed.all_distinct(found => found.path)
}

// Returns each file of the final image that's new, gone, at another version or under other folders.
fn in_final_image(
  before: [Frozen<Step>],
  after: [Frozen<Step>],
  was_at: [Size],
  enclosed: Enclosed,
  crossings: Crossings,
) -> List<Difference> {
  proved require enclosed.is_of(after) and crossings.are_of(before, after, was_at, enclosed.adders)

  claim if is_matching(was_at, before, after) { are_final_changes(result, before, after) }

  proof only_enclosed_are_overwritten(enclosed, Runs {
    before,
    after,
    was_at,
    was: before.size,
    at: after.size,
  })

  var overwritten = Map<Text, Difference>()
  batches = enclosed.in_batches(enclosed.files.keys(), [after.size], crossings)
  enclosed.note_overwrites(
    edit overwritten,
    batches,
    before,
    after,
    was_at,
    before.size,
    after.size,
  )
  differences(image.files_after(before), image.files_after(after)) + overwritten.values()
}

// A step doesn't read the same as it did at this path, so what it makes may differ too.
pub data InputChange { reader: Text, difference: Difference }

// Both are orders of the same steps.
pub spec fn is_reordering(before: [Frozen<Step>], after: [Frozen<Step>]) -> Bool {
  is_permutation(after, before) and have_own_names(before)
}

// The step that was at one position and is at another reads this file differently.
spec fn is_read_differently(
  difference: Difference,
  before: [Frozen<Step>],
  was: Int,
  after: [Frozen<Step>],
  at: Int,
) -> Bool {
  looks_for(after[at].value, difference.path) and difference.is_between(before[..was], after[..at])
}

// There are no false alarms, nothing is missed, and no step is flagged twice for one file.
spec fn are_input_changes(
  changed: [InputChange],
  before: [Frozen<Step>],
  after: [Frozen<Step>],
) -> Bool {
  (every change in changed {
    any was in 0..before.size {
      any at in 0..after.size {
        before[was].name == change.reader
          and after[at].name == change.reader
          and is_read_differently(change.difference, before, was, after, at)
      }
    }
  })
    and (every was in 0..before.size {
      every at in 0..after.size {
        every file: Text {
          if before[was].name == after[at].name
              and looks_for(after[at].value, file)
              and not leave_alike(before[..was], after[..at], file) {
            any change in changed {
              change.reader == after[at].name and change.difference.path == file
            }
          }
        }
      }
    })
    and changed.all_distinct(change => (change.reader, change.difference.path))
}

// Returns one change for each step and file. Both orders are of the same steps.
fn in_inputs(
  before: [Frozen<Step>],
  after: [Frozen<Step>],
  was_at: [Size],
  writers: Writers,
  enclosed: Enclosed,
  crossings: Crossings,
) -> List<InputChange> {
  proved require lists_writers(writers, after) and enclosed.is_of(after)
  proved require crossings.are_of(before, after, was_at, enclosed.adders)

  claim if is_matching(was_at, before, after) { are_input_changes(result, before, after) }

  batches = batches_by_path(writers, crossings)
  enclosed_batches = enclosed.batches_by_path(crossings)
  var changed = List<InputChange>()
  for at, reader in after {
    invariant if is_matching(was_at, before, after) {
      are_changes_up_to(changed, before, after, was_at, at)
    }

    found = read_differently(before, after, was_at, batches, at)
      + enclosed.read_overwritten(before, after, was_at, enclosed_batches, at)
    prove if is_matching(was_at, before, after) {
      are_read_differently(found, before, was_at[at], after, at)
    }

    changed.append(found.map(difference => InputChange { reader: reader.name, difference }))
  }

  changed
}

// Returns where each step of `after` was.
fn positions_before(before: [Frozen<Step>], after: [Frozen<Step>]) -> List<Size> {
  claim if is_reordering(before, after) { is_matching(result, before, after) }

  var position_before = Map<Text, Size>()
  for at, step in before {
    invariant every name, was in position_before { was < at and before[was].name == name }

    position_before[step.name] = at
  }

  after.map(step => position_before[step.name])
}

// For each file, the positions of the steps that add or delete it.
type Writers = Map<Text, List<Size>>

fn writers_by_file(steps: [Frozen<Step>]) -> Writers {
  claim lists_writers(result, steps)

  var writers = Map<Text, List<Size>>()
  for at, step in steps {
    invariant every file: Text { are_writers(writers.get(file) else [], steps, at, file) }

    written = step.adds.keys() + step.deletes.keys()
    prove every file: Text { written.has(file) == step.writes(file) }

    spec earlier = writers
    for done, file in written {
      invariant every each: Text {
        if written[..done].has(each) {
          are_writers(writers.get(each) else [], steps, at + 1, each)
        } else {
          writers.get(each) == earlier.get(each)
        }
      }

      proof one_more_writer(writers.get(file) else [], steps, at, file)
      writers.get_or_insert(file, []).push(at)
    }
  }

  writers
}

// For each path that's read, the positions of the steps that read it.
fn readers_by_path(steps: [Frozen<Step>]) -> Map<Text, List<Size>> {
  claim lists_readers(result, steps)

  var readers = Map<Text, List<Size>>()
  for at, step in steps {
    invariant lists_readers(readers, steps[..at])

    for done, path in step.needs {
      invariant lists_readers(readers, steps[..at])
      invariant every each in step.needs[..done] {
        readers.get(each) is some(found) and found.has(at)
      }

      readers.get_or_insert(path, []).push(at)
    }
  }

  readers
}

// For each path that a step reads, returns the files in it that any of its readers finds otherwise.
fn batches_by_path(writers: Writers, crossings: Crossings) -> Map<Text, List<Batch>> {
  spec before = crossings.before
  spec after = crossings.after
  spec was_at = crossings.was_at
  proved require lists_writers(writers, after)

  claim every path, batches in result {
    are_batches(batches, after, path)
      and if crossings.are_right() { have_other_contents(batches, before, after, was_at, path) }
  }

  written = paths.Index.new(writers.keys())
  prove every file: Text {
    if any step in after { step.writes(file) } { written.holds(file) }
  }

  var by_path = Map<Text, List<Batch>>()
  for path, readers in readers_by_path(crossings.after) {
    invariant every each, batches in by_path {
      are_batches(batches, after, each)
        and if crossings.are_right() { have_other_contents(batches, before, after, was_at, each) }
    }

    batches = in_batches(written.within(path), writers, readers, crossings)
    prove every at in 0..after.size {
      every file: Text {
        if crossings.are_right() and not written.holds(file) {
          content_after(before[..was_at[at]], file) == content_after(after[..at], file)
        }
      }
    } by {
      last_writers_decide(Runs { before, after, was_at, was: was_at[at], at }, [], none, none)
    }

    by_path[path] = batches
  }

  by_path
}

// Of the steps that add or delete a file, whichever runs last before a reader decides what it
// finds. So the files that have the same writers are compared a batch at a time.
fn in_batches(
  files: [Text],
  writers: Writers,
  readers: [Size],
  crossings: Crossings,
) -> List<Batch> {
  spec before = crossings.before
  spec after = crossings.after
  spec was_at = crossings.was_at
  proved require lists_writers(writers, after)

  claim every batch in result {
    every file in batch.files {
      files.has(file) and are_writers(batch.surroundings.writers, after, after.size, file)
    }
  }

  claim every at in readers {
    every file in files {
      if crossings.are_right()
          and at < after.size
          and content_after(before[..was_at[at]], file) != content_after(after[..at], file) {
        is_batched(result, at, file)
      }
    }
  }

  grouped = files.group_by(file => Surroundings { writers: writers[file], groups: [] })
  crossings.narrow(grouped, readers)
}

// Compares what the step at this position of `after` reads with what it read before.
fn read_differently(
  before: [Frozen<Step>],
  after: [Frozen<Step>],
  was_at: [Size],
  batches: Map<Text, List<Batch>>,
  at: Size,
) -> List<Difference> {
  proved require at < after.size
  proved require every path, batched in batches {
    are_batches(batched, after, path)
      and if is_matching(was_at, before, after) {
        have_other_contents(batched, before, after, was_at, path)
      }
  }

  claim if is_matching(was_at, before, after) {
    are_other_contents(result, before, was_at[at], after, at)
  }

  spec reader = Reader { before, after, was_at, at }
  var had: Files = Map(), has: Files = Map()
  for done, path in after[at].needs {
    invariant reader.has_compared(had, has, after[at].needs[..done])

    batched = batches[path]
    for count, batch in batched {
      invariant reader.has_compared(had, has, after[at].needs[..done])
      invariant every each in batched[..count] {
        every file in each.files {
          not each.readers.has(at) or reader.is_settled(had, has, file)
        }
      }

      if not batch.readers.has(at) { continue }

      (writers, files) = (batch.surroundings.writers, batch.files)
      (last_before, last_after) = last_writers(writers, was_at, was_at[at], at)
      proof last_writers_decide(reader.runs(), writers, last_before, last_after)
      if last_before is some(writer) { note_additions(edit had, after[writer].value, files) }
      if last_after is some(writer) { note_additions(edit has, after[writer].value, files) }
    }
  }

  differences(had, has)
}

// Returns which of these writers ran last before position `was`, and which now does before `at`.
fn last_writers(writers: [Size], was_at: [Size], was: Size, at: Size) -> (Size?, Size?) {
  claim if writers.is_sorted() and every each in writers { each < was_at.size } {
    are_last(result.0, result.1, writers, was_at, was, at)
  }

  (
    writers.filter(each => was_at[each] < was).max_by(each => was_at[each]),
    writers.last_where(each => each < at),
  )
}

fn note_additions(edit found: Files, writer: Step, files: [Text]) {
  claim every file: Text {
    found.get(file)
      == if files.has(file) and writer.adds.has(file) {
        writer.adds.get(file)
      } else {
        (old found).get(file)
      }
  }

  for file in files {
    if writer.adds.get(file) is some(content) { found[file] = content }
  }
}

pub data Changes { files: List<Difference>, inputs: List<InputChange> }

pub spec fn Changes.are_between(self, before: [Frozen<Step>], after: [Frozen<Step>]) -> Bool {
  are_final_changes(@files, before, after) and are_input_changes(@inputs, before, after)
}

// Both orders make the same image, and each step reads the same in both.
pub spec fn build_alike(before: [Frozen<Step>], after: [Frozen<Step>]) -> Bool {
  every file: Text {
    leave_alike(before, after, file) and every was in 0..before.size {
      every at in 0..after.size {
        if before[was].name == after[at].name and looks_for(after[at].value, file) {
          leave_alike(before[..was], after[..at], file)
        }
      }
    }
  }
}

pub fn between(before: [Frozen<Step>], after: [Frozen<Step>]) -> Changes {
  claim if is_reordering(before, after) { result.are_between(before, after) }

  // The harm: an order that builds something else never passes as having no flags.
  claim if is_reordering(before, after) { (result.count() == 0) == build_alike(before, after) }

  was_at = positions_before(before, after)
  writers = writers_by_file(after)
  enclosed = Enclosed.new(after, writers)
  crossings = Crossings.new(before, after, was_at, enclosed.adders)
  Changes {
    files: in_final_image(before, after, was_at, enclosed, crossings),
    inputs: in_inputs(before, after, was_at, writers, enclosed, crossings),
  }
}

pub fn Changes.count(self) -> Int { @files.size + @inputs.size }

// Each of these flags is one of the others too: it's about the same file and reader, with the same
// versions.
pub spec fn Changes.are_among(self, others: Changes) -> Bool {
  (every found in @files {
    any other in others.files { found.is_like(other) }
  })
    and every change in @inputs {
      any other in others.inputs {
        change.reader == other.reader and change.difference.is_like(other.difference)
      }
    }
}

spec fn Difference.is_like(self, other: Difference) -> Bool {
  @path == other.path and @before == other.before and @after == other.after
}
