// Finds how the result of one order differs from another's.
import bitset { BitSet }
import ./image {
  Content, Files, Step, Steps, content_after, content_read, have_own_names, looks_for,
  may_overwrite,
}
import ./paths { covers, is_inside }

part orders, crossings, overwrites
part proofs/changes, proofs/orders, proofs/crossings, proofs/overwrites

// A step that adds a folder over a file in just one of two orders, and whether that's the new one.
pub data Overwrite { step: Text, is_new: Bool }

// A file that's missing on one side is none there. It has an `overwrite` if that's all that
// differs.
pub data Difference { path: Text, before: Content?, after: Content?, overwrite: Overwrite? = none }

// Both runs of steps leave the same at this path, and the same steps may have overwritten it.
pub spec fn leave_alike(before: [Frozen<Step>], after: [Frozen<Step>], file: Text) -> Bool {
  content_after(before, file) == content_after(after, file) and every name: Text {
    may_overwrite(before, name, file) == may_overwrite(after, name, file)
  }
}

// If any step is newly over the file, it's one of those that's named.
spec fn Overwrite.is_between(
  self,
  before: [Frozen<Step>],
  after: [Frozen<Step>],
  file: Text,
) -> Bool {
  may_overwrite(after, @step, file) == @is_new
    and may_overwrite(before, @step, file) != @is_new
    and (@is_new or every name: Text {
      if may_overwrite(after, name, file) { may_overwrite(before, name, file) }
    })
}

// This is truly how two runs of steps differ at its path.
spec fn Difference.is_between(self, before: [Frozen<Step>], after: [Frozen<Step>]) -> Bool {
  @before == content_after(before, @path)
    and @after == content_after(after, @path)
    and if @overwrite is some(overwrite) {
      @before == @after and overwrite.is_between(before, after, @path)
    } else {
      @before != @after
    }
}

fn differences(before: Files, after: Files) -> List<Difference> {
  claim every found in result {
    found.before == before.get(found.path)
      and found.after == after.get(found.path)
      and found.before != found.after
      and found.overwrite is none
  }

  claim every path: Text {
    if before.get(path) != after.get(path) {
      any found in result { found.path == path }
    }
  }

  claim result.all_distinct(found => found.path)

  paths = before.keys() + after.keys().filter(path => not before.has(path))
  prove paths.all_distinct(path => path)

  paths
    .filter(path => before.get(path) != after.get(path))
    .map(path => Difference { path, before: before.get(path), after: after.get(path) })
}

// There are no false alarms, nothing is missed, and no file is flagged twice.
spec fn are_final_changes(
  changed: [Difference],
  before: [Frozen<Step>],
  after: [Frozen<Step>],
) -> Bool {
  (every found in changed { found.is_between(before, after) })
    and (every path: Text {
      if not leave_alike(before, after, path) {
        any found in changed { found.path == path }
      }
    })
    and changed.all_distinct(found => found.path)
}

// Two orders, with all that's worked out once about them.
type Comparison { orders: Orders, writers: Writers, enclosed: Enclosed, crossings: Crossings }
  claim lists_writers(@writers, @orders.after) and @enclosed.is_of(@orders.after)
  claim if @orders.are_matched() { @crossings.are_of(@orders.was_at, @enclosed.adders) }

fn Comparison.new(take orders: Orders) -> Comparison {
  claim identical(result.orders, old orders)

  writers = writers_by_file(orders.after)
  enclosed = Enclosed.new(orders.after, writers)
  crossings = Crossings.new(orders.was_at, enclosed.adders)
  Comparison { orders, writers, enclosed, crossings }
}

// Returns each file of the final image that's new, gone, at another version or under other folders.
fn Comparison.in_final_image(self) -> List<Difference> {
  claim if @orders.are_matched() { are_final_changes(result, @orders.before, @orders.after) }

  end = @orders.after.size
  proof only_enclosed_are_overwritten(self, end)

  var overwritten = Map<Text, Difference>()
  @note_overwrites(edit overwritten, @enclosed_in_batches(@enclosed.files.keys(), [end]), end)
  differences(image.files_after(@orders.before), image.files_after(@orders.after))
    + overwritten.values()
}

// A step doesn't read the same as it did at this path, so what it makes may differ too.
pub data InputChange { reader: Text, difference: Difference }

// Both are orders of the same steps.
pub spec fn is_reordering(before: [Frozen<Step>], after: [Frozen<Step>]) -> Bool {
  is_permutation(after, before) and have_own_names(before)
}

// The step that was at one position and is at another reads this file differently.
spec fn is_read_differently(
  difference: Difference,
  before: [Frozen<Step>],
  was: Int,
  after: [Frozen<Step>],
  at: Int,
) -> Bool {
  looks_for(after[at].value, difference.path) and difference.is_between(before[..was], after[..at])
}

// There are no false alarms, nothing is missed, and no step is flagged twice for one file.
spec fn are_input_changes(
  changed: [InputChange],
  before: [Frozen<Step>],
  after: [Frozen<Step>],
) -> Bool {
  (every change in changed {
    any was in 0..before.size {
      any at in 0..after.size {
        before[was].name == change.reader
          and after[at].name == change.reader
          and is_read_differently(change.difference, before, was, after, at)
      }
    }
  })
    and (every was in 0..before.size {
      every at in 0..after.size {
        every file: Text {
          if before[was].name == after[at].name
              and looks_for(after[at].value, file)
              and not leave_alike(before[..was], after[..at], file) {
            any change in changed {
              change.reader == after[at].name and change.difference.path == file
            }
          }
        }
      }
    })
    and changed.all_distinct(change => (change.reader, change.difference.path))
}

// Returns one change for each step and file.
fn Comparison.in_inputs(self) -> List<InputChange> {
  claim if @orders.are_matched() { are_input_changes(result, @orders.before, @orders.after) }

  batches = @batches_by_path()
  enclosed_batches = @enclosed_batches_by_path()
  var changed = List<InputChange>()
  for at, reader in @orders.after {
    invariant if @orders.are_matched() { @orders.are_changes_up_to(changed, at) }

    found = @read_differently(batches, at) + @read_overwritten(enclosed_batches, at)
    prove if @orders.are_matched() { @orders.are_read_differently(found, at) }

    changed.append(found.map(difference => InputChange { reader: reader.name, difference }))
  }

  changed
}

// For each file, the positions of the steps that add or delete it.
type Writers = Map<Text, List<Size>>

fn writers_by_file(steps: [Frozen<Step>]) -> Writers {
  claim lists_writers(result, steps)

  var writers = Map<Text, List<Size>>()
  for at, step in steps {
    invariant every file: Text { are_writers(writers.get(file) else [], steps, at, file) }

    written = step.adds.keys() + step.deletes.keys()
    prove every file: Text { written.has(file) == step.writes(file) }

    spec earlier = writers
    for done, file in written {
      invariant every each: Text {
        if written[..done].has(each) {
          are_writers(writers.get(each) else [], steps, at + 1, each)
        } else {
          writers.get(each) == earlier.get(each)
        }
      }

      proof one_more_writer(writers.get(file) else [], steps, at, file)
      writers.get_or_insert(file, []).push(at)
    }
  }

  writers
}

// For each path that's read, the positions of the steps that read it.
fn readers_by_path(steps: [Frozen<Step>]) -> Map<Text, List<Size>> {
  claim lists_readers(result, steps)

  var readers = Map<Text, List<Size>>()
  for at, step in steps {
    invariant lists_readers(readers, steps[..at])

    for done, path in step.needs {
      invariant lists_readers(readers, steps[..at])
      invariant every each in step.needs[..done] {
        readers.get(each) is some(found) and found.has(at)
      }

      readers.get_or_insert(path, []).push(at)
    }
  }

  readers
}

// For each path that a step reads, returns the files in it that any of its readers finds otherwise.
fn Comparison.batches_by_path(self) -> Map<Text, List<Batch>> {
  claim every path, batches in result {
    are_batches(batches, @orders.after, path) and @orders.have_other_contents(batches, path)
  }

  written = paths.Index.new(@writers.keys())
  prove every file: Text {
    if any step in @orders.after { step.writes(file) } { written.holds(file) }
  }

  var by_path = Map<Text, List<Batch>>()
  for path, readers in readers_by_path(@orders.after) {
    invariant every each, batches in by_path {
      are_batches(batches, @orders.after, each) and @orders.have_other_contents(batches, each)
    }

    batches = @in_batches(written.within(path), readers)
    prove every at in 0..@orders.after.size {
      every file: Text {
        if not written.holds(file) { not @orders.has_other_content(at, file) }
      }
    } by {
      last_writers_decide(@orders, at, [], none, none)
    }

    by_path[path] = batches
  }

  by_path
}

// Of the steps that add or delete a file, whichever runs last before a reader decides what it
// finds. So the files that have the same writers are compared a batch at a time.
fn Comparison.in_batches(self, files: [Text], readers: [Size]) -> List<Batch> {
  claim every batch in result {
    every file in batch.files {
      files.has(file)
        and are_writers(batch.surroundings.writers, @orders.after, @orders.after.size, file)
    }
  }

  claim every at in readers {
    every file in files {
      if @orders.has_other_content(at, file) { is_batched(result, at, file) }
    }
  }

  grouped = files.group_by(file => Surroundings { writers: @writers[file], groups: [] })
  @narrow(grouped, readers)
}

// Compares what the step at this position reads with what it read before.
fn Comparison.read_differently(
  self,
  batches: Map<Text, List<Batch>>,
  at: Size,
) -> List<Difference> {
  proved require at < @orders.after.size
  proved require every path, batched in batches {
    are_batches(batched, @orders.after, path) and @orders.have_other_contents(batched, path)
  }

  claim if @orders.are_matched() { @orders.are_other_contents(result, at) }

  steps = @orders.after
  var had: Files = Map(), has: Files = Map()
  for done, path in steps[at].needs {
    invariant @orders.has_compared(at, had, has, steps[at].needs[..done])

    batched = batches[path]
    for count, batch in batched {
      invariant @orders.has_compared(at, had, has, steps[at].needs[..done])
      invariant every each in batched[..count] {
        every file in each.files {
          not each.readers.has(at) or @orders.is_settled(at, had, has, file)
        }
      }

      if not batch.readers.has(at) { continue }

      (writers, files) = (batch.surroundings.writers, batch.files)
      (last_before, last_after) = @orders.last_writers(writers, at)
      proof last_writers_decide(@orders, at, writers, last_before, last_after)
      if last_before is some(writer) { note_additions(edit had, steps[writer].value, files) }
      if last_after is some(writer) { note_additions(edit has, steps[writer].value, files) }
    }
  }

  differences(had, has)
}

fn note_additions(edit found: Files, writer: Step, files: [Text]) {
  claim every file: Text {
    found.get(file)
      == if files.has(file) and writer.adds.has(file) {
        writer.adds.get(file)
      } else {
        (old found).get(file)
      }
  }

  for file in files {
    if writer.adds.get(file) is some(content) { found[file] = content }
  }
}

pub data Changes { files: List<Difference>, inputs: List<InputChange> }

pub spec fn Changes.are_between(self, before: [Frozen<Step>], after: [Frozen<Step>]) -> Bool {
  are_final_changes(@files, before, after) and are_input_changes(@inputs, before, after)
}

// Both orders make the same image, and each step reads the same in both.
pub spec fn build_alike(before: [Frozen<Step>], after: [Frozen<Step>]) -> Bool {
  every file: Text {
    leave_alike(before, after, file) and every was in 0..before.size {
      every at in 0..after.size {
        if before[was].name == after[at].name and looks_for(after[at].value, file) {
          leave_alike(before[..was], after[..at], file)
        }
      }
    }
  }
}

pub fn between(before: [Frozen<Step>], after: [Frozen<Step>]) -> Changes {
  claim if is_reordering(before, after) { result.are_between(before, after) }

  // The harm: an order that builds something else never passes as having no flags.
  claim if is_reordering(before, after) { (result.count() == 0) == build_alike(before, after) }

  comparison = Comparison.new(Orders.new(before, after))
  Changes { files: comparison.in_final_image(), inputs: comparison.in_inputs() }
}

pub fn Changes.count(self) -> Int { @files.size + @inputs.size }

// Each of these flags is one of the others too: it's about the same file and reader, with the same
// versions.
pub spec fn Changes.are_among(self, others: Changes) -> Bool {
  (every found in @files {
    any other in others.files { found.is_like(other) }
  })
    and every change in @inputs {
      any other in others.inputs {
        change.reader == other.reader and change.difference.is_like(other.difference)
      }
    }
}

spec fn Difference.is_like(self, other: Difference) -> Bool {
  @path == other.path and @before == other.before and @after == other.after
}
