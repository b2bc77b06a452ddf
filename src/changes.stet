// Finds how the result of one order differs from another's.
import bitset { BitSet }
import ./image {
  Content, Files, Step, Steps, content_after, content_read, have_own_names, looks_for,
  may_overwrite,
}
import ./paths { covers, is_inside }

part orders, crossings, overwrites
part proofs/changes, proofs/orders, proofs/crossings, proofs/overwrites

// A step that adds a folder over a file in just one of two orders, and whether that's the new one.
pub data Overwrite { step: Text, is_new: Bool }

// A file that's missing on one side is none there. It has an `overwrite` if that's all that
// differs.
pub data Difference { path: Text, before: Content?, after: Content?, overwrite: Overwrite? = none }

// Both runs of steps leave the same at this path, and the same steps may have overwritten it.
pub spec fn leave_alike(before: [Frozen<Step>], after: [Frozen<Step>], file: Text) -> Bool {
  content_after(before, file) == content_after(after, file) and every name: Text {
    may_overwrite(before, name, file) == may_overwrite(after, name, file)
  }
}

// If any step is newly over the file, it's one of those that's named.
spec fn Overwrite.is_between(
  self,
  before: [Frozen<Step>],
  after: [Frozen<Step>],
  file: Text,
) -> Bool {
  may_overwrite(after, @step, file) == @is_new
    and may_overwrite(before, @step, file) != @is_new
    and (@is_new or every name: Text {
      if may_overwrite(after, name, file) { may_overwrite(before, name, file) }
    })
}

// This is truly how two runs of steps differ at its path.
spec fn Difference.is_between(self, before: [Frozen<Step>], after: [Frozen<Step>]) -> Bool {
  @before == content_after(before, @path)
    and @after == content_after(after, @path)
    and if @overwrite is some(overwrite) {
      @before == @after and overwrite.is_between(before, after, @path)
    } else {
      @before != @after
    }
}

fn differences(before: Files, after: Files) -> List<Difference> {
  claim every found in result {
    found.before == before.get(found.path)
      and found.after == after.get(found.path)
      and found.before != found.after
      and found.overwrite is none
  }

  claim every path: Text {
    if before.get(path) != after.get(path) {
      any found in result { found.path == path }
    }
  }

  claim result.all_distinct(found => found.path)

  paths = before.keys() + after.keys().filter(path => not before.has(path))
  prove paths.all_distinct(path => path)

  paths
    .filter(path => before.get(path) != after.get(path))
    .map(path => Difference { path, before: before.get(path), after: after.get(path) })
}

// There are no false alarms, nothing is missed, and no file is flagged twice.
spec fn are_final_changes(
  changed: [Difference],
  before: [Frozen<Step>],
  after: [Frozen<Step>],
) -> Bool {
  (every found in changed { found.is_between(before, after) })
    and (every path: Text {
      if not leave_alike(before, after, path) {
        any found in changed { found.path == path }
      }
    })
    and changed.all_distinct(found => found.path)
}

// Two orders, with all that's worked out once about them.
type Comparison { orders: Orders, writers: Writers, enclosed: Enclosed, crossings: Crossings }
  claim lists_writers(@writers, @orders.after) and @enclosed.is_of(@orders.after)
  claim if @orders.are_matched() { @crossings.are_of(@orders.was_at, @enclosed.adders) }

fn Comparison.new(take orders: Orders) -> Comparison {
  claim identical(result.orders, old orders)

  writers = writers_by_file(orders.after)
  enclosed = Enclosed.new(orders.after, writers)
  crossings = Crossings.new(orders.was_at, enclosed.adders)
  Comparison { orders, writers, enclosed, crossings }
}

// Returns each file of the final image that's new, gone, at another version or under other folders.
fn Comparison.in_final_image(self) -> List<Difference> {
  claim if @orders.are_matched() { are_final_changes(result, @orders.before, @orders.after) }

  end = @orders.after.size
  batches = @in_batches(@candidates(:folders), :folders, [end])
  differences(image.files_after(@orders.before), image.files_after(@orders.after))
    + @overwrites(batches, end)
}

// A step doesn't read the same as it did at this path, so what it makes may differ too.
pub data InputChange { reader: Text, difference: Difference }

// Both are orders of the same steps.
pub spec fn is_reordering(before: [Frozen<Step>], after: [Frozen<Step>]) -> Bool {
  is_permutation(after, before) and have_own_names(before)
}

// The step that was at one position and is at another reads this file differently.
spec fn is_read_differently(
  difference: Difference,
  before: [Frozen<Step>],
  was: Int,
  after: [Frozen<Step>],
  at: Int,
) -> Bool {
  looks_for(after[at].value, difference.path) and difference.is_between(before[..was], after[..at])
}

// There are no false alarms, nothing is missed, and no step is flagged twice for one file.
spec fn are_input_changes(
  changed: [InputChange],
  before: [Frozen<Step>],
  after: [Frozen<Step>],
) -> Bool {
  (every change in changed {
    any was in 0..before.size {
      any at in 0..after.size {
        before[was].name == change.reader
          and after[at].name == change.reader
          and is_read_differently(change.difference, before, was, after, at)
      }
    }
  })
    and (every was in 0..before.size {
      every at in 0..after.size {
        every file: Text {
          if before[was].name == after[at].name
              and looks_for(after[at].value, file)
              and not leave_alike(before[..was], after[..at], file) {
            any change in changed {
              change.reader == after[at].name and change.difference.path == file
            }
          }
        }
      }
    })
    and changed.all_distinct(change => (change.reader, change.difference.path))
}

// Returns one change for each step and file.
fn Comparison.in_inputs(self) -> List<InputChange> {
  claim if @orders.are_matched() { are_input_changes(result, @orders.before, @orders.after) }

  readers = readers_by_path(@orders.after)
  by_content = @batches_by_path(readers, :content)
  by_folders = @batches_by_path(readers, :folders)
  var changed = List<InputChange>()
  for at, reader in @orders.after {
    invariant if @orders.are_matched() { @orders.are_changes_up_to(changed, at) }

    found = @other_contents(@batches_read(by_content, at), at)
      + @overwrites(@batches_read(by_folders, at), at)
    prove if @orders.are_matched() { @orders.are_read_differently(found, at) }

    changed.append(found.map(difference => InputChange { reader: reader.name, difference }))
  }

  changed
}

// For each file, the positions of the steps that add or delete it.
type Writers = Map<Text, List<Size>>

fn writers_by_file(steps: [Frozen<Step>]) -> Writers {
  claim lists_writers(result, steps)

  var writers = Map<Text, List<Size>>()
  for at, step in steps {
    invariant every file: Text { are_writers(writers.get(file) else [], steps, at, file) }

    written = step.adds.keys() + step.deletes.keys()
    prove every file: Text { written.has(file) == step.writes(file) }

    spec earlier = writers
    for done, file in written {
      invariant every each: Text {
        if written[..done].has(each) {
          are_writers(writers.get(each) else [], steps, at + 1, each)
        } else {
          writers.get(each) == earlier.get(each)
        }
      }

      proof one_more_writer(writers.get(file) else [], steps, at, file)
      writers.get_or_insert(file, []).push(at)
    }
  }

  writers
}

// For each path that's read, the positions of the steps that read it.
type Readers = Map<Text, List<Size>>

fn readers_by_path(steps: [Frozen<Step>]) -> Readers {
  claim lists_readers(result, steps)

  var readers = Map<Text, List<Size>>()
  for at, step in steps {
    invariant lists_readers(readers, steps[..at])

    for done, path in step.needs {
      invariant lists_readers(readers, steps[..at])
      invariant every each in step.needs[..done] {
        readers.get(each) is some(found) and found.has(at)
      }

      readers.get_or_insert(path, []).push(at)
    }
  }

  readers
}

// The two ways in which a file can differ for a reader: in what it is, or only in the folders that
// are added over it.
type Aspect = content | folders

// Returns every file that can differ in this way.
fn Comparison.candidates(self, aspect: Aspect) -> List<Text> {
  claim every at in 0..@orders.after.size + 1 {
    every file: Text {
      if @orders.differ(at, file, aspect) { result.has(file) }
    }
  } by {
    last_writers_decide(@orders, at, [], none, none)
  }

  match aspect {
    :content => @writers.keys()
    :folders => @enclosed.files.keys()
  }
}

// Returns what decides this aspect of a file.
fn Comparison.surroundings_of(self, file: Text, aspect: Aspect) -> Surroundings {
  claim @decides(result, file, aspect)

  match aspect {
    // No folder changes a file's content. With the folders left out, files in different ones share
    // a batch, and a step that has crossed only a folder's adder has nothing to compare.
    :content => Surroundings { writers: @writers[file], groups: [] }
    :folders => copy @enclosed.files[file]
  }
}

// Files with the same surroundings differ alike, so they're compared a batch at a time.
fn Comparison.in_batches(self, files: [Text], aspect: Aspect, readers: [Size]) -> Batches {
  claim @are_batches(result, aspect)
  claim every batch in result {
    every file in batch.files { files.has(file) }
  }

  claim every at in readers {
    every file in files {
      if @orders.differ(at, file, aspect) { is_batched(result, at, file) }
    }
  }

  grouped = files.group_by(file => @surroundings_of(file, aspect))
  prove every surroundings, group in grouped {
    every file in group { files.has(file) and @decides(surroundings, file, aspect) }
  }

  prove every file in files {
    any _, group in grouped { group.has(file) }
  }

  @narrow(grouped, readers)
}

// For each path that a step reads, returns the files in it that differ for any of its readers.
fn Comparison.batches_by_path(self, readers: Readers, aspect: Aspect) -> Map<Text, Batches> {
  proved require lists_readers(readers, @orders.after)

  claim every path, batches in result { @are_batches_of(path, batches, aspect) }

  index = paths.Index.new(@candidates(aspect))
  var by_path = Map<Text, Batches>()
  for path, positions in readers {
    invariant every each, batches in by_path { @are_batches_of(each, batches, aspect) }

    files = index.within(path)
    prove every at in 0..@orders.after.size {
      if @orders.after[at].needs.has(path) { positions.has(at) }
    }

    batches = @in_batches(files, aspect, positions)
    prove @are_batches_of(path, batches, aspect)
    by_path[path] = batches
  }

  by_path
}

// Returns the batches that the step at this position has to compare.
fn Comparison.batches_read(self, by_path: Map<Text, Batches>, at: Size) -> Batches {
  proved require at < @orders.after.size

  claim every aspect: Aspect {
    if every path, batches in by_path { @are_batches_of(path, batches, aspect) } {
      @are_batches_for(at, result, aspect)
    }
  }

  needs = @orders.after[at].needs
  found = needs.flat_map(path => by_path[path].filter(batch => batch.readers.has(at)))
  prove every batch in found {
    any path in needs { by_path[path].has(batch) }
  }

  prove every path in needs { by_path.has(path) }
  prove every path in needs {
    every file: Text {
      if is_batched(by_path[path], at, file) { have_file(found, file) }
    }
  }

  found
}

// Returns the files of these batches that the reader finds in just one order, or at another
// version. Of the steps that add or delete a file, whichever runs last decides.
fn Comparison.other_contents(self, batches: [Frozen<Batch>], at: Size) -> List<Difference> {
  proved require at <= @orders.after.size and @are_batches(batches, :content)

  claim if @orders.are_matched() { @orders.are_differences(result, batches, at, :content) }

  steps = @orders.after
  var had: Files = Map(), has: Files = Map()
  for done, batch in batches {
    invariant if @orders.are_matched() {
      are_left(had, batches[..done], @orders.had_run(at))
        and are_left(has, batches[..done], @orders.has_run(at))
    }

    (writers, files) = (batch.surroundings.writers, batch.files)
    (last_before, last_after) = @orders.last_writers(writers, at)
    proof last_writers_decide(@orders, at, writers, last_before, last_after)
    if last_before is some(writer) { note_additions(edit had, steps[writer].value, files) }
    if last_after is some(writer) { note_additions(edit has, steps[writer].value, files) }
  }

  differences(had, has)
}

fn note_additions(edit found: Files, writer: Step, files: [Text]) {
  claim every file: Text {
    found.get(file)
      == if files.has(file) and writer.adds.has(file) {
        writer.adds.get(file)
      } else {
        (old found).get(file)
      }
  }

  for file in files {
    if writer.adds.get(file) is some(content) { found[file] = content }
  }
}

pub data Changes { files: List<Difference>, inputs: List<InputChange> }

pub spec fn Changes.are_between(self, before: [Frozen<Step>], after: [Frozen<Step>]) -> Bool {
  are_final_changes(@files, before, after) and are_input_changes(@inputs, before, after)
}

// Both orders make the same image, and each step reads the same in both.
pub spec fn build_alike(before: [Frozen<Step>], after: [Frozen<Step>]) -> Bool {
  every file: Text {
    leave_alike(before, after, file) and every was in 0..before.size {
      every at in 0..after.size {
        if before[was].name == after[at].name and looks_for(after[at].value, file) {
          leave_alike(before[..was], after[..at], file)
        }
      }
    }
  }
}

pub fn between(before: [Frozen<Step>], after: [Frozen<Step>]) -> Changes {
  claim if is_reordering(before, after) { result.are_between(before, after) }

  // The harm: an order that builds something else never passes as having no flags.
  claim if is_reordering(before, after) { (result.count() == 0) == build_alike(before, after) }

  comparison = Comparison.new(Orders.new(before, after))
  Changes { files: comparison.in_final_image(), inputs: comparison.in_inputs() }
}

pub fn Changes.count(self) -> Int { @files.size + @inputs.size }

// Each of these flags is one of the others too: it's about the same file and reader, with the same
// versions.
pub spec fn Changes.are_among(self, others: Changes) -> Bool {
  (every found in @files {
    any other in others.files { found.is_like(other) }
  })
    and every change in @inputs {
      any other in others.inputs {
        change.reader == other.reader and change.difference.is_like(other.difference)
      }
    }
}

spec fn Difference.is_like(self, other: Difference) -> Bool {
  @path == other.path and @before == other.before and @after == other.after
}
