// What a flag means: a way in which the result of one order differs from another's. The parts in
// changes/ find the flags quickly, starting from changes/comparison.
import bitset { BitSet }
import ./image {
  Content, Files, Step, Steps, content_after, have_own_names, looks_for, may_overwrite,
}
import ./paths { covers, is_inside }

part changes/comparison, changes/orders, changes/surroundings, changes/crossings, changes/batches
part changes/contents, changes/overwrites
part proofs/changes, proofs/orders, proofs/surroundings, proofs/crossings, proofs/batches
part proofs/overwrites

// Returns the flags for going from one order of the steps to another.
pub fn between(before: [Frozen<Step>], after: [Frozen<Step>]) -> Changes {
  claim if is_reordering(before, after) { result.are_between(before, after) }

  // The harm: an order that builds something else never passes as having no flags.
  claim if is_reordering(before, after) { (result.count() == 0) == build_alike(before, after) }

  comparison = Comparison.new(Orders.new(before, after))
  Changes { files: comparison.in_final_image(), inputs: comparison.in_inputs() }
}

pub fn Changes.count(self) -> Int { @files.size + @inputs.size }

pub data Changes { files: List<Difference>, inputs: List<InputChange> }

// A step doesn't read the same as it did at this path, so what it makes may differ too.
pub data InputChange { reader: Text, difference: Difference }

// A file that's missing on one side is none there. It has an `overwrite` if that's all that
// differs.
pub data Difference { path: Text, before: Content?, after: Content?, overwrite: Overwrite? = none }

// A step that adds a folder over a file in just one of two orders, and whether that's the new one.
pub data Overwrite { step: Text, is_new: Bool }

// Both are orders of the same steps.
pub spec fn is_reordering(before: [Frozen<Step>], after: [Frozen<Step>]) -> Bool {
  is_permutation(after, before) and have_own_names(before)
}

// Both orders make the same image, and each step reads the same in both.
pub spec fn build_alike(before: [Frozen<Step>], after: [Frozen<Step>]) -> Bool {
  every file: Text {
    leave_alike(before, after, file) and every was in 0..before.size {
      every at in 0..after.size {
        if before[was].name == after[at].name and looks_for(after[at].value, file) {
          leave_alike(before[..was], after[..at], file)
        }
      }
    }
  }
}

// Both runs of steps leave the same at this path, and the same steps may have overwritten it.
pub spec fn leave_alike(before: [Frozen<Step>], after: [Frozen<Step>], file: Text) -> Bool {
  content_after(before, file) == content_after(after, file) and every name: Text {
    may_overwrite(before, name, file) == may_overwrite(after, name, file)
  }
}

pub spec fn Changes.are_between(self, before: [Frozen<Step>], after: [Frozen<Step>]) -> Bool {
  are_final_changes(@files, before, after) and are_input_changes(@inputs, before, after)
}

// There are no false alarms, nothing is missed, and no file is flagged twice.
spec fn are_final_changes(
  changed: [Difference],
  before: [Frozen<Step>],
  after: [Frozen<Step>],
) -> Bool {
  (every found in changed { found.is_between(before, after) })
    and (every path: Text {
      if not leave_alike(before, after, path) {
        any found in changed { found.path == path }
      }
    })
    and changed.all_distinct(found => found.path)
}

// There are no false alarms, nothing is missed, and no step is flagged twice for one file.
spec fn are_input_changes(
  changed: [InputChange],
  before: [Frozen<Step>],
  after: [Frozen<Step>],
) -> Bool {
  (every change in changed {
    any was in 0..before.size {
      any at in 0..after.size {
        before[was].name == change.reader
          and after[at].name == change.reader
          and is_read_differently(change.difference, before, was, after, at)
      }
    }
  })
    and (every was in 0..before.size {
      every at in 0..after.size {
        every file: Text {
          if before[was].name == after[at].name
              and looks_for(after[at].value, file)
              and not leave_alike(before[..was], after[..at], file) {
            any change in changed {
              change.reader == after[at].name and change.difference.path == file
            }
          }
        }
      }
    })
    and changed.all_distinct(change => (change.reader, change.difference.path))
}

// The step that was at one position and is at another reads this file differently.
spec fn is_read_differently(
  difference: Difference,
  before: [Frozen<Step>],
  was: Int,
  after: [Frozen<Step>],
  at: Int,
) -> Bool {
  looks_for(after[at].value, difference.path) and difference.is_between(before[..was], after[..at])
}

// This is truly how two runs of steps differ at its path.
spec fn Difference.is_between(self, before: [Frozen<Step>], after: [Frozen<Step>]) -> Bool {
  @before == content_after(before, @path)
    and @after == content_after(after, @path)
    and if @overwrite is some(overwrite) {
      @before == @after and overwrite.is_between(before, after, @path)
    } else {
      @before != @after
    }
}

// If any step is newly over the file, it's one of those that's named.
spec fn Overwrite.is_between(
  self,
  before: [Frozen<Step>],
  after: [Frozen<Step>],
  file: Text,
) -> Bool {
  may_overwrite(after, @step, file) == @is_new
    and may_overwrite(before, @step, file) != @is_new
    and (@is_new or every name: Text {
      if may_overwrite(after, name, file) { may_overwrite(before, name, file) }
    })
}

// Each of these flags is one of the others too: it's about the same file and reader, with the same
// versions.
pub spec fn Changes.are_among(self, others: Changes) -> Bool {
  (every found in @files {
    any other in others.files { found.is_like(other) }
  })
    and every change in @inputs {
      any other in others.inputs {
        change.reader == other.reader and change.difference.is_like(other.difference)
      }
    }
}

spec fn Difference.is_like(self, other: Difference) -> Bool {
  @path == other.path and @before == other.before and @after == other.after
}
