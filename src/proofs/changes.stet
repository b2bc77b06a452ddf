// Why comparing files a batch at a time finds just those that a step reads differently.
part of changes

// These are the positions before `end` of the steps that write this file, in order.
spec fn are_writers(writers: [Size], steps: [Frozen<Step>], end: Int, file: Text) -> Bool {
  end <= steps.size
    and (every j in 0..writers.size {
      every i in 0..j { writers[i] <= writers[j] }
    })
    and (every at in writers { at < end and steps[at].writes(file) })
    and every at in 0..end {
      if steps[at].writes(file) {
        any each in writers { each == at }
      }
    }
}

spec fn lists_writers(writers: Writers, steps: [Frozen<Step>]) -> Bool {
  every file: Text {
    are_writers(writers.get(file) else [], steps, steps.size, file)
  }
}

proof fn one_more_writer(writers: [Size], steps: [Frozen<Step>], at: Size, file: Text) {
  require at < steps.size and steps[at].writes(file)
  require are_writers(writers, steps, at, file) or are_writers(writers, steps, at + 1, file)

  claim are_writers(writers + [at], steps, at + 1, file)
}

spec fn lists_readers(readers: Readers, steps: [Frozen<Step>]) -> Bool {
  every at in 0..steps.size {
    every path in steps[at].needs { readers.get(path) is some(found) and found.has(at) }
  }
}

// The file differs in this way for the reader at this position.
spec fn Orders.differ(self, at: Int, file: Text, aspect: Aspect) -> Bool {
  if not @have_reader(at) { return false }
  is_same = content_after(@had_run(at), file) == content_after(@has_run(at), file)
  match aspect {
    :content => not is_same
    :folders => is_same and not leave_alike(@had_run(at), @has_run(at), file)
  }
}

// These surroundings have all the steps that bear on this aspect of the file.
spec fn Comparison.decides(self, surroundings: Surroundings, file: Text, aspect: Aspect) -> Bool {
  match aspect {
    :content => are_writers(surroundings.writers, @orders.after, @orders.after.size, file)
    :folders => surroundings.are_of(file, @orders.after, @enclosed.adders)
  }
}

spec fn Comparison.are_batches(self, batches: [Frozen<Batch>], aspect: Aspect) -> Bool {
  every batch in batches {
    every file in batch.files { @decides(batch.surroundings, file, aspect) }
  }
}

spec fn have_file(batches: [Frozen<Batch>], file: Text) -> Bool {
  any batch in batches { batch.files.has(file) }
}

// These have only files that the path covers, and for each of its readers all of those that differ.
spec fn Comparison.are_batches_of(
  self,
  path: Text,
  batches: [Frozen<Batch>],
  aspect: Aspect,
) -> Bool {
  @are_batches(batches, aspect)
    and (every batch in batches {
      every file in batch.files { covers(path, file) }
    })
    and every at in 0..@orders.after.size {
      every file: Text {
        if @orders.after[at].needs.has(path)
            and covers(path, file)
            and @orders.differ(at, file, aspect) {
          is_batched(batches, at, file)
        }
      }
    }
}

// These have only files that the step at this position looks for, and all of those that differ.
spec fn Comparison.are_batches_for(
  self,
  at: Int,
  batches: [Frozen<Batch>],
  aspect: Aspect,
) -> Bool {
  reader = @orders.after[at].value
  @are_batches(batches, aspect) and every file: Text {
    if have_file(batches, file) {
      looks_for(reader, file)
    } else {
      not (looks_for(reader, file) and @orders.differ(at, file, aspect))
    }
  }
}

// `files` has what these steps leave of the files in the batches, and nothing else.
spec fn are_left(files: Files, batches: [Frozen<Batch>], steps: [Frozen<Step>]) -> Bool {
  every file: Text {
    files.get(file) == if have_file(batches, file) { content_after(steps, file) } else { none }
  }
}

// There's one for each file of the batches that differs in this way, and there are no others.
spec fn Orders.are_differences(
  self,
  found: [Difference],
  batches: [Frozen<Batch>],
  at: Int,
  aspect: Aspect,
) -> Bool {
  (every difference in found {
    have_file(batches, difference.path)
      and difference.is_between(@had_run(at), @has_run(at))
      and (difference.overwrite is none) == (aspect is :content)
  })
    and (every file: Text {
      if have_file(batches, file) and @differ(at, file, aspect) {
        any difference in found { difference.path == file }
      }
    })
    and found.all_distinct(difference => difference.path)
}

spec fn Orders.is_read_differently(self, difference: Difference, at: Int) -> Bool {
  is_read_differently(difference, @before, @was_at[at], @after, at)
}

spec fn Orders.are_read_differently(self, found: [Difference], at: Int) -> Bool {
  (every difference in found { @is_read_differently(difference, at) })
    and (every file: Text {
      if looks_for(@after[at].value, file) and not leave_alike(@had_run(at), @has_run(at), file) {
        any difference in found { difference.path == file }
      }
    })
    and found.all_distinct(difference => difference.path)
}

// These are the changes for the steps that are above `end`.
spec fn Orders.are_changes_up_to(self, changed: [InputChange], end: Int) -> Bool {
  (every change in changed {
    any at in 0..end {
      @after[at].name == change.reader and @is_read_differently(change.difference, at)
    }
  })
    and (every at in 0..end {
      every file: Text {
        if looks_for(@after[at].value, file) and not leave_alike(@had_run(at), @has_run(at), file) {
          any change in changed {
            change.reader == @after[at].name and change.difference.path == file
          }
        }
      }
    })
    and changed.all_distinct(change => (change.reader, change.difference.path))
}

// Two orders that build alike have the same flags.
pub proof fn flags_stay(
  listed: [Frozen<Step>],
  was: [Frozen<Step>],
  now: [Frozen<Step>],
  had: Changes,
  has: Changes,
) {
  require is_reordering(listed, was) and is_reordering(listed, now) and build_alike(was, now)
  require had.are_between(listed, was) and has.are_between(listed, now)

  claim had.are_among(has) and has.are_among(had)

  prove build_alike(now, was)

  // No flag is cleared, and by the same argument the other way round, none is added.
  flags_carry_over(listed, was, now, had, has)
  flags_carry_over(listed, now, was, has, had)
}

proof fn flags_carry_over(
  listed: [Frozen<Step>],
  was: [Frozen<Step>],
  now: [Frozen<Step>],
  had: Changes,
  has: Changes,
) {
  require is_reordering(listed, was) and is_reordering(listed, now) and build_alike(was, now)
  require had.are_between(listed, was) and has.are_between(listed, now)

  claim had.are_among(has)

  prove every change in had.inputs {
    any other in has.inputs {
      change.reader == other.reader and change.difference.is_like(other.difference)
    }
  } by {
    input_flag_carries_over(listed, was, now, change, has.inputs)
  }
}

proof fn input_flag_carries_over(
  listed: [Frozen<Step>],
  was: [Frozen<Step>],
  now: [Frozen<Step>],
  change: InputChange,
  has: [InputChange],
) {
  require is_reordering(listed, was) and is_reordering(listed, now) and build_alike(was, now)
  require are_input_changes(has, listed, now)

  claim every first in 0..listed.size {
    every then in 0..was.size {
      if listed[first].name == change.reader
          and was[then].name == change.reader
          and is_read_differently(change.difference, listed, first, was, then) {
        any other in has {
          change.reader == other.reader and change.difference.is_like(other.difference)
        }
      }
    }
  } by {
    if listed[first].name == change.reader
        and was[then].name == change.reader
        and is_read_differently(change.difference, listed, first, was, then) {
      found = now.find_where(step => step.name == change.reader)
      prove found is not none
      if found is some(at) {
        prove identical(now[at], was[then]) and have_own_names(now)
        prove leave_alike(was[..then], now[..at], change.difference.path)
        prove not leave_alike(listed[..first], now[..at], change.difference.path)
      }
    }
  }
}
