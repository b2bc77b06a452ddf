// Why comparing files a batch at a time finds just those that a step reads differently.
part of changes

// These are the positions before `end` of the steps that write this file, in order.
spec fn are_writers(writers: [Size], steps: [Frozen<Step>], end: Int, file: Text) -> Bool {
  end <= steps.size
    and (every j in 0..writers.size {
      every i in 0..j { writers[i] <= writers[j] }
    })
    and (every at in writers { at < end and steps[at].writes(file) })
    and every at in 0..end {
      if steps[at].writes(file) {
        any each in writers { each == at }
      }
    }
}

spec fn lists_writers(writers: Writers, steps: [Frozen<Step>]) -> Bool {
  every file: Text {
    are_writers(writers.get(file) else [], steps, steps.size, file)
  }
}

proof fn one_more_writer(writers: [Size], steps: [Frozen<Step>], at: Size, file: Text) {
  require at < steps.size and steps[at].writes(file)
  require are_writers(writers, steps, at, file) or are_writers(writers, steps, at + 1, file)

  claim are_writers(writers + [at], steps, at + 1, file)
}

spec fn lists_readers(readers: Map<Text, List<Size>>, steps: [Frozen<Step>]) -> Bool {
  every at in 0..steps.size {
    every path in steps[at].needs { readers.get(path) is some(found) and found.has(at) }
  }
}

// These have only files that the path covers, each with its writers.
spec fn are_batches(batches: [Batch], steps: [Frozen<Step>], path: Text) -> Bool {
  every batch in batches {
    every file in batch.files {
      covers(path, file) and are_writers(batch.surroundings.writers, steps, steps.size, file)
    }
  }
}

// The reader at this position finds the file in just one order, or at another version.
spec fn Orders.has_other_content(self, at: Int, file: Text) -> Bool {
  @have_reader(at) and content_after(@had_run(at), file) != content_after(@has_run(at), file)
}

// For each reader of the path, these have every file that it finds in just one order, or at another
// version.
spec fn Orders.have_other_contents(self, batches: [Batch], path: Text) -> Bool {
  every at in 0..@after.size {
    every file: Text {
      if @after[at].needs.has(path) and covers(path, file) and @has_other_content(at, file) {
        is_batched(batches, at, file)
      }
    }
  }
}

// `had` and `has` say what's read of this file, or else leave it out because it's read the same.
spec fn Orders.is_settled(self, at: Size, had: Files, has: Files, file: Text) -> Bool {
  if at >= @after.size or not @are_matched() { return true }
  (then, now) = (content_read(@before, @was_at[at], file), content_read(@after, at, file))
  (had.get(file) == then and has.get(file) == now)
    or (then == now and not had.has(file) and not has.has(file))
}

// Every file that these paths cover is settled, and so is any other that has been noted.
spec fn Orders.has_compared(self, at: Size, had: Files, has: Files, compared: [Text]) -> Bool {
  every file: Text {
    if had.has(file) or has.has(file) or any path in compared { covers(path, file) } {
      @is_settled(at, had, has, file)
    }
  }
}

spec fn Orders.is_read_differently(self, difference: Difference, at: Int) -> Bool {
  is_read_differently(difference, @before, @was_at[at], @after, at)
}

// These are the files that the step finds in just one order, or at another version.
spec fn Orders.are_other_contents(self, found: [Difference], at: Int) -> Bool {
  (every difference in found {
    @is_read_differently(difference, at) and difference.overwrite is none
  })
    and (every file: Text {
      if content_read(@before, @was_at[at], file) != content_read(@after, at, file) {
        any difference in found { difference.path == file }
      }
    })
    and found.all_distinct(difference => difference.path)
}

spec fn Orders.are_read_differently(self, found: [Difference], at: Int) -> Bool {
  (every difference in found { @is_read_differently(difference, at) })
    and (every file: Text {
      if looks_for(@after[at].value, file) and not leave_alike(@had_run(at), @has_run(at), file) {
        any difference in found { difference.path == file }
      }
    })
    and found.all_distinct(difference => difference.path)
}

// These are the changes for the steps that are above `end`.
spec fn Orders.are_changes_up_to(self, changed: [InputChange], end: Int) -> Bool {
  (every change in changed {
    any at in 0..end {
      @after[at].name == change.reader and @is_read_differently(change.difference, at)
    }
  })
    and (every at in 0..end {
      every file: Text {
        if looks_for(@after[at].value, file) and not leave_alike(@had_run(at), @has_run(at), file) {
          any change in changed {
            change.reader == @after[at].name and change.difference.path == file
          }
        }
      }
    })
    and changed.all_distinct(change => (change.reader, change.difference.path))
}

// Two orders that build alike have the same flags.
pub proof fn flags_stay(
  listed: [Frozen<Step>],
  was: [Frozen<Step>],
  now: [Frozen<Step>],
  had: Changes,
  has: Changes,
) {
  require is_reordering(listed, was) and is_reordering(listed, now) and build_alike(was, now)
  require had.are_between(listed, was) and has.are_between(listed, now)

  claim had.are_among(has) and has.are_among(had)

  prove build_alike(now, was)

  // No flag is cleared, and by the same argument the other way round, none is added.
  flags_carry_over(listed, was, now, had, has)
  flags_carry_over(listed, now, was, has, had)
}

proof fn flags_carry_over(
  listed: [Frozen<Step>],
  was: [Frozen<Step>],
  now: [Frozen<Step>],
  had: Changes,
  has: Changes,
) {
  require is_reordering(listed, was) and is_reordering(listed, now) and build_alike(was, now)
  require had.are_between(listed, was) and has.are_between(listed, now)

  claim had.are_among(has)

  prove every change in had.inputs {
    any other in has.inputs {
      change.reader == other.reader and change.difference.is_like(other.difference)
    }
  } by {
    input_flag_carries_over(listed, was, now, change, has.inputs)
  }
}

proof fn input_flag_carries_over(
  listed: [Frozen<Step>],
  was: [Frozen<Step>],
  now: [Frozen<Step>],
  change: InputChange,
  has: [InputChange],
) {
  require is_reordering(listed, was) and is_reordering(listed, now) and build_alike(was, now)
  require are_input_changes(has, listed, now)

  claim every first in 0..listed.size {
    every then in 0..was.size {
      if listed[first].name == change.reader
          and was[then].name == change.reader
          and is_read_differently(change.difference, listed, first, was, then) {
        any other in has {
          change.reader == other.reader and change.difference.is_like(other.difference)
        }
      }
    }
  } by {
    if listed[first].name == change.reader
        and was[then].name == change.reader
        and is_read_differently(change.difference, listed, first, was, then) {
      found = now.find_where(step => step.name == change.reader)
      prove found is not none
      if found is some(at) {
        prove identical(now[at], was[then]) and have_own_names(now)
        prove leave_alike(was[..then], now[..at], change.difference.path)
        prove not leave_alike(listed[..first], now[..at], change.difference.path)
      }
    }
  }
}
