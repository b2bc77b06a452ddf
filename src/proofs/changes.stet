// Why comparing files a batch at a time finds just those that a step reads differently.
part of changes

// `was_at` takes each step of `after` to the same step of `before`, and leaves none of those out.
spec fn is_matching(was_at: [Size], before: [Frozen<Step>], after: [Frozen<Step>]) -> Bool {
  was_at.size == after.size
    and have_own_names(before)
    and have_own_names(after)
    and (every at in 0..after.size {
      was_at[at] < before.size and identical(before[was_at[at]], after[at])
    })
    and (every was in 0..before.size {
      any at in 0..after.size { was_at[at] == was }
    })
}

// These are the positions before `end` of the steps that write this file, in order.
spec fn are_writers(writers: [Size], steps: [Frozen<Step>], end: Int, file: Text) -> Bool {
  end <= steps.size
    and (every j in 0..writers.size {
      every i in 0..j { writers[i] <= writers[j] }
    })
    and (every at in writers { at < end and steps[at].writes(file) })
    and every at in 0..end {
      if steps[at].writes(file) {
        any each in writers { each == at }
      }
    }
}

spec fn lists_writers(writers: Writers, steps: [Frozen<Step>]) -> Bool {
  every file: Text {
    are_writers(writers.get(file) else [], steps, steps.size, file)
  }
}

proof fn one_more_writer(writers: [Size], steps: [Frozen<Step>], at: Size, file: Text) {
  require at < steps.size and steps[at].writes(file)
  require are_writers(writers, steps, at, file) or are_writers(writers, steps, at + 1, file)

  claim are_writers(writers + [at], steps, at + 1, file)
}

spec fn lists_readers(readers: Map<Text, List<Size>>, steps: [Frozen<Step>]) -> Bool {
  every at in 0..steps.size {
    every path in steps[at].needs { readers.get(path) is some(found) and found.has(at) }
  }
}

// These have only files that the path covers, each with its writers.
spec fn are_batches(batches: [Batch], steps: [Frozen<Step>], path: Text) -> Bool {
  every batch in batches {
    every file in batch.files {
      covers(path, file) and are_writers(batch.surroundings.writers, steps, steps.size, file)
    }
  }
}

// For each reader of the path, these have every file that it finds in just one order, or at another
// version.
spec fn have_other_contents(
  batches: [Batch],
  before: [Frozen<Step>],
  after: [Frozen<Step>],
  was_at: [Size],
  path: Text,
) -> Bool {
  is_matching(was_at, before, after) and every at in 0..after.size {
    every file: Text {
      if after[at].needs.has(path)
          and covers(path, file)
          and content_after(before[..was_at[at]], file) != content_after(after[..at], file) {
        is_batched(batches, at, file)
      }
    }
  }
}

spec fn are_last(
  last_before: Size?,
  last_after: Size?,
  writers: [Size],
  was_at: [Size],
  was: Size,
  at: Size,
) -> Bool {
  (if last_before is some(last) { writers.has(last) and was_at[last] < was } else { true })
    and (if last_after is some(last) { writers.has(last) and last < at } else { true })
    and every each in writers {
      (was_at[each] >= was or last_before is some(last) and was_at[each] <= was_at[last])
        and (each >= at or last_after is some(latest) and each <= latest)
    }
}

spec fn left_by(steps: [Frozen<Step>], writer: Size?, file: Text) -> Content? {
  if writer is some(at) and at < steps.size { steps[at].adds.get(file) } else { none }
}

// No step from `start` to `end` writes the file, so it stays as it was.
proof fn is_left_alone(steps: [Frozen<Step>], start: Int, end: Int, file: Text) {
  require 0 <= start <= end <= steps.size
  require every at in start..end { not steps[at].writes(file) }

  claim content_after(steps[..end], file) == content_after(steps[..start], file)

  if start < end { is_left_alone(steps, start, end - 1, file) }
}

// The first `was` steps of `before`, and the first `at` of `after`. What follows says nothing of
// orders that don't match.
spec data Runs { before: Steps, after: Steps, was_at: List<Size>, was: Size, at: Size }

spec fn Runs.are_matched(self) -> Bool {
  @was <= @before.size and @at <= @after.size and is_matching(@was_at, @before, @after)
}

proof fn last_writers_decide(runs: Runs, writers: [Size], last_before: Size?, last_after: Size?) {
  spec (before, after, was_at, was, at) = (runs.before, runs.after, runs.was_at, runs.was, runs.at)

  claim every file: Text {
    if runs.are_matched()
        and are_writers(writers, after, after.size, file)
        and are_last(last_before, last_after, writers, was_at, was, at) {
      content_after(before[..was], file) == left_by(after, last_before, file)
        and content_after(after[..at], file) == left_by(after, last_after, file)
    }
  } by {
    is_left_alone(before, if last_before is some(last) { was_at[last] + 1 } else { 0 }, was, file)
    is_left_alone(after, if last_after is some(last) { last + 1 } else { 0 }, at, file)
  }
}

// The step at position `at` of `after`.
spec data Reader { before: Steps, after: Steps, was_at: List<Size>, at: Size }

spec fn Reader.is_in_both(self) -> Bool {
  @at < @after.size and is_matching(@was_at, @before, @after)
}

// The steps that run before it.
spec fn Reader.runs(self) -> Runs {
  Runs { before: @before, after: @after, was_at: @was_at, was: @was_at.get(@at) else 0, at: @at }
}

// `had` and `has` say what's read of this file, or else leave it out because it's read the same.
spec fn Reader.is_settled(self, had: Files, has: Files, file: Text) -> Bool {
  if not @is_in_both() { return true }
  (then, now) = (content_read(@before, @was_at[@at], file), content_read(@after, @at, file))
  (had.get(file) == then and has.get(file) == now)
    or (then == now and not had.has(file) and not has.has(file))
}

// Every file that these paths cover is settled, and so is any other that has been noted.
spec fn Reader.has_compared(self, had: Files, has: Files, compared: [Text]) -> Bool {
  every file: Text {
    if had.has(file) or has.has(file) or any path in compared { covers(path, file) } {
      @is_settled(had, has, file)
    }
  }
}

// These are the files that the step finds in just one order, or at another version.
spec fn are_other_contents(
  found: [Difference],
  before: [Frozen<Step>],
  was: Int,
  after: [Frozen<Step>],
  at: Int,
) -> Bool {
  (every difference in found {
    is_read_differently(difference, before, was, after, at) and difference.overwrite is none
  })
    and (every file: Text {
      if content_read(before, was, file) != content_read(after, at, file) {
        any difference in found { difference.path == file }
      }
    })
    and found.all_distinct(difference => difference.path)
}

spec fn are_read_differently(
  found: [Difference],
  before: [Frozen<Step>],
  was: Int,
  after: [Frozen<Step>],
  at: Int,
) -> Bool {
  (every difference in found { is_read_differently(difference, before, was, after, at) })
    and (every file: Text {
      if looks_for(after[at].value, file) and not leave_alike(before[..was], after[..at], file) {
        any difference in found { difference.path == file }
      }
    })
    and found.all_distinct(difference => difference.path)
}

// These are the changes for the steps of `after` that are above `end`.
spec fn are_changes_up_to(
  changed: [InputChange],
  before: [Frozen<Step>],
  after: [Frozen<Step>],
  was_at: [Size],
  end: Int,
) -> Bool {
  (every change in changed {
    any at in 0..end {
      after[at].name == change.reader
        and is_read_differently(change.difference, before, was_at[at], after, at)
    }
  })
    and (every at in 0..end {
      every file: Text {
        if looks_for(after[at].value, file)
            and not leave_alike(before[..was_at[at]], after[..at], file) {
          any change in changed {
            change.reader == after[at].name and change.difference.path == file
          }
        }
      }
    })
    and changed.all_distinct(change => (change.reader, change.difference.path))
}

// Two orders that build alike have the same flags.
pub proof fn flags_stay(
  listed: [Frozen<Step>],
  was: [Frozen<Step>],
  now: [Frozen<Step>],
  had: Changes,
  has: Changes,
) {
  require is_reordering(listed, was) and is_reordering(listed, now) and build_alike(was, now)
  require had.are_between(listed, was) and has.are_between(listed, now)

  claim had.are_among(has) and has.are_among(had)

  prove build_alike(now, was)

  // No flag is cleared, and by the same argument the other way round, none is added.
  flags_carry_over(listed, was, now, had, has)
  flags_carry_over(listed, now, was, has, had)
}

proof fn flags_carry_over(
  listed: [Frozen<Step>],
  was: [Frozen<Step>],
  now: [Frozen<Step>],
  had: Changes,
  has: Changes,
) {
  require is_reordering(listed, was) and is_reordering(listed, now) and build_alike(was, now)
  require had.are_between(listed, was) and has.are_between(listed, now)

  claim had.are_among(has)

  prove every change in had.inputs {
    any other in has.inputs {
      change.reader == other.reader and change.difference.is_like(other.difference)
    }
  } by {
    input_flag_carries_over(listed, was, now, change, has.inputs)
  }
}

proof fn input_flag_carries_over(
  listed: [Frozen<Step>],
  was: [Frozen<Step>],
  now: [Frozen<Step>],
  change: InputChange,
  has: [InputChange],
) {
  require is_reordering(listed, was) and is_reordering(listed, now) and build_alike(was, now)
  require are_input_changes(has, listed, now)

  claim every first in 0..listed.size {
    every then in 0..was.size {
      if listed[first].name == change.reader
          and was[then].name == change.reader
          and is_read_differently(change.difference, listed, first, was, then) {
        any other in has {
          change.reader == other.reader and change.difference.is_like(other.difference)
        }
      }
    }
  } by {
    if listed[first].name == change.reader
        and was[then].name == change.reader
        and is_read_differently(change.difference, listed, first, was, then) {
      found = now.find_where(step => step.name == change.reader)
      prove found is not none
      if found is some(at) {
        prove identical(now[at], was[then]) and have_own_names(now)
        prove leave_alike(was[..then], now[..at], change.difference.path)
        prove not leave_alike(listed[..first], now[..at], change.difference.path)
      }
    }
  }
}
