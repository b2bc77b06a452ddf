// How the differences in each batch add up to the flags, and why orders that build alike have the
// same flags.
part of changes

// `files` has what these steps leave of the files in the batches, and nothing else.
spec fn are_left(files: Files, batches: [Frozen<Batch>], steps: [Frozen<Step>]) -> Bool {
  every file: Text {
    files.get(file) == if have_file(batches, file) { content_after(steps, file) } else { none }
  }
}

// There's one for each file of the batches that differs in this way, and there are no others.
spec fn Orders.are_differences(
  self,
  found: [Difference],
  batches: [Frozen<Batch>],
  at: Int,
  aspect: Aspect,
) -> Bool {
  (every difference in found {
    have_file(batches, difference.path)
      and difference.is_between(@had_run(at), @has_run(at))
      and (difference.overwrite is none) == (aspect is :content)
  })
    and (every file: Text {
      if have_file(batches, file) and @differ(at, file, aspect) {
        any difference in found { difference.path == file }
      }
    })
    and found.all_distinct(difference => difference.path)
}

spec fn Orders.is_read_differently(self, difference: Difference, at: Int) -> Bool {
  is_read_differently(difference, @before, @was_at[at], @after, at)
}

spec fn Orders.are_read_differently(self, found: [Difference], at: Int) -> Bool {
  (every difference in found { @is_read_differently(difference, at) })
    and (every file: Text {
      if looks_for(@after[at].value, file) and not leave_alike(@had_run(at), @has_run(at), file) {
        any difference in found { difference.path == file }
      }
    })
    and found.all_distinct(difference => difference.path)
}

// These are the changes for the steps that are above `end`.
spec fn Orders.are_changes_up_to(self, changed: [InputChange], end: Int) -> Bool {
  (every change in changed {
    any at in 0..end {
      @after[at].name == change.reader and @is_read_differently(change.difference, at)
    }
  })
    and (every at in 0..end {
      every file: Text {
        if looks_for(@after[at].value, file) and not leave_alike(@had_run(at), @has_run(at), file) {
          any change in changed {
            change.reader == @after[at].name and change.difference.path == file
          }
        }
      }
    })
    and changed.all_distinct(change => (change.reader, change.difference.path))
}

// Two orders that build alike have the same flags.
pub proof fn flags_stay(
  listed: [Frozen<Step>],
  was: [Frozen<Step>],
  now: [Frozen<Step>],
  had: Changes,
  has: Changes,
) {
  require is_reordering(listed, was) and is_reordering(listed, now) and build_alike(was, now)
  require had.are_between(listed, was) and has.are_between(listed, now)

  claim had.are_among(has) and has.are_among(had)

  // No flag is cleared, and by the same argument the other way round, none is added.
  flags_carry_over(listed, was, now, had, has)
  flags_carry_over(listed, now, was, has, had)
}

proof fn flags_carry_over(
  listed: [Frozen<Step>],
  was: [Frozen<Step>],
  now: [Frozen<Step>],
  had: Changes,
  has: Changes,
) {
  require is_reordering(listed, was) and is_reordering(listed, now) and build_alike(was, now)
  require had.are_between(listed, was) and has.are_between(listed, now)

  claim had.are_among(has)

  prove every change in had.inputs {
    any other in has.inputs {
      change.reader == other.reader and change.difference.is_like(other.difference)
    }
  } by {
    input_flag_carries_over(listed, was, now, change, has.inputs)
  }
}

proof fn input_flag_carries_over(
  listed: [Frozen<Step>],
  was: [Frozen<Step>],
  now: [Frozen<Step>],
  change: InputChange,
  has: [InputChange],
) {
  require is_reordering(listed, was) and is_reordering(listed, now) and build_alike(was, now)
  require are_input_changes(has, listed, now)

  claim every first in 0..listed.size {
    every then in 0..was.size {
      if listed[first].name == change.reader
          and was[then].name == change.reader
          and is_read_differently(change.difference, listed, first, was, then) {
        any other in has {
          change.reader == other.reader and change.difference.is_like(other.difference)
        }
      }
    }
  } by {
    if listed[first].name == change.reader
        and was[then].name == change.reader
        and is_read_differently(change.difference, listed, first, was, then) {
      found = now.find_where(step => step.name == change.reader)
      prove found is not none
      if found is some(at) {
        prove identical(now[at], was[then]) and have_own_names(now)
        prove leave_alike(was[..then], now[..at], change.difference.path)
        prove not leave_alike(listed[..first], now[..at], change.difference.path)
      }
    }
  }
}
