// Why a file's last writer decides what a reader finds.
part of changes

// `was_at` takes each step of `after` to the same step of `before`, and leaves none of those out.
// Nothing is proved of two lists that don't match.
spec fn Orders.are_matched(self) -> Bool {
  have_own_names(@before)
    and have_own_names(@after)
    and (every at in 0..@after.size {
      @was_at[at] < @before.size and identical(@before[@was_at[at]], @after[at])
    })
    and (every was in 0..@before.size {
      any at in 0..@after.size { @was_at[at] == was }
    })
}

// The orders match, and this is the position of a step or of the final image.
spec fn Orders.have_reader(self, at: Int) -> Bool { 0 <= at <= @after.size and @are_matched() }

// The steps that used to run before this reader, and those that now do.
spec fn Orders.had_run(self, at: Int) -> [Frozen<Step>] { @before[..@was_at[at]] }
spec fn Orders.has_run(self, at: Int) -> [Frozen<Step>] { @after[..at] }

spec fn Orders.are_last(
  self,
  last_before: Size?,
  last_after: Size?,
  writers: [Size],
  at: Size,
) -> Bool {
  at <= @after.size
    and (every each in writers { each < @after.size })
    and (if last_before is some(last) {
      writers.has(last) and @was_at[last] < @was_at[at]
    } else {
      true
    })
    and (if last_after is some(last) { writers.has(last) and last < at } else { true })
    and every each in writers {
      (@was_at[each] >= @was_at[at] or last_before is some(last) and @was_at[each] <= @was_at[last])
        and (each >= at or last_after is some(latest) and each <= latest)
    }
}

spec fn left_by(steps: [Frozen<Step>], writer: Size?, file: Text) -> Content? {
  if writer is some(at) and at < steps.size { steps[at].adds.get(file) } else { none }
}

// No step from `start` to `end` writes the file, so it stays as it was.
proof fn is_left_alone(steps: [Frozen<Step>], start: Int, end: Int, file: Text) {
  require 0 <= start <= end <= steps.size
  require every at in start..end { not steps[at].writes(file) }

  claim content_after(steps[..end], file) == content_after(steps[..start], file)

  if start < end { is_left_alone(steps, start, end - 1, file) }
}

proof fn last_writers_decide(
  orders: Orders,
  at: Size,
  writers: [Size],
  last_before: Size?,
  last_after: Size?,
) {
  spec (before, after, was_at) = (orders.before, orders.after, orders.was_at)

  claim every file: Text {
    if orders.have_reader(at)
        and are_writers(writers, after, after.size, file)
        and orders.are_last(last_before, last_after, writers, at) {
      content_after(orders.had_run(at), file) == left_by(after, last_before, file)
        and content_after(orders.has_run(at), file) == left_by(after, last_after, file)
    }
  } by {
    start = if last_before is some(last) { was_at[last] + 1 } else { 0 }
    is_left_alone(before, start, was_at[at], file)
    is_left_alone(after, if last_after is some(last) { last + 1 } else { 0 }, at, file)
  }
}
