// The two orders that are compared, and what runs before a reader in each.
//
// A step is known by its position in `after`. The final image counts as a reader too, at the
// position just past the last step.
part of changes

// `was_at` has, for each of those positions, where it was in `before`.
type Orders { before: Steps, after: Steps, was_at: List<Size> }
  claim @was_at.size == @after.size + 1 and @was_at[@after.size] == @before.size

fn Orders.new(before: [Frozen<Step>], after: [Frozen<Step>]) -> Orders {
  claim identical(result.before, before) and identical(result.after, after)
  claim if is_reordering(before, after) { result.are_matched() }

  var position_before = Map<Text, Size>()
  for at, step in before {
    invariant every name, was in position_before { was < at and before[was].name == name }

    position_before[step.name] = at
  }

  Orders { before, after, was_at: after.map(step => position_before[step.name]) + [before.size] }
}

// Returns which of these writers ran last before the reader at this position, and which now does.
fn Orders.last_writers(self, writers: [Size], at: Size) -> (Size?, Size?) {
  claim if writers.is_sorted() and every each in writers { each < @after.size } {
    @are_last(result.0, result.1, writers, at)
  }

  was = @was_at[at]
  (
    writers.filter(each => @was_at[each] < was).max_by(each => @was_at[each]),
    writers.last_where(each => each < at),
  )
}
