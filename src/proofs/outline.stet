// Why only a few files have to be looked at, to know that a swap loses none.
part of outline

spec fn adds(steps: [Frozen<Step>], file: Text) -> Bool {
  any step in steps { step.adds.has(file) }
}

spec fn deletes(steps: [Frozen<Step>], file: Text) -> Bool {
  any step in steps { step.deletes.has(file) }
}

proof fn one_after_another(first: [Frozen<Step>], second: [Frozen<Step>], file: Text) {
  claim content_after(first + second, file)
    == if adds(second, file) or deletes(second, file) {
      content_after(second, file)
    } else {
      content_after(first, file)
    }

  claim if content_after(second, file) is none {
    deletes(second, file) or not adds(second, file)
  } else {
    adds(second, file)
  }

  if second.size > 0 { one_after_another(first, second[..second.size - 1], file) }
}

// If the step at this position loses this file, this is why.
spec fn is_loss_explained(was: [Frozen<Step>], swap: Swap, at: Int, file: Text) -> Bool {
  Swap { start, middle, end, .. } = swap
  (lowered, raised) = (was[start..middle], was[middle..end])
  if not finds(was, at, file) or finds(reordered(was, swap), swap.destination(at), file) {
    return true
  }

  if at < start {
    false
  } else if at < middle {
    deletes(raised, file)
  } else if at < end {
    adds(lowered, file)
  } else {
    deletes(lowered, file) and adds(raised, file)
  }
}

proof fn explain_loss(was: [Frozen<Step>], swap: Swap, at: Int, file: Text) {
  require swap.end <= was.size and 0 <= at < was.size

  claim is_loss_explained(was, swap, at, file)

  Swap { start, middle, end, .. } = swap
  (above, lowered, raised) = (was[..start], was[start..middle], was[middle..end])
  one_after_another(above, lowered, file)
  one_after_another(above, raised, file)
  if at < start { return }
  if at < middle {
    one_after_another(above, was[start..at], file)
    one_after_another(above + raised, was[start..at], file)
  } else if at < end {
    one_after_another(above, was[middle..at], file)
    one_after_another(above + lowered, was[middle..at], file)
  } else {
    one_after_another(above + lowered, raised, file)
    one_after_another(above + raised, lowered, file)
    one_after_another(above + lowered + raised, was[end..at], file)
    one_after_another(above + raised + lowered, was[end..at], file)
  }
}
