// Why no tie is missed, and why an order that keeps the ties builds the same and keeps the rules of
// a move.
part of ties

spec fn keeps_uses(before: Map<Text, Users>, after: Map<Text, Users>) -> Bool {
  every use: Use {
    every path: Text {
      every at: Size {
        if is_listed(before, use, path, at) { is_listed(after, use, path, at) }
      }
    }
  }
}

spec fn keeps_members(before: [BitSet], after: [BitSet]) -> Bool {
  after.size == before.size and every at in 0..before.size {
    every member: Size {
      if before[at].has(member) { after[at].has(member) }
    }
  }
}

// Each user of the inner path is tied to the users of the outer one that it clashes with.
spec fn has_ties(around: [BitSet], inner: Users, outer: Users) -> Bool {
  every at in 0..around.size {
    every other: Size {
      every use: Use {
        every other_use: Use {
          if clash(use, other_use) and inner.has(use, at) and outer.has(other_use, other) {
            around[at].has(other)
          }
        }
      }
    }
  }
}

spec fn has_ties_around(
  around: [BitSet],
  users: Map<Text, Users>,
  path: Text,
  inner: Users,
) -> Bool {
  every folder, outer in users {
    if covers(folder, path) { has_ties(around, inner, outer) }
  }
}

// `order` pairs each step of `now` with the same step of `was`, and tied steps are in the same
// order in both.
spec fn are_paired(was: [Frozen<Step>], now: [Frozen<Step>], order: [Size]) -> Bool {
  now.size == was.size
    and order.size == was.size
    and (every at in 0..now.size { order[at] < was.size and identical(now[at], was[order[at]]) })
    and (every then in 0..was.size {
      any at in 0..now.size { order[at] == then }
    })
    and every one in 0..now.size {
      every other in 0..now.size {
        if one != other and are_tied(now[one].value, now[other].value) {
          (one < other) == (order[one] < order[other]) and order[one] != order[other]
        }
      }
    }
}

proof fn is_a_pairing(was: [Frozen<Step>], now: [Frozen<Step>], order: [Size]) {
  require is_reordered(was, now, order) and keeps_ties(was, order)

  claim is_permutation(now, was) and are_paired(was, now, order)

  prove is_permutation(order, order.sorted())

  permutation_distinct(order, order.sorted(), at => at)
  prove order.all_distinct(at => at)
  prove every then in 0..was.size { order.has(Size(then)) } by {
    prove order.sorted()[then] == then
  }

  permutation_map(order, order.sorted(), at => was.get(at) else was[0])
  prove identical(order.map(at => was.get(at) else was[0]), now)
  prove identical(order.sorted().map(at => was.get(at) else was[0]), was)
}

// Of the steps that write this file or add a folder around it, the first `then` of the old order
// and the first `at` of the new one have the same.
spec fn have_same_writers(
  now: [Frozen<Step>],
  order: [Size],
  then: Int,
  at: Int,
  file: Text,
) -> Bool {
  0 <= then <= now.size
    and 0 <= at <= now.size
    and order.size == now.size
    and every each in 0..now.size {
      if now[each].writes(file) or now[each].adds_around(file) {
        (each < at) == (order[each] < then)
      }
    }
}

// The last step before `end` to write this file, or -1.
spec fn last_writer(steps: [Frozen<Step>], end: Int, file: Text) -> Int {
  require 0 <= end <= steps.size

  claim is_last_writer(steps, end, file, result)
  claim content_after(steps[..end], file)
    == if result < 0 { none } else { steps[result].adds.get(file) }

  if end == 0 or steps[end - 1].writes(file) { end - 1 } else { last_writer(steps, end - 1, file) }
}

// A step that adds a file is tied to all its other writers, so if it's the last in one order, it's
// the last in the other.
proof fn same_writers_leave_alike(
  was: [Frozen<Step>],
  now: [Frozen<Step>],
  order: [Size],
  then: Int,
  at: Int,
  file: Text,
) {
  require are_paired(was, now, order) and have_same_writers(now, order, then, at, file)

  claim leave_alike(was[..then], now[..at], file)

  (had_from, has_from) = (last_writer(was, then, file), last_writer(now, at, file))
  writers_keep_order(was, now, order, file)
  last_adder_stays(was, now, order, then, at, had_from, has_from, file)
  prove every name: Text {
    may_overwrite(was[..then], name, file) == may_overwrite(now[..at], name, file)
  } by {
    overwriters_follow_last_writer(was, then, name, file)
    overwriters_follow_last_writer(now, at, name, file)
  }
}

// A step that adds the file, or a folder around it, passes none of the file's writers.
spec fn keeps_writers_in_order(now: [Frozen<Step>], order: [Size], file: Text) -> Bool {
  order.size == now.size and every one in 0..now.size {
    every other in 0..now.size {
      if one != other
          and now[other].writes(file)
          and (now[one].adds.has(file) or now[one].adds_around(file)) {
        (one < other) == (order[one] < order[other]) and order[one] != order[other]
      }
    }
  }
}

proof fn writers_keep_order(was: [Frozen<Step>], now: [Frozen<Step>], order: [Size], file: Text) {
  require are_paired(was, now, order)

  claim keeps_writers_in_order(now, order, file)

  prove every one in 0..now.size {
    every other in 0..now.size {
      if now[other].writes(file) and (now[one].adds.has(file) or now[one].adds_around(file)) {
        are_tied(now[one].value, now[other].value)
      }
    }
  } by {
    ties_to_writer(now[one].value, now[other].value, file)
  }
}

spec fn is_last_writer(steps: [Frozen<Step>], end: Int, file: Text, writer: Int) -> Bool {
  -1 <= writer < end <= steps.size
    and (writer < 0 or steps[writer].writes(file))
    and every later in writer + 1..end { not steps[later].writes(file) }
}

proof fn last_adder_stays(
  was: [Frozen<Step>],
  now: [Frozen<Step>],
  order: [Size],
  then: Int,
  at: Int,
  had_from: Int,
  has_from: Int,
  file: Text,
) {
  require are_paired(was, now, order) and keeps_writers_in_order(now, order, file)
  require have_same_writers(now, order, then, at, file)
  require is_last_writer(was, then, file, had_from) and is_last_writer(now, at, file, has_from)

  claim (had_from < 0) == (has_from < 0)
  claim if had_from >= 0
      and has_from >= 0
      and (was[had_from].adds.has(file) or now[has_from].adds.has(file)) {
    had_from == order[has_from]
  }

  if had_from < 0 { return }
  found = order.find(Size(had_from))
  prove found is not none
}

proof fn overwriters_follow_last_writer(steps: [Frozen<Step>], end: Int, name: Text, file: Text) {
  require 0 <= end <= steps.size

  claim may_overwrite(steps[..end], name, file)
    == (content_after(steps[..end], file) is not none
      and any at in last_writer(steps, end, file) + 1..end {
        steps[at].name == name and steps[at].adds_around(file)
      })
}

proof fn ties_to_writer(step: Step, writer: Step, file: Text) {
  claim if writer.writes(file) and (step.adds.has(file) or step.adds_around(file)) {
    are_tied(step, writer)
  }
}

proof fn ties_to_reader(step: Step, reader: Step, file: Text) {
  claim if looks_for(reader, file) and (step.writes(file) or step.adds_around(file)) {
    are_tied(step, reader)
  }
}

// A reader is tied to every step that bears on what it reads, so the same ones are above it.
proof fn reads_alike(was: [Frozen<Step>], now: [Frozen<Step>], order: [Size], at: Int, file: Text) {
  require are_paired(was, now, order) and 0 <= at < now.size

  claim if looks_for(now[at].value, file) {
    have_same_writers(now, order, order[at], at, file)
      and leave_alike(was[..order[at]], now[..at], file)
  }

  if not looks_for(now[at].value, file) { return }
  prove every each in 0..now.size {
    if now[each].writes(file) or now[each].adds_around(file) {
      are_tied(now[each].value, now[at].value)
    }
  } by {
    ties_to_reader(now[each].value, now[at].value, file)
  }

  same_writers_leave_alike(was, now, order, order[at], at, file)
}

proof fn paired_steps_build_alike(was: [Frozen<Step>], now: [Frozen<Step>], order: [Size]) {
  require are_paired(was, now, order) and have_own_names(was)

  claim build_alike(was, now)

  prove every file: Text { leave_alike(was, now, file) } by {
    same_writers_leave_alike(was, now, order, was.size, now.size, file)
  }

  prove every at in 0..now.size {
    every file: Text {
      if looks_for(now[at].value, file) { leave_alike(was[..order[at]], now[..at], file) }
    }
  } by {
    reads_alike(was, now, order, at, file)
  }
}

proof fn paired_steps_keep_inputs(was: [Frozen<Step>], now: [Frozen<Step>], order: [Size]) {
  require are_paired(was, now, order) and have_own_names(was) and can_build(was)

  claim keeps_inputs(was, now) and can_build(now)

  prove every at in 0..now.size {
    every file: Text {
      if looks_for(now[at].value, file) {
        have_same_writers(now, order, order[at], at, file)
          and content_after(was[..order[at]], file) == content_after(now[..at], file)
      }
    }
  } by {
    reads_alike(was, now, order, at, file)
  }
}

pub proof fn kept_ties_change_nothing(was: [Frozen<Step>], now: [Frozen<Step>], order: [Size]) {
  require is_reordered(was, now, order) and keeps_ties(was, order)
  require have_own_names(was) and can_build(was)

  claim is_permutation(now, was) and have_own_names(now)
  claim build_alike(was, now)
  claim keeps_inputs(was, now) and can_build(now)

  is_a_pairing(was, now, order)
  paired_steps_build_alike(was, now, order)
  paired_steps_keep_inputs(was, now, order)
}
