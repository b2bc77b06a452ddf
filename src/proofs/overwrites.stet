// Why looking between a file's last writer and its reader finds just the steps that may overwrite
// it.
part of changes

spec fn Orders.are_overwrites(self, found: Map<Text, Difference>, at: Int) -> Bool {
  every file, difference in found {
    difference.path == file
      and difference.overwrite is not none
      and difference.is_between(@had_run(at), @has_run(at))
  }
}

spec fn is_changed_overwriter(
  changed: (Size, Bool)?,
  adders: [Size],
  was_at: [Size],
  then: (Size, Size),
  now: (Size, Size),
) -> Bool {
  (if changed is some((adder, is_new)) {
    adders.has(adder) and is_in(now, adder) == is_new and is_in(then, was_at[adder]) != is_new
  } else {
    every at in adders {
      if is_in(then, was_at[at]) { is_in(now, at) }
    }
  })
    and (changed is some((_, true)) or every at in adders {
      if is_in(now, at) { is_in(then, was_at[at]) }
    })
}

// The step at `last` adds the file, and no later one before `end` writes it.
proof fn overwriters_follow(steps: [Frozen<Step>], last: Int, end: Int, file: Text) {
  require 0 <= last < end <= steps.size and steps[last].adds.has(file)
  require every at in last + 1..end { not steps[at].writes(file) }

  claim every name: Text {
    may_overwrite(steps[..end], name, file)
      == any at in last + 1..end { steps[at].name == name and steps[at].adds_around(file) }
  }
}

// If both writers add the file alike, `changed` says how else it differs.
spec fn Orders.is_decided(self, at: Size, file: Text, changed: (Size, Bool)?) -> Bool {
  (before, after) = (@had_run(at), @has_run(at))
  content = content_after(after, file)
  if content is none or content_after(before, file) != content {
    return not @differ(at, file, :folders)
  }

  (adder, is_new) = changed else return leave_alike(before, after, file)
  adder < @after.size
    and Overwrite { step: @after[adder].name, is_new }.is_between(before, after, file)
}

proof fn overwriters_decide(
  orders: Orders,
  at: Size,
  writers: [Size],
  adders: [Size],
  had_from: Size,
  has_from: Size,
  changed: (Size, Bool)?,
  file: Text,
) {
  spec (before, after, was_at) = (orders.before, orders.after, orders.was_at)

  require orders.have_reader(at) and are_writers(writers, after, after.size, file)
  require orders.are_last(had_from, has_from, writers, at)
  require are_folder_adders(adders, after, file)
  require is_changed_overwriter(
    changed,
    adders,
    was_at,
    (was_at[had_from], was_at[at]),
    (has_from, at),
  )

  claim orders.is_decided(at, file, changed)

  spec was = was_at[at]
  last_writers_decide(orders, at, writers, had_from, has_from)
  if not after[had_from].adds.has(file) or not after[has_from].adds.has(file) { return }

  overwriters_follow(before, was_at[had_from], was, file)
  overwriters_follow(after, has_from, at, file)
  prove every each in adders {
    may_overwrite(after[..at], after[each].name, file) == is_in((has_from, at), each)
  }

  prove every each in adders {
    may_overwrite(before[..was], after[each].name, file)
      == is_in((was_at[had_from], was), was_at[each])
  } by {
    prove before[was_at[each]].name == after[each].name
  }

  prove every i in 0..before.size {
    if before[i].adds_around(file) {
      any each in adders { after[each].name == before[i].name }
    }
  } by {
    prove any j in 0..after.size { was_at[j] == i }
  }

  prove every name: Text {
    if may_overwrite(before[..was], name, file) or may_overwrite(after[..at], name, file) {
      any each in adders { after[each].name == name }
    }
  }
}
