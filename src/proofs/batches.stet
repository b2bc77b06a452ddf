// Why narrowing leaves out only the files that a reader sees the same in both orders.
part of changes

// The file differs in this way for the reader at this position.
spec fn Orders.differ(self, at: Int, file: Text, aspect: Aspect) -> Bool {
  if not @have_reader(at) { return false }
  is_same = content_after(@had_run(at), file) == content_after(@has_run(at), file)
  match aspect {
    :content => not is_same
    :folders => is_same and not leave_alike(@had_run(at), @has_run(at), file)
  }
}

// These surroundings have all the steps that bear on this aspect of the file.
spec fn Comparison.decides(self, surroundings: Surroundings, file: Text, aspect: Aspect) -> Bool {
  match aspect {
    :content => are_writers(surroundings.writers, @orders.after, @orders.after.size, file)
    :folders => surroundings.are_of(file, @orders.after, @enclosed.adders)
  }
}

spec fn Comparison.are_batches(self, batches: [Frozen<Batch>], aspect: Aspect) -> Bool {
  every batch in batches {
    every file in batch.files { @decides(batch.surroundings, file, aspect) }
  }
}

spec fn have_file(batches: [Frozen<Batch>], file: Text) -> Bool {
  any batch in batches { batch.files.has(file) }
}

// These have only files that the path covers, and for each of its readers all of those that differ.
spec fn Comparison.are_batches_of(
  self,
  path: Text,
  batches: [Frozen<Batch>],
  aspect: Aspect,
) -> Bool {
  @are_batches(batches, aspect)
    and (every batch in batches {
      every file in batch.files { covers(path, file) }
    })
    and every at in 0..@orders.after.size {
      every file: Text {
        if @orders.after[at].needs.has(path)
            and covers(path, file)
            and @orders.differ(at, file, aspect) {
          is_batched(batches, at, file)
        }
      }
    }
}

// These have only files that the step at this position looks for, and all of those that differ.
spec fn Comparison.are_batches_for(
  self,
  at: Int,
  batches: [Frozen<Batch>],
  aspect: Aspect,
) -> Bool {
  reader = @orders.after[at].value
  @are_batches(batches, aspect) and every file: Text {
    if have_file(batches, file) {
      looks_for(reader, file)
    } else {
      not (looks_for(reader, file) and @orders.differ(at, file, aspect))
    }
  }
}

spec fn Comparison.adds_around(self, surroundings: Surroundings, at: Int) -> Bool {
  any group in surroundings.groups {
    group < @enclosed.adders.size and @enclosed.adders[group].has(at)
  }
}

spec fn Comparison.touches(self, surroundings: Surroundings, at: Int) -> Bool {
  surroundings.writers.has(at) or @adds_around(surroundings, at)
}

spec fn Comparison.are_crossers(self, crossers: BitSet, surroundings: Surroundings) -> Bool {
  every at in 0..@orders.after.size {
    if @touches(surroundings, at) {
      has_crossers(crossers, @orders.was_at, @crossings.convoys, at)
    }
  }
}

// No writer is between these two readers, and they've crossed the same steps that touch the files,
// which aren't any of those between them.
spec fn Comparison.see_alike(self, first: Int, later: Int, surroundings: Surroundings) -> Bool {
  first <= later
    and (every writer in surroundings.writers { not first <= writer < later })
    and every at in 0..@orders.after.size {
      if @touches(surroundings, at) {
        have_crossed(@orders.was_at, at, first) == have_crossed(@orders.was_at, at, later)
          and not (first <= at < later and have_crossed(@orders.was_at, at, later))
      }
    }
}

// The reader at this position sees the file differently. Folders count only if the surroundings
// have them.
spec fn Comparison.differs(self, at: Size, surroundings: Surroundings, file: Text) -> Bool {
  if not @orders.have_reader(at) { return false }
  (before, after) = (@orders.had_run(at), @orders.has_run(at))
  are_writers(surroundings.writers, @orders.after, @orders.after.size, file)
    and (content_after(before, file) != content_after(after, file)
      or (surroundings.are_of(file, @orders.after, @enclosed.adders)
        and not leave_alike(before, after, file)))
}

spec fn is_batched(batches: [Frozen<Batch>], at: Int, file: Text) -> Bool {
  any batch in batches { batch.readers.has(at) and batch.files.has(file) }
}

spec fn Comparison.miss_nothing(
  self,
  batches: [Frozen<Batch>],
  surroundings: Surroundings,
  files: [Text],
  readers: [Size],
) -> Bool {
  every at in readers {
    every file in files {
      if @differs(at, surroundings, file) { is_batched(batches, at, file) }
    }
  }
}

// The adder is between the last writer and the reader in both orders, or in neither.
spec fn is_between_alike(
  was_at: [Size],
  adder: Int,
  had_from: Int,
  has_from: Int,
  at: Int,
) -> Bool {
  0 <= adder < was_at.size
    and 0 <= had_from < was_at.size
    and 0 <= at < was_at.size
    and (was_at[had_from] < was_at[adder] < was_at[at]) == (has_from < adder < at)
}

// These are the reader's last writers, and they leave the same file, under the same folders.
spec fn Comparison.leave_same(
  self,
  at: Size,
  surroundings: Surroundings,
  file: Text,
  last_before: Size?,
  last_after: Size?,
) -> Bool {
  @orders.are_last(last_before, last_after, surroundings.writers, at)
    and left_by(@orders.after, last_before, file) == left_by(@orders.after, last_after, file)
    and if left_by(@orders.after, last_after, file) is not none
        and last_before is some(had_from)
        and last_after is some(has_from) {
          every adder in 0..@orders.after.size {
            if @adds_around(surroundings, adder) {
              is_between_alike(@orders.was_at, adder, had_from, has_from, at)
            }
          }
        }
}

// A file differs only if the first reader or its last writer has crossed a step that touches it.
proof fn uncrossed_is_same(
  comparison: Comparison,
  first: Size,
  at: Size,
  surroundings: Surroundings,
  crossers: BitSet,
  file: Text,
) {
  spec last = surroundings.writers.last_where(each => each < first)

  claim if comparison.differs(at, surroundings, file)
      and comparison.are_crossers(crossers, surroundings)
      and (first == at or comparison.see_alike(first, at, surroundings)) {
    crossers.has(comparison.crossings.convoys[first])
      or (last is some(writer) and crossers.has(comparison.crossings.convoys[writer]))
  }

  if not comparison.differs(at, surroundings, file)
      or not comparison.are_crossers(crossers, surroundings) {
    return
  }

  if first != at and not comparison.see_alike(first, at, surroundings) { return }
  if crossers.has(comparison.crossings.convoys[first])
      or (last is some(writer) and crossers.has(comparison.crossings.convoys[writer])) {
    return
  }

  // No step that touches the file has crossed the reader or its last writer.
  prove every each in 0..comparison.orders.after.size {
    if comparison.touches(surroundings, each) {
      not have_crossed(comparison.orders.was_at, each, first)
        and not (last is some(writer) and have_crossed(comparison.orders.was_at, each, writer))
    }
  }

  // So the same writer is last in both orders, with the same adders between it and the reader.
  prove comparison.leave_same(first, surroundings, file, last, last)
  stays_same(comparison, first, at, surroundings, file, last, last)
}

// What's the same for one reader is the same for a later one that sees alike.
proof fn stays_same(
  comparison: Comparison,
  first: Size,
  at: Size,
  surroundings: Surroundings,
  file: Text,
  last_before: Size?,
  last_after: Size?,
) {
  claim not (comparison.differs(at, surroundings, file)
    and comparison.see_alike(first, at, surroundings)
    and comparison.leave_same(first, surroundings, file, last_before, last_after))

  if not comparison.differs(at, surroundings, file)
      or not comparison.see_alike(first, at, surroundings) {
    return
  }

  if not comparison.leave_same(first, surroundings, file, last_before, last_after) { return }

  // The later reader has the same last writers, and any further adder is before it in both orders.
  prove comparison.leave_same(at, surroundings, file, last_before, last_after)
  is_same(comparison, at, surroundings, file, last_before, last_after)
}

proof fn is_same(
  comparison: Comparison,
  at: Size,
  surroundings: Surroundings,
  file: Text,
  last_before: Size?,
  last_after: Size?,
) {
  require comparison.orders.are_matched()
    and are_writers(
      surroundings.writers, comparison.orders.after, comparison.orders.after.size, file,
    )
  require comparison.leave_same(at, surroundings, file, last_before, last_after)

  claim not comparison.differs(at, surroundings, file)

  spec (orders, after) = (comparison.orders, comparison.orders.after)
  last_writers_decide(orders, at, surroundings.writers, last_before, last_after)
  if left_by(after, last_after, file) is none
      or not surroundings.are_of(file, after, comparison.enclosed.adders) {
    return
  }

  (some(had_from), some(has_from)) = (last_before, last_after) else return
  spec adders = surroundings.groups.flat_map(group => comparison.enclosed.adders[group])
  prove are_folder_adders(adders, after, file)
  overwriters_decide(orders, at, surroundings.writers, adders, had_from, has_from, none, file)
}
