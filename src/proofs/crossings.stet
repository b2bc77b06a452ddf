// Why narrowing leaves out only the files that a reader sees the same in both orders.
part of changes

spec fn have_crossed(places: [Size], one: Int, other: Int) -> Bool {
  0 <= one < places.size
    and 0 <= other < places.size
    and (one < other) != (places[one] < places[other])
}

spec fn are_distinct(places: [Size]) -> Bool {
  every one in 0..places.size {
    every other in 0..places.size { one == other or places[one] != places[other] }
  }
}

spec fn cross_alike(places: [Size], one: Int, other: Int) -> Bool {
  every third in 0..places.size {
    have_crossed(places, third, one) == have_crossed(places, third, other)
  }
}

// Each position has crossed the same others as the start of its block has.
spec fn cross_as_starts(blocks: [Size], starts: [Size], places: [Size]) -> Bool {
  every at in 0..blocks.size {
    blocks[at] < starts.size
      and starts[blocks[at]] < places.size
      and cross_alike(places, at, starts[blocks[at]])
  }
}

// These include the block of each position that has crossed this one.
spec fn has_crossers(crossers: BitSet, places: [Size], blocks: [Size], at: Int) -> Bool {
  every other in 0..blocks.size {
    if have_crossed(places, at, other) { crossers.has(blocks[other]) }
  }
}

spec fn Crossings.are_right(self) -> Bool {
  is_matching(@was_at, @before, @after)
    and @places.size == @after.size + 1
    and (every at in 0..@after.size { @places[at] == @was_at[at] })
    and @places[@after.size] == @before.size
    and are_distinct(@places)
    and @blocks.size == @places.size
    and (every one in 0..@blocks.size {
      every other in 0..@blocks.size {
        if @blocks[one] == @blocks[other] { cross_alike(@places, one, other) }
      }
    })
    and (every at in 0..@blocks.size {
      @blocks[at] < @by_block.size and has_crossers(@by_block[@blocks[at]], @places, @blocks, at)
    })
    and @by_group.size == @adders.size
    and every group in 0..@adders.size {
      every at in @adders[group] { has_crossers(@by_group[group], @places, @blocks, at) }
    }
}

spec fn Crossings.are_of(
  self,
  before: [Frozen<Step>],
  after: [Frozen<Step>],
  was_at: [Size],
  adders: [List<Size>],
) -> Bool {
  identical(@before, before)
    and identical(@after, after)
    and identical(@was_at, was_at)
    and identical(@adders, adders)
    and if is_matching(was_at, before, after) { @are_right() }
}

spec fn Crossings.adds_around(self, surroundings: Surroundings, at: Int) -> Bool {
  any group in surroundings.groups { group < @adders.size and @adders[group].has(at) }
}

spec fn Crossings.touches(self, surroundings: Surroundings, at: Int) -> Bool {
  surroundings.writers.has(at) or @adds_around(surroundings, at)
}

spec fn Crossings.are_crossers(self, crossers: BitSet, surroundings: Surroundings) -> Bool {
  every at in 0..@after.size {
    if @touches(surroundings, at) { has_crossers(crossers, @places, @blocks, at) }
  }
}

// No writer is between these two readers, and they've crossed the same steps that touch the files,
// which aren't any of those between them.
spec fn Crossings.see_alike(self, first: Int, later: Int, surroundings: Surroundings) -> Bool {
  first <= later
    and (every writer in surroundings.writers { not first <= writer < later })
    and every at in 0..@after.size {
      if @touches(surroundings, at) {
        have_crossed(@places, at, first) == have_crossed(@places, at, later)
          and not (first <= at < later and have_crossed(@places, at, later))
      }
    }
}

// The reader at this position sees the file differently. Folders count only if the surroundings
// have them.
spec fn Crossings.differs(self, at: Size, surroundings: Surroundings, file: Text) -> Bool {
  if not @are_right() or at > @after.size { return false }
  (before, after) = (@before[..@places[at]], @after[..at])
  are_writers(surroundings.writers, @after, @after.size, file)
    and (content_after(before, file) != content_after(after, file)
      or (surroundings.are_of(file, @after, @adders) and not leave_alike(before, after, file)))
}

spec fn is_batched(batches: [Batch], at: Int, file: Text) -> Bool {
  any batch in batches { batch.readers.has(at) and batch.files.has(file) }
}

spec fn Crossings.miss_nothing(
  self,
  batches: [Batch],
  surroundings: Surroundings,
  files: [Text],
  readers: [Size],
) -> Bool {
  every at in readers {
    every file in files {
      if @differs(at, surroundings, file) { is_batched(batches, at, file) }
    }
  }
}

// The adder is between the last writer and the reader in both orders, or in neither.
spec fn is_between_alike(
  places: [Size],
  adder: Int,
  had_from: Int,
  has_from: Int,
  at: Int,
) -> Bool {
  0 <= adder < places.size
    and 0 <= had_from < places.size
    and 0 <= at < places.size
    and (places[had_from] < places[adder] < places[at]) == (has_from < adder < at)
}

// These are the reader's last writers, and they leave the same file, under the same folders.
spec fn Crossings.leave_same(
  self,
  at: Size,
  surroundings: Surroundings,
  file: Text,
  last_before: Size?,
  last_after: Size?,
) -> Bool {
  at < @places.size
    and are_last(last_before, last_after, surroundings.writers, @was_at, @places[at], at)
    and left_by(@after, last_before, file) == left_by(@after, last_after, file)
    and if left_by(@after, last_after, file) is not none
        and last_before is some(had_from)
        and last_after is some(has_from) {
          every adder in 0..@after.size {
            if @adds_around(surroundings, adder) {
              is_between_alike(@places, adder, had_from, has_from, at)
            }
          }
        }
}

// A file differs only if the first reader or its last writer has crossed a step that touches it.
proof fn uncrossed_is_same(
  crossings: Crossings,
  first: Size,
  at: Size,
  surroundings: Surroundings,
  crossers: BitSet,
  file: Text,
) {
  spec last = surroundings.writers.last_where(each => each < first)

  claim if crossings.differs(at, surroundings, file)
      and crossings.are_crossers(crossers, surroundings)
      and (first == at or crossings.see_alike(first, at, surroundings)) {
    crossers.has(crossings.blocks[first])
      or (last is some(writer) and crossers.has(crossings.blocks[writer]))
  }

  if not crossings.differs(at, surroundings, file)
      or not crossings.are_crossers(crossers, surroundings) {
    return
  }

  if first != at and not crossings.see_alike(first, at, surroundings) { return }
  if crossers.has(crossings.blocks[first])
      or (last is some(writer) and crossers.has(crossings.blocks[writer])) {
    return
  }

  prove every each in 0..crossings.after.size {
    if crossings.touches(surroundings, each) {
      not have_crossed(crossings.places, each, first)
        and not (last is some(writer) and have_crossed(crossings.places, each, writer))
    }
  }

  // So the same writer is last in both orders, with the same adders between it and the reader.
  prove crossings.leave_same(first, surroundings, file, last, last)
  stays_same(crossings, first, at, surroundings, file, last, last)
}

// What's the same for one reader is the same for a later one that sees alike.
proof fn stays_same(
  crossings: Crossings,
  first: Size,
  at: Size,
  surroundings: Surroundings,
  file: Text,
  last_before: Size?,
  last_after: Size?,
) {
  claim not (crossings.differs(at, surroundings, file)
    and crossings.see_alike(first, at, surroundings)
    and crossings.leave_same(first, surroundings, file, last_before, last_after))

  if not crossings.differs(at, surroundings, file)
      or not crossings.see_alike(first, at, surroundings) {
    return
  }

  if not crossings.leave_same(first, surroundings, file, last_before, last_after) { return }

  // The later reader has the same last writers, and any further adder is before it in both orders.
  prove crossings.leave_same(at, surroundings, file, last_before, last_after)
  is_same(crossings, at, surroundings, file, last_before, last_after)
}

proof fn is_same(
  crossings: Crossings,
  at: Size,
  surroundings: Surroundings,
  file: Text,
  last_before: Size?,
  last_after: Size?,
) {
  require crossings.are_right()
    and are_writers(surroundings.writers, crossings.after, crossings.after.size, file)
  require crossings.leave_same(at, surroundings, file, last_before, last_after)

  claim not crossings.differs(at, surroundings, file)

  Crossings { before, after, was_at, places, .. } = crossings
  spec runs = Runs { before, after, was_at, was: places[at], at }
  prove runs.are_matched()
  last_writers_decide(runs, surroundings.writers, last_before, last_after)
  if left_by(after, last_after, file) is none
      or not surroundings.are_of(file, after, crossings.adders) {
    return
  }

  (some(had_from), some(has_from)) = (last_before, last_after) else return
  spec adders = surroundings.groups.flat_map(group => crossings.adders[group])
  prove are_folder_adders(adders, after, file)
  overwriters_decide(runs, surroundings.writers, adders, had_from, has_from, none, file)
}
