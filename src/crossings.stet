// Narrows down which files each reader has to compare, so that a move takes time for its flags, and
// not for every reader of every file.
//
// Two steps have *crossed* if they've changed places. A step *touches* a file if it adds or deletes
// it, or adds a folder around it.
part of changes

// Steps that are neighbors in both orders, the same way round, have crossed the same others. So
// they're taken together as a *block*, and a move makes only a few of those.
type Crossings {
  // The block at each position.
  blocks: List<Size>,
  // The blocks that have crossed each block, and those that have crossed each group of `adders`.
  by_block: List<BitSet>,
  by_group: List<BitSet>,
}

fn Crossings.new(was_at: [Size], adders: [List<Size>]) -> Crossings {
  claim if are_distinct(was_at) { result.are_of(was_at, adders) }

  (blocks, starts) = find_blocks(was_at)
  by_block = starts.map(start => blocks_crossing(start, starts, was_at))
  by_group = adders.map(group => crossers_of(group, blocks, by_block))
  prove if are_distinct(was_at) {
    every at in 0..was_at.size {
      blocks[at] < by_block.size and has_crossers(by_block[blocks[at]], was_at, blocks, at)
    }
  }

  Crossings { blocks, by_block, by_group }
}

// Returns the block at each position, and the position at which each block starts.
fn find_blocks(was_at: [Size]) -> (List<Size>, List<Size>) {
  claim result.0.size == was_at.size
  claim if are_distinct(was_at) { cross_as_starts(result.0, result.1, was_at) }

  var blocks = List<Size>(), starts = List<Size>()
  for at, was in was_at {
    invariant blocks.size == at and (at == 0 or blocks[at - 1] == starts.size - 1)

    if at == 0 or was != was_at[at - 1] + 1 { starts.push(at) }
    blocks.push(starts.size - 1)
  }

  (blocks, starts)
}

fn blocks_crossing(at: Size, starts: [Size], was_at: [Size]) -> BitSet {
  claim every block in 0..starts.size {
    if have_crossed(was_at, at, starts[block]) { result.has(block) }
  }

  var crossers = BitSet.new()
  for block, start in starts {
    if (at < start) != (was_at[at] < was_at[start]) { crossers.add(block) }
  }

  crossers
}

// Returns the blocks that have crossed a step at any of these positions.
fn crossers_of(positions: [Size], blocks: [Size], by_block: [BitSet]) -> BitSet {
  claim every at in positions {
    every block: Int {
      if by_block[blocks[at]].has(block) { result.has(block) }
    }
  }

  var crossers = BitSet.new()
  for at in positions { crossers.add_all(by_block[blocks[at]]) }
  crossers
}

// Files with the same surroundings, which differ for the readers at these positions.
data Batch { surroundings: Surroundings, files: List<Text>, readers: BitSet }

// Many readers may share one batch.
type Batches = List<Frozen<Batch>>

// Returns batches of just those files that differ for any of these readers.
fn Comparison.narrow(self, grouped: Map<Surroundings, List<Text>>, readers: [Size]) -> Batches {
  claim every batch in result {
    every file in batch.files {
      grouped.get(batch.surroundings) is some(files) and files.has(file)
    }
  }

  claim every surroundings, files in grouped { @miss_nothing(result, surroundings, files, readers) }

  var batches: Batches = []
  for surroundings, files in grouped { batches.append(@batches_of(surroundings, files, readers)) }

  batches
}

fn Comparison.batches_of(
  self,
  surroundings: Surroundings,
  files: [Text],
  readers: [Size],
) -> Batches {
  claim every batch in result {
    batch.surroundings == surroundings and every file in batch.files { files.has(file) }
  }

  claim @miss_nothing(result, surroundings, files, readers)

  crossers = @crossers_around(surroundings)
  if crossers.is_empty() {
    prove every at in readers {
      every file in files { not @differs(at, surroundings, file) }
    } by {
      uncrossed_is_same(self, at, at, surroundings, crossers, file)
    }

    return []
  }

  var batches: Batches = [], start: Size = 0
  while start < readers.size {
    invariant start <= readers.size
      and @miss_nothing(batches, surroundings, files, readers[..start])

    alike = @first_alike(readers[start..], surroundings, crossers)
    differing = @differing(alike[0], surroundings, crossers, files)
    if not differing.is_empty() {
      batches.push(Frozen.of(Batch { surroundings, files: differing, readers: BitSet.of(alike) }))
    }

    start += alike.size
  }

  batches
}

// Returns the blocks that have crossed a step that touches these files.
fn Comparison.crossers_around(self, surroundings: Surroundings) -> BitSet {
  claim if @orders.are_matched() { @are_crossers(result, surroundings) }

  var crossers = crossers_of(surroundings.writers, @crossings.blocks, @crossings.by_block)
  spec of_writers = crossers
  for group in surroundings.groups {
    invariant every block: Int {
      if of_writers.has(block) { crossers.has(block) }
    }

    crossers.add_all(@crossings.by_group[group])
  }

  crossers
}

// Returns the first reader, and those right after it that see the same differences. No writer comes
// between them, and they're in one block, or else none has crossed a step that touches the files.
fn Comparison.first_alike(
  self,
  readers: [Size],
  surroundings: Surroundings,
  crossers: BitSet,
) -> [Size] {
  from readers

  claim result.size <= readers.size and result == readers[..result.size]
  claim if @orders.are_matched()
      and @are_crossers(crossers, surroundings)
      and surroundings.writers.is_sorted() {
    every at in result { @see_alike(readers[0], at, surroundings) }
  }

  first = readers[0]
  next_writer = surroundings.writers.first_where(at => at >= first) else @orders.after.size
  block = @crossings.blocks[first]
  count = readers.find_where(at => {
    not first <= at <= next_writer
      or (@crossings.blocks[at] != block
        and (crossers.has(block) or crossers.has(@crossings.blocks[at])))
  })

  readers[..count else readers.size]
}

// Returns the files that differ for the reader at this position.
fn Comparison.differing(
  self,
  at: Size,
  surroundings: Surroundings,
  crossers: BitSet,
  files: [Text],
) -> List<Text> {
  claim every file in result { files.has(file) }
  claim every other: Size {
    every file in files {
      if @are_crossers(crossers, surroundings)
          and @see_alike(at, other, surroundings)
          and @differs(other, surroundings, file) {
        result.has(file)
      }
    }
  }

  if not @is_crossed(at, surroundings.writers.last_where(each => each < at), crossers) {
    prove every other: Size {
      every file in files {
        if @are_crossers(crossers, surroundings) and @see_alike(at, other, surroundings) {
          not @differs(other, surroundings, file)
        }
      }
    } by {
      uncrossed_is_same(self, at, other, surroundings, crossers, file)
    }

    return []
  }

  (last_before, last_after) = @orders.last_writers(surroundings.writers, at)
  folders_differ = files.any(file => @added_by(last_after, file) is not none)
    and last_before is some(had_from)
    and last_after is some(has_from)
    and surroundings.groups.any(group => @overwrites_differ(group, had_from, has_from, at))

  found = files.filter(file => {
    content = @added_by(last_after, file)
    content != @added_by(last_before, file) or (folders_differ and content is not none)
  })

  prove every other: Size {
    every file in files {
      if @see_alike(at, other, surroundings) and not found.has(file) {
        not @differs(other, surroundings, file)
      }
    }
  } by {
    stays_same(self, at, other, surroundings, file, last_before, last_after)
  }

  found
}

// Returns whether a reader or its last writer is among the crossers. If not, the steps that those
// have crossed make no difference to what it reads.
fn Comparison.is_crossed(self, at: Size, last_writer: Size?, crossers: BitSet) -> Bool {
  crossers.has(@crossings.blocks[at])
    or (last_writer is some(writer) and crossers.has(@crossings.blocks[writer]))
}

// Returns whether any of this group's adders is between the last writer and the reader in just one
// order.
fn Comparison.overwrites_differ(
  self,
  group: Size,
  had_from: Size,
  has_from: Size,
  at: Size,
) -> Bool {
  claim if @orders.are_matched()
      and not result
      and group < @enclosed.adders.size
      and max(max(had_from, has_from), at) <= @orders.after.size {
    every adder in 0..@orders.after.size {
      if @enclosed.adders[group].has(adder) {
        is_between_alike(@orders.was_at, adder, had_from, has_from, at)
      }
    }
  }

  if had_from == has_from and not @is_crossed(at, has_from, @crossings.by_group[group]) {
    return false
  }

  gap = @orders.gap(had_from, has_from, at)
  @enclosed.adders[group].any(adder => @orders.enters_or_leaves(gap, adder))
}

fn Comparison.added_by(self, writer: Size?, file: Text) -> read Content? {
  @orders.after[try writer].adds.get(file)
}
