// Which steps have *crossed*, by changing places between the two orders.
part of changes

// Steps that are neighbors in both orders, the same way round, have crossed the same others. So
// they're taken together as a *block*, and a move makes only a few of those.
type Crossings {
  // The block at each position.
  blocks: List<Size>,
  // The blocks that have crossed each block, and those that have crossed each group of `adders`.
  by_block: List<BitSet>,
  by_group: List<BitSet>,
}

fn Crossings.new(was_at: [Size], adders: [List<Size>]) -> Crossings {
  claim if are_distinct(was_at) { result.are_of(was_at, adders) }

  (blocks, starts) = find_blocks(was_at)
  by_block = starts.map(start => blocks_crossing(start, starts, was_at))
  by_group = adders.map(group => crossers_of(group, blocks, by_block))
  prove if are_distinct(was_at) {
    every at in 0..was_at.size {
      blocks[at] < by_block.size and has_crossers(by_block[blocks[at]], was_at, blocks, at)
    }
  }

  Crossings { blocks, by_block, by_group }
}

// Returns the block at each position, and the position at which each block starts.
fn find_blocks(was_at: [Size]) -> (List<Size>, List<Size>) {
  claim result.0.size == was_at.size
  claim if are_distinct(was_at) { cross_as_starts(result.0, result.1, was_at) }

  var blocks = List<Size>(), starts = List<Size>()
  for at, was in was_at {
    invariant blocks.size == at and (at == 0 or blocks[at - 1] == starts.size - 1)

    if at == 0 or was != was_at[at - 1] + 1 { starts.push(at) }
    blocks.push(starts.size - 1)
  }

  (blocks, starts)
}

fn blocks_crossing(at: Size, starts: [Size], was_at: [Size]) -> BitSet {
  claim every block in 0..starts.size {
    if have_crossed(was_at, at, starts[block]) { result.has(block) }
  }

  var crossers = BitSet.new()
  for block, start in starts {
    if (at < start) != (was_at[at] < was_at[start]) { crossers.add(block) }
  }

  crossers
}

// Returns the blocks that have crossed a step at any of these positions.
fn crossers_of(positions: [Size], blocks: [Size], by_block: [BitSet]) -> BitSet {
  claim every at in positions {
    every block: Int {
      if by_block[blocks[at]].has(block) { result.has(block) }
    }
  }

  var crossers = BitSet.new()
  for at in positions { crossers.add_all(by_block[blocks[at]]) }
  crossers
}
