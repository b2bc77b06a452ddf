// What it means for the record of which steps have crossed to be right.
part of changes

spec fn have_crossed(was_at: [Size], one: Int, other: Int) -> Bool {
  0 <= one < was_at.size
    and 0 <= other < was_at.size
    and (one < other) != (was_at[one] < was_at[other])
}

spec fn are_distinct(was_at: [Size]) -> Bool {
  every one in 0..was_at.size {
    every other in 0..was_at.size { one == other or was_at[one] != was_at[other] }
  }
}

spec fn cross_alike(was_at: [Size], one: Int, other: Int) -> Bool {
  every third in 0..was_at.size {
    have_crossed(was_at, third, one) == have_crossed(was_at, third, other)
  }
}

// Each position has crossed the same others as the start of its block has.
spec fn cross_as_starts(blocks: [Size], starts: [Size], was_at: [Size]) -> Bool {
  every at in 0..blocks.size {
    blocks[at] < starts.size
      and starts[blocks[at]] < was_at.size
      and cross_alike(was_at, at, starts[blocks[at]])
  }
}

// These include the block of each position that has crossed this one.
spec fn has_crossers(crossers: BitSet, was_at: [Size], blocks: [Size], at: Int) -> Bool {
  every other in 0..blocks.size {
    if have_crossed(was_at, at, other) { crossers.has(blocks[other]) }
  }
}

spec fn Crossings.are_of(self, was_at: [Size], adders: [List<Size>]) -> Bool {
  are_distinct(was_at)
    and @blocks.size == was_at.size
    and (every one in 0..@blocks.size {
      every other in 0..@blocks.size {
        if @blocks[one] == @blocks[other] { cross_alike(was_at, one, other) }
      }
    })
    and (every at in 0..@blocks.size {
      @blocks[at] < @by_block.size and has_crossers(@by_block[@blocks[at]], was_at, @blocks, at)
    })
    and @by_group.size == adders.size
    and every group in 0..adders.size {
      every at in adders[group] { has_crossers(@by_group[group], was_at, @blocks, at) }
    }
}
