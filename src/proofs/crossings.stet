// What it means for the record of which steps have crossed to be right.
part of changes

spec fn have_crossed(was_at: [Size], one: Int, other: Int) -> Bool {
  0 <= one < was_at.size
    and 0 <= other < was_at.size
    and (one < other) != (was_at[one] < was_at[other])
}

spec fn are_distinct(was_at: [Size]) -> Bool {
  every one in 0..was_at.size {
    every other in 0..was_at.size { one == other or was_at[one] != was_at[other] }
  }
}

spec fn cross_alike(was_at: [Size], one: Int, other: Int) -> Bool {
  every third in 0..was_at.size {
    have_crossed(was_at, third, one) == have_crossed(was_at, third, other)
  }
}

// Each position has crossed the same others as the start of its convoy has.
spec fn cross_as_starts(convoys: [Size], starts: [Size], was_at: [Size]) -> Bool {
  every at in 0..convoys.size {
    convoys[at] < starts.size
      and starts[convoys[at]] < was_at.size
      and cross_alike(was_at, at, starts[convoys[at]])
  }
}

// These include the convoy of each position that has crossed this one.
spec fn has_crossers(crossers: BitSet, was_at: [Size], convoys: [Size], at: Int) -> Bool {
  every other in 0..convoys.size {
    if have_crossed(was_at, at, other) { crossers.has(convoys[other]) }
  }
}

spec fn Crossings.are_of(self, was_at: [Size], adders: [List<Size>]) -> Bool {
  are_distinct(was_at)
    and @convoys.size == was_at.size
    and (every one in 0..@convoys.size {
      every other in 0..@convoys.size {
        if @convoys[one] == @convoys[other] { cross_alike(was_at, one, other) }
      }
    })
    and (every at in 0..@convoys.size {
      @convoys[at] < @by_convoy.size
        and has_crossers(@by_convoy[@convoys[at]], was_at, @convoys, at)
    })
    and @by_group.size == adders.size
    and every group in 0..adders.size {
      every at in adders[group] { has_crossers(@by_group[group], was_at, @convoys, at) }
    }
}
