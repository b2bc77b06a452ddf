// Which steps have *crossed*, by changing places between the two orders.
part of changes

// Steps that are neighbors in both orders, the same way round, have crossed the same others. So
// they're taken together as a *convoy*, and a move makes only a few of those.
type Crossings {
  // The convoy at each position.
  convoys: List<Size>,
  // The convoys that have crossed each convoy, and those that have crossed each group of `adders`.
  by_convoy: List<BitSet>,
  by_group: List<BitSet>,
}

fn Crossings.new(was_at: [Size], adders: [List<Size>]) -> Crossings {
  claim if are_distinct(was_at) { result.are_of(was_at, adders) }

  (convoys, starts) = find_convoys(was_at)
  by_convoy = starts.map(start => convoys_crossing(start, starts, was_at))
  by_group = adders.map(group => crossers_of(group, convoys, by_convoy))

  Crossings { convoys, by_convoy, by_group }
}

// Returns the convoy at each position, and the position at which each convoy starts.
fn find_convoys(was_at: [Size]) -> (List<Size>, List<Size>) {
  claim result.0.size == was_at.size
  claim if are_distinct(was_at) { cross_as_starts(result.0, result.1, was_at) }

  var convoys = List<Size>(), starts = List<Size>()
  for at, was in was_at {
    invariant convoys.size == at and (at == 0 or convoys[at - 1] == starts.size - 1)

    if at == 0 or was != was_at[at - 1] + 1 { starts.push(at) }
    convoys.push(starts.size - 1)
  }

  (convoys, starts)
}

fn convoys_crossing(at: Size, starts: [Size], was_at: [Size]) -> BitSet {
  claim every convoy in 0..starts.size {
    if have_crossed(was_at, at, starts[convoy]) { result.has(convoy) }
  }

  var crossers = BitSet.new()
  for convoy, start in starts {
    if (at < start) != (was_at[at] < was_at[start]) { crossers.add(convoy) }
  }

  crossers
}

// Returns the convoys that have crossed a step at any of these positions.
fn crossers_of(positions: [Size], convoys: [Size], by_convoy: [BitSet]) -> BitSet {
  claim every at in positions {
    every convoy: Int {
      if by_convoy[convoys[at]].has(convoy) { result.has(convoy) }
    }
  }

  var crossers = BitSet.new()
  for at in positions { crossers.add_all(by_convoy[convoys[at]]) }
  crossers
}
