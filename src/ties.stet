// Which steps are tied, so that a suggestion has to keep them in their present order.
import bitset { BitSet }
import ./image { Step }
import ./paths { covers }

// The first step uses a path that's the same as one that the second uses, or is inside it. Two
// reads don't count, and nor do two deletes.
spec fn uses_within(inner: Step, outer: Step) -> Bool {
  any path: Text {
    any folder: Text {
      covers(folder, path)
        and ((inner.needs.has(path) and outer.writes(folder))
          or (inner.adds.has(path) and (outer.needs.has(folder) or outer.writes(folder)))
          or (inner.deletes.has(path) and (outer.needs.has(folder) or outer.adds.has(folder))))
    }
  }
}

pub spec fn are_tied(one: Step, other: Step) -> Bool {
  uses_within(one, other) or uses_within(other, one)
}

// The positions of the steps that use one path.
pub data Users {
  readers: BitSet = BitSet.new(),
  adders: BitSet = BitSet.new(),
  deleters: BitSet = BitSet.new(),
}

pub fn users_by_path(steps: [Frozen<Step>]) -> Map<Text, Users> {
  var users = Map<Text, Users>()
  for at, step in steps {
    for path in step.needs { users.get_or_insert(path, Users {}).readers.add(at) }
    for path, _ in step.adds { users.get_or_insert(path, Users {}).adders.add(at) }
    for path in step.deletes { users.get_or_insert(path, Users {}).deleters.add(at) }
  }

  users
}

// For each step, `around` has the steps that use one of its paths, or a folder around one, in a way
// that ties the two.
pub type Ties { around: List<BitSet> }

pub fn Ties.new(steps: [Frozen<Step>], users: Map<Text, Users>) -> Ties {
  var around = List.filled(steps.size, BitSet.new())
  for path, inner in users {
    for folder in paths.folders_around(path) + [path[..]] {
      if users.get(folder) is some(outer) { note_ties(edit around, inner, outer) }
    }
  }

  Ties { around }
}

fn note_ties(edit around: List<BitSet>, inner: Users, outer: Users) {
  tie(edit around, inner.readers, [outer.adders, outer.deleters])
  tie(edit around, inner.adders, [outer.readers, outer.adders, outer.deleters])
  tie(edit around, inner.deleters, [outer.readers, outer.adders])
}

fn tie(edit around: List<BitSet>, inner: BitSet, outer: [BitSet]) {
  for at in inner.list() {
    for others in outer { around[at].add_all(others) }
  }
}

// Returns whether the steps at these two positions keep their order. The first step is the base
// image, so it's tied to all the others.
pub fn Ties.has(self, one: Size, other: Size) -> Bool {
  one == 0 or other == 0 or @around[one].has(other) or @around[other].has(one)
}

// Returns whether this order has each present position once, and keeps all the tied steps in order.
pub fn Ties.allow(self, order: [Size]) -> Bool {
  order.sorted() == List.filled_by(@around.size, at => at)
    and order.size.all_below(lower => lower.all_below(upper => {
      order[upper] < order[lower] or not @has(order[upper], order[lower])
    }))
}
