// Which steps are tied, so that a suggestion has to keep them in their present order.
import bitset { BitSet }
import ./changes { build_alike, leave_alike }
import ./image { Step, can_build, content_after, have_own_names, looks_for, may_overwrite }
import ./outline { keeps_inputs }
import ./paths { covers, is_inside }

part proofs/ties

type Use = reads | adds | deletes

// A file that a step adds and then deletes counts as deleted.
spec fn has_use(step: Step, use: Use, path: Text) -> Bool {
  match use {
    :reads => step.needs.has(path)
    :adds => step.adds.has(path)
    :deletes => step.deletes.has(path)
  }
}

// Two reads may pass each other, and so may two deletes.
spec fn clash(use: Use, other: Use) -> Bool { use != other or use is :adds }

// The first step uses a path that's the same as one that the second uses, or is inside it, and
// those uses clash.
spec fn uses_within(inner: Step, outer: Step) -> Bool {
  any path: Text {
    any folder: Text {
      covers(folder, path) and any use: Use {
        any other: Use {
          clash(use, other) and has_use(inner, use, path) and has_use(outer, other, folder)
        }
      }
    }
  }
}

pub spec fn are_tied(one: Step, other: Step) -> Bool {
  uses_within(one, other) or uses_within(other, one)
}

// `now` has each step of `was` once, and `order` says where each was.
pub spec fn is_reordered(was: [Frozen<Step>], now: [Frozen<Step>], order: [Size]) -> Bool {
  is_order(order, was.size)
    and now.size == was.size
    and every at in 0..now.size { order[at] < was.size and identical(now[at], was[order[at]]) }
}

spec fn is_order(order: [Size], size: Int) -> Bool {
  order.size == size and every at in 0..size { order.sorted()[at] == at }
}

// The first step is still first, and no two tied steps have changed places.
pub spec fn keeps_ties(steps: [Frozen<Step>], order: [Size]) -> Bool {
  is_order(order, steps.size)
    and (every at in order { at < steps.size })
    and (order.is_empty() or order[0] == 0)
    and every lower in 0..order.size {
      every upper in 0..lower {
        order[upper] < order[lower]
          or not are_tied(steps[order[upper]].value, steps[order[lower]].value)
      }
    }
}

// The positions of the steps that use one path.
pub data Users {
  readers: BitSet = BitSet.new(),
  adders: BitSet = BitSet.new(),
  deleters: BitSet = BitSet.new(),
}

spec fn Users.has(self, use: Use, at: Int) -> Bool {
  match use {
    :reads => @readers.has(at)
    :adds => @adders.has(at)
    :deletes => @deleters.has(at)
  }
}

spec fn is_listed(users: Map<Text, Users>, use: Use, path: Text, at: Int) -> Bool {
  users.get(path) is some(found) and found.has(use, at)
}

// No use of a path is missing.
pub spec fn lists_users(users: Map<Text, Users>, steps: [Frozen<Step>]) -> Bool {
  every at in 0..steps.size {
    every use: Use {
      every path: Text {
        if has_use(steps[at].value, use, path) { is_listed(users, use, path, at) }
      }
    }
  }
}

pub fn users_by_path(steps: [Frozen<Step>]) -> Map<Text, Users> {
  claim lists_users(result, steps)

  var users = Map<Text, Users>()
  for at, step in steps {
    invariant lists_users(users, steps[..at])

    note_uses(edit users, :reads, step.needs, at)
    note_uses(edit users, :adds, step.adds.keys(), at)
    note_uses(edit users, :deletes, step.deletes.keys(), at)
  }

  users
}

fn note_uses(edit users: Map<Text, Users>, use: Use, used: [Text], at: Size) {
  claim every path in used { is_listed(users, use, path, at) }
  claim keeps_uses(old users, users)

  for done, path in used {
    invariant every each in used[..done] { is_listed(users, use, each, at) }
    invariant keeps_uses(old users, users)

    edit found = users.get_or_insert(path, Users {})
    match use {
      :reads => found.readers.add(at)
      :adds => found.adders.add(at)
      :deletes => found.deleters.add(at)
    }
  }
}

// For each step, `around` has the steps that use one of its paths, or a folder around one, in a way
// that ties the two.
pub type Ties { around: List<BitSet> }

// No tie between these steps is missing.
pub spec fn Ties.are_of(self, steps: [Frozen<Step>]) -> Bool {
  @around.size == steps.size and every inner in 0..steps.size {
    every outer in 0..steps.size {
      if uses_within(steps[inner].value, steps[outer].value) { @around[inner].has(outer) }
    }
  }
}

pub fn Ties.new(steps: [Frozen<Step>], users: Map<Text, Users>) -> Ties {
  claim if lists_users(users, steps) { result.are_of(steps) }

  var around = List.filled(steps.size, BitSet.new())
  for path, inner in users {
    invariant around.size == steps.size
    invariant every each, found in users {
      _rest.has(each) or has_ties_around(around, users, each, found)
    }

    spec earlier = around
    folders = paths.folders_around(path) + [path[..]]
    for done, folder in folders {
      invariant keeps_members(earlier, around)
      invariant every each, outer in users {
        if folders[..done].has(each) { has_ties(around, inner, outer) }
      }

      if users.get(folder) is some(outer) { note_ties(edit around, inner, outer) }
    }
  }

  Ties { around }
}

fn note_ties(edit around: List<BitSet>, inner: Users, outer: Users) {
  claim keeps_members(old around, around) and has_ties(around, inner, outer)

  tie(edit around, inner.readers, outer.adders)
  tie(edit around, inner.readers, outer.deleters)
  tie(edit around, inner.adders, outer.readers)
  tie(edit around, inner.adders, outer.adders)
  tie(edit around, inner.adders, outer.deleters)
  tie(edit around, inner.deleters, outer.readers)
  tie(edit around, inner.deleters, outer.adders)
}

fn tie(edit around: List<BitSet>, inner: BitSet, outer: BitSet) {
  claim keeps_members(old around, around)
  claim every at in 0..around.size {
    every other: Size {
      if inner.has(at) and outer.has(other) { around[at].has(other) }
    }
  }

  if outer.is_empty() { return }
  members = inner.list()
  for done, at in members {
    invariant every each in members[..done] {
      each < around.size and every other: Size {
        if outer.has(other) { around[each].has(other) }
      }
    }

    around[at].add_all(outer)
  }
}

// Returns whether the steps at these two positions keep their order. The first step is the base
// image, so it's tied to all the others.
pub fn Ties.has(self, one: Size, other: Size) -> Bool {
  one == 0 or other == 0 or @around[one].has(other) or @around[other].has(one)
}

// Returns whether this order has each present position once, and keeps all the tied steps in order.
pub fn Ties.allow(self, order: [Size]) -> Bool {
  claim every steps: image.Steps {
    if result and @are_of(steps) { keeps_ties(steps, order) }
  }

  order.sorted() == List.filled_by(@around.size, at => at)
    and order.size.all_below(lower => lower.all_below(upper => {
      order[upper] < order[lower] or not @has(order[upper], order[lower])
    }))
}
