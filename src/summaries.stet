// All that a search needs to know about each step, so that it never looks at a file or an update.
// Steps are given by their present positions.
import bitset { BitSet }
import ./plan { Plan }
import ./ranking { Runs }
import ./ties { Ties, Users }

// Some of the plan's updates, and the security patches among them, by their indexes.
pub data Updates { all: BitSet = BitSet.new(), patches: BitSet = BitSet.new() }

pub fn Updates.add_all(edit self, other: Updates) {
  @all.add_all(other.all)
  @patches.add_all(other.patches)
}

pub fn Updates.runs(self) -> Runs { Runs { updates: @all.count(), patches: @patches.count() } }

pub fn Updates.runs_besides(self, other: Updates) -> Runs {
  Runs {
    updates: @all.count() - @all.count_shared(other.all),
    patches: @patches.count() - @patches.count_shared(other.patches),
  }
}

// Files that one step adds, and that later steps delete or replace. In any order that keeps the
// ties, one of the `next_writers` is the first to do so. They linger unless it's in the same layer.
pub data Superseded { next_writers: List<Size>, bytes: Int = 0, is_private: Bool = false }

pub data Summary {
  ms: Int,
  // The size of all that it adds.
  bytes: Int,
  // Where its present layer starts.
  layer_start: Size,
  // The steps, above and below, that it can't pass.
  tied: BitSet,
  changed_by: Updates = Updates {},
  superseded: List<Superseded> = [],
}

pub fn summarize(plan: Plan, users: Map<Text, Users>, ties: Ties) -> List<Summary> {
  layout = plan.outline.layout
  positions = List.filled_by(layout.steps.size, at => Size(at))
  var summaries = List<Summary>(), position_of = Map<Text, Size>(), layer_start: Size = 0
  for at, step in layout.steps {
    if layout.opens_layer[at] { layer_start = at }
    position_of[step.name] = at
    summaries.push(Summary {
      ms: step.ms,
      bytes: step.adds.values().sum(content => content.bytes),
      layer_start,
      tied: BitSet.of(positions.filter(other => other != at and ties.has(at, other))),
      superseded: superseded_files(plan, users, at),
    })
  }

  for index, update in plan.updates.value {
    for name in update.changed_steps {
      edit changed_by = summaries[position_of[name]].changed_by
      changed_by.all.add(index)
      if update.is_security_patch { changed_by.patches.add(index) }
    }
  }

  summaries
}

// Files with the same next writers linger alike, so they're taken together.
fn superseded_files(plan: Plan, users: Map<Text, Users>, at: Size) -> List<Superseded> {
  var by_writers = Map<List<Size>, Superseded>()
  for path, content in plan.outline.layout.steps[at].adds {
    writers = next_writers(users[path], at)
    if writers.is_empty() { continue }

    edit files = by_writers.get_or_insert_by(writers, () => Superseded { next_writers: writers })
    files.bytes += content.bytes
    if plan.private.value.has(path) { files.is_private = true }
  }

  by_writers.values()
}

// Deletes may pass each other, so any of those before the next add could come first.
fn next_writers(users: Users, adder: Size) -> List<Size> {
  next_adder = users.adders.first_from(adder + 1)
  var writers = List<Size>()
  for at in users.deleters.iter_from(adder + 1) {
    if next_adder is some(end) and at > end { break }
    writers.push(at)
  }

  if writers.is_empty() and next_adder is some(at) { writers.push(at) }
  writers
}
