// Builds a promising order from the top. An update rebuilds all that's below the first step that it
// changes, so what goes next is whatever brings in the fewest further updates for its time or size.
import bitset { BitSet }
import ./layout { Arrangement }
import ./ranking { Goal }
import ./summaries { Summary, Updates }

// A step with all that it has to bring along: the tied steps above it, the steps that are to delete
// or replace its files, and so on for each of those. The amounts leave out the steps that have been
// placed.
data Bundle { members: BitSet, changed_by: Updates, ms: Int, bytes: Int }

type Builder {
  goal: Goal,
  // Each step's own time and size, and its bundle.
  weights: List<(Int, Int)>,
  bundles: List<Bundle>,
  // The steps that aren't in the order yet.
  waiting: BitSet,
  // The updates that change a step that is.
  reached: Updates = Updates {},
  order: List<Size> = [],
}

// Returns an order that keeps the ties. A step stays near the next writer of its files if they're
// private, or if the two share a layer of `together`.
pub fn order(steps: [Summary], goal: Goal, together: Arrangement) -> List<Size> {
  var builder = Builder.new(steps, goal, together)
  while builder.cheapest(builder.waiting.list()) is some(at) { builder.place(at) }

  builder.order
}

fn Builder.new(steps: [Summary], goal: Goal, together: Arrangement) -> Builder {
  var weights = List<(Int, Int)>(), brought = List<BitSet>()
  for at, step in steps {
    partners = BitSet.of(together.first_where(layer => layer.has(at)) else [])
    var members = BitSet.of(step.tied.list().filter(other => other < at) + [at]), bytes = step.bytes
    for files in step.superseded {
      writer = files.next_writers.first_where(other => partners.has(other))
      if writer is none and not files.is_private { continue }
      members.add(writer else files.next_writers[0])
      bytes -= files.bytes
    }

    weights.push((step.ms, bytes))
    brought.push(members)
  }

  bundles = closed(brought).map(members => {
    var bundle = Bundle { members, changed_by: Updates {}, ms: 0, bytes: 0 }
    for at in members.iter() {
      bundle.changed_by.add_all(steps[at].changed_by)
      bundle.ms += weights[at].0
      bundle.bytes += weights[at].1
    }

    bundle
  })

  Builder { goal, weights, bundles, waiting: BitSet.new().complement(steps.size) }
}

// Adds to what each step brings along all that those steps bring, by Warshall's algorithm.
fn closed(take brought: List<BitSet>) -> List<BitSet> {
  for through in 0..brought.size {
    further = copy brought[through]
    for edit members in brought {
      if members.has(through) { members.add_all(further) }
    }
  }

  brought
}

fn Builder.cheapest(self, candidates: [Size]) -> Size? {
  candidates.min_by(at => {
    Bundle { changed_by, ms, bytes, .. } = @bundles[at]
    further = changed_by.runs_besides(@reached)
    @goal.priorities(
      rate(further.patches, ms),
      rate(further.updates, ms),
      rate(further.updates, bytes),
    )
  })
}

fn rate(updates: Int, amount: Int) -> F64 {
  if updates == 0 { 0.0 } else { F64(updates) / F64(amount) }
}

// Places a step's whole bundle. The steps that bring this one along in turn go last, together.
fn Builder.place(edit self, target: Size) {
  while @cheapest(@waiting_with(target).filter(at => not @bundles[at].members.has(target)))
      is some(at) {
    @place(at)
  }

  for at in @waiting_with(target) {
    @order.push(at)
    @waiting.remove(at)
    @reached.add_all(@bundles[at].changed_by)
    for edit bundle in @bundles {
      if not bundle.members.has(at) { continue }
      bundle.ms -= @weights[at].0
      bundle.bytes -= @weights[at].1
    }
  }
}

fn Builder.waiting_with(self, target: Size) -> List<Size> {
  @bundles[target].members.list().filter(at => @waiting.has(at))
}
