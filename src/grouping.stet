// Finds the best layers for steps in a given order, however many there are.
import ./layout { Arrangement }
import ./ranking { Goal, Runs, Score }
import ./summaries { Summary, Updates }

pub data Scored { arrangement: Arrangement, score: Score }

// No allowed grouping of the result's own order is better, and nor is any of the given order.
pub fn settle(steps: [Summary], order: [Size], goal: Goal) -> Scored {
  var best = regroup(steps, order, goal)
  loop {
    next = regroup(steps, layout.order_of(best.arrangement), goal)
    if not goal.prefers(next.score, best.score) { return best }
    best = next
  }
}

// What a step brings to a layer that starts at some earlier place in the order, or with it.
data Joining {
  ms: Int,
  // What it adds, less what it deletes or replaces of the earlier steps' files in that layer.
  bytes: Int,
  // The disturbed pairs of which it's the lower step.
  disturbed_pairs: Int,
  // Where the layer can end at the earliest, so that none of this step's private files lingers.
  earliest_end: Size = 0,
}

// The best layers from some place in the order to its end, and where the first of them ends.
data Best { score: Score, end: Size }

// Chooses the boundaries for an order that keeps the ties. The steps of each layer are then put in
// their present order, which can only disturb fewer pairs.
pub fn regroup(steps: [Summary], order: [Size], goal: Goal) -> Scored {
  runs = runs_up_to(steps, order)
  layer_starts = order.map(at => steps[at].layer_start)
  var place_of = List.filled(order.size, Size(0))
  for place, at in order { place_of[at] = place }

  var joinings = List.filled_by(order.size, place => Joining {
    ms: steps[order[place]].ms,
    bytes: steps[order[place]].bytes,
    disturbed_pairs: layer_starts[..place].count(other => other >= layer_starts[place]),
  })

  var best = List.filled(order.size + 1, Best { score: Score {}, end: order.size })
  for start in reverse 0..order.size {
    for files in steps[order[start]].superseded {
      writer = files.next_writers.map(at => place_of[at]).min()
        else panic("a superseded file has a next writer")
      joinings[writer].bytes -= files.bytes
      if files.is_private {
        joinings[start].earliest_end = max(joinings[start].earliest_end, writer + 1)
      }
    }

    for place in start + 1..order.size {
      (upper, lower) = (layer_starts[start], layer_starts[place])
      joinings[place].disturbed_pairs += Int(upper != lower) - Int(upper >= lower)
    }

    best[start] = best_from(start, joinings, runs, best, goal)
  }

  var arrangement: Arrangement = [], start: Size = 0
  while start < order.size {
    arrangement.push(order[start..best[start].end].sorted())
    start = best[start].end
  }

  Scored { arrangement, score: best[0].score }
}

// For each place in the order, this has the updates that rebuild a layer that ends with it.
fn runs_up_to(steps: [Summary], order: [Size]) -> List<Runs> {
  var updates = Updates {}
  order.map(at => {
    updates.add_all(steps[at].changed_by)
    updates.runs()
  })
}

// Tries each end for the layer that starts here. `best` is known for the places below.
fn best_from(start: Size, joinings: [Joining], runs: [Runs], best: [Best], goal: Goal) -> Best {
  var found: Best? = none, ms = 0, bytes = 0, disturbed_pairs = 0, earliest_end = 0
  for last in start..joinings.size {
    ms += joinings[last].ms
    bytes += joinings[last].bytes
    disturbed_pairs += joinings[last].disturbed_pairs
    earliest_end = max(earliest_end, joinings[last].earliest_end)
    end = last + 1
    if end < earliest_end { continue }

    score = Score.of_layer(runs[last], ms, bytes, disturbed_pairs).plus(best[end].score)
    if found is some(rival) and not goal.prefers(score, rival.score) { continue }
    found = Best { score, end }
  }

  found else panic("the last layer lets nothing linger")
}

// Returns a measure of how long `regroup` takes: a little for each pair of steps, each word of a
// set of updates and each next writer.
pub fn work(steps: [Summary]) -> Int {
  steps.sum(
    step => steps.size
      + step.changed_by.all.key().size
      + step.superseded.sum(each => 4 * each.next_writers.size)
  )
}
