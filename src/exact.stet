// Finds the best of all arrangements of a few steps.
//
// What a layer costs depends only on which steps are in it and which are above it. So it's enough
// to know the best way to arrange each set of steps that could be the ones above a boundary.
import ./layout { Arrangement }
import ./ranking { Goal, Runs, Score }
import ./summaries { Summary, Updates }

// The time triples with each further step.
pub const max_steps = 14

// A set of steps, with one bit for each present position.
type Mask = Size

fn mask_of(positions: [Size]) -> Mask { positions.sum(at => 1 << at) }

fn has(mask: Mask, at: Size) -> Bool { (mask & (1 << at)) != 0 }

fn members(mask: Mask) -> List<Size> {
  List.filled_by(mask.bit_width(), at => Size(at)).filter(at => has(mask, at))
}

// What's known of one set of steps.
data Subset {
  // What they take and ship as one layer.
  ms: Int = 0,
  bytes: Int = 0,
  // The updates that change any of them.
  runs: Runs = Runs { updates: 0, patches: 0 },
  // Whether they may be just the steps above a boundary.
  may_lead: Bool = true,
}

// Returns every set of these steps, indexed by its mask.
fn subsets(steps: [Summary]) -> List<Subset> {
  var all = List.filled(1 << steps.size, Subset {})
  for at, step in steps {
    tied_above = mask_of(step.tied.list().filter(other => other < at))
    writer_masks = step.superseded.map(files => mask_of(files.next_writers))
    for mask, edit subset in all {
      if not has(mask, at) { continue }

      subset.ms += step.ms
      subset.bytes += step.bytes
      if (mask & tied_above) != tied_above { subset.may_lead = false }
      for i, files in step.superseded {
        if (mask & writer_masks[i]) != 0 {
          subset.bytes -= files.bytes
        } else if files.is_private {
          subset.may_lead = false
        }
      }
    }
  }

  for mask, edit subset in all {
    var updates = Updates {}
    for at in members(mask) { updates.add_all(steps[at].changed_by) }
    subset.runs = updates.runs()
  }

  all
}

// Counts the disturbed pairs whose lower step is in this layer. A step is disturbed by sharing it
// with one that's at present in an earlier layer, and by having any other in the layers above.
fn disturbed_pairs(steps: [Summary], above: Mask, layer: Mask) -> Int {
  var count = 0
  for at, step in steps {
    if not has(layer, at) { continue }
    in_earlier_layers = (1 << step.layer_start) - 1
    count += (layer & in_earlier_layers).count_ones() + (above & ~in_earlier_layers).count_ones()
  }

  count
}

// The best way to arrange a set of steps, and which of them it has above its last layer.
data Best { score: Score, above: Mask }

pub fn best_arrangement(steps: [Summary], goal: Goal) -> Arrangement {
  require steps.size <= max_steps

  all = subsets(steps)
  var best: List<Best?> = List.filled(all.size, none)
  best[0] = Best { score: Score {}, above: 0 }
  for mask in 1..all.size {
    if not all[mask].may_lead { continue }

    // This counts down through the smaller sets inside the mask.
    var above = mask
    while above > 0 {
      above = (above - 1) & mask
      earlier = best[above] else continue
      layer = mask - above
      disturbed = disturbed_pairs(steps, above, layer)
      score = earlier.score.plus(
        Score.of_layer(all[mask].runs, all[layer].ms, all[layer].bytes, disturbed)
      )
      if best[mask] is some(rival) and not goal.prefers(score, rival.score) { continue }
      best[mask] = Best { score, above }
    }
  }

  var arrangement: Arrangement = [], rest = all.size - 1
  while rest > 0 {
    above = best[rest]?.above else panic("steps that may lead can be put in one layer")
    arrangement.insert(0, members(rest - above))
    rest = above
  }

  arrangement
}
