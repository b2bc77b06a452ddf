// Looks for a good arrangement when there are too many steps to try them all. It builds a few
// promising orders, and then moves steps and layers about in the best of those.
import bitset { BitSet }
import ./greedy
import ./grouping { Scored }
import ./layout { Arrangement, order_of }
import ./ranking { Goal }
import ./summaries { Summary }

// How many times an order is built again, around the layers that have paid off so far.
const rebuilds = 2

// How much `grouping.work` is spent on moves, which comes to about a quarter of a second. It isn't
// measured by the clock, since the same plan has to give the same suggestion.
const max_work = 50_000_000

// The result keeps the ties, lets no private file linger, and is the best grouping of its order.
// It's no worse than any allowed grouping of the present order.
pub fn good_arrangement(steps: [Summary], goal: Goal) -> Arrangement {
  var best = grouping.settle(steps, List.filled_by(steps.size, at => Size(at)), goal)
  for order in [greedy.order(steps, goal, []), greedy.order(steps, goal, best.arrangement)] {
    consider(edit best, steps, order, goal)
  }

  for _ in 0..rebuilds {
    consider(edit best, steps, greedy.order(steps, goal, best.arrangement), goal)
  }

  try_moves(edit best, steps, goal)
  grouping.settle(steps, order_of(best.arrangement), goal).arrangement
}

fn consider(edit best: Scored, steps: [Summary], order: [Size], goal: Goal) {
  tried = grouping.regroup(steps, order, goal)
  if goal.prefers(tried.score, best.score) { best = tried }
}

// Tries each layer and each step in every other place, until nothing helps or the work is used up.
// Whichever is slid, a whole layer or one step, is a *tile*.
fn try_moves(edit best: Scored, steps: [Summary], goal: Goal) {
  var tries_left = max_work / grouping.work(steps)
  loop {
    before = best.score
    for at in 0..steps.size {
      for moves_layer in [true, false] {
        if tries_left == 0 { return }
        tiles = if moves_layer { copy best.arrangement } else { one_by_one(best.arrangement) }
        moved = tiles.find_where(tile => tile[0] == at) else continue
        for order in moves_of(steps, tiles, moved, tries_left) {
          consider(edit best, steps, order, goal)
          tries_left -= 1
        }
      }
    }

    if best.score == before { return }
  }
}

fn one_by_one(arrangement: Arrangement) -> Arrangement {
  order_of(arrangement).map(at => List.filled(1, at))
}

// Returns up to `limit` orders in which one of these tiles of steps has gone up or down.
fn moves_of(steps: [Summary], tiles: Arrangement, moved: Size, limit: Int) -> List<List<Size>> {
  upward = slides(steps, tiles.reversed(), tiles.size - 1 - moved, limit)
  downward = slides(steps, tiles, moved, limit - upward.size)
  upward.map(each => order_of(each.reversed())) + downward.map(each => order_of(each))
}

// Slides a tile toward the end of the list, and returns the list after each tile that it passes.
// Any tile that it can't pass is pushed along.
fn slides(steps: [Summary], take tiles: Arrangement, moved: Size, limit: Int) -> List<Arrangement> {
  var found = List<Arrangement>(), tied = BitSet.new()
  for next in moved..tiles.size {
    if found.size == limit { break }
    if next == moved or tiles[next].any(at => tied.has(at)) {
      for at in tiles[next] { tied.add_all(steps[at].tied) }
    } else {
      tiles.insert(moved + found.size, tiles.remove(next))
      found.push(tiles)
    }
  }

  found
}
