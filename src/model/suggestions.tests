// Compares ties, searches and suggestions with the model.
import random
import ../changes
import ../exact
import ../greedy
import ../grouping
import ../layout { Arrangement }
import ../model {
  Action, Change, Edition, File, Layers, ModelPlan, ModelUpdate, Place, allowed_orders, flat,
  must_keep_order, position, refusals,
}
import ../plan
import ../ranking { Goal }
import ../search
import ../suggestions
import ../summaries { Summary }
import ../ties { Ties }
import ./plans { Sketch, build, layers_of, plan_of }
import ./totals { expect_analysis }

fn expect_ties(listed: ModelPlan) {
  (steps, model) = (plan.parse(listed.text()).outline.layout.steps, flat(listed.layers))
  found = Ties.new(steps, ties.users_by_path(steps))
  for lower in 0..steps.size {
    for upper in 0..lower {
      is_tied = must_keep_order(model[upper], model[lower])
      expect found.has(upper, lower) == is_tied and found.has(lower, upper) == is_tied
    }
  }
}

test "the steps that have to keep their order are the model's" (sketches: List<Sketch>) {
  expect_ties(plan_of(build([], sketches.first_items(8))))
}

test "every two uses of every two paths are tied as in the model" {
  places = File.all.map(file => Place.file(file)) + [Place.lib]
  additions = File.all.map(file => Action.adds(file, Edition { bytes: 1, label: none }))
  actions = places.map(place => Action.reads(place))
    + places.map(place => Action.deletes(place))
    + additions
    + [Action.reads_source(:src)]
  kinds: List<List<Action>> = actions.map(action => [copy action])
    + [[additions[2], :deletes(:lib)], [:deletes(:lib), additions[2]]]

  sketches = List.filled_by(2, _ => Sketch {
    opens_layer: true,
    seconds: 1,
    actions: kinds[each(0..kinds.size)],
  })

  expect_ties(plan_of(build([], sketches)))
}

test "an order that keeps the ties can be taken, breaks no rule of a move and has no flags" (
  absent: List<Place>,
  sketches: List<Sketch>,
) {
  listed = plan_of(build(absent.first_items(2), sketches.first_items(4)))
  (opened, steps) = (plan.parse(listed.text()), flat(listed.layers))
  present = opened.outline.layout.steps
  found = Ties.new(present, ties.users_by_path(present))
  for order in allowed_orders(steps) {
    layers = order.chunks(2).map(layer => copy layer)
    var revised = copy opened
    expect found.allow(order.map(step => position(steps, step)))
    revised.outline.rearrange(layers.map(layer => layer.map(step => position(steps, step))))
    expect layers_of(revised, steps) == layers and refusals(steps, order) == []
    expect changes.between(present, revised.outline.layout.steps).count() == 0
  }
}

// Returns the arrangement's layers, once it's seen to keep the rules for a suggestion.
fn ModelPlan.expect_allowed(self, arrangement: Arrangement) -> Layers {
  steps = flat(@layers)
  layers = arrangement.map(layer => layer.map(at => copy steps[at]))
  order = flat(layers)
  expect order.size == steps.size and steps.all(step => order.has(step))
  for lower, step in steps {
    for upper in steps[..lower] {
      expect position(order, upper) < position(order, step) or not must_keep_order(upper, step)
    }
  }

  expect not @lets_private_file_linger(layers)
  layers
}

fn ModelPlan.summaries(self) -> List<Summary> {
  opened = plan.parse(@text())
  users = ties.users_by_path(opened.outline.layout.steps)
  summaries.summarize(opened, users, Ties.new(opened.outline.layout.steps, users))
}

// Unlike generated plans, these have few enough ties to leave a choice, and amounts so small that
// two choices often cost the same.
fn loose_plan(seed: u32, step_count: Size) -> ModelPlan {
  var rng = random.new(seed)
  files = List.filled_by(3, _ => File.all[rng.below(File.all.size)])
  sketches = List.filled_by(step_count - 1, _ => {
    actions = List.filled_by(rng.below(3), _ => {
      file = files[rng.below(files.size)]
      match rng.below(5) {
        0 => Action.reads(:file(file))
        1 | 2 => Action.deletes(:file(file))
        else => Action.adds(file, Edition { bytes: u8(rng.below(4)), label: none })
      }
    })

    Sketch { opens_layer: rng.chance(0.6), seconds: u8(rng.below(4)), actions }
  })

  layers =
    build(if rng.chance(0.8) { [:file(:key), :file(:app), :file(:cache)] } else { [] }, sketches)
  steps = flat(layers)
  updates = List.filled_by(rng.below(2 * step_count), _ => ModelUpdate {
    is_patch: rng.chance(0.5),
    changes: List.filled_by(
      rng.between(1, 2),
      _ => Change.reruns(steps[rng.below(step_count)].name),
    ),
  })

  ModelPlan { layers, private: files[..rng.below(3)].map(file => Place.file(file)), updates }
}

test "with few steps, the arrangement that's found is the best of all that are allowed" (
  seed: u32,
) {
  listed = loose_plan(seed, each(1, 4, 6))
  best = listed.best_ranks(allowed_orders(flat(listed.layers)))
  for goal in Goal.all {
    layers = listed.expect_allowed(exact.best_arrangement(listed.summaries(), goal))
    expect listed.ranks(layers)[Int(goal)] == best[Int(goal)]
  }
}

test "an order is given the best of its allowed groupings" (seed: u32, choice: u16) {
  listed = loose_plan(seed, 7)
  steps = flat(listed.layers)
  orders = allowed_orders(steps)
  order = orders[choice % orders.size]
  best = listed.best_ranks([order])
  for goal in Goal.all {
    settled = grouping.settle(listed.summaries(), order.map(step => position(steps, step)), goal)
    layers = listed.expect_allowed(settled.arrangement)
    rank = listed.ranks(layers)[Int(goal)]
    expect rank <= best[Int(goal)] and rank == listed.best_ranks([flat(layers)])[Int(goal)]
  }
}

test "the search for many steps keeps the rules, and does at least as well as regrouping" (
  seed: u32,
) {
  listed = loose_plan(seed, each(1, 4, 7))
  regrouped = listed.best_ranks([flat(listed.layers)])
  for goal in Goal.all {
    layers = listed.expect_allowed(search.good_arrangement(listed.summaries(), goal))
    rank = listed.ranks(layers)[Int(goal)]
    expect rank <= regrouped[Int(goal)] and rank == listed.best_ranks([flat(layers)])[Int(goal)]
  }
}

test "on plans that are small enough to tell, that search nearly always finds the best" {
  var misses = 0
  for seed in 0..50 {
    listed = loose_plan(u32(seed), 10)
    steps = listed.summaries()
    for goal in Goal.all {
      found = listed.expect_allowed(search.good_arrangement(steps, goal))
      best = listed.expect_allowed(exact.best_arrangement(steps, goal))
      if listed.ranks(found)[Int(goal)] != listed.ranks(best)[Int(goal)] { misses += 1 }
    }
  }

  expect misses <= 5
}

// The greedy order is all that the largest plans get, as few moves can be tried on them.
test "an order that's built from the top keeps the ties" (seed: u32) {
  listed = loose_plan(seed, 20)
  steps = listed.summaries()
  goal = each(Goal.all)
  present = List.filled_by(steps.size, at => Size(at))
  together: Arrangement = present.chunks(each(1, 3, 20)).map(layer => copy layer)
  _ = listed.expect_allowed([greedy.order(steps, goal, together)])
}

test "suggestions for plans on either side of 14 steps agree with the model" (seed: u32) {
  listed = loose_plan(seed, each(8, 15, 20))
  (opened, steps) = (plan.parse(listed.text()), flat(listed.layers))
  for goal, suggestion in suggestions.suggest(opened) {
    layers = layers_of(suggestion.plan, steps)
    _ = listed.expect_allowed(layers.map(layer => layer.map(step => position(steps, step))))
    expect suggestion.is_present == (layers == listed.layers)
    expect_analysis(suggestion.plan, ModelPlan { ..listed, layers })
    expect plan.parse(suggestion.plan.text()).outline == suggestion.plan.outline
    if not listed.lets_private_file_linger(listed.layers) {
      expect listed.ranks(layers)[goal] <= listed.ranks(listed.layers)[goal]
    }
  }
}
