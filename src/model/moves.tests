// Makes moves in both the program and the model, and compares all that follows from each.
import ../blocks { Mistake }
import ../model {
  Action, Change, Edition, File, Label, Layers, ModelPlan, ModelUpdate, Place, Selection, Source,
  flat, layer_of, position, proposal, refusals, selections,
}
import ../moves { Move, NoMove, Row }
import ../outline { Refusal }
import ../plan
import ./flags { expect_flags }
import ./plans { Sketch, build, layers_of, plan_of }
import ./totals { expect_analysis }

fn Selection.row_in(self, layers: Layers) -> Row {
  if @is_layer { :layer(layer_of(layers, @step)) } else { :step(position(flat(layers), @step)) }
}

fn expect_moves(listed: ModelPlan, attempts: [(Move, u8)]) {
  (opened, steps) = (plan.parse(listed.text()), flat(listed.layers))
  expect_analysis(opened, listed)

  var revised = copy opened
  for (move, choice) in attempts {
    previous = copy revised
    was = layers_of(previous, steps)
    rows = selections(was)
    expect moves.rows(revised.outline.layout) == rows.map(each => each.row_in(was))

    selected = rows[choice % rows.size]
    layers = proposal(was, move, selected)
    reasons = refusals(flat(was), flat(layers))
    moved_to = moves.make(edit revised.outline, move, selected.row_in(was)) catch e {
      match e {
        NoMove(_) => expect layers == was
        Refusal(reason) => expect reasons.has(reason)
      }

      expect revised == previous
      continue
    }

    expect reasons == [] and layers != was
    expect moved_to == selected.row_in(layers)
    expect_analysis(revised, ModelPlan { ..listed, layers })

    reopened = plan.parse(revised.text())
    expect reopened.outline == revised.outline
    expect reopened.private == revised.private and reopened.updates == revised.updates

    // The move, its undoing, and all the moves so far.
    expect_flags(previous, revised, steps)
    expect_flags(revised, previous, steps)
    expect_flags(opened, revised, steps)
  }
}

test "moves, totals, flags and saving agree with the model" (
  absent: List<Place>,
  sketches: List<Sketch>,
  private: List<Place>,
  updates: List<ModelUpdate>,
  attempts: List<(Move, u8)>,
) {
  layers = build(absent.first_items(2), sketches.first_items(8))
  expect_moves(plan_of(layers, private.first_items(2), updates), attempts.first_items(20))
}

test "every move on every grouping of five steps agrees with the model" {
  sketches =
    List.filled_by(4, _ => Sketch { opens_layer: each(false, true), seconds: 1, actions: [] })

  listed = build([], sketches)
  expect_moves(plan_of(listed), [(each(Move.all), u8(each(0..selections(listed).size)))])
}

// Drawn plans seldom have several steps meet on one file in a folder, so these all do.
test "every small plan around one folder agrees with the model" {
  actions: List<Action> = [
    :reads(:file(:app)),
    :adds(:one, Edition { bytes: 1, label: :v1 }),
    :adds(:one, Edition { bytes: 2, label: :v2 }),
    :deletes(:lib),
  ]

  absent: List<Place> = each([], [:file(:one)])
  second_layer_at = each(1, 2)
  sketches = List.filled_by(4, i => Sketch {
    opens_layer: i == 0 or i == second_layer_at or i == 3,
    seconds: 1,
    actions: [actions[each(0..actions.size)]],
  })

  // This raises the second of those layers above the first.
  expect_moves(plan_of(build(absent, sketches), [Place.file(:key), :lib]), [
    (:up, u8(3 + second_layer_at)),
  ])
}

// All have one edition, so that often the folders over a file are all that differs.
test "every small plan with folders around one file agrees with the model" {
  add = [File.app, :two, :inner].map(file => Action.adds(file, Edition { bytes: 1, label: :v1 }))
  kinds: List<List<Action>> = [
    [add[0]],
    [add[1]],
    [add[2]],
    [add[2], add[1]],
    [:reads(:lib), :reads(:file(:inner))],
    [:deletes(:file(:inner))],
  ]

  second_layer_at = each(1, 2)
  sketches = List.filled_by(4, i => Sketch {
    opens_layer: i == 0 or i == second_layer_at or i == 3,
    seconds: 1,
    actions: kinds[each(0..kinds.size)],
  })

  // This raises the second of those layers above the first.
  expect_moves(plan_of(build([], sketches)), [(:up, u8(3 + second_layer_at))])
}

test "two steps that add one file, in every pair of editions, agree with the model" {
  adders = List.filled_by(2, _ => {
    label: Label? = each(none, some(Label.v1), some(Label.v2))
    Action.adds(:one, Edition { bytes: u8(each(1, 2)), label })
  })

  actions = adders + [Action.reads(:lib)]
  sketches = actions.map(action => Sketch { opens_layer: true, seconds: 1, actions: [action] })

  // This raises the second adder's layer above the first's.
  expect_moves(plan_of(build([], sketches)), [(:up, u8(4))])
}

test "every change to a source, against every two sources that are read, agrees with the model" {
  sketches = List.filled_by(2, _ => Sketch {
    opens_layer: true,
    seconds: 1,
    actions: [:reads_source(each(Source.all))],
  })

  change = Change.source(each(Source.all))
  layers = build([], sketches)
  listed = ModelPlan { layers, updates: [ModelUpdate { is_patch: true, changes: [change] }] }
  if flat(layers).any(step => step.is_changed_by(change)) {
    expect_moves(listed, [(:up, u8(4))])
  } else {
    expect plan.parse(listed.text()) fails Mistake { .. }
  }
}

test "every place as private and as changed, against every file added, agrees with the model" {
  places = File.all.map(file => Place.file(file)) + [Place.lib]
  place = places[each(0..places.size)]
  addition = Action.adds(each(File.all), Edition { bytes: 2, label: none })
  actions: List<Action> = each([addition], [addition, :deletes(place)])
  layers = build([], [Sketch { opens_layer: true, seconds: 2, actions }])
  patch = ModelUpdate { is_patch: true, changes: [:file(place)] }
  expect_moves(plan_of(layers, [place], [patch]), [(:up, u8(2))])
}
