// Makes plans for the model, and reads the program's layers back as the model's.
import ../blocks { Mistake }
import ../model {
  Action, Edition, File, Layers, ModelPlan, ModelStep, ModelUpdate, Place, flat, is_unmet, position,
  run,
}
import ../plan { Plan }

pub data Sketch { opens_layer: Bool, seconds: u8, actions: List<Action> }

// The first step adds every file, so that all are listed, and then deletes those that are `absent`.
pub fn base_step(absent: [Place]) -> ModelStep {
  additions = File.all.map(file => Action.adds(file, Edition { bytes: 1, label: :v1 }))
  ModelStep { name: "S", seconds: 1, actions: additions + absent.map(each => Action.deletes(each)) }
}

// A read that would find no file is left out, as the program refuses such a plan.
pub fn build(absent: [Place], sketches: [Sketch]) -> Layers {
  var layers: Layers = [[base_step(absent)]]
  for i, sketch in sketches {
    present = run(flat(layers))
    actions = sketch.actions.filter(action => not is_unmet(action, present))
    if sketch.opens_layer { layers.push([]) }
    layers[layers.size - 1].push(ModelStep { name: "S{i}", seconds: sketch.seconds, actions })
  }

  layers
}

// The history has one update for each step, and then those that were drawn. A line that would
// change no step is left out, as the program refuses such a plan.
pub fn plan_of(layers: Layers, private: [Place] = [], drawn: [ModelUpdate] = []) -> ModelPlan {
  steps = flat(layers)
  var updates = steps.map(step => ModelUpdate { is_patch: false, changes: [:reruns(step.name)] })
  for update in drawn {
    changes = update.changes.filter(change => steps.any(step => step.is_changed_by(change)))
    if not changes.is_empty() { updates.push(ModelUpdate { ..update, changes }) }
  }

  ModelPlan { layers, private: copy private, updates }
}

pub fn layers_of(revised: Plan, steps: [ModelStep]) -> Layers {
  var layers: Layers = []
  for at, step in revised.outline.layout.steps {
    if revised.outline.layout.opens_layer[at] { layers.push([]) }
    layers[layers.size - 1].append(steps.filter(each => each.name == step.name))
  }

  layers
}

test "a plan opens just when each path that's read covers a file by then" (
  absent: List<Place>,
  actions: List<List<Action>>,
) {
  var steps: List<ModelStep> = [base_step(absent.first_items(2))], can_be_built = true
  for i, own in actions.first_items(3) {
    if own.any(action => is_unmet(action, run(steps))) { can_be_built = false }
    steps.push(ModelStep { name: "S{i}", seconds: 1, actions: own })
  }

  if can_be_built {
    expect plan.parse(plan_of([steps]).text()) succeeds
  } else {
    expect plan.parse(plan_of([steps]).text()) fails Mistake { .. }
  }
}
