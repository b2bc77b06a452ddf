// Compares a plan's charges, leftovers and totals with the model's.
import ../analysis { Analysis }
import ../history { Charge, Cost }
import ../model { ModelPlan, charge, flat, next_writer, position, run, size_of }
import ../plan { Plan }
import ../reports
import ./plans { layers_of }

pub fn expect_analysis(revised: Plan, model: ModelPlan) {
  analysis = Analysis.new(revised.outline.layout, revised)
  expect layers_of(revised, flat(model.layers)) == model.layers
  expect_charges(revised, analysis, model)
  expect_shipments(revised, analysis, model)
}

fn expect_charges(revised: Plan, analysis: Analysis, model: ModelPlan) {
  layers = model.layers
  expect revised.updates.size == model.updates.size and analysis.charges.size == model.updates.size

  var total = Cost { ms: 0, bytes: 0 }, patch_ms = 0
  for i, update in model.updates {
    touched = flat(layers).filter(step => update.touches(step))
    expect revised.updates.value[i].changed_steps == Set.of(touched.map(step => copy step.name))
    expect revised.updates.value[i].is_security_patch == update.is_patch

    (first_layer, ms, bytes) = charge(layers, update)
    expect analysis.charges[i] == Charge { first_layer, cost: Cost { ms, bytes } }
    total = Cost { ms: total.ms + ms, bytes: total.bytes + bytes }
    if update.is_patch { patch_ms += ms }
  }

  expect analysis.totals.history == total and analysis.totals.patch_ms == patch_ms
}

fn expect_shipments(revised: Plan, analysis: Analysis, model: ModelPlan) {
  (layers, steps) = (model.layers, flat(model.layers))
  report = reports.leftovers(revised.outline.layout, analysis.shipments, hides_small: false)
  var lingering = 0, exposed = Set<Text>()
  for index, layer in layers {
    var next_writers = Map<Text, Size>()
    for file, held in run(layer) {
      if next_writer(layers, index, file) is some(writer) {
        next_writers[file.path] = position(steps, writer)
        lingering += held.bytes
      }
    }

    expect analysis.shipments[index].lingering == next_writers

    private = model.exposed(layer)
    private_paths = private.map(file => copy file.path)
    expect analysis.shipments[index].exposed.sorted() == private_paths.sorted()
    exposed.extend(private_paths)

    // The report has one line for each file of this layer that's private or lingers.
    lines = report.filter(line => line.text.contains("ships in layer {index + 1},"))
    listed = lines.map(line => copy line.text.cut_text(" (").0)
    others = next_writers.keys().filter(path => not private_paths.has(path))
    expect listed.sorted() == (private_paths.map(path => "Private: {path}") + others).sorted()

    for step in layer {
      is_marked = analysis.exposes(revised.outline.layout, position(steps, step))
      expect is_marked == private.any(file => run([step]).has(file))
    }
  }

  totals = analysis.totals
  expect (totals.image_bytes, totals.lingering_bytes) == (size_of(layers), lingering)
  expect totals.exposed_files == exposed.size
}
