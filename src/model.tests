// Compares the program, from a plan's text to its totals, with a slow model that's written from the
// spec's words and uses none of the program's rules.
import random
import ./amounts { format_size }
import ./analysis { Analysis }
import ./blocks { Mistake }
import ./changes { Difference }
import ./exact
import ./greedy
import ./grouping
import ./history { Charge, Cost }
import ./image { Content }
import ./layout { Arrangement }
import ./moves { Move, NoMove, Row }
import ./outline { Refusal }
import ./plan { Plan }
import ./ranking { Goal }
import ./reports { Line }
import ./search
import ./suggestions
import ./summaries { Summary }
import ./ties { Ties }

// With so few files, steps often meet on one.
table File | path: Str {
  key      | "/key"
  app      | "/app"
  one      | "/app/lib/one"
  two      | "/app/lib/two"
  inner    | "/app/lib/two/inner"
  cache    | "/app-cache"
}

// What a line may name in the image. No step adds /app/lib itself.
type Place = file(File) | lib

table files_in(place: Place) -> List<File> {
  :file(:app) => [:app, :one, :two, :inner]
  :file(:two) => [:two, :inner]
  :file(file) => [file]
  :lib        => [:one, :two, :inner]
}

fn Place.path(self) -> Str {
  if self is :file(file) { file.path } else { "/app/lib" }
}

table Source | path: Str {
  top        | "."
  src        | "src"
  app        | "src/app"
  main       | "src/app/main.c"
  apple      | "src/apple"
  lock       | "src.lock"
}

// The source itself, and those that are inside it.
table sources_in(source: Source) -> List<Source> {
  :top => Source.all
  :src => [:src, :app, :main, :apple]
  :app => [:app, :main]
  else => [source]
}

type Label = v1 | v2
data Edition { bytes: u8, label: Label? }

type Action = reads(Place) | reads_source(Source) | adds(File, Edition) | deletes(Place)
data Sketch { opens_layer: Bool, seconds: u8, actions: List<Action> }
data ModelStep { name: Text, seconds: Int, actions: List<Action> }
type Layers = List<List<ModelStep>>

// A line of an update. A step is rerun by its name.
type Change = file(Place) | source(Source) | reruns(Text)
data ModelUpdate { is_patch: Bool, changes: List<Change> }
data ModelPlan { layers: Layers, private: List<Place> = [], updates: List<ModelUpdate> = [] }

// A file with no label differs from any other step's.
data Held { bytes: Int, version: Text }
type Image = Map<File, Held>

fn run(steps: [ModelStep]) -> Image {
  var image: Image = Map()
  for step in steps {
    for action in step.actions {
      if action is :adds(file, Edition { bytes, label }) {
        version = if label is some(text) { "{text}" } else { "from {step.name}" }
        image[file] = Held { bytes, version }
      }

      if action is :deletes(place) { image.retain((file, _) => not files_in(place).has(file)) }
    }
  }

  image
}

fn flat(layers: Layers) -> List<ModelStep> { layers.flat_map(layer => copy layer) }

fn size_of(layers: [List<ModelStep>]) -> Int {
  layers.sum(layer => run(layer).values().sum(held => held.bytes))
}

fn ModelStep.reads(self, file: File) -> Bool {
  @actions.any(action => action is :reads(place) and files_in(place).has(file))
}

fn ModelStep.writes(self, file: File) -> Bool {
  @actions.any(action => match action {
    :reads(_) | :reads_source(_) => false
    :adds(added, _) => added == file
    :deletes(place) => files_in(place).has(file)
  })
}

fn ModelStep.is_changed_by(self, change: Change) -> Bool {
  match change {
    :file(place) => @actions.any(action => action is :adds(file, _) and files_in(place).has(file))
    :source(changed) => @actions.any(action => {
      action is :reads_source(source)
        and (sources_in(source).has(changed) or sources_in(changed).has(source))
    })
    :reruns(name) => name == @name
  }
}

fn ModelUpdate.touches(self, step: ModelStep) -> Bool {
  @changes.any(change => step.is_changed_by(change))
}

fn ModelPlan.is_private(self, file: File) -> Bool {
  @private.any(place => files_in(place).has(file))
}

fn position(steps: [ModelStep], step: ModelStep) -> Size { steps.find(step) else panic("lost") }

// The files that this step finds when it reads.
fn reading(steps: [ModelStep], reader: ModelStep) -> Image {
  var image = run(steps[..position(steps, reader)])
  image.retain((file, _) => reader.reads(file))
  image
}

fn is_unmet(action: Action, present: Image) -> Bool {
  action is :reads(place) and not files_in(place).any(file => present.has(file))
}

// The first step adds every file, so that all are listed, and then deletes those that are `absent`.
fn base_step(absent: [Place]) -> ModelStep {
  additions = File.all.map(file => Action.adds(file, Edition { bytes: 1, label: :v1 }))
  ModelStep { name: "S", seconds: 1, actions: additions + absent.map(each => Action.deletes(each)) }
}

// A read that would find no file is left out, as the program refuses such a plan.
fn build(absent: [Place], sketches: [Sketch]) -> Layers {
  var layers: Layers = [[base_step(absent)]]
  for i, sketch in sketches {
    present = run(flat(layers))
    actions = sketch.actions.filter(action => not is_unmet(action, present))
    if sketch.opens_layer { layers.push([]) }
    layers[layers.size - 1].push(ModelStep { name: "S{i}", seconds: sketch.seconds, actions })
  }

  layers
}

// The history has one update for each step, and then those that were drawn. A line that would
// change no step is left out, as the program refuses such a plan.
fn plan_of(layers: Layers, private: [Place] = [], drawn: [ModelUpdate] = []) -> ModelPlan {
  steps = flat(layers)
  var updates = steps.map(step => ModelUpdate { is_patch: false, changes: [:reruns(step.name)] })
  for update in drawn {
    changes = update.changes.filter(change => steps.any(step => step.is_changed_by(change)))
    if not changes.is_empty() { updates.push(ModelUpdate { ..update, changes }) }
  }

  ModelPlan { layers, private: copy private, updates }
}

// Each size is written as that many times `unit` bytes.
fn ModelPlan.text(self, unit: Int = 1) -> Text {
  var text = @private.map(place => "private {place.path()}\n").join("")
  for layer in @layers {
    text.add("layer\n")
    for step in layer {
      // Updates are written between the steps, from where a save has to move them.
      if @updates.get(position(flat(@layers), step)) is some(update) { text.add(update.text()) }
      text.add(step.text(unit))
    }
  }

  for update in @updates[min(flat(@layers).size, @updates.size)..] { text.add(update.text()) }
  text
}

fn ModelStep.text(self, unit: Int) -> Text {
  lines = @actions.map(action => match action {
    :reads(place) => "reads {place.path()}\n"
    :reads_source(source) => "reads {source.path}\n"
    :adds(file, edition) =>
      "adds {file.path} {edition.bytes * unit} {edition.label?.name else ""}\n"
    :deletes(place) => "deletes {place.path()}\n"
  })

  "step {@name}\ntakes {@seconds}s\n{lines.join("")}"
}

fn ModelUpdate.text(self) -> Text {
  lines = @changes.map(change => match change {
    :file(place) => "changes {place.path()}\n"
    :source(source) => "changes {source.path}\n"
    :reruns(name) => "reruns {name}\n"
  })

  "{if @is_patch { "patch" } else { "update" }} U\n{lines.join("")}"
}

fn layers_of(revised: Plan, steps: [ModelStep]) -> Layers {
  var layers: Layers = []
  for at, step in revised.outline.layout.steps {
    if revised.outline.layout.opens_layer[at] { layers.push([]) }
    layers[layers.size - 1].append(steps.filter(each => each.name == step.name))
  }

  layers
}

fn expect_charges(revised: Plan, analysis: Analysis, model: ModelPlan) {
  layers = model.layers
  expect revised.updates.size == model.updates.size and analysis.charges.size == model.updates.size

  var total = Cost { ms: 0, bytes: 0 }, patch_ms = 0
  for i, update in model.updates {
    touched = flat(layers).filter(step => update.touches(step))
    expect revised.updates.value[i].changed_steps == Set.of(touched.map(step => copy step.name))
    expect revised.updates.value[i].is_security_patch == update.is_patch

    first_layer = layer_of(layers, touched[0])
    ms = flat(copy layers[first_layer..]).sum(step => step.seconds * 1000)
    bytes = size_of(layers[first_layer..])
    expect analysis.charges[i] == Charge { first_layer, cost: Cost { ms, bytes } }
    total = Cost { ms: total.ms + ms, bytes: total.bytes + bytes }
    if update.is_patch { patch_ms += ms }
  }

  expect analysis.totals.history == total and analysis.totals.patch_ms == patch_ms
}

fn expect_shipments(revised: Plan, analysis: Analysis, model: ModelPlan) {
  (layers, steps) = (model.layers, flat(model.layers))
  report = reports.leftovers(revised.outline.layout, analysis.shipments, hides_small: false)
  var lingering = 0, exposed = Set<Text>()
  for index, layer in layers {
    var next_writers = Map<Text, Size>()
    for file, held in run(layer) {
      if flat(copy layers[index + 1..]).first_where(step => step.writes(file)) is some(writer) {
        next_writers[file.path] = position(steps, writer)
        lingering += held.bytes
      }
    }

    expect analysis.shipments[index].lingering == next_writers

    private = run(layer).keys().filter(file => model.is_private(file))
    private_paths = private.map(file => copy file.path)
    expect analysis.shipments[index].exposed.sorted() == private_paths.sorted()
    exposed.extend(private_paths)

    // The report has one line for each file of this layer that's private or lingers.
    lines = report.filter(line => line.text.contains("ships in layer {index + 1},"))
    listed = lines.map(line => copy line.text.cut_text(" (").0)
    others = next_writers.keys().filter(path => not private_paths.has(path))
    expect listed.sorted() == (private_paths.map(path => "Private: {path}") + others).sorted()

    for step in layer {
      is_marked = analysis.exposes(revised.outline.layout, position(steps, step))
      expect is_marked == private.any(file => run([step]).has(file))
    }
  }

  totals = analysis.totals
  expect (totals.image_bytes, totals.lingering_bytes) == (size_of(layers), lingering)
  expect totals.exposed_files == exposed.size
}

fn expect_analysis(revised: Plan, model: ModelPlan) {
  analysis = Analysis.new(revised.outline.layout, revised)
  expect layers_of(revised, flat(model.layers)) == model.layers
  expect_charges(revised, analysis, model)
  expect_shipments(revised, analysis, model)
}

// Every reason to refuse a change from one order to the other.
fn refusals(before: [ModelStep], after: [ModelStep]) -> List<Refusal> {
  var reasons = List<Refusal>()
  for at, reader in before {
    (had, has) = (reading(before, reader), reading(after, reader))
    passed = before[..at].filter(step => position(after, step) > position(after, reader))
    for file in File.all.filter(file => had.has(file) or has.has(file)) {
      if not has.has(file) { reasons.push(:after_deletion(reader.name, file.path)) }
      for maker in passed.filter(step => run([step]).has(file)) {
        reasons.push(:before_maker(reader.name, maker.name, file.path))
      }
    }
  }

  reasons
}

// A path, with what was there and what is now.
type Flag = (Text, Held?, Held?)

// The later steps that have added a folder around this file, since it was last added.
fn overwriters(steps: [ModelStep], file: File) -> Set<Text> {
  var names = Set<Text>()
  for step in reverse steps {
    added = step.actions.filter_map(action => if action is :adds(each, _) { each } else { none })
    if added.has(file) { break }
    if added.any(folder => files_in(:file(folder)).has(file)) { names.add(step.name) }
  }

  names
}

// Returns the flags for these files between two runs of steps. Where a folder is all that differs,
// one of the report's `lines` has to name a step that adds it, after the words from `subject`.
fn expected_flags(
  files: [File],
  before: [ModelStep],
  after: [ModelStep],
  lines: [Text],
  subject: fn(File) -> Text,
) -> List<Flag> {
  (had, has) = (run(before), run(after))
  var flags = List<Flag>()
  for file in files.filter(file => had.has(file) or has.has(file)) {
    if had.get(file) == has.get(file) {
      (did, does) = (overwriters(before, file), overwriters(after, file))
      if did == does { continue }

      // A new danger is never reported as one that has gone.
      (verb, names) = if did.has_all(does) {
        ("no longer may be", did.difference(does))
      } else {
        ("may be", does.difference(did))
      }

      expect names.any(name => lines.has("{subject(file)} {verb} overwritten by “{name}”"))
    }

    flags.push((copy file.path, copy had.get(file), copy has.get(file)))
  }

  flags.sorted_by(flag => copy flag.0)
}

fn as_held(content: Content) -> Held {
  version = match content.version {
    :labeled(label) => copy label
    :made_by(step) => "from {step}"
  }

  Held { bytes: content.bytes, version }
}

fn as_flags(differences: [Difference]) -> List<Flag> {
  differences
    .map(each => (copy each.path, each.before.map(as_held), each.after.map(as_held)))
    .sorted_by(flag => copy flag.0)
}

fn expect_flags(earlier: Plan, later: Plan, steps: [ModelStep]) {
  (before, after) = (flat(layers_of(earlier, steps)), flat(layers_of(later, steps)))
  flagged = changes.between(earlier.outline.layout.steps, later.outline.layout.steps)
  lines =
    reports.change_list(flagged).filter(line => line.tone is not :good).map(line => copy line.text)
  var wanted = expected_flags(File.all, before, after, lines, file => copy file.path)
  expect as_flags(flagged.files) == wanted

  for reader in steps {
    inputs = expected_flags(
      File.all.filter(file => reader.reads(file)),
      before[..position(before, reader)],
      after[..position(after, reader)],
      lines,
      file => "“{reader.name}” reads {file.path}, which",
    )

    own = flagged.inputs.filter(change => change.reader == reader.name)
    expect as_flags(own.map(change => copy change.difference)) == inputs
    wanted.append(inputs)
  }

  expect flagged.count() == wanted.size and lines.size == wanted.size
  for (path, _, _) in wanted { expect lines.any(line => line.contains(path)) }
}

// A step, or the layer that holds it.
data Selection { step: ModelStep, is_layer: Bool }

// One for each row of the outline, from the top.
fn selections(layers: Layers) -> List<Selection> {
  layers.flat_map(layer => {
    [Selection { step: layer[0], is_layer: true }]
      + layer.map(step => Selection { step, is_layer: false })
  })
}

fn layer_of(layers: Layers, step: ModelStep) -> Size {
  layers.find_where(layer => layer.has(step)) else panic("lost")
}

fn Selection.row_in(self, layers: Layers) -> Row {
  if @is_layer { :layer(layer_of(layers, @step)) } else { :step(position(flat(layers), @step)) }
}

fn upside_down(layers: Layers) -> Layers { layers.reversed().map(layer => layer.reversed()) }

// Where a move would put the steps, if nothing could refuse it.
fn proposal(layers: Layers, move: Move, selected: Selection) -> Layers {
  index = layer_of(layers, selected.step)
  place = position(layers[index], selected.step)
  var next = copy layers
  match move {
    :up if selected.is_layer => if index > 0 { next.swap(index - 1, index) }
    :up if place > 0 => next[index].swap(place - 1, place)
    :up => {
      step = next[index].remove(0)
      if index > 0 { next[index - 1].push(step) } else { next.insert(0, [step]) }
    }
    :down => next = upside_down(proposal(upside_down(layers), :up, selected))
    :split => {
      rest = next[index].split_off(place)
      next.insert(index + 1, rest)
    }
    :merge => if index > 0 {
      merged = next.remove(index)
      next[index - 1].append(merged)
    }
  }

  next.filter(layer => not layer.is_empty())
}

fn expect_moves(listed: ModelPlan, attempts: [(Move, u8)]) {
  (opened, steps) = (plan.parse(listed.text()), flat(listed.layers))
  expect_analysis(opened, listed)

  var revised = copy opened
  for (move, choice) in attempts {
    previous = copy revised
    was = layers_of(previous, steps)
    rows = selections(was)
    expect moves.rows(revised.outline.layout) == rows.map(each => each.row_in(was))

    selected = rows[choice % rows.size]
    layers = proposal(was, move, selected)
    reasons = refusals(flat(was), flat(layers))
    moved_to = moves.make(edit revised.outline, move, selected.row_in(was)) catch e {
      match e {
        NoMove(_) => expect layers == was
        Refusal(reason) => expect reasons.has(reason)
      }

      expect revised == previous
      continue
    }

    expect reasons == [] and layers != was
    expect moved_to == selected.row_in(layers)
    expect_analysis(revised, ModelPlan { ..listed, layers })

    reopened = plan.parse(revised.text())
    expect reopened.outline == revised.outline
    expect reopened.private == revised.private and reopened.updates == revised.updates

    // The move, its undoing, and all the moves so far.
    expect_flags(previous, revised, steps)
    expect_flags(revised, previous, steps)
    expect_flags(opened, revised, steps)
  }
}

test "moves, totals, flags and saving agree with the model" (
  absent: List<Place>,
  sketches: List<Sketch>,
  private: List<Place>,
  updates: List<ModelUpdate>,
  attempts: List<(Move, u8)>,
) {
  layers = build(absent.first_items(2), sketches.first_items(8))
  expect_moves(plan_of(layers, private.first_items(2), updates), attempts.first_items(20))
}

test "every move on every grouping of five steps agrees with the model" {
  sketches =
    List.filled_by(4, _ => Sketch { opens_layer: each(false, true), seconds: 1, actions: [] })

  listed = build([], sketches)
  expect_moves(plan_of(listed), [(each(Move.all), u8(each(0..selections(listed).size)))])
}

// Drawn plans seldom have several steps meet on one file in a folder, so these all do.
test "every small plan around one folder agrees with the model" {
  actions: List<Action> = [
    :reads(:file(:app)),
    :adds(:one, Edition { bytes: 1, label: :v1 }),
    :adds(:one, Edition { bytes: 2, label: :v2 }),
    :deletes(:lib),
  ]

  absent: List<Place> = each([], [:file(:one)])
  second_layer_at = each(1, 2)
  sketches = List.filled_by(4, i => Sketch {
    opens_layer: i == 0 or i == second_layer_at or i == 3,
    seconds: 1,
    actions: [actions[each(0..actions.size)]],
  })

  // This raises the second of those layers above the first.
  expect_moves(plan_of(build(absent, sketches), [Place.file(:key), :lib]), [
    (:up, u8(3 + second_layer_at)),
  ])
}

// All have one edition, so that often the folders over a file are all that differs.
test "every small plan with folders around one file agrees with the model" {
  add = [File.app, :two, :inner].map(file => Action.adds(file, Edition { bytes: 1, label: :v1 }))
  kinds: List<List<Action>> = [
    [add[0]],
    [add[1]],
    [add[2]],
    [add[2], add[1]],
    [:reads(:lib), :reads(:file(:inner))],
    [:deletes(:file(:inner))],
  ]

  second_layer_at = each(1, 2)
  sketches = List.filled_by(4, i => Sketch {
    opens_layer: i == 0 or i == second_layer_at or i == 3,
    seconds: 1,
    actions: kinds[each(0..kinds.size)],
  })

  // This raises the second of those layers above the first.
  expect_moves(plan_of(build([], sketches)), [(:up, u8(3 + second_layer_at))])
}

// Readers that have moved together are compared together, so these plans have many of them. No step
// deletes /app/lib/one, so they can be built in any order.
test "the flags between any two orders of many readers agree with the model" (seed: u32) {
  var rng = random.new(seed)
  files = [File.app, :two, :inner]
  sketches = List.filled_by(9, _ => {
    actions = List.filled_by(rng.between(1, 2), _ => match rng.below(8) {
      0 | 1 | 2 => Action.reads(:lib)
      3 => Action.reads(:file(:app))
      4 => Action.deletes(:file(files[rng.between(1, 2)]))
      else => Action.adds(files[rng.below(3)], Edition { bytes: u8(rng.below(4) / 3), label: :v1 })
    })

    Sketch { opens_layer: false, seconds: 1, actions }
  })

  steps = flat(build([], sketches))
  var order = copy steps
  for _ in 0..4 {
    cuts = List.filled_by(3, _ => rng.between(1, order.size)).sorted()
    order = order[..cuts[0]] + order[cuts[1]..cuts[2]] + order[cuts[0]..cuts[1]] + order[cuts[2]..]
    expect_flags(plan.parse(plan_of([steps]).text()), plan.parse(plan_of([order]).text()), steps)
  }
}

test "two steps that add one file, in every pair of editions, agree with the model" {
  adders = List.filled_by(2, _ => {
    label: Label? = each(none, some(Label.v1), some(Label.v2))
    Action.adds(:one, Edition { bytes: u8(each(1, 2)), label })
  })

  actions = adders + [Action.reads(:lib)]
  sketches = actions.map(action => Sketch { opens_layer: true, seconds: 1, actions: [action] })

  // This raises the second adder's layer above the first's.
  expect_moves(plan_of(build([], sketches)), [(:up, u8(4))])
}

test "every change to a source, against every two sources that are read, agrees with the model" {
  sketches = List.filled_by(2, _ => Sketch {
    opens_layer: true,
    seconds: 1,
    actions: [:reads_source(each(Source.all))],
  })

  change = Change.source(each(Source.all))
  layers = build([], sketches)
  listed = ModelPlan { layers, updates: [ModelUpdate { is_patch: true, changes: [change] }] }
  if flat(layers).any(step => step.is_changed_by(change)) {
    expect_moves(listed, [(:up, u8(4))])
  } else {
    expect plan.parse(listed.text()) fails Mistake { .. }
  }
}

test "every place as private and as changed, against every file added, agrees with the model" {
  places = File.all.map(file => Place.file(file)) + [Place.lib]
  place = places[each(0..places.size)]
  addition = Action.adds(each(File.all), Edition { bytes: 2, label: none })
  actions: List<Action> = each([addition], [addition, :deletes(place)])
  layers = build([], [Sketch { opens_layer: true, seconds: 2, actions }])
  patch = ModelUpdate { is_patch: true, changes: [:file(place)] }
  expect_moves(plan_of(layers, [place], [patch]), [(:up, u8(2))])
}

test "a plan opens just when each path that's read covers a file by then" (
  absent: List<Place>,
  actions: List<List<Action>>,
) {
  var steps: List<ModelStep> = [base_step(absent.first_items(2))], can_be_built = true
  for i, own in actions.first_items(3) {
    if own.any(action => is_unmet(action, run(steps))) { can_be_built = false }
    steps.push(ModelStep { name: "S{i}", seconds: 1, actions: own })
  }

  if can_be_built {
    expect plan.parse(plan_of([steps]).text()) succeeds
  } else {
    expect plan.parse(plan_of([steps]).text()) fails Mistake { .. }
  }
}

// A file that one layer ships, and that a report should leave out.
data Hidden { file: File, layer: Size, bytes: Int }

fn Hidden.is_told_by(self, text: Str) -> Bool {
  text.starts_with("{@file.path} (")
    and (text.contains("ships in layer {@layer + 1},") or not text.contains("ships in layer"))
}

fn expect_left_out(report: [Line], whole: [Line], hidden: [Hidden]) {
  remaining = whole.filter(line => not hidden.any(each => each.is_told_by(line.text)))
  expect remaining.size == whole.size - hidden.size
  if hidden.is_empty() {
    expect report == remaining
    return
  }

  count = if hidden.size == 1 { "1 file" } else { "{hidden.size} files" }
  total = format_size(hidden.sum(each => each.bytes))
  expect report.size == remaining.size + 1 and report[..remaining.size] == remaining
  expect report[remaining.size].text == "Hidden: {count} under 1 MB, {total} in all."
}

test "what's hidden from Leftovers and each layer's details agrees with the model" (
  sketches: List<Sketch>,
  private: List<Place>,
) {
  // With these, drawn sizes fall on both sides of 1 MB, and on 999,999 and 1,000,000 bytes.
  unit = each(8000, 999_999, 1_000_000)
  model = plan_of(build([], sketches.first_items(8)), private.first_items(2))
  opened = plan.parse(model.text(unit))
  (layout, layers) = (opened.outline.layout, model.layers)
  shipments = Analysis.new(layout, opened).shipments

  var leftovers = List<Hidden>()
  for index, layer in layers {
    small = run(layer)
      .map((file, held) => Hidden { file, layer: index, bytes: held.bytes * unit })
      .filter(each => each.bytes <= 999_999 and not model.is_private(each.file))
    expect_left_out(
      reports.layer_details(layout, shipments[index], index, hides_small: true),
      reports.layer_details(layout, shipments[index], index, hides_small: false),
      small,
    )

    later = flat(copy layers[index + 1..])
    leftovers.append(small.filter(each => later.any(step => step.writes(each.file))))
  }

  expect_left_out(
    reports.leftovers(layout, shipments, hides_small: true),
    reports.leftovers(layout, shipments, hides_small: false),
    leftovers,
  )
}

// A path that a step uses, as its line names it. A file that the step adds and then deletes is left
// to the line that deletes it.
type Use = reads | adds | deletes

fn ModelStep.used_paths(self) -> List<(Use, Text)> {
  @actions.filter_map(action => match action {
    :reads(place) => some((Use.reads, copy place.path()))
    :reads_source(_) => none
    :adds(file, _) => if run([self]).has(file) { some((Use.adds, copy file.path)) } else { none }
    :deletes(place) => some((Use.deletes, copy place.path()))
  })
}

fn must_keep_order(upper: ModelStep, lower: ModelStep) -> Bool {
  upper.name == "S" or upper.used_paths().any(((use, path)) => {
    lower.used_paths().any(((other_use, other)) => {
      overlap = "{path}/".starts_with("{other}/") or "{other}/".starts_with("{path}/")
      overlap and (use != other_use or use is :adds)
    })
  })
}

fn expect_ties(listed: ModelPlan) {
  (steps, model) = (plan.parse(listed.text()).outline.layout.steps, flat(listed.layers))
  found = Ties.new(steps, ties.users_by_path(steps))
  for lower in 0..steps.size {
    for upper in 0..lower {
      is_tied = must_keep_order(model[upper], model[lower])
      expect found.has(upper, lower) == is_tied and found.has(lower, upper) == is_tied
    }
  }
}

test "the steps that have to keep their order are the model's" (sketches: List<Sketch>) {
  expect_ties(plan_of(build([], sketches.first_items(8))))
}

test "every two uses of every two paths are tied as in the model" {
  places = File.all.map(file => Place.file(file)) + [Place.lib]
  additions = File.all.map(file => Action.adds(file, Edition { bytes: 1, label: none }))
  actions = places.map(place => Action.reads(place))
    + places.map(place => Action.deletes(place))
    + additions
    + [Action.reads_source(:src)]
  kinds: List<List<Action>> = actions.map(action => [copy action])
    + [[additions[2], :deletes(:lib)], [:deletes(:lib), additions[2]]]

  sketches = List.filled_by(2, _ => Sketch {
    opens_layer: true,
    seconds: 1,
    actions: kinds[each(0..kinds.size)],
  })

  expect_ties(plan_of(build([], sketches)))
}

// Every order of these steps in which those that have to keep their order do.
fn allowed_orders(steps: [ModelStep]) -> List<List<ModelStep>> {
  if steps.is_empty() { return [[]] }
  var orders = List<List<ModelStep>>()
  for at, first in steps {
    if steps[..at].any(upper => must_keep_order(upper, first)) { continue }
    for rest in allowed_orders(steps[..at] + steps[at + 1..]) { orders.push([copy first] + rest) }
  }

  orders
}

test "an order that keeps the ties can be taken, breaks no rule of a move and has no flags" (
  absent: List<Place>,
  sketches: List<Sketch>,
) {
  listed = plan_of(build(absent.first_items(2), sketches.first_items(4)))
  (opened, steps) = (plan.parse(listed.text()), flat(listed.layers))
  present = opened.outline.layout.steps
  found = Ties.new(present, ties.users_by_path(present))
  for order in allowed_orders(steps) {
    layers = order.chunks(2).map(layer => copy layer)
    var revised = copy opened
    expect found.allow(order.map(step => position(steps, step)))
    revised.outline.rearrange(layers.map(layer => layer.map(step => position(steps, step))))
    expect layers_of(revised, steps) == layers and refusals(steps, order) == []
    expect changes.between(present, revised.outline.layout.steps).count() == 0
  }
}

fn groupings(order: [ModelStep]) -> List<Layers> {
  if order.is_empty() { return [[]] }
  var found = List<Layers>()
  for size in 1..=order.size {
    for rest in groupings(order[size..]) { found.push([copy order[..size]] + rest) }
  }

  found
}

fn ModelPlan.lets_private_file_linger(self, layers: Layers) -> Bool {
  layers.size.any_below(index => run(layers[index]).any((file, _) => {
    @is_private(file) and layers[index + 1..].any(later => later.any(step => step.writes(file)))
  }))
}

// The index of each step's layer, and its place in that layer.
fn places(layers: Layers) -> Map<Text, (Size, Size)> {
  var found = Map<Text, (Size, Size)>()
  for index, layer in layers {
    for place, step in layer { found[step.name] = (index, place) }
  }

  found
}

fn disturbed_pairs(before: Layers, after: Layers) -> Int {
  (was, now) = (places(before), places(after))
  was.keys().sum(one => was.keys().count(other => {
    regrouped = (was[one].0 == was[other].0) != (now[one].0 == now[other].0)
    was[one] < was[other] and (now[one] > now[other] or regrouped)
  }))
}

// Returns the amounts that rank these layers, for each goal. Less is better.
fn ModelPlan.ranks(self, layers: Layers) -> List<List<Int>> {
  sizes = layers.map(layer => size_of([layer]))
  var seconds = 0, patch_seconds = 0, bytes = 0
  for update in @updates {
    first = layers.find_where(layer => layer.any(step => update.touches(step))) else panic("lost")
    rebuilding = layers[first..].sum(layer => layer.sum(step => step.seconds))
    seconds += rebuilding
    if update.is_patch { patch_seconds += rebuilding }
    bytes += sizes[first..].sum()
  }

  (image, disturbed) = (sizes.sum(), disturbed_pairs(@layers, layers))
  Goal.all.map(goal => match goal {
    :downloads => [bytes, seconds, image, disturbed]
    :rebuilding => [seconds, bytes, image, disturbed]
    :patches => [patch_seconds, seconds, bytes, image, disturbed]
  })
}

// Returns the best rank for each goal, among the allowed groupings of these orders.
fn ModelPlan.best_ranks(self, orders: [List<ModelStep>]) -> List<List<Int>> {
  ranks = orders
    .flat_map(order => groupings(order))
    .filter(layers => not @lets_private_file_linger(layers))
    .map(layers => @ranks(layers))
  Goal.all.map(
    goal => ranks.map(each => copy each[Int(goal)]).min() else panic("one layer is allowed")
  )
}

// Returns the arrangement's layers, once it's seen to keep the rules for a suggestion.
fn ModelPlan.expect_allowed(self, arrangement: Arrangement) -> Layers {
  steps = flat(@layers)
  layers = arrangement.map(layer => layer.map(at => copy steps[at]))
  order = flat(layers)
  expect order.size == steps.size and steps.all(step => order.has(step))
  for lower, step in steps {
    for upper in steps[..lower] {
      expect position(order, upper) < position(order, step) or not must_keep_order(upper, step)
    }
  }

  expect not @lets_private_file_linger(layers)
  layers
}

fn ModelPlan.summaries(self) -> List<Summary> {
  opened = plan.parse(@text())
  users = ties.users_by_path(opened.outline.layout.steps)
  summaries.summarize(opened, users, Ties.new(opened.outline.layout.steps, users))
}

// Unlike generated plans, these have few enough ties to leave a choice, and amounts so small that
// two choices often cost the same.
fn loose_plan(seed: u32, step_count: Size) -> ModelPlan {
  var rng = random.new(seed)
  files = List.filled_by(3, _ => File.all[rng.below(File.all.size)])
  sketches = List.filled_by(step_count - 1, _ => {
    actions = List.filled_by(rng.below(3), _ => {
      file = files[rng.below(files.size)]
      match rng.below(5) {
        0 => Action.reads(:file(file))
        1 | 2 => Action.deletes(:file(file))
        else => Action.adds(file, Edition { bytes: u8(rng.below(4)), label: none })
      }
    })

    Sketch { opens_layer: rng.chance(0.6), seconds: u8(rng.below(4)), actions }
  })

  layers =
    build(if rng.chance(0.8) { [:file(:key), :file(:app), :file(:cache)] } else { [] }, sketches)
  steps = flat(layers)
  updates = List.filled_by(rng.below(2 * step_count), _ => ModelUpdate {
    is_patch: rng.chance(0.5),
    changes: List.filled_by(
      rng.between(1, 2),
      _ => Change.reruns(steps[rng.below(step_count)].name),
    ),
  })

  ModelPlan { layers, private: files[..rng.below(3)].map(file => Place.file(file)), updates }
}

test "with few steps, the arrangement that's found is the best of all that are allowed" (
  seed: u32,
) {
  listed = loose_plan(seed, each(1, 4, 6))
  best = listed.best_ranks(allowed_orders(flat(listed.layers)))
  for goal in Goal.all {
    layers = listed.expect_allowed(exact.best_arrangement(listed.summaries(), goal))
    expect listed.ranks(layers)[Int(goal)] == best[Int(goal)]
  }
}

test "an order is given the best of its allowed groupings" (seed: u32, choice: u16) {
  listed = loose_plan(seed, 7)
  steps = flat(listed.layers)
  orders = allowed_orders(steps)
  order = orders[choice % orders.size]
  best = listed.best_ranks([order])
  for goal in Goal.all {
    settled = grouping.settle(listed.summaries(), order.map(step => position(steps, step)), goal)
    layers = listed.expect_allowed(settled.arrangement)
    rank = listed.ranks(layers)[Int(goal)]
    expect rank <= best[Int(goal)] and rank == listed.best_ranks([flat(layers)])[Int(goal)]
  }
}

test "the search for many steps keeps the rules, and does at least as well as regrouping" (
  seed: u32,
) {
  listed = loose_plan(seed, each(1, 4, 7))
  regrouped = listed.best_ranks([flat(listed.layers)])
  for goal in Goal.all {
    layers = listed.expect_allowed(search.good_arrangement(listed.summaries(), goal))
    rank = listed.ranks(layers)[Int(goal)]
    expect rank <= regrouped[Int(goal)] and rank == listed.best_ranks([flat(layers)])[Int(goal)]
  }
}

test "on plans that are small enough to tell, that search nearly always finds the best" {
  var misses = 0
  for seed in 0..50 {
    listed = loose_plan(u32(seed), 10)
    steps = listed.summaries()
    for goal in Goal.all {
      found = listed.expect_allowed(search.good_arrangement(steps, goal))
      best = listed.expect_allowed(exact.best_arrangement(steps, goal))
      if listed.ranks(found)[Int(goal)] != listed.ranks(best)[Int(goal)] { misses += 1 }
    }
  }

  expect misses <= 5
}

// The greedy order is all that the largest plans get, as few moves can be tried on them.
test "an order that's built from the top keeps the ties" (seed: u32) {
  listed = loose_plan(seed, 20)
  steps = listed.summaries()
  goal = each(Goal.all)
  present = List.filled_by(steps.size, at => Size(at))
  together: Arrangement = present.chunks(each(1, 3, 20)).map(layer => copy layer)
  _ = listed.expect_allowed([greedy.order(steps, goal, together)])
}

test "suggestions for plans on either side of 14 steps agree with the model" (seed: u32) {
  listed = loose_plan(seed, each(8, 15, 20))
  (opened, steps) = (plan.parse(listed.text()), flat(listed.layers))
  for goal, suggestion in suggestions.suggest(opened) {
    layers = layers_of(suggestion.plan, steps)
    _ = listed.expect_allowed(layers.map(layer => layer.map(step => position(steps, step))))
    expect suggestion.is_present == (layers == listed.layers)
    expect_analysis(suggestion.plan, ModelPlan { ..listed, layers })
    expect plan.parse(suggestion.plan.text()).outline == suggestion.plan.outline
    if not listed.lets_private_file_linger(listed.layers) {
      expect listed.ranks(layers)[goal] <= listed.ranks(listed.layers)[goal]
    }
  }
}
