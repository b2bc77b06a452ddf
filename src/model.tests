// A slow model of the program. It's written from the words of SPEC.md, README.md and NOTES.md, and
// uses none of the program's rules. The tests in model/ compare the two.
import ./moves { Move }
import ./outline { Refusal }
import ./ranking { Goal }

// --- Plans ---

// With so few files, steps often meet on one.
pub table File | path: Str {
  key          | "/key"
  app          | "/app"
  one          | "/app/lib/one"
  two          | "/app/lib/two"
  inner        | "/app/lib/two/inner"
  cache        | "/app-cache"
}

// What a line may name in the image. No step adds /app/lib itself.
pub type Place = file(File) | lib

pub table files_in(place: Place) -> List<File> {
  :file(:app) => [:app, :one, :two, :inner]
  :file(:two) => [:two, :inner]
  :file(file) => [file]
  :lib        => [:one, :two, :inner]
}

pub fn Place.path(self) -> Str {
  if self is :file(file) { file.path } else { "/app/lib" }
}

pub table Source | path: Str {
  top            | "."
  src            | "src"
  app            | "src/app"
  main           | "src/app/main.c"
  apple          | "src/apple"
  lock           | "src.lock"
}

// The source itself, and those that are inside it.
pub table sources_in(source: Source) -> List<Source> {
  :top => Source.all
  :src => [:src, :app, :main, :apple]
  :app => [:app, :main]
  else => [source]
}

pub type Label = v1 | v2

pub data Edition { bytes: u8, label: Label? }

pub type Action = reads(Place) | reads_source(Source) | adds(File, Edition) | deletes(Place)

pub data ModelStep { name: Text, seconds: Int, actions: List<Action> }

pub type Layers = List<List<ModelStep>>

// A line of an update. A step is rerun by its name.
pub type Change = file(Place) | source(Source) | reruns(Text)

pub data ModelUpdate { is_patch: Bool, changes: List<Change> }

pub data ModelPlan { layers: Layers, private: List<Place> = [], updates: List<ModelUpdate> = [] }

pub fn flat(layers: Layers) -> List<ModelStep> { layers.flat_map(layer => copy layer) }

pub fn position(steps: [ModelStep], step: ModelStep) -> Size { steps.find(step) else panic("lost") }

pub fn layer_of(layers: Layers, step: ModelStep) -> Size {
  layers.find_where(layer => layer.has(step)) else panic("lost")
}

// --- What steps leave and read ---

// A file with no label differs from any other step's.
pub data Held { bytes: Int, version: Text }

pub type Image = Map<File, Held>

pub fn run(steps: [ModelStep]) -> Image {
  var image: Image = Map()
  for step in steps {
    for action in step.actions {
      if action is :adds(file, Edition { bytes, label }) {
        version = if label is some(text) { "{text}" } else { "from {step.name}" }
        image[file] = Held { bytes, version }
      }

      if action is :deletes(place) { image.retain((file, _) => not files_in(place).has(file)) }
    }
  }

  image
}

pub fn ModelStep.reads(self, file: File) -> Bool {
  @actions.any(action => action is :reads(place) and files_in(place).has(file))
}

pub fn ModelStep.writes(self, file: File) -> Bool {
  @actions.any(action => match action {
    :reads(_) | :reads_source(_) => false
    :adds(added, _) => added == file
    :deletes(place) => files_in(place).has(file)
  })
}

// The files that this step finds when it reads.
pub fn reading(steps: [ModelStep], reader: ModelStep) -> Image {
  var image = run(steps[..position(steps, reader)])
  image.retain((file, _) => reader.reads(file))
  image
}

pub fn is_unmet(action: Action, present: Image) -> Bool {
  action is :reads(place) and not files_in(place).any(file => present.has(file))
}

// --- Moves ---

// A step, or the layer that holds it.
pub data Selection { step: ModelStep, is_layer: Bool }

// One for each row of the outline, from the top.
pub fn selections(layers: Layers) -> List<Selection> {
  layers.flat_map(layer => {
    [Selection { step: layer[0], is_layer: true }]
      + layer.map(step => Selection { step, is_layer: false })
  })
}

// Where a move would put the steps, if nothing could refuse it.
pub fn proposal(layers: Layers, move: Move, selected: Selection) -> Layers {
  index = layer_of(layers, selected.step)
  place = position(layers[index], selected.step)
  var next = copy layers
  match move {
    :up if selected.is_layer => if index > 0 { next.swap(index - 1, index) }
    :up if place > 0 => next[index].swap(place - 1, place)
    :up => {
      step = next[index].remove(0)
      if index > 0 { next[index - 1].push(step) } else { next.insert(0, [step]) }
    }
    :down => next = upside_down(proposal(upside_down(layers), :up, selected))
    :split => {
      rest = next[index].split_off(place)
      next.insert(index + 1, rest)
    }
    :merge => if index > 0 {
      merged = next.remove(index)
      next[index - 1].append(merged)
    }
  }

  next.filter(layer => not layer.is_empty())
}

fn upside_down(layers: Layers) -> Layers { layers.reversed().map(layer => layer.reversed()) }

// Every reason to refuse a change from one order to the other.
pub fn refusals(before: [ModelStep], after: [ModelStep]) -> List<Refusal> {
  var reasons = List<Refusal>()
  for at, reader in before {
    (had, has) = (reading(before, reader), reading(after, reader))
    passed = before[..at].filter(step => position(after, step) > position(after, reader))
    for file in File.all.filter(file => had.has(file) or has.has(file)) {
      if not has.has(file) { reasons.push(:after_deletion(reader.name, file.path)) }
      for maker in passed.filter(step => run([step]).has(file)) {
        reasons.push(:before_maker(reader.name, maker.name, file.path))
      }
    }
  }

  reasons
}

// --- Flags ---

// Returns those of the files that differ between two runs of steps.
pub fn flagged_files(files: [File], before: [ModelStep], after: [ModelStep]) -> List<File> {
  (had, has) = (run(before), run(after))
  files.filter(file => {
    had.get(file) != has.get(file)
      or (has.has(file) and overwriters(before, file) != overwriters(after, file))
  })
}

// The later steps that have added a folder around this file, since it was last added.
fn overwriters(steps: [ModelStep], file: File) -> Set<Text> {
  var names = Set<Text>()
  for step in reverse steps {
    added = step.actions.filter_map(action => if action is :adds(each, _) { each } else { none })
    if added.has(file) { break }
    if added.any(folder => files_in(:file(folder)).has(file)) { names.add(step.name) }
  }

  names
}

// Returns whether a flag about folders is for a new danger, and the steps that it may name. A new
// danger is never reported as one that has gone.
pub fn changed_overwriters(
  before: [ModelStep],
  after: [ModelStep],
  file: File,
) -> (Bool, Set<Text>) {
  (did, does) = (overwriters(before, file), overwriters(after, file))
  if did.has_all(does) { (false, did.difference(does)) } else { (true, does.difference(did)) }
}

// --- Shipping and private files ---

pub fn size_of(layers: [List<ModelStep>]) -> Int {
  layers.sum(layer => run(layer).values().sum(held => held.bytes))
}

// The first step of a later layer to delete or replace the file, which lingers if there is one.
pub fn next_writer(layers: Layers, index: Size, file: File) -> ModelStep? {
  copy flat(copy layers[index + 1..]).first_where(step => step.writes(file))
}

fn ModelPlan.is_private(self, file: File) -> Bool {
  @private.any(place => files_in(place).has(file))
}

pub fn ModelPlan.exposed(self, layer: [ModelStep]) -> List<File> {
  run(layer).keys().filter(file => @is_private(file))
}

// --- What the history costs ---

pub fn ModelStep.is_changed_by(self, change: Change) -> Bool {
  match change {
    :file(place) => @actions.any(action => action is :adds(file, _) and files_in(place).has(file))
    :source(changed) => @actions.any(action => {
      action is :reads_source(source)
        and (sources_in(source).has(changed) or sources_in(changed).has(source))
    })
    :reruns(name) => name == @name
  }
}

pub fn ModelUpdate.touches(self, step: ModelStep) -> Bool {
  @changes.any(change => step.is_changed_by(change))
}

// Returns the first layer that an update rebuilds, and the milliseconds and bytes from there on.
pub fn charge(layers: Layers, update: ModelUpdate) -> (Size, Int, Int) {
  first = layers.find_where(layer => layer.any(step => update.touches(step))) else panic("lost")
  (first, flat(copy layers[first..]).sum(step => step.seconds * 1000), size_of(layers[first..]))
}

// --- Suggestions ---

// A path that a step uses, as its line names it. A file that the step adds and then deletes is left
// to the line that deletes it.
type Use = reads | adds | deletes

fn ModelStep.used_paths(self) -> List<(Use, Text)> {
  @actions.filter_map(action => match action {
    :reads(place) => some((Use.reads, copy place.path()))
    :reads_source(_) => none
    :adds(file, _) => if run([self]).has(file) { some((Use.adds, copy file.path)) } else { none }
    :deletes(place) => some((Use.deletes, copy place.path()))
  })
}

pub fn must_keep_order(upper: ModelStep, lower: ModelStep) -> Bool {
  upper.name == "S" or upper.used_paths().any(((use, path)) => {
    lower.used_paths().any(((other_use, other)) => {
      overlap = "{path}/".starts_with("{other}/") or "{other}/".starts_with("{path}/")
      overlap and (use != other_use or use is :adds)
    })
  })
}

// Every order of these steps in which those that have to keep their order do.
pub fn allowed_orders(steps: [ModelStep]) -> List<List<ModelStep>> {
  if steps.is_empty() { return [[]] }
  var orders = List<List<ModelStep>>()
  for at, first in steps {
    if steps[..at].any(upper => must_keep_order(upper, first)) { continue }
    for rest in allowed_orders(steps[..at] + steps[at + 1..]) { orders.push([copy first] + rest) }
  }

  orders
}

fn groupings(order: [ModelStep]) -> List<Layers> {
  if order.is_empty() { return [[]] }
  var found = List<Layers>()
  for size in 1..=order.size {
    for rest in groupings(order[size..]) { found.push([copy order[..size]] + rest) }
  }

  found
}

pub fn ModelPlan.lets_private_file_linger(self, layers: Layers) -> Bool {
  layers.size.any_below(index => run(layers[index]).any((file, _) => {
    @is_private(file) and layers[index + 1..].any(later => later.any(step => step.writes(file)))
  }))
}

// The index of each step's layer, and its place in that layer.
fn places(layers: Layers) -> Map<Text, (Size, Size)> {
  var found = Map<Text, (Size, Size)>()
  for index, layer in layers {
    for place, step in layer { found[step.name] = (index, place) }
  }

  found
}

fn disturbed_pairs(before: Layers, after: Layers) -> Int {
  (was, now) = (places(before), places(after))
  was.keys().sum(one => was.keys().count(other => {
    regrouped = (was[one].0 == was[other].0) != (now[one].0 == now[other].0)
    was[one] < was[other] and (now[one] > now[other] or regrouped)
  }))
}

// Returns the amounts that rank these layers, for each goal. Less is better.
pub fn ModelPlan.ranks(self, layers: Layers) -> List<List<Int>> {
  sizes = layers.map(layer => size_of([layer]))
  var seconds = 0, patch_seconds = 0, bytes = 0
  for update in @updates {
    first = layers.find_where(layer => layer.any(step => update.touches(step))) else panic("lost")
    rebuilding = layers[first..].sum(layer => layer.sum(step => step.seconds))
    seconds += rebuilding
    if update.is_patch { patch_seconds += rebuilding }
    bytes += sizes[first..].sum()
  }

  (image, disturbed) = (sizes.sum(), disturbed_pairs(@layers, layers))
  Goal.all.map(goal => match goal {
    :downloads => [bytes, seconds, image, disturbed]
    :rebuilding => [seconds, bytes, image, disturbed]
    :patches => [patch_seconds, seconds, bytes, image, disturbed]
  })
}

// Returns the best rank for each goal, among the allowed groupings of these orders.
pub fn ModelPlan.best_ranks(self, orders: [List<ModelStep>]) -> List<List<Int>> {
  ranks = orders
    .flat_map(order => groupings(order))
    .filter(layers => not @lets_private_file_linger(layers))
    .map(layers => @ranks(layers))
  Goal.all.map(
    goal => ranks.map(each => copy each[Int(goal)]).min() else panic("one layer is allowed")
  )
}

// --- Hiding ---

// A file that one layer ships, and that a report should leave out.
pub data Hidden { file: File, layer: Size, bytes: Int }

// Returns what's hidden of this layer's files, if each size stands for that many times `unit`
// bytes.
pub fn ModelPlan.hidden(self, index: Size, unit: Int) -> List<Hidden> {
  run(@layers[index])
    .map((file, held) => Hidden { file, layer: index, bytes: held.bytes * unit })
    .filter(each => each.bytes <= 999_999 and not @is_private(each.file))
}

// --- How a plan is written ---

// Each size is written as that many times `unit` bytes.
pub fn ModelPlan.text(self, unit: Int = 1) -> Text {
  var text = @private.map(place => "private {place.path()}\n").join("")
  for layer in @layers {
    text.add("layer\n")
    for step in layer {
      // Updates are written between the steps, from where a save has to move them.
      if @updates.get(position(flat(@layers), step)) is some(update) { text.add(update.text()) }
      text.add(step.text(unit))
    }
  }

  for update in @updates[min(flat(@layers).size, @updates.size)..] { text.add(update.text()) }
  text
}

fn ModelStep.text(self, unit: Int) -> Text {
  lines = @actions.map(action => match action {
    :reads(place) => "reads {place.path()}\n"
    :reads_source(source) => "reads {source.path}\n"
    :adds(file, edition) =>
      "adds {file.path} {edition.bytes * unit} {edition.label?.name else ""}\n"
    :deletes(place) => "deletes {place.path()}\n"
  })

  "step {@name}\ntakes {@seconds}s\n{lines.join("")}"
}

fn ModelUpdate.text(self) -> Text {
  lines = @changes.map(change => match change {
    :file(place) => "changes {place.path()}\n"
    :source(source) => "changes {source.path}\n"
    :reruns(name) => "reruns {name}\n"
  })

  "{if @is_patch { "patch" } else { "update" }} U\n{lines.join("")}"
}
