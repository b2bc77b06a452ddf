// The wording of the reports that appear beside the outline.
import ./amounts { format_size, format_time }
import ./changes { Changes, Difference, InputChange, Overwrite }
import ./hiding { FileLine }
import ./history { Charge, Cost, Update }
import ./image { Content, Step }
import ./layout { Layout }
import ./lines { Line }
import ./outline { Refusal }
import ./shipping { Shipment }

fn describe(content: Content) -> Text {
  match content.version {
    :labeled(label) => "{label}, {format_size(content.bytes)}"
    :made_by(_) => format_size(content.bytes)
  }
}

pub fn step_details(step: Step) -> List<Line> {
  [Line { text: step.name, tone: :heading }]
    + step.sources.map(path => Line { text: "reads   {path} (a source)" })
    + step.needs.map(path => Line { text: "reads   {path}" })
    + step.adds.map((path, content) => Line { text: "adds    {path} ({describe(content)})" })
    + step.deletes.map(path => Line { text: "deletes {path}" })
}

pub fn layer_details(
  layout: Layout,
  shipment: Shipment,
  index: Size,
  hides_small: Bool,
) -> List<Line> {
  exposed = Set.of(shipment.exposed)
  files = shipment.files.map((path, content) => {
    line = if shipment.lingering.has(path) {
      Line { text: "{path} ({describe(content)}), {fate(layout, shipment, path)}", tone: :warning }
    } else {
      Line { text: "{path} ({describe(content)})" }
    }

    FileLine { line, bytes: content.bytes, is_private: exposed.has(path) }
  })

  count = shipment.files.size.with_noun("file", "files")
  [Line { text: "Layer {index + 1} ships {count}", tone: :heading }]
    + file_lines(files, hides_small)
}

// Says what later layers do with a file that this layer ships.
fn fate(layout: Layout, shipment: Shipment, path: Text) -> Text {
  at = shipment.lingering.get(path) else return "and is in the final image"
  verb = if layout.steps[at].adds.has(path) { "replaced" } else { "deleted" }
  "though {verb} in layer {layout.layer_index(at) + 1} by “{layout.steps[at].name}”"
}

// Lists the private files that are shipped, and then the other files that linger, largest first.
pub fn leftovers(layout: Layout, shipments: [Shipment], hides_small: Bool) -> List<Line> {
  var private = List<Line>(), others = List<FileLine>()
  for index, shipment in shipments {
    exposed = Set.of(shipment.exposed)
    for path, content in shipment.files {
      if not exposed.has(path) and not shipment.lingering.has(path) { continue }
      text =
        "{path} ({describe(content)}) ships in layer {index + 1}, {fate(layout, shipment, path)}"
      if exposed.has(path) {
        private.push(Line { text: "Private: {text}", tone: :alarm })
      } else {
        others.push(FileLine { line: Line { text }, bytes: content.bytes, is_private: false })
      }
    }
  }

  if private.is_empty() {
    private.push(Line { text: "No layer ships a private file.", tone: :good })
  }

  others.sort_by_int(file => -file.bytes)
  private + file_lines(others, hides_small)
}

// The lines of the files that aren't hidden, and then one about those that are.
fn file_lines(take files: List<FileLine>, hides_small: Bool) -> List<Line> {
  listing = hiding.listing(files, hides_small)
  if listing.hidden_files == 0 { return listing.lines }

  count = listing.hidden_files.with_noun("file", "files")
  text = "Hidden: {count} under 1 MB, {format_size(listing.hidden_bytes)} in all."
  listing.lines + [Line { text, tone: :muted }]
}

// Lists what each update costs in this order, with the security patches first. `before` and `now`
// have a charge for each update.
pub fn replay(updates: [Update], before: [Charge], now: [Charge]) -> List<Line> {
  if updates.is_empty() {
    return [Line { text: "The plan lists no updates.", tone: :muted }]
  }

  var lines: List<Line> = [Line { text: "Rebuild  Download  From layer", tone: :muted }]
  for is_security_patch in [true, false] {
    group = List
      .filled_by(updates.size, i => i)
      .filter(i => updates[i].is_security_patch == is_security_patch)
    if group.is_empty() { continue }

    count = if is_security_patch {
      group.size.with_noun("security patch", "security patches")
    } else {
      group.size.with_noun("other update", "other updates")
    }

    was = history.total(group.map(i => before[i]))
    total = history.total(group.map(i => now[i]))
    lines.push(Line {
      text: "{cost_columns(total)}  {count}{cost_before(was, total)}",
      tone: :heading,
    })

    for i in group { lines.push(update_line(updates[i], before[i].cost, now[i])) }
  }

  lines
}

fn update_line(update: Update, was: Cost, now: Charge) -> Line {
  layer = "{now.first_layer + 1}".pad_start(2)
  is_worse = now.cost.ms > was.ms or now.cost.bytes > was.bytes
  Line {
    text: "{cost_columns(now.cost)}  {layer} {update.title}{cost_before(was, now.cost)}",
    tone: if is_worse { :warning } else if now.cost == was { :plain } else { :good },
  }
}

fn cost_columns(cost: Cost) -> Text {
  format_time(cost.ms).pad_start(7) + format_size(cost.bytes).pad_start(10)
}

// A difference that rounding hides isn't mentioned.
fn cost_before(was: Cost, now: Cost) -> Text {
  if cost_columns(was) == cost_columns(now) {
    ""
  } else {
    " (was {format_time(was.ms)}, {format_size(was.bytes)})"
  }
}

// Warns of what a move has just changed. `since_listed` includes that.
pub fn flag(moved: Changes, since_listed: Changes) -> Line? {
  first = moved.files.first().map(each => file_change(each))
    else try moved.inputs.first().map(each => input_change(each))
  more = if moved.count() > 1 { ", and {moved.count() - 1} more" } else { "" }
  if since_listed.count() == 0 {
    Line { text: "Back as listed: {first}{more}.", tone: :good }
  } else {
    Line { text: "Flagged: {first}{more}.", tone: :alarm }
  }
}

pub fn change_list(changes: Changes) -> List<Line> {
  if changes.count() == 0 {
    return [Line { text: "The final files and their versions are as listed.", tone: :good }]
  }

  changes.files.map(each => Line { text: file_change(each), tone: :alarm })
    + changes.inputs.map(each => Line { text: input_change(each), tone: :warning })
}

fn file_change(difference: Difference) -> Text {
  if difference.overwrite is some(overwrite) { return "{difference.path} {risk(overwrite)}" }
  if difference.before is none { return "{difference.path} is now in the final image" }
  if difference.after is none { return "{difference.path} is gone from the final image" }
  "{difference.path} ends up as {versions(difference)}"
}

fn input_change(change: InputChange) -> Text {
  InputChange { reader, difference } = change
  if difference.overwrite is some(overwrite) {
    return "“{reader}” reads {difference.path}, which {risk(overwrite)}"
  }

  if difference.before is none { return "“{reader}” now also reads {difference.path}" }
  if difference.after is none { return "“{reader}” no longer reads {difference.path}" }
  "“{reader}” reads {difference.path} as {versions(difference)}"
}

fn risk(overwrite: Overwrite) -> Text {
  "{if overwrite.is_new { "may" } else { "no longer may" }} be overwritten by “{overwrite.step}”"
}

fn versions(difference: Difference) -> Text {
  "{version_text(difference.after)} instead of {version_text(difference.before)}"
}

fn version_text(content: Content?) -> Text {
  Content { version, bytes } = content else return "missing"
  match version {
    :labeled(label) => "{label} ({format_size(bytes)})"
    :made_by(step) => "the one from “{step}”"
  }
}

pub fn refusal(reason: Refusal) -> Line {
  text = match reason {
    :before_maker(reader, maker, path) => "“{reader}” needs {path}, which “{maker}” makes"
    :after_deletion(reader, path) => "{path} would be deleted before “{reader}” reads it"
  }

  Line { text: "Not moved: {text}.", tone: :alarm }
}
