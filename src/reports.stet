// The wording of the reports that appear beside the outline.
import ./amounts { format_size }
import ./image { Content, Step }
import ./layout { Layout }
import ./outline { Refusal }
import ./shipping { Shipment }

// How much attention a line calls for.
pub type Tone = plain | heading | muted | good | warning | alarm

pub data Line { text: Text, tone: Tone = :plain }

// The tone for a cost that has gone from `before` to `now`.
pub fn trend(before: Int, now: Int) -> Tone {
  if now < before { :good } else if now > before { :warning } else { :plain }
}

fn describe(content: Content) -> Text {
  match content.version {
    :labeled(label) => "{label}, {format_size(content.bytes)}"
    :made_by(_) => format_size(content.bytes)
  }
}

pub fn step_details(step: Step) -> List<Line> {
  [Line { text: step.name, tone: :heading }]
    + step.sources.map(path => Line { text: "reads   {path} (a source)" })
    + step.needs.map(path => Line { text: "reads   {path}" })
    + step.adds.map((path, content) => Line { text: "adds    {path} ({describe(content)})" })
    + step.deletes.map(path => Line { text: "deletes {path}" })
}

pub fn layer_details(layout: Layout, shipment: Shipment, index: Size) -> List<Line> {
  count = shipment.files.size.with_noun("file", "files")
  [Line { text: "Layer {index + 1} ships {count}", tone: :heading }]
    + shipment.files.map((path, content) => if shipment.lingering.has(path) {
      Line { text: "{path} ({describe(content)}), {fate(layout, shipment, path)}", tone: :warning }
    } else {
      Line { text: "{path} ({describe(content)})" }
    })
}

// Says what later layers do with a file that this layer ships.
fn fate(layout: Layout, shipment: Shipment, path: Text) -> Text {
  at = shipment.lingering.get(path) else return "and is in the final image"
  verb = if layout.steps[at].adds.has(path) { "replaced" } else { "deleted" }
  "though {verb} in layer {layout.layer_index(at) + 1} by “{layout.steps[at].name}”"
}

// Lists the private files that are shipped, and then the other files that linger, largest first.
pub fn leftovers(layout: Layout, shipments: [Shipment]) -> List<Line> {
  var private = List<Line>(), others = List<(Size, Line)>()
  for index, shipment in shipments {
    exposed = Set.of(shipment.exposed)
    for path, content in shipment.files {
      if not exposed.has(path) and not shipment.lingering.has(path) { continue }
      text =
        "{path} ({describe(content)}) ships in layer {index + 1}, {fate(layout, shipment, path)}"
      if exposed.has(path) {
        private.push(Line { text: "Private: {text}", tone: :alarm })
      } else {
        others.push((content.bytes, Line { text }))
      }
    }
  }

  if private.is_empty() {
    private.push(Line { text: "No layer ships a private file.", tone: :good })
  }

  others.sort_by_int(((bytes, _)) => -bytes)
  private + others.map(((_, line)) => copy line)
}

pub fn refusal(reason: Refusal) -> Line {
  text = match reason {
    :before_maker(reader, maker, path) => "“{reader}” needs {path}, which “{maker}” makes"
    :after_deletion(reader, path) => "{path} would be deleted before “{reader}” reads it"
  }

  Line { text: "Not moved: {text}.", tone: :alarm }
}
