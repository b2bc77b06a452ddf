// The wording of the reports that appear beside the outline.
import ./amounts { format_size }
import ./image { Content, Step }
import ./outline { Refusal }

// How much attention a line calls for.
pub type Tone = plain | heading | muted | good | warning | alarm

pub data Line { text: Text, tone: Tone = :plain }

fn describe(content: Content) -> Text {
  match content.version {
    :labeled(label) => "{label}, {format_size(content.bytes)}"
    :made_by(_) => format_size(content.bytes)
  }
}

pub fn step_details(step: Step) -> List<Line> {
  [Line { text: step.name, tone: :heading }]
    + step.sources.map(path => Line { text: "reads   {path} (a source)" })
    + step.needs.map(path => Line { text: "reads   {path}" })
    + step.adds.map((path, content) => Line { text: "adds    {path} ({describe(content)})" })
    + step.deletes.map(path => Line { text: "deletes {path}" })
}

pub fn layer_details(index: Size, files: image.Files) -> List<Line> {
  [Line { text: "Layer {index + 1} ships {files.size.with_noun("file", "files")}", tone: :heading }]
    + files.map((path, content) => Line { text: "{path} ({describe(content)})" })
}

pub fn refusal(reason: Refusal) -> Line {
  text = match reason {
    :before_maker(reader, maker, path) => "“{reader}” needs {path}, which “{maker}” makes"
    :after_deletion(reader, path) => "{path} would be deleted before “{reader}” reads it"
  }

  Line { text: "Not moved: {text}.", tone: :alarm }
}
