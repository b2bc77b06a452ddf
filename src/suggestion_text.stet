// The wording of the dialog that compares the present order with the suggestions.
import unicode
import ./amounts { format_size, format_time }
import ./analysis { Totals }
import ./app { App }
import ./exact
import ./layout { Layout }
import ./lines { Line }
import ./ranking { Goal }
import ./suggestions

const headings: List<Text> = [
  "", "Rebuilding", "Patches", "Downloads", "Image", "Layers", "Private",
]

pub fn lines(app: App) -> List<Line> {
  blank = [Line { text: " " }]
  legend = Goal.all.map(goal => Line { text: "{Int(goal) + 1}  {goal.title}" })
  note = Line { text: "Patches is the rebuilding for security patches alone.", tone: :muted }
  comparison(app) + [note] + blank + legend + blank + warnings(app)
}

fn comparison(app: App) -> List<Line> {
  var rows: List<List<Text>> = [headings, cells("Present", app.layout(), app.analysis.totals)]
  for index, each in app.suggestions {
    mark = if each.is_present { " (present)" } else { "" }
    rows.push(cells("{index + 1}{mark}", each.plan.outline.layout, each.totals))
  }

  alignments = [unicode.Align.left] + List.filled(headings.size - 1, unicode.Align.right)
  var table_lines = unicode.format_table(rows, alignments).lines().map(text => Line { text })
  table_lines[0].tone = :heading
  table_lines
}

fn cells(title: Text, layout: Layout, totals: Totals) -> List<Text> {
  [
    title,
    format_time(totals.history.ms),
    format_time(totals.patch_ms),
    format_size(totals.history.bytes),
    format_size(totals.image_bytes),
    layout.layers().size.with_commas(),
    totals.exposed_files.with_commas(),
  ]
}

fn warnings(app: App) -> List<Line> {
  var found = List<Line>()
  count = app.analysis.value.final_private_files()
  if count > 0 {
    (files, them) = (count.with_noun("private file"), if count == 1 { "it" } else { "them" })
    found.push(Line {
      text: "The final image has {files}. No suggestion can remove {them}.",
      tone: :alarm,
    })
  }

  if not suggestions.are_best(app.plan.value) {
    text = "With more than {exact.max_steps} steps, these may not be the best."
    found.push(Line { text, tone: :warning })
  }

  found
}
