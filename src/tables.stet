// The two tables on the screen: the totals, and the outline.
import extra/term_ui as ui
import ./amounts { format_size, format_time }
import ./analysis { Totals }
import ./app { App }
import ./history
import ./image
import ./lines { Line, Tone, trend }
import ./moves { Row }
import ./widgets { label }

table Measure | title: Str {
  rebuilding  | "Rebuilding"
  downloads   | "Downloads"
  image       | "Image"
  lingering   | "Lingering"
  exposed     | "Private"
}

// Returns the number, of which less is better, and how it's written.
fn Measure.reading(self, totals: Totals) -> (Int, Text) {
  match self {
    :rebuilding => (totals.history.ms, format_time(totals.history.ms))
    :downloads => (totals.history.bytes, format_size(totals.history.bytes))
    :image => (totals.image_bytes, format_size(totals.image_bytes))
    :lingering => (totals.lingering_bytes, format_size(totals.lingering_bytes))
    :exposed => (totals.exposed_files, totals.exposed_files.with_noun("file", "files"))
  }
}

pub fn totals(app: App) {
  ui.row(gap: 2, padding: (1, 0), () => {
    ui.column(() => for title in ["", "As listed", "This order"] { ui.label(title) })
    for measure in Measure.all {
      (before, before_text) = measure.reading(app.baseline.analysis.totals)
      (now, now_text) = measure.reading(app.analysis.totals)
      tone: Tone = if measure is :exposed and now > 0 { :alarm } else { trend(before, now) }
      ui.column(() => {
        label(Line { text: measure.title, tone: :heading }, align: :right)
        label(Line { text: before_text, tone: :muted }, align: :right)
        label(Line { text: now_text, tone }, align: :right)
      })
    }

    ui.column(() => {
      count = app.changes.count()
      label(Line { text: "Flags", tone: :heading }, align: :right)
      ui.label("")
      label(Line { text: "{count}", tone: if count > 0 { :alarm } else { :plain } }, align: :right)
    })
  })
}

const outline_columns = [
  ui.TableColumn { title: "Step" },
  ui.TableColumn { title: "Takes", width: :fit, align: :right },
  ui.TableColumn { title: "Size", width: :fit, align: :right },
  ui.TableColumn { title: "Lingers", width: :fit, align: :right },
  ui.TableColumn { title: "Runs", width: :fit, align: :right },
  ui.TableColumn { title: "A patch here", width: :fit, align: :right },
]

pub fn outline(edit app: App) {
  rows = app.rows()
  app.selected = ui.table_list(
    "outline",
    outline_columns,
    rows.size,
    app.selected,
    (row, column) => {
      cell = outline_cells(app, rows[row]).get(column) else return
      label(cell, align: outline_columns[column].align)
    },
  )
}

fn outline_cells(app: App, row: Row) -> List<Line> {
  match row {
    :layer(index) => layer_cells(app, index)
    :step(at) => step_cells(app, at)
  }
}

fn layer_cells(app: App, index: Size) -> List<Line> {
  shipments = app.analysis.shipments
  shipment = shipments[index]
  ms = image.build_ms(app.layout().steps_in(shipment.layer))
  lingering = if shipment.lingering.is_empty() { "" } else { format_size(shipment.lingering_bytes) }
  patch = history.cost_from(app.layout().steps, shipments, index)
  [
    Line { text: "Layer {index + 1}", tone: :heading },
    Line { text: format_time(ms), tone: :heading },
    Line { text: format_size(shipment.bytes), tone: :heading },
    Line { text: lingering, tone: :warning },
    Line { text: "{app.analysis.charges.count(charge => charge.first_layer <= index)}" },
    Line { text: format_time(patch.ms) + format_size(patch.bytes).pad_start(9) },
  ]
}

fn step_cells(app: App, at: Size) -> List<Line> {
  step = app.layout().steps[at]
  name = if app.analysis.exposes(app.layout(), at) {
    Line { text: "! {step.name}", tone: :alarm }
  } else {
    Line { text: "  {step.name}" }
  }

  [name, Line { text: format_time(step.ms) }]
}
