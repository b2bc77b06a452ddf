// What the screen shows, and what each key does.
import extra/term_ui as ui
import extra/tui { Style }
import ./amounts { format_time }
import ./app { App, Row }
import ./image
import ./reports

const outline_columns = [
  ui.TableColumn { title: "Step" },
  ui.TableColumn { title: "Takes", width: :fit, align: :right },
]

// This runs again after every key, so change the state only inside a handler.
pub fn show(edit app: App) {
  ui.panel("Outline", height: :fill, () => outline(edit app))
  ui.panel("Details", height: :percent(35), () => report(details(app)))
  if ui.is_pressed(:char('q'), help: "quit") { ui.quit() }
  ui.key_help()
}

fn outline(edit app: App) {
  rows = app.rows()
  app.selected = ui.table_list(
    "outline",
    outline_columns,
    rows.size,
    app.selected,
    (row, column) => {
      ui.label(
        outline_cells(app, rows[row])[column],
        style: Style { bold: rows[row] is :layer(_) },
        align: outline_columns[column].align,
      )
    },
  )
}

fn outline_cells(app: App, row: Row) -> List<Text> {
  match row {
    :layer(index) => {
      steps = app.layout.steps_in(app.layout.layers()[index])
      ["Layer {index + 1}", format_time(image.build_ms(steps))]
    }
    :step(at) => ["  {app.layout.steps[at].name}", format_time(app.layout.steps[at].ms)]
  }
}

table style_of(tone: reports.Tone) -> Style {
  :plain   => Style {}
  :heading => Style { bold: true }
  :muted   => Style { dim: true }
  :good    => Style { color: :green }
  :warning => Style { color: :yellow }
  :alarm   => Style { color: :red, bold: true }
}

fn details(app: App) -> List<reports.Line> {
  row = app.rows().get(app.selected) else return []
  match row {
    :layer(index) => {
      steps = app.layout.steps_in(app.layout.layers()[index])
      reports.layer_details(index, image.files_after(steps))
    }
    :step(at) => reports.step_details(app.layout.steps[at].value)
  }
}

fn report(lines: [reports.Line]) {
  ui.scroll_list("report", lines.size, i => ui.text(lines[i].text, style: style_of(lines[i].tone)))
}
