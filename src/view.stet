// What the screen shows, and what each key does.
import extra/term_ui as ui
import extra/tui { Style }
import ./amounts { format_time }
import ./app { App }
import ./image
import ./moves { Row }
import ./reports

const outline_columns = [
  ui.TableColumn { title: "Step" },
  ui.TableColumn { title: "Takes", width: :fit, align: :right },
]

const key_summary = "J K move  n new layer  m merge up  u undo  q quit"

// This runs again after every key, so change the state only inside a handler.
pub fn show(edit app: App) {
  ui.panel("Outline", height: :fill, () => outline(edit app))
  ui.panel("Details", height: :percent(35), () => report(details(app)))
  if app.notice is some(notice) { paragraph(notice) }
  ui.label(key_summary, style: style_of(:muted))
  handle_keys(edit app)
}

fn handle_keys(edit app: App) {
  if is_typed('K') or ui.is_pressed(:up, mods: :shift) { app.move(:up) }
  if is_typed('J') or ui.is_pressed(:down, mods: :shift) { app.move(:down) }
  if is_typed('n') { app.move(:split) }
  if is_typed('m') { app.move(:merge) }
  if is_typed('u') { app.undo() }
  if is_typed('r') { app.redo() }
  if is_typed('k') and app.selected > 0 { app.selected -= 1 }
  if is_typed('j') and app.selected + 1 < app.rows().size { app.selected += 1 }
  if is_typed('q') { ui.quit() }
}

fn is_typed(key: Char) -> Bool { ui.is_pressed(:char(key)) }

fn outline(edit app: App) {
  rows = app.rows()
  app.selected = ui.table_list(
    "outline",
    outline_columns,
    rows.size,
    app.selected,
    (row, column) => {
      ui.label(
        outline_cells(app, rows[row])[column],
        style: Style { bold: rows[row] is :layer(_) },
        align: outline_columns[column].align,
      )
    },
  )
}

fn outline_cells(app: App, row: Row) -> List<Text> {
  match row {
    :layer(index) => {
      steps = app.layout().steps_in(app.layout().layers()[index])
      ["Layer {index + 1}", format_time(image.build_ms(steps))]
    }
    :step(at) => ["  {app.layout().steps[at].name}", format_time(app.layout().steps[at].ms)]
  }
}

table style_of(tone: reports.Tone) -> Style {
  :plain   => Style {}
  :heading => Style { bold: true }
  :muted   => Style { dim: true }
  :good    => Style { color: :green }
  :warning => Style { color: :yellow }
  :alarm   => Style { color: :red, bold: true }
}

fn details(app: App) -> List<reports.Line> {
  row = app.selected_row() else return []
  match row {
    :layer(index) => {
      steps = app.layout().steps_in(app.layout().layers()[index])
      reports.layer_details(index, image.files_after(steps))
    }
    :step(at) => reports.step_details(app.layout().steps[at].value)
  }
}

fn report(lines: [reports.Line]) {
  ui.scroll_list("report", lines.size, i => paragraph(lines[i]))
}

fn paragraph(line: reports.Line) { ui.text(line.text, style: style_of(line.tone)) }
