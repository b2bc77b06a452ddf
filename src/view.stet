// What the screen shows, and what each key does.
import extra/term_ui as ui
import ./app { App, Tab }
import ./dialogs
import ./editor
import ./lines { Line }
import ./tables
import ./widgets { is_typed, label, paragraph }

const key_summary = "J K move  n new layer  m merge  b best  u undo  e edit  s save  ? help  q quit"

// From this width, the report goes beside the outline and not below it.
const wide_columns = 130

// This runs again after every key, so change the state only inside a handler.
pub fn show(edit app: App) {
  var draft = app.draft.take() else return show_outline(edit app)
  if not editor.show(edit app, edit draft) { app.draft = draft }
}

fn show_outline(edit app: App) {
  tables.totals(app)
  ui.with_size((columns, _) => if columns >= wide_columns {
    ui.row(height: :fill, () => panels(edit app, :weighted(3), :weighted(2)))
  } else if ui.has_focus("report") {
    ui.column(height: :fill, () => panels(edit app, :weighted(1), :weighted(2)))
  } else {
    ui.column(height: :fill, () => panels(edit app, :weighted(3), :weighted(2)))
  })

  paragraph(app.notice else Line { text: " " })
  label(Line { text: key_summary, tone: :muted })
  handle_keys(edit app)
  if app.dialog is some(dialog) { dialogs.show(edit app, dialog) }
  if app.is_finished { ui.quit() }
}

// Each panel takes its share along the direction in which they're stacked, and fills the other.
fn panels(edit app: App, outline_share: ui.Length, report_share: ui.Length) {
  title = if app.is_saved { app.file.path.display() } else { "{app.file.path.display()} (unsaved)" }
  ui.panel(title, width: outline_share, height: outline_share, () => tables.outline(edit app))
  ui.panel(tab_titles(app.tab), width: report_share, height: report_share, () => {
    lines = app.report()

    // Another report starts from its top.
    if ui.has_changed("subject", "{app.tab} {if app.tab is :details { app.selected } else { 0 }}") {
      ui.scroll_to("report", 0)
    }

    ui.scroll_list("report", lines.size, i => paragraph(lines[i]))
  })
}

fn tab_titles(shown: Tab) -> Text {
  Tab.all
    .map(tab => {
      title = "{Int(tab) + 1} {tab.title}"
      if tab == shown { "[{title}]" } else { " {title} " }
    })
    .join(" ")
}

// A report that this doesn't change stays scrolled where it was.
fn toggle_hiding(edit app: App) {
  before = app.report()
  app.toggle_hiding()
  if app.report() != before { ui.scroll_to("report", 0) }
}

fn handle_keys(edit app: App) {
  if is_typed('K') or ui.is_pressed(:up, mods: :shift) { app.move(:up) }
  if is_typed('J') or ui.is_pressed(:down, mods: :shift) { app.move(:down) }
  if is_typed('n') { app.move(:split) }
  if is_typed('m') { app.move(:merge) }
  if is_typed('b') { app.suggest() }
  if is_typed('u') { app.undo() }
  if is_typed('r') { app.redo() }
  if is_typed('k') and app.selected > 0 { app.selected -= 1 }
  if is_typed('j') and app.selected + 1 < app.rows().size { app.selected += 1 }
  for tab in Tab.all {
    if is_typed(Char(u8('1' + Int(tab)))) { app.tab = tab }
  }

  if is_typed('h') { toggle_hiding(edit app) }
  if is_typed('e') { app.ask_to_edit() }
  if is_typed('?') { app.dialog = :help }
  if is_typed('s') { app.ask_to_save(:stay) }
  if is_typed('q') { app.ask_to_quit() }

  // Ctrl-C would end the program, even from inside a dialog. With unsaved work, it may only do that
  // once the question has been asked.
  ui.intercept_keys(event => {
    must_ask = event is :key(:char('c'), :ctrl) and not app.is_saved and app.dialog != :quit
    if must_ask { app.ask_to_quit() }
    must_ask
  })
}
