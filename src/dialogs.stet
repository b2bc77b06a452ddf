// The dialogs that can cover the outline.
import extra/term_ui as ui
import ./app { App, Dialog }
import ./reports
import ./tables { style_of }

// How many flags the question about them has room for.
const flags_shown = 4

table title_of(dialog: Dialog) -> Str {
  :quit            => "Your changes aren't saved"
  :save_flagged(_) => "Save an order with flags?"
  :overwrite(_)    => "The file has changed"
}

pub fn show(edit app: App, dialog: Dialog) {
  ui.dialog(title_of(dialog), title_of(dialog), width: :fixed(76), () => {
    match dialog {
      :quit => {
        choices("s save and quit  d discard and quit")
        if is_typed('s') { app.ask_to_save(:quit) }
        if is_typed('d') { ui.quit() }
      }
      :save_flagged(next) => {
        first_flags(app)
        choices("y save it")
        if is_typed('y') { app.save(next) }
      }
      :overwrite(next) => {
        ui.text("Something else has changed the file since you opened it. Saving would lose that.")
        choices("o overwrite it")
        if is_typed('o') { app.save(next, may_overwrite: true) }
      }
    }

    if ui.is_pressed(:escape) { app.dialog = none }
  })
}

fn first_flags(app: App) {
  flags = reports.change_list(app.changes.value)
  for flag in flags.first_items(flags_shown) { ui.text(flag.text, style: style_of(flag.tone)) }
  if flags.size > flags_shown { ui.text("and {flags.size - flags_shown} more") }
}

fn choices(keys: Str) { ui.text("{keys}  Esc go back", style: style_of(:heading)) }

pub fn is_typed(key: Char) -> Bool { ui.is_pressed(:char(key)) }
