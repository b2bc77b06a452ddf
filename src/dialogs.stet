// The dialogs that can cover the outline.
import extra/term_ui as ui
import ./app { App, Dialog }
import ./lines { Line }
import ./reports
import ./suggestion_text
import ./widgets { is_typed, paragraph }

// How many flags the question about them has room for.
const flags_shown = 4

const help = """
  ↑ ↓  or k j        select a step or a layer
  K J  or Shift-↑ ↓  move it. At a layer's edge, a step joins the next one
  n                  start a new layer at this step
  m                  merge this layer with the one above
  b                  suggest the best order and layers
  u r                undo, redo
  1 2 3 4            choose a report. Tab goes there to scroll, and back
  h                  hide files under 1 MB, unless private, or show them
  e                  edit the steps, private files and history
  s q                save, quit

  Rebuilding, Downloads  what the whole history costs, for one server
  Lingering, Lingers     shipped, though deleted or replaced later
  Private, !             private files shipped, and the steps adding them
  Flags                  how the moves have changed the image's files
  Runs                   how many of the updates rebuild this layer
  A patch here           rebuilding and downloading from this layer on
  """

table title_of(dialog: Dialog) -> Str {
  :quit            => "Your changes aren't saved"
  :save_flagged(_) => "Save an order with flags?"
  :overwrite(_)    => "The file has changed"
  :edit_flagged    => "Editing starts a new comparison, and accepts these flags"
  :suggestions     => "Suggestions"
  :help            => "Help"
}

pub fn show(edit app: App, dialog: Dialog) {
  columns: Size = if dialog is :suggestions { 80 } else { 76 }
  ui.dialog(title_of(dialog), title_of(dialog), width: :fixed(columns), () => {
    match dialog {
      :quit => {
        choices("s save and quit  d discard and quit")
        if is_typed('s') { app.ask_to_save(:quit) }
        if is_typed('d') { ui.quit() }
      }
      :save_flagged(next) => {
        first_flags(app)
        choices("y save it")
        if is_typed('y') { app.save(next) }
      }
      :overwrite(next) => {
        ui.text("Something else has changed the file since you opened it. Saving would lose that.")
        choices("o overwrite it")
        if is_typed('o') { app.save(next, may_overwrite: true) }
      }
      :suggestions => {
        for line in suggestion_text.lines(app) { paragraph(line) }
        choices("1 2 3 take that suggestion")
        for index in 0..app.suggestions.size {
          if is_typed(Char(u8('1' + index))) { app.take_suggestion(index) }
        }
      }
      :help => {
        ui.text(help)
        paragraph(Line { text: "Esc go back", tone: :heading })
      }
      :edit_flagged => {
        first_flags(app)
        choices("y accept them and edit")
        if is_typed('y') { app.start_editing() }
      }
    }

    if ui.is_pressed(:escape) { app.dialog = none }
  })
}

fn first_flags(app: App) {
  flags = reports.change_list(app.changes.value)
  for flag in flags.first_items(flags_shown) { paragraph(flag) }
  if flags.size > flags_shown { ui.text("and {flags.size - flags_shown} more") }
}

fn choices(keys: Str) {
  paragraph(Line { text: "{keys}  Esc go back", tone: :heading })
}
