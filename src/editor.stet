// The screen on which the plan's text is edited, to list steps, private files and updates.
import extra/term_ui as ui
import extra/tui { Editor }
import ./app { App }
import ./blocks { Mistake }
import ./lines { Line }
import ./plan
import ./widgets { label, paragraph }

const format_summary = """
  layer │ step NAME: takes 40s, reads PATH, adds PATH SIZE [VERSION], deletes PATH
  private PATH │ patch TITLE or update TITLE: changes PATH, reruns STEP
  """

// What an empty plan's text starts as.
const template = """
  layer

  step Unpack the base system
    takes 30s
    adds /usr/lib/libssl.so 5MB 3.0.11

  patch OpenSSL fix
    changes /usr/lib/libssl.so

  """

const page_lines = 15

// What's said below the text. A warning holds the text that another Escape would discard.
type Notice = blank | mistake(Mistake) | warning(Text)

fn Notice.line(self) -> Line {
  match self {
    :blank => Line { text: " " }
    :mistake(mistake) => Line { text: "Line {mistake.line}: {mistake.message}", tone: :alarm }
    :warning(_) => Line { text: "Press Esc again to discard your typing.", tone: :warning }
  }
}

// Text that's being edited, and isn't yet the plan's.
pub type Draft { pub readonly editor: Editor, notice: Notice = :blank }

// The cursor starts at the end of the selected step, or of the whole text if the history is being
// shown.
pub fn Draft.new(app: App) -> Draft {
  text = app.plan.value.text()
  var editor = Editor.with_text(if text.is_empty() { template } else { text }, [])
  if app.tab is not :history and app.selected_step() is some(step) {
    written = "\n{app.plan.wording.steps[step.name]}"
    start = text.find_bytes("{written}\n") else panic("a plan's text has each of its steps")
    editor.set_cursor(start + written.size)
  }

  Draft { editor }
}

// Returns true once the draft has been applied or discarded.
pub fn show(edit app: App, edit draft: Draft) -> Bool {
  var is_done = false

  // The input would take some of these events for itself.
  ui.intercept_keys(event => {
    match event {
      :key(:char('s'), :ctrl) => is_done = draft.apply(edit app)
      :key(:escape, _) | :key(:char('c'), :ctrl) => is_done = draft.discard(app)
      :key(:page_up, _) => draft.turn_page(false)
      :key(:page_down, _) => draft.turn_page(true)
      :key(:char('r'), :ctrl) => {}      // It would hide the text, to search a history of commands.
      :paste(text) => draft.paste(text)  // It would drop the line break that ends a single line.
      else => return false
    }

    true
  })

  ui.panel("Editing {app.file.path.display()}", height: :fill, () => ui.with_size((_, rows) => {
    _ = ui.command_input("text", edit draft.editor, max_rows: max(rows, 1), validate: new_line)
  }))

  paragraph(Line { text: format_summary, tone: :muted })
  paragraph(draft.notice.line())
  label(Line { text: "Ctrl-S apply  Esc discard", tone: :muted })
  is_done
}

// Enter never submits. It starts a line that's indented like the last.
fn new_line(before: Str, _after: Str) -> ui.Validation {
  line = before[(before.find_last('\n') else -1) + 1..]
  :incomplete(line[..line.size - line.trim_start().size])
}

fn Draft.paste(edit self, text: Str) {
  // Pastes arrive whole, so this LF isn't the rest of a CRLF that the last one began.
  if text.starts_with("\n") { @editor.end_undo_step() }
  _ = @editor.handle_event(:paste(text))
}

fn Draft.turn_page(edit self, is_down: Bool) {
  for _ in 0..page_lines { _ = @editor.move_by_row(is_down, Size.largest()) }
}

// If the text has a mistake, this puts the cursor on its line and returns false.
fn Draft.apply(edit self, edit app: App) -> Bool {
  text = @editor.text()
  edited = plan.parse(text) catch Mistake(mistake) {
    @notice = :mistake(mistake)
    @editor.set_cursor(text.split('\n').list()[..mistake.line - 1].sum(line => line.size + 1))
    return false
  }

  app.relist(edited)
  true
}

// Typing is thrown away only in answer to the warning.
fn Draft.discard(edit self, app: App) -> Bool {
  text = @editor.text()
  if text == app.plan.value.text() or @notice == :warning(text) { return true }
  @notice = :warning(text)
  false
}
