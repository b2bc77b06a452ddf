// What every screen draws and takes keys with.
import extra/term_ui as ui
import extra/tui { Style }
import ./lines { Line, Tone }

table style_of(tone: Tone) -> Style {
  :plain   => Style {}
  :heading => Style { bold: true }
  :muted   => Style { dim: true }
  :good    => Style { color: :green }
  :warning => Style { color: :yellow }
  :alarm   => Style { color: :red, bold: true }
}

// A paragraph wraps if it's too long, and a label keeps to one row.
pub fn paragraph(line: Line) { ui.text(line.text, style: style_of(line.tone)) }

pub fn label(line: Line, align: ui.Align = :left) {
  ui.label(line.text, style: style_of(line.tone), align: align)
}

pub fn is_typed(key: Char) -> Bool { ui.is_pressed(:char(key)) }
