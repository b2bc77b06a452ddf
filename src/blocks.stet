// Cuts a plan's text into blocks. A block is a heading, such as `step Compile`, and the lines of
// detail below it. Each keeps its text as it was written, so that saving loses no comment.

// What's wrong with a plan, and where. Lines count from 1.
pub data Mistake { line: Size, message: Text }

// A line's first word, and what follows it.
pub data PlanLine { number: Size, keyword: Text, rest: Text }

pub fn PlanLine.mistake(self, message: Str) -> Mistake { Mistake { line: @number, message } }

pub type Kind = layer | step | private | patch | update

// `written` includes the comments above the heading. A layer has none, since layers come and go,
// and the comments above one belong to the next block.
pub data Block { kind: Kind, heading: PlanLine, details: List<PlanLine> = [], written: Text = "" }

// `opening` and `closing` are the comments at either end that belong to no block.
pub data Document { opening: Text = "", blocks: List<Block> = [], closing: Text = "" }

const blanks = ascii_set(" \t")

pub fn split(text: Str) -> Document {
  // `loose` has the comments and blank lines that aren't yet part of a block.
  var document = Document {}, loose = List<Str>(), heading_indent = 0
  for index, written in text.trim_prefix("\u{feff}").lines() {
    line = parse_line(index + 1, written) else {
      // A comment that's indented right below a block is one of its lines.
      is_detail = loose.is_empty() and not written.is_blank() and indent(written) > heading_indent
      if is_detail and edit document.blocks.last() is some(block) and block.kind is not :layer {
        block.written.add("\n{written}")
      } else {
        loose.push(written)
      }

      continue
    }

    kind = Kind.from_name(line.keyword) else {
      edit block = document.blocks.last() else fail line.mistake("expected {kind_names()}")
      block.details.push(line)
      for each in replace(edit loose, []) + [written] { block.written.add("\n{each}") }
      continue
    }

    // The file's first comments stay at its top if a blank line sets them apart.
    if document.blocks.is_empty() and loose.find_last_where(each => each.is_blank()) is some(gap) {
      document.opening = paragraph(loose[..gap])
      loose.remove_range(0, gap)
    }

    heading_indent = indent(written)
    own_text = if kind is :layer { "" } else { paragraph(replace(edit loose, []) + [written]) }
    document.blocks.push(Block { kind, heading: line, written: own_text })
  }

  document.closing = paragraph(loose)
  document
}

// Returns none for a comment or a blank line.
fn parse_line(number: Size, written: Str) -> PlanLine? {
  trimmed = written.trim()
  if trimmed.is_empty() or trimmed.starts_with("#") { return none }
  keyword_end = trimmed.find_in(blanks) else trimmed.size
  PlanLine { number, keyword: trimmed[..keyword_end], rest: trimmed[keyword_end..].trim() }
}

fn indent(written: Str) -> Size { written.skip(0, blanks) }

// Joins lines, with no blank ones at either end and never two together. That's also how blocks are
// spaced when they're saved, so a second save changes nothing.
fn paragraph(lines: [Str]) -> Text {
  lines
    .split_where(line => line.is_blank())
    .filter(run => not run.is_empty())
    .map(run => run.join("\n"))
    .join("\n\n")
}

fn kind_names() -> Text { "one of these: {Kind.all.map(kind => kind.name).join(", ")}" }
