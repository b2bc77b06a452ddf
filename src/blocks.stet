// Cuts a plan's text into blocks. A block is a heading, such as `step Compile`, and the lines of
// detail below it. Indentation means nothing.

// What's wrong with a plan, and where. Lines count from 1.
pub data Mistake { line: Size, message: Text }

// A line's first word, and what follows it.
pub data Line { number: Size, keyword: Text, rest: Text }

pub fn Line.mistake(self, message: Str) -> Mistake { Mistake { line: @number, message } }

pub type Kind = layer | step | private | patch | update

pub data Block { kind: Kind, heading: Line, details: List<Line> = [] }

const blanks = ascii_set(" \t")

pub fn split(text: Str) -> List<Block> {
  var blocks = List<Block>()
  for index, written in text.trim_prefix("\u{feff}").lines() {
    trimmed = written.trim()
    if trimmed.is_empty() or trimmed.starts_with("#") { continue }

    keyword_end = trimmed.find_in(blanks) else trimmed.size
    line = Line {
      number: index + 1,
      keyword: trimmed[..keyword_end],
      rest: trimmed[keyword_end..].trim(),
    }

    if Kind.from_name(line.keyword) is some(kind) {
      blocks.push(Block { kind, heading: line })
    } else {
      edit block = blocks.last() else fail line.mistake("expected {kind_names()}")
      block.details.push(line)
    }
  }

  blocks
}

fn kind_names() -> Text { "one of these: {Kind.all.map(kind => kind.name).join(", ")}" }
