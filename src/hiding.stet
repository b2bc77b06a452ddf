// Which files a report leaves out while small files are hidden.
import ./lines { Line }

// A file is small if it's under 1 MB.
const small_below = 1_000_000

// A report's line about one file that a layer ships.
pub data FileLine { line: Line, bytes: Size, is_private: Bool }

// The lines that remain, and what was left out.
pub data Listing { lines: List<Line>, hidden_files: Int, hidden_bytes: Int }

// A private file is never hidden, since a key is tiny and has to be exposed.
fn FileLine.can_hide(self) -> Bool { @bytes < small_below and not @is_private }

spec fn is_left_out(file: FileLine, hides_small: Bool) -> Bool {
  hides_small and file.bytes <= 999_999 and not file.is_private
}

pub fn listing(take files: List<FileLine>, hides_small: Bool) -> Listing {
  claim result.lines
    == (old files).filter(file => not is_left_out(file, hides_small)).map(file => file.line)
  claim result.hidden_files == (old files).count(file => is_left_out(file, hides_small))
  claim result.hidden_bytes
    == (old files).sum(file => if is_left_out(file, hides_small) { file.bytes } else { 0 })

  // The harms: a private file goes unseen, or a file is neither listed nor counted.
  claim every file in old files {
    if file.is_private { result.lines.has(file.line) }
  }

  claim result.lines.size + result.hidden_files == (old files).size

  var lines = List<Line>(), hidden_files = 0, hidden_bytes = 0
  for file in take files {
    if hides_small and file.can_hide() {
      hidden_files += 1
      hidden_bytes += file.bytes
    } else {
      lines.push(file.line)
    }
  }

  Listing { lines, hidden_files, hidden_bytes }
}
