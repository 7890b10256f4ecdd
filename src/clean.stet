// The clean copy of a tablet. A line is written in pieces, since a row may have more restorations
// than memory would hold.
import ./equation { Equation }
import ./report { Verdict }
import ./restore { Restorations }
import ./row { Row }

// Writes a row that's checked alone, with its notes.
pub fn write_row(row: Row, write: fn([u8])) -> Verdict {
  if row.is_right() {
    write("{row}")
    return :right
  }

  var restorations = Restorations(row), is_first = true
  while restorations.next() is some(found) {
    write_restoration(row, found, is_first, write)
    is_first = false
  }

  if not is_first { return :restored }
  write_wrong(row, write)
  :wrong
}

// The first restoration is the line's text, and each of the others is a note.
fn write_restoration(row: Row, found: Equation, is_first: Bool, write: fn([u8])) {
  text = row.restored_text(found)
  write(if is_first { text } else { note("or {text}") })
}

fn write_wrong(row: Row, write: fn([u8])) { write("{row}{note("wrong")}") }

fn note(words: Str) -> Text { "  # {words}" }

// What the copy keeps of a line as it was written, which comes after all else on that line. It's in
// bytes, since a comment may be in any encoding.
pub fn tail(line: [u8], is_understood: Bool) -> List<u8> {
  (before, comment) = line.cut('#')
  text = before.trim()
  var kept = if is_understood { List<u8>() } else { concat([text, note("not understood")]) }
  if comment is some(words) {
    kept.extend(if text.is_empty() { "#" } else { "  #" })
    kept.extend(words.trim_end())
  }

  kept.push('\n')
  kept
}
