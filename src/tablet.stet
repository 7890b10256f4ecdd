// Reads a tablet's lines, and gathers the rows under each heading into a table.
import io
import ./heading { Heading, is_heading }
import ./row { Row, begins_with_times, without_comment }
import ./tables { Line, Table }

// What the reader passes on. A table is held until it ends, and anything else comes at once.
pub type Piece =
  | lone_row(Line)
  | whole_table(Table)
  | not_understood(message: Text)
  | line_end(LineEnd)  // Every line has one, after its other pieces.

pub data LineEnd {
  // The whole line, without its ending.
  bytes: [u8],
  kind: LineKind,
  // In a table, the number of the nearest line at or above this one that's being held. That's the
  // heading or a row.
  waits_for: Int?,
}

// A line that has only a comment is blank.
pub type LineKind = blank | heading | row | end | not_understood

type BadLine = stray_end | no_heading

BadLine is Shown {
  fn text(self) -> Text {
    match self {
      :stray_end => "there's no table to end"
      :no_heading => "x B = C needs a heading above it, such as table of 25"
    }
  }
}

// If the input can't be read to its end, this fails without passing on the table that's open.
pub fn each_piece(take input: io.Reader, handle: fn(Piece)) {
  var reader = Reader {}
  each_line(input, bytes => reader.read_line(bytes, handle))
  reader.end_table(handle)
}

type Reader { line_number: Int = 0, open: Table? = none }

fn Reader.read_line(edit self, bytes: [u8], handle: fn(Piece)) {
  @line_number += 1

  // Only a comment can be in another encoding and still leave a valid row.
  decoded = bytes.utf8_lossy()
  text = without_comment(decoded)
  kind = @understand(text, handle) catch e {
    @skip_line(text, "{e}", handle)
    LineKind.not_understood
  }

  handle(:line_end(LineEnd { bytes, kind, waits_for: @open?.last_line_number() }))
}

// Takes a line without its comment, and fails if it isn't understood.
fn Reader.understand(edit self, text: Str, handle: fn(Piece)) -> LineKind {
  if is_heading(text) {
    next = Table { line_number: @line_number, heading: Heading.parse(text) }
    @end_table(handle)
    @open = next
    :heading
  } else if text == "end" {
    if @open is none { fail BadLine.stray_end }
    @end_table(handle)
    :end
  } else if edit @open is some(open) {
    row = open.heading.parse_row(text) else return :blank
    open.lines.push(Line { number: @line_number, row })
    :row
  } else {
    if begins_with_times(text) { fail BadLine.no_heading }
    row = Row.parse(text) else return :blank
    handle(:lone_row(Line { number: @line_number, row }))
    :row
  }
}

// Passes over a line that isn't understood. If it may be a heading, the rows after it can't be
// trusted to belong to the open table.
fn Reader.skip_line(edit self, text: Str, reason: Str, handle: fn(Piece)) {
  ends_table = @open is not none and (is_heading(text) or not text.has('='))
  if ends_table { @end_table(handle) }
  effect = if ends_table { "; this line ends the table above it" } else { "" }
  handle(:not_understood("line {@line_number}: {reason}{effect}"))
}

fn Reader.end_table(edit self, handle: fn(Piece)) {
  ended = @open.take() else return
  handle(:whole_table(ended))
}

// A line ends at LF, at CR LF or at a CR alone, so that a comment can't hide the rows after it.
// CRs and spaces that run up to an LF are one ending, so they're trimmed. But at the very end of
// the input they may hold blank lines, which the clean copy needs.
fn each_line(take input: io.Reader, handle: fn([u8])) {
  var trimmed_lines = 0
  input.each_line(text => {
    kept = text.trim_end()
    for line in kept.split('\r') { handle(line) }
    trimmed_lines = count_blank_lines(text[kept.size..])
  })

  for _ in 0..trimmed_lines { handle("") }
}

// In the white space after a line's text, a blank line follows each CR that isn't the last byte.
fn count_blank_lines(space: [u8]) -> Int {
  (space.strip_suffix("\r") else space).count(byte => byte == '\r')
}
