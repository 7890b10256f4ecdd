// The line that begins a table, and how the rows under it are read.
import ./entry { Entry }
import ./equation { Kind }
import ./number { Number, Place }
import ./row { Row, begins_with_times }
import ./shape { Shape, have_few_fillings, most_fillings }

pub data Heading { kind: Kind, head: Entry? = none, from: Number? = none }
  where (kind is :product) == (head is not none)

pub Heading is Shown {
  fn text(self) -> Text {
    @text_with(if @head is some(head) { "{head}" } else { "{@kind.name}s" })
  }
}

pub fn Heading.text_with(self, subject: Str) -> Text {
  start = if @from is some(from) { " from {from}" } else { "" }
  "table of {subject}{start}"
}

// Where a running number comes in a table's order.
pub type Rank = (Bool, List<Place>)

// Between 1 and sixty, numbers compare by their places from the highest down. One that's below
// `from` there is read sixty times as large, and so comes after all that aren't. So is a 1 in the
// last row, if the order begins at 1.
pub fn Heading.rank(self, running: Number, is_last_row: Bool) -> Rank {
  places = running.places.reversed()
  is_raised = if @from is some(from) and not from.is_one() {
    places < from.places.reversed()
  } else {
    is_last_row and running.is_one()
  }

  (is_raised, places)
}

// Whether a line is meant as a heading, even if it's a bad one.
pub fn is_heading(text: Str) -> Bool {
  text.strip_prefix("table") is some(rest) and not (rest.get(0) is some(next) and next.is_letter())
}

pub type BadHeading = wording | damaged_from | too_many_fillings

pub BadHeading is Shown {
  fn text(self) -> Text {
    match self {
      :wording => "expected table of N, table of squares or table of reciprocals"
      :damaged_from => "the number after \"from\" has a gap"
      :too_many_fillings => "the head number has more than {most_fillings.with_commas()} fillings"
    }
  }
}

pub fn Heading.parse(text: Str) -> Heading {
  rest = text.strip_prefix("table")?.trim_start().strip_prefix("of") else fail BadHeading.wording
  (subject, start) = rest.cut_text("from")
  var from: Number? = none
  if start is some(written) {
    from = Entry.parse(written.trim()).number() else fail BadHeading.damaged_from
  }

  match subject.trim() {
    "squares" => Heading { kind: :square, from }
    "reciprocals" => Heading { kind: :reciprocal, from }
    else => Heading { kind: :product, head: parse_head(subject.trim()), from }
  }
}

fn parse_head(text: Str) -> Entry {
  if text.bytes.all(byte => byte.is_letter()) { fail BadHeading.wording }
  head = Entry.parse(text)
  if not have_few_fillings([Shape.of(head)]) { fail BadHeading.too_many_fillings }
  head
}

pub data StrayRow { expected: Kind }

pub StrayRow is Shown {
  fn text(self) -> Text {
    form = if @expected is :product { "x B = C" } else { "{@expected.name} A = B" }
    "expected {form} in this table"
  }
}

// Takes a line without its comment, and returns none if it's blank. A head number becomes the row's
// first entry.
pub fn Heading.parse_row(self, text: Str) -> Row? {
  if text.is_empty() { return none }
  stray = StrayRow { expected: @kind }
  if begins_with_times(text) != (@kind is :product) { fail stray }
  if @head is some(head) {
    return Row.parse_short(head, text) catch row.BadRow(_) { fail stray }
  }

  parsed = Row.parse(text) catch row.BadRow(_) { fail stray }
  if parsed?.kind != @kind { fail stray }
  parsed
}
