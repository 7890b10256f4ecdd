import ./entry { BadEntry, Problem }
import ./helpers { at_size, to_int }

fn read_back(text: Str) -> Text { "{Heading.parse(text)}" }

test read_back {
  "table of 25"                    => "table of 25"
  "table  of\t7, 12,0  from 2,0"   => "table of 7,12 from 2"
  "table of squares from 1"        => "table of squares from 1"
  "table of reciprocals"           => "table of reciprocals"
  "table of reciprocals from 1,30" => "table of reciprocals from 1,30"
  "table of ??,4?"                 => "table of ?,4?"
  "table of 1,?,?,1"               => "table of 1,?,?,1"
}

test is_heading {
  "table of 25" => true
  "table"       => true
  "table: 25"   => true
  "tablet 25"   => false
  "x 2 = 50"    => false
}

test "a bad heading is refused" {
  for text in ["table", "table 25", "table of", "table of cubes", "table of from 2"] {
    expect Heading.parse(text) fails BadHeading.wording
  }

  for text in ["table of 0", "table of 60", "table of 2 from", "table of 2 from 3 from 4"] {
    expect Heading.parse(text) fails BadEntry { .. }
  }

  expect Heading.parse("table of squares from 1?") fails BadHeading.damaged_from
  expect Heading.parse("table of ?,?,?0") fails BadHeading.too_many_fillings
}

fn row_under(subject: Str, text: Str) -> Text? {
  Heading.parse("table of {subject}").parse_row(text).map(parsed => "{parsed}")
}

test row_under {
  "25", "x 7 = 2,55"                 => "25 x 7 = 2,55"
  "2?", "*7=2,5?"                    => "2? x 7 = 2,5?"
  "25", "× 7 = 2,55"                 => "25 x 7 = 2,55"
  "25", ""                           => none
  "squares", "square 3 = 9"          => "square 3 = 9"
  "reciprocals", "reciprocal 2 = 30" => "reciprocal 2 = 30"
}

test "a row that doesn't have its table's form is refused" {
  (subject, text) = each(
    ("25", "25 x 2 = 50"),
    ("25", ",1 x 2 = 50,2"),
    ("25", "square 3 = 9"),
    ("25", "x 2"),
    ("squares", "x 2 = 4"),
    ("squares", "2 x 2 = 4"),
    ("reciprocals", "square 1 = 1"),
  )
  expect row_under(subject, text) fails StrayRow { .. }
}

test "a short row with two times signs is refused in the same words as a whole one" {
  (text, written, problem) = each(
    ("x 3 * 4 = 5", "3 * 4", Problem.bad_place),
    ("* 3 x 4 = 5", "2? * 3", :bad_place),
    ("×3.x4=5", "2? ×3.", :has_point),
  )
  message = "{BadEntry { written, problem }}"
  expect (row_under("2?", text) catch e { "{e}" }) == message
}

test "ranks compare as the numbers do, between `from` and sixty times it" {
  texts = ["1", "1,0,1", "1,21", "1,59,59", "2", "2,0,1", "2,5", "2,5,1", "10", "54", "59,59"]
  numbers = texts.map(text => helpers.number(text))
  is_last = each(false, true)
  for at in 0..=numbers.size {
    heading = Heading { kind: :square, from: numbers.get(at) }
    least = at_size(heading.from.map(from => to_int(from)) else 1, 60.pow(3))
    for a in numbers {
      for b in numbers {
        is_sixty = is_last and least == 60.pow(3) and b == helpers.number("1")
        size = if is_sixty { 60 * least } else { at_size(to_int(b), least) }
        expect (heading.rank(a, false) < heading.rank(b, is_last))
          == (at_size(to_int(a), least) < size)
      }
    }
  }
}
