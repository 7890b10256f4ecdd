import random
import ./causes/approximation { model_approximation_lines }
import ./causes/calculating { model_calculating_lines }
import ./causes/scribe { draw_equation, gives, highest_first, is_wrong, slips, spoil }
import ./helpers { hide, one_digit, parse_row }
import ./report

pub fn suggest(row: Row) -> List<Suggestion> { find(row).suggestions }

fn suggested(line: Str) -> List<Text> {
  row = parse_row(line)
  suggest(row).map(it => {
    name = if it.cause is :copying(slip) { "{slip.name}" } else { "{it.cause}" }
    "{name} {it.intended.numbers[it.position]}"
  })
}

test suggested {
  "1,0,1 x 7 = 7,0?"              => ["empty_omitted 7,0,7", "empty_added 1,1"]
  "square 1,25 = 1,0,25"          => ["lost_carry(2, 1) 2,0,25", "wedge 2,0,25"]
  "1,25 x 7 = 7,5?"               => ["lost_carry(1, 2) 9,55", "miscopied 9,55", "miscopied 1,8"]
  "square 1,0,1 = 1,2,1"          => ["all_empties_omitted 1,0,2,0,1", "empty_added 1,1"]
  "reciprocal 2,8 = 28"           => ["cut_short 28,7,30"]
  "square 1,25 = 2,25"            => ["empty_omitted 2,0,25"]
  "1,1 x 7 = 7,0,7"               => ["empty_omitted 1,0,1", "empty_added 7,7"]
  "2,53 x 7 = 20,1,1"             => []
  "4,1 x 5 = 25"                  => ["run_together 20,5"]
  "reciprocal 1,21 = 40,4,26,40"  => ["split 44,26,40"]
  "reciprocal 1,21 = 44,40,26"    => ["swapped 44,26,40"]
  "reciprocal 1,21 = 44,26,26,40" => ["repeated 44,26,40"]
  "reciprocal 1,21 = 44,36,40"    => ["wedge 44,26,40"]
  "reciprocal 1,23 = 44,26,40"    => ["miscopied 1,21"]
  "reciprocal 1,21 = 44,40"       => ["omitted 44,26,40"]
  "square 1,?5 = 2,25"            => ["empty_omitted 2,0,25", "omitted 2,30,25"]
}

test "an end place that's omitted takes the empty places beside it along" {
  expect suggested("square 1,25 = 25") == ["omitted 2,0,25"]
  expect suggested("square 5 = 1,0,0,10,0,0,25") == ["omitted 1,0,0,5"]
  expect suggested("1 x 7 = 7,0,35") == ["omitted 7,0,35", "omitted 1,0,5"]
}

test "a wrong row with a long break is explained without listing its readings" {
  expect suggested("?,?,?,?,?,?,?,? x 7 = 3,5,?,?,?,?,?,?")
    .any(it => it.starts_with("omitted 3,1,5"))
}

test "whatever the limit, what's found is true, and what's missed is admitted" (
  is_square: Bool,
  seed: u32,
) {
  var rng = random.new(seed)
  intended = draw_equation(edit rng, if is_square { :square } else { :product })
  position = rng.below(intended.numbers.size)
  (_, spoiled) = rng.choice(slips(highest_first(intended.numbers[position]))) else return
  var row = spoil(intended, position, spoiled)
  hide(edit rng, edit row.entries, 3, one_digit)
  if not is_wrong(row) { return }

  whole = find(row)
  expect whole.is_complete
  for work_limit in [1, 100, 300, 1000, 3000, 10_000] {
    limited = find(row, work_limit)
    expect not limited.is_complete or limited == whole
    for found in limited.suggestions {
      expect whole.suggestions.has(found)
        or whole.suggestions.has(Suggestion { ..found, has_other_readings: true })
    }
  }
}

test "a search that's given up leaves the other slips their share of the work" {
  row = parse_row("?,?,?,?,?,?,5 x 16,30 = ?,?,?,?,0,?,?")
  suggestions = find(row, work_limit: 1_000_000).suggestions
  expect suggestions.size == 7 and suggestions.all(it => gives(it, row))
}

test "if a search is given up, the findings are incomplete even for a row with few fillings" {
  row = parse_row("1,2? x 47 = 47,35")
  expect find(row).is_complete and not find(row, work_limit: 1).is_complete
}

// What the report says between its verdict and the working. It's none unless the row is wrong.
fn explanation(row: Row) -> List<Text>? {
  if not is_wrong(row) { return none }
  var lines = List<Text>()
  expect report.check(1, row, line => lines.push(line.trim())) == :wrong
  end = lines.find_where(line => line == "working:" or line.starts_with("no filling of the gaps"))
  copy lines[1..end else panic("one of those is always said")]
}

// The copying slips come last, and have their own model.
pub fn expect_model_explanation(row: Row) {
  lines = explanation(row) else return
  copying = lines.filter(line => Slip.all.any(it => line.starts_with("perhaps {it.wording}")))
  var expected = model_approximation_lines(row) + model_calculating_lines(row) + copying
  if expected.is_empty() { expected.push("no single slip explains it") }
  expect ("{row}", lines) == ("{row}", expected)
}

fn filling_count(line: Str) -> Int? { input_fillings(parse_row(line))?.size }

// A gap at an end can't be empty, and those of the answer don't count.
test filling_count {
  "2 x 3 = ?,?,?,?"                   => 1
  "?0,?0,?5 x 0? = 1"                 => 1620
  "? x ? = 1"                         => 3481
  "1,?,1 x 1,?,1 = 1"                 => 3600
  "reciprocal ?0,?,0? = 1"            => 2700
  "0?,?0 x 0?,0? = 1"                 => none  // It has 3,645.
  "?,?,?,?,?,?,? x ?,?,?,?,?,?,? = 1" => none
}
