// What the report and the clean copy each have to write.
import ./tables { Line, Standing, Table }
import ./tablet { LineEnd }
import ./tally { Tally }
import ./verdicts { HeadVerdict, Tie, Verdict }

// A row's restorations may be too many to hold, so they're written as they're found, and its
// verdict is returned afterward.
pub trait Output {
  show_alone(self, line: Line, write: fn([u8])) -> Verdict

  // This comes before the table is judged, which may take long.
  begin_table(self, whole: Table, write: fn([u8]))
  show_head(edit self, whole: Table, head: HeadVerdict, write: fn([u8]))

  show_in_order(edit self, line: Line, standing: Standing, write: fn([u8])) -> Verdict
    proved require standing.hides_nothing(line.row)

  show_under_tie(edit self, line: Line, tie: Tie, write: fn([u8])) -> Verdict

  // Returns whether it wrote anything.
  end_line(edit self, end: LineEnd, write: fn([u8])) -> Bool
  show_tally(self, tally: Tally, write: fn([u8]))
}
