// What the report and the clean copy each have to write.
import ./tables { Line, Standing, Table }
import ./verdicts { HeadVerdict, Tie, Verdict }

// A row's restorations may be too many to hold, so they're written as they're found, and its
// verdict is returned afterward.
pub trait Output {
  // This comes before the table is judged, which may take long.
  begin_table(self, whole: Table, write: fn([u8]))
  show_head(self, whole: Table, head: HeadVerdict, write: fn([u8]))

  show_in_order(self, line: Line, standing: Standing, write: fn([u8])) -> Verdict
    proved require standing.hides_nothing(line.row)

  show_under_tie(self, line: Line, tie: Tie, write: fn([u8])) -> Verdict
}
