# Notes

## Open questions
None.

## Rules that must always hold
1. The arithmetic is exact, however long the numbers are.
2. A reciprocal is called exact only for a number whose prime factors are two, three and five, and
   every such number gets one.
3. A legible row is called right if it's true at some size of its numbers, and never otherwise.
4. No restoration, approximation or clean copy changes a legible digit.
5. A restoration satisfies its row exactly. An approximation is never called right or restored,
   however close it is.
6. Every restoration of a row is listed, once, so the search for them is never given up. No other
   search is given up by the clock.
7. A suggested cause really turns a true row into the one on the tablet.
8. "No single slip explains it" is said only when every slip was tried in full, and none does. A
   head number has slips to try only if it's neither legible nor settled.
9. A restoration is ruled out only if no best arrangement uses it, and a head number only if another
   lets more rows be taken.
10. A table hides nothing: each row has the verdict and the restorations that it would have alone,
    as it's reported, each either in full or among those ruled out.
11. A table exits with 0 only if some arrangement takes all its rows, under one head number if it
    has one.
12. The exit code is the same with `--clean` as without it.
13. In a clean copy, all the filled rows of a table go by one head number, which won or tied.

## Other rules
### Numbers and gaps
- Each `?` is one place. A gap at an end of a number is never empty, so `1,15 x 48 = 1,0,0` is
  right, but `1,15 x 48 = 1,?,?` is wrong.
- `0?` is a place below ten, `?0` is a whole number of tens or empty, and `??` is the same as `?`.
- `*` and `×` can stand for `x`, and spaces around a place are ignored.
- A number with a point or a semicolon, a place above 59, and zero are refused. So is a written
  empty place at an end if the place beside it might be empty too, as in `1,?,0`, since dropping it
  would silently rule out some restorations.

### Lines and headings
- A line can end in LF, CR LF or CR. CRs and spaces that run up to an LF are one ending, as in
  CR CR LF, except that the clean copy keeps blank lines at the very end of the input. Each line of
  the copy ends in LF.
- A line that isn't understood is reported on standard error, and the rest are still checked. In a
  table, its message comes at once, ahead of the table. If it ends the table, its message says so,
  and comes after the table.
- Any line whose first word is `table` is a heading, good or bad, and ends the table before it, even
  if it has an `=`. Blank lines don't end a table. If the input can't be read to a table's end, that
  table isn't reported or copied, since the missing rows could change what's ruled out.
- A heading or an `end` can have a comment.
- A heading's numbers are read and reported like a row's, so `from 2,0` is `from 2`. A `from 1` is
  reported if it was written.
- Under a head number, a row that repeats it, as in `25 x 3 = 1,15`, isn't understood.

### Restorations and suggestions
- A row that's checked alone has its restorations of products and squares printed as they're found,
  so they aren't always in order.
- A wrong row's suggestions come in this order: an approximation that's cut short, one that's
  rounded up, lost carries by column from the right, an answer without its empty places, one that's
  cut short, and then the slips in copying.
- A suggestion changes the tablet, so it isn't a restoration. If the row has gaps too, each line
  shows one reading, and says "among other readings" if another was found before its search ended
  or was given up.
- The same slip in copying at another place of the number gets a line of its own. Each other cause
  gets one line, or a carry one for each column, which shows the smallest filling that it explains,
  by the first number and then the second.
- An approximation is named if it's the first places of the endless reciprocal, or those with 1
  added to the last, so that 59 rounds up to 1.
- A lost carry is the whole carry out of one column, when the products of places are added by
  column.
- An omitted first or last place takes any empty places beside it along, so `25` may be `2,0,25`. An
  end place that's miscopied as empty counts as omitted.
- "One wedge out" is a case of "miscopied", and "written twice" and "an empty place added" are cases
  of "added". The narrower name is for the reading that's shown, and its others may be of the
  broader.
- `20,5` for `25` is only suggested if the 0 and the lack of tens are legible, and `25` for `20,5`
  only if some of that place is. Otherwise they count as a place that was added or omitted.
- If a wrong row has gaps before its `=`, the working is that of the first suggestion that isn't an
  approximation. If there's none, there's no working.

### The clean copy
- It copies comments, and lines that aren't understood, byte for byte, whatever their encoding.
- A line's notes come in the report's order, so `out of order` is the last before its own comment.
