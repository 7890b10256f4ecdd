# Notes

## Open questions
None.

## Rules that must always hold
1. The arithmetic is exact, however long the numbers are.
2. A reciprocal is called exact only for a number whose prime factors are two, three and five, and
   every such number gets one.
3. A legible row is called right if it's true at some size of its numbers, and never otherwise.
4. A restoration satisfies its row exactly, and keeps every legible digit.
5. Every restoration of a row is listed, once.
6. A suggested cause really turns a true row into the one on the tablet.
7. "No single slip explains it" is said only when every slip was tried in full, and none does. A
   legible or settled head number is no part of its rows, so it has no slips to try.
8. An approximation keeps every legible digit, and is never called right or restored.
9. The search for restorations is never given up, and no search is given up by the clock.
10. A restoration is ruled out only if no best arrangement uses it, and a head number only if another
    lets more rows be taken.
11. A table hides nothing: each row has the verdict and the restorations that it would have alone, as
    it's reported, each either in full or among those ruled out.
12. The clean copy changes no legible digit.
13. The exit code is the same with `--clean` as without it.
14. A table exits with 0 only if some arrangement takes all its rows, under one head number if it
    has one.
15. In a clean copy, all the filled rows of a table go by one head number, which won or tied.

## Other rules
- Each `?` is one place. A gap at an end of a number is never empty, so `1,15 x 48 = 1,0,0` is
  right, but `1,15 x 48 = 1,?,?` is wrong.
- `0?` is a place below ten, `?0` is a whole number of tens or empty, and `??` is the same as `?`.
- `*` and `×` can stand for `x`, and spaces around a place are ignored.
- A number with a point or a semicolon, a place above 59, and zero are refused.
- A written empty place at an end is refused if the place beside it might be empty too, as in
  `1,?,0`. Dropping it would silently rule out some restorations.
- A line can end in LF, CR LF or CR. CRs and spaces that run up to an LF are one ending, as in
  CR CR LF, except that the clean copy keeps blank lines at the very end of the input.
- A line that isn't understood is reported on standard error, and the rest are still checked.
- An approximate reciprocal is a wrong row, however close it is. It's named if it's the first places
  of the endless reciprocal, or those with 1 added to the last, so that 59 rounds up to 1.
- A row with gaps gets a line if some filling is an approximation that's cut short, and then one if
  some filling is rounded up. They come before the slips. Each shows its smallest filling, and says
  if there's another.
- A row that's checked alone has its restorations of products and squares printed as they're found,
  so they aren't always in order.
- A lost carry is the whole carry out of one column, when the products of places are added by
  column.
- A lost carry, an answer without its empty places and one that's cut short come before the copying
  slips, in that order, with the carries by column from the right. Each gets one line, or a carry
  one for each column. It shows the smallest filling that it explains, by the first number and then
  the second, and says if there's another.
- A suggestion changes the tablet, so it isn't a restoration. If the row has gaps too, it shows one
  reading for each slip, and says if there are others. The same slip at another place of the number
  gets a line of its own.
- If a slip's search is given up after one reading, that reading is shown, without "among other
  readings".
- An omitted first or last place takes any empty places beside it along, so `25` may be `2,0,25`. An
  end place that's miscopied as empty counts as omitted.
- "One wedge out" is a case of "miscopied", and "written twice" and "an empty place added" are cases
  of "added". The narrower name is for the reading that's shown, and its others may be of the
  broader.
- `20,5` for `25` is only suggested if the 0 and the lack of tens are legible, and `25` for `20,5`
  only if some of that place is. Otherwise they count as a place that was added or omitted.
- If a wrong row has gaps before its `=`, the working is that of the first suggestion. If there's no
  suggestion either, there's no working. An approximation doesn't count as one here.
- Any line whose first word is `table` is a heading, good or bad, and ends the table before it, even
  if it has an `=`. A bad one's message says so, like that of any other line that ends a table.
- A heading or an `end` can have a comment. Blank lines don't end a table.
- A heading's numbers are read and reported like a row's, so `from 2,0` is `from 2`. A `from 1` is
  reported if it was written.
- Under a head number, a row that repeats it, as in `25 x 3 = 1,15`, isn't understood.
- Slips are tried in a head number that isn't settled.
- If no row supports a damaged head number, all its fillings tie, so `table of ?,?` lists 3,481.
- A line in a table that isn't understood gets its message at once, ahead of the table. If it ends
  the table, its message comes after it.
- If the input can't be read to the end of a table, that table isn't reported or copied, since the
  missing rows could change what's ruled out.
- The clean copy has one line for each line of the input, in the same order, and each ends in LF.
- It copies comments, and lines that aren't understood, byte for byte, whatever their encoding.
- A line's notes come in the report's order, so `out of order` is the last before its own comment.
