# Reviews

## 2027-01-08, at 463b264
One bug, which is one of speed. No wrong verdict, restoration or exit code was found, and no panic.

### Bug: a lost factor takes minutes if one other first place is lost too
Give either of these rows to `check`:

    ?,?,?,?,?,?,?,? x 4,40,55,58,1,28,53,20 = ?,6,50,23,1,49,21,3,34,49,59,10,37,2,13,20
    ?,?,?,?,?,?,?,?,? x ?,1,6,23,32,20,44,26,40 = 38,6,38,33,10,40,39,4,13,40,51,1,43,42,13,20

**The right answer** is "restored", within seconds. The first has four restorations, such as
`[27,5,22,54,25,6,44,31]` with an answer that begins `[2]`. The second has one,
`[58,36,14,55,51,56,44,42,18] x [39],1,…`. The lone gap has only 59 values, and dividing for each
finds them all in a millisecond. With that gap filled, the program itself takes under 5 ms.

**The program** had printed nothing for either when it was stopped after eight minutes. In a table,
the first also holds up the other rows. This shorter one takes seven seconds, for one restoration:

    ?,?,?,?,?,?,? x 9,36,39,1,24,22,30 = ?,4,58,14,24,26,37,2,48,8,5,9,22,30

The owner has accepted that a search can be slow, but these are none of the three kinds that
README.md warns of: one factor and the answer lack just one place between them. That factor is a
regular number, as in a table of reciprocals. Nor are they rare. Of 282 drawn rows with a legible
regular factor of 4 to 10 places, the first 4 to 10 places of the other lost, and up to three gaps
at the answer's ends, 29 took over 4.5 seconds.

### For the owner to decide
Each of these follows a ticket or NOTES.md, or could fairly be meant, but could hurt a user.
1. **The clean copy can fill a row from a head number that lost.** Under `table of 2?`, the rows
   `x 2 = 4?`, `x 3 = 1,?` and `x 30 = 1?` leave 22 and 24 tied. Yet the text is `x 2 = 4[0]`,
   `x 3 = 1,[3]` and `x 30 = 1[0]`, which need 20, 21 and 20. The notes say so, but an editor who
   drops them has a table that no head number fits. Should a winner fill the gaps, or none?
2. **Rows that contradict each other can exit with 0.** `table of 2?` with `x 6 = 2,24` and
   `x 7 = 2,55` has "2 restored, 0 wrong", though one of them is wrong under any head number.
3. **A heading that isn't recognized leaves its rows under the table before.** After `table of 25`,
   `Table of 24` is "not understood", with exit code 2, and its `x 3 = 1,?` becomes `1,[15]`. The
   same happens when two files are joined and the second has a byte order mark before its heading.
4. **No slip is tried in a written empty place at the end, if another stands before it.**
   `7,30 x 16 = 2,0,0` is right, but `2,0,10`, one wedge from it, gets "no single slip explains it",
   above a working that marks just that place.
5. **One badly lost row in a table can use gigabytes.** Under `table of squares`,
   `square ?,?,?,? = ?,?,?,?,?,?,?,?` takes 2.6 GB, and makes a line of 576 MB in the clean copy.
   A fifth gap wasn't run, but would have some sixty times as many restorations.
6. **With mixed line endings, the copy can be short of blank lines.** CR CR CR LF ends one line.

### What was tried
- 31,000 drawn tables against a separate brute-force model, with `from`, damaged head numbers,
  comments, bad lines and each line ending. The clean copy matched line for line, and its exit code
  and messages were the report's.
- 67,000 drawn rows with a planted copying slip, many with gaps too. Verdicts and restorations
  matched brute force, none got "no single slip explains it", and each suggested copying slip led
  to the row.
- Times for 3,500 rows with long breaks, for wrong rows of up to 300 places, and for tables under
  `table of ?,?`.
- Empty input, a file cut short, a link, a folder, UTF-16, no-break spaces, a full disk, and a read
  that fails inside a table. A clean copy that's piped back in is refused for its brackets.
