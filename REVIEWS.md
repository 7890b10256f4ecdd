# Reviews

## 2027-01-08, at 463b264
One bug, which is one of speed. No wrong verdict, restoration or exit code was found, and no panic.

### Bug: a lost factor takes minutes if one other first place is lost too
Give either of these rows to `check`:

    ?,?,?,?,?,?,?,? x 4,40,55,58,1,28,53,20 = ?,6,50,23,1,49,21,3,34,49,59,10,37,2,13,20
    ?,?,?,?,?,?,?,?,? x ?,1,6,23,32,20,44,26,40 = 38,6,38,33,10,40,39,4,13,40,51,1,43,42,13,20

**The right answer** is "restored", within seconds. The first has four restorations, such as
`[27,5,22,54,25,6,44,31]` with an answer that begins `[2]`. The second has one,
`[58,36,14,55,51,56,44,42,18] x [39],1,…`. The lone gap has only 59 values, and dividing for each
finds them all in a millisecond. With that gap filled, the program itself takes under 5 ms.

**The program** had printed nothing for either when it was stopped after eight minutes. In a table,
the first also holds up the other rows. This shorter one takes seven seconds, for one restoration:

    ?,?,?,?,?,?,? x 9,36,39,1,24,22,30 = ?,4,58,14,24,26,37,2,48,8,5,9,22,30

The owner has accepted that a search can be slow, but these are none of the three kinds that
README.md warns of: one factor and the answer lack just one place between them. That factor is a
regular number, as in a table of reciprocals. Nor are they rare. Of 282 drawn rows with a legible
regular factor of 4 to 10 places, the first 4 to 10 places of the other lost, and up to three gaps
at the answer's ends, 29 took over 4.5 seconds.

### For the owner to decide
Each of these follows a ticket or NOTES.md, or could fairly be meant, but could hurt a user.
1. **The clean copy can fill a row from a head number that lost.** Under `table of 2?`, the rows
   `x 2 = 4?`, `x 3 = 1,?` and `x 30 = 1?` leave 22 and 24 tied. Yet the text is `x 2 = 4[0]`,
   `x 3 = 1,[3]` and `x 30 = 1[0]`, which need 20, 21 and 20. The notes say so, but an editor who
   drops them has a table that no head number fits. Should a winner fill the gaps, or none?
2. **Rows that contradict each other can exit with 0.** `table of 2?` with `x 6 = 2,24` and
   `x 7 = 2,55` has "2 restored, 0 wrong", though one of them is wrong under any head number.
3. **A heading that isn't recognized leaves its rows under the table before.** After `table of 25`,
   `Table of 24` is "not understood", with exit code 2, and its `x 3 = 1,?` becomes `1,[15]`. The
   same happens when two files are joined and the second has a byte order mark before its heading.
4. **No slip is tried in a written empty place at the end, if another stands before it.**
   `7,30 x 16 = 2,0,0` is right, but `2,0,10`, one wedge from it, gets "no single slip explains it",
   above a working that marks just that place.
5. **One badly lost row in a table can use gigabytes.** Under `table of squares`,
   `square ?,?,?,? = ?,?,?,?,?,?,?,?` takes 2.6 GB, and makes a line of 576 MB in the clean copy.
   A fifth gap wasn't run, but would have some sixty times as many restorations.
6. **With mixed line endings, the copy can be short of blank lines.** CR CR CR LF ends one line.

### What was tried
- 31,000 drawn tables against a separate brute-force model, with `from`, damaged head numbers,
  comments, bad lines and each line ending. The clean copy matched line for line, and its exit code
  and messages were the report's.
- 67,000 drawn rows with a planted copying slip, many with gaps too. Verdicts and restorations
  matched brute force, none got "no single slip explains it", and each suggested copying slip led
  to the row.
- Times for 3,500 rows with long breaks, for wrong rows of up to 300 places, and for tables under
  `table of ?,?`.
- Empty input, a file cut short, a link, a folder, UTF-16, no-break spaces, a full disk, and a read
  that fails inside a table. A clean copy that's piped back in is refused for its brackets.

## 2027-01-08, a second review, at 8cd0a7d
The code is the same as above, so that bug is still open. This review looked elsewhere, and found
two more kinds of row that take minutes. It found no wrong answer, suggestion or working, and no
panic. The times are from runs made four at once, on four cores.

### Bug: a lost factor takes minutes if one digit inside the other is lost
Give either of these rows to `check`:

    39,?,17,35,8,38,31,6,40 x ?,?,?,?,?,?,?,?,? = 1
    1,?3,21,9,44,4,27,50,48,2,48,45 x ?,?,?,?,?,?,?,?,?,?,? = 1

**The right answer** is "restored", within seconds, since the first factor has only sixty fillings,
or six. Each row has one restoration: `39,[57],… x [1,30,6,5,50,41,0,56,15]` and
`1,[0]3,… x [56,49,29,0,38,57,26,54,48,53,20]`. The program finds them in a millisecond if the lone
gap is filled, or if the row is written `reciprocal A = B`.

**The program** had printed nothing for either when it was stopped after eight minutes.

This is close to the first review's bug, but the answer is legible and so is the damaged factor's
first place, so try a cure on both. README.md warns of neither. The answer needn't be 1. Of 300
drawn rows with one gap inside a regular factor of 6 to 12 places, and the other factor wholly lost,
11 took about ten seconds or more. A hundred with ordinary factors each took 10 ms at most.

### Bug: factors that are broken at opposite ends take minutes
    ?,?,?,?,?,?,56 x 20,?,?,?,?,?,? = 7,24,10,43,16,56,10,58,34,45,28,55,39
    ?,?,?,?,?,40 x 3,?,?,?,?,? = 45,59,28,27,27,45,14,3,45

**The right answer** is one restoration each, within seconds:
`[21,50,30,42,25,25],56 x 20,[20,10,1,20,12,45]` and `[12,33,31,13,36],40 x 3,[39,43,35,37,30]`.
The answers are legible, and trying their divisors at each size takes 5 ms.

**The program** gave those, but took five and a half minutes over the first row, and 39 seconds over
the second. Of 30 drawn rows with six places lost at opposite ends, 9 took over ten seconds.

This is the lesser bug, since the damage is heavy and the owner has accepted slow searches. But
README.md warns only of places lost "at the same end of both factors".

### For the owner to decide
These follow a ticket or NOTES.md, and are numbered on from the first review's.

7. **A table that ends at sixty is out of order.** Under `table of squares`, the rows
   `square 58 = 56,4`, `square 59 = 58,1` and `square 1,0 = 1,0,0` exit with 1. The clean copy's
   last line is `square 1 = 1  # out of order`. No `from` helps a table that has both 1 and 1,0.
8. **A forgotten `from` can fill a row wrongly, with nothing out of order.** Under
   `table of reciprocals`, after the rows for 48, 50 and 54, `reciprocal ?,? = ?,?,?` is copied as
   `reciprocal [57,36] = [1,2,30]`. The standard table's 1,21 is "ruled out by the order".
9. **A rounded square isn't recognized.** The well-known `square 1,24,51,10 = 2` gets "no single
   slip explains it". Its working puts the 2 under the last place of 1,59,59,59,38,1,40 and marks
   all seven, so a student isn't shown how near it is.
10. **A comment hides a row after an unusual line break.** With U+2028, U+0085, a vertical tab or a
    form feed between a comment and `square 5 = 26`, the row isn't checked, and the exit code is 0.

### What was tried
- 13,000 drawn wrong rows of all three kinds, with up to three gaps, against a separate model. The
  lines for lost carries, omitted empty places, answers cut short and approximations matched word
  for word and in order, and so did the limit of 3,600 fillings. Each copying slip fitted its name.
- On 9,700 of those, the copying slips were also undone by brute force, with up to three empty
  places beside an omitted end. Each reading was shown, or covered by "among other readings", and
  that was never said falsely. 8,800 workings had the right columns, carries, answers and marks.
- 1,500 runs of `multiply`, `square` and `reciprocal`, at up to 300 places, against big integers,
  and the steps that `--working` prints for a reciprocal.
- The tickets' promises of speed. 120 tables of 23 half-lost rows under `table of ?,?` took 0.2
  seconds at most, and 162 wrong rows of the size that once held up a table took 1.5 at most.
- Times for 1,300 other rows: lost roots, breaks in the middle, scattered gaps and long legible slips.
- Odd arguments and file names, closed standard streams, a file that's replaced or emptied while
  it's read, and output appended to the input file.
