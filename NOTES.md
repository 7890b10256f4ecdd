# Notes

## Open questions
SPEC.md is a short brief, so these were decided without the owner.
- **Can a break hide an unknown number of places?** Taken as no: each `?` is one place. A break of
  any length would often have endless restorations, and they couldn't all be listed.
- **Can a gap at either end of a number be an empty place?** Taken as no, since a scribe writes
  nothing there. Inside a number it can.
- **Should a row with millions of restorations be cut off?** Taken as no, since all are to be listed.

## Rules that must always hold
1. The arithmetic is exact, however long the numbers are.
2. A reciprocal is called exact only for a number whose prime factors are two, three and five, and
   every such number gets one.
3. A legible row is called right if it's true at some size of its numbers, and never otherwise.
4. A restoration satisfies its row exactly, and keeps every legible digit.
5. Every restoration of a row is listed, once.
6. A suggested cause really turns a true row into the one on the tablet.
