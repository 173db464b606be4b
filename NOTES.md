# Notes

## Open questions
- SPEC.md doesn't say whether founders are inbred. They're taken not to be, as is usual, so a
  founder's kinship with itself is 1/2. A variety that's already a pure line can't be declared as
  one, and can only be approached by listing its generations of selfing.
- Does rule 7 have to cover a pedigree that's both deep and wide? One that keeps crossing back to
  thousands of old plants can take quadratic time and memory, and some tens of thousands of them can
  exhaust the memory (README.md, Speed). It's attempted anyway, and not refused, since SPEC.md gives
  no limit.
- Does a shallow pedigree with thousands of parents in each generation have to be fast? Every
  inbreeding in 10 generations of 10,000 random crosses takes 2 minutes and 3 GB. Tracing each
  plant's own ancestors should suit that shape, but is quadratic on deep lines, so it would be a
  second method beside this one, with its own proof.
- Should names that are merely similar be reported as a repeat? `Gala` and `gala`, `Cox's` and
  `Cox’s`, or a Latin and a Cyrillic `A` are different plants if each has a row. With just one row,
  the other spelling is reported as not listed.

## Rules that must always hold
1. The kinship that I'm given is the chance that a gene copy drawn from each plant descends from the
   same ancestral copy, and a plant's inbreeding is the kinship of its parents.
2. Every answer is exact and in lowest terms, however many generations there are.
3. A clone counts as its source, so crossing two clones of a plant is the same as selfing it.
4. A pedigree that makes a plant its own ancestor is always rejected, and the loop that I'm shown is
   really in my file.
5. A mistake in my file, such as a misspelled parent or a plant that's listed twice, is reported. It
   never turns into a wrong number.
6. The order of my file's lines doesn't change any answer.
7. A deep pedigree doesn't hang or crash the command.

## Other rules
- The whole file has to be valid, even the part that a question doesn't touch. Only the first
  mistake or loop that's found is reported, and then no answers are printed.
- A cross of a plant with itself is allowed, and is the same as a selfing.
- A plant's kinship with itself is (1 + its inbreeding) / 2, since the same copy can be drawn twice.
- A clone has its source's inbreeding. A selfing of `?` has 1/2, and a clone of `?` has 0.
- Zero is printed as `0`, not `0/1`.
- In the file, spaces around a cell, empty cells at the end of a row and blank rows are ignored, and
  an origin may be in either case. There are no comments, and no extra columns. A line break in a
  cell is refused, even at its edge, unless it's in the header.
- A name can't be empty or `?`, or hold a tab, a line break or another control character. On the
  command line, one that starts with a dash goes after `--`.
- Cells are separated by commas, and lines end in LF or CR LF. An export with semicolons, with lone
  CRs or in another encoding than UTF-8 is refused.
- An empty file is a pedigree with no plants.
