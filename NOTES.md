# Notes

## Rules that must always hold
1. The kinship that I'm given is the chance that a gene copy drawn from each plant descends from the
   same ancestral copy. A plant's inbreeding is that chance for its own two copies, which for a
   seedling is the kinship of its parents.
2. Every answer is exact and in lowest terms, however many generations there are.
3. A clone counts as its source, so crossing two clones of a plant is the same as selfing it.
4. A pedigree that makes a plant its own ancestor is always rejected, and the loop that I'm shown is
   really in my file, with only my names and lines.
5. A mistake in my file, such as a misspelled parent or a plant that's listed twice, is reported. It
   never turns into a wrong number.
6. The order of my file's lines doesn't change any answer.
7. A deep pedigree with few plants in use at once doesn't hang or crash the command, within the
   limits that README.md gives. For `mates`, that's with up to ten candidates named, not counting
   repeats or the plant itself. With more, or none named, twice the depth may take four times the
   memory. A pedigree with thousands of plants in use at once may be slow, and isn't refused.
8. A row with a count gives every plant in my file exactly the numbers that it would have if I wrote
   out each of those generations in a row of its own.
9. A pure line or a doubled haploid has an inbreeding of exactly 1, and so does every plant that
   comes from it by selfing and cloning alone.
10. Each fraction that `mates` prints is exactly what `kinship` gives for that pair.
11. No candidate that `mates` leaves out is less related to my plant than one that it lists, however
    small the difference.
12. No plant's row is ever skipped as part of a header without my being told, within the limit that
    README.md gives under [Headers](README.md#headers).

## Other rules
- The whole file has to be valid, even the part that a question doesn't touch. Only the first
  mistake or loop that's found is reported. A row with a count is one step of a loop.
- The two parents of a cross or a backcross may be the same plant. One such cross is a selfing.
- A plant's kinship with itself is (1 + its inbreeding) / 2, since the same copy can be drawn twice.
- Zero and one are printed as `0` and `1`, not `0/1` and `1/1`.
- A count may have leading zeros, but no sign, point or invisible character. Even a count of 1 is a
  mistake on a row that's neither a selfing nor a backcross.
- A selfing's fourth cell has to be empty, even if no plant has that name. The message says where a
  count goes.
- In a programme of 100,000 lines, each selfed five generations in one row, with a few dozen parents
  in each of 15 cycles, every inbreeding takes seconds, and so do a plant's ten best mates.
- Mates that tie are ordered by the Unicode code points of their names, so `L10` is before `L2`, and
  `Z` before `a`. Neither the order that I name them in nor which spelling of a name I use matters.
- The N of `--top` may have a plus sign or leading zeros. If `--top` is given twice, the last counts.
- Cells are separated by commas, and lines end in LF or CR LF. An export with semicolons, with lone
  CRs or in another encoding than UTF-8 is refused. An empty file is a pedigree with no plants.
- Spaces around a cell, empty cells at the end of a row and blank rows are ignored, and an origin may
  be in either case. There are no comments, and no columns after the count.
- A line break is LF, CR, a vertical tab, a form feed, U+0085, U+2028 or U+2029. In a plant's row,
  each is refused within a cell, and so is a tab. At a cell's edge, LF and CR are refused too, and
  the others count as spaces.
- A name can't be empty or `?`. On the command line, one that starts with a dash goes after `--`.
- In an origin or a count, a direction mark is refused as a control character.
- Names that are merely similar, such as `Cox's` and `Cox’s`, are different plants. If only one has a
  row, the other is reported as not listed.
