# Notes

## Open questions
- SPEC.md doesn't say whether founders are inbred. They're taken not to be, as is usual, so a
  founder's kinship with itself is 1/2. A variety that's already a pure line can't be declared as
  one, and can only be approached by listing its generations of selfing.

## Rules that must always hold
1. The kinship that I'm given is the chance that a gene copy drawn from each plant descends from the
   same ancestral copy, and a plant's inbreeding is the kinship of its parents.
2. Every answer is exact and in lowest terms, however many generations there are.
3. A clone counts as its source, so crossing two clones of a plant is the same as selfing it.
4. A pedigree that makes a plant its own ancestor is always rejected, and the loop that I'm shown is
   really in my file.
5. A mistake in my file, such as a misspelled parent or a plant that's listed twice, is reported. It
   never turns into a wrong number.
6. The order of my file's lines doesn't change any answer.
7. A deep pedigree doesn't hang or crash the command.
