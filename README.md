# pedigree

A command that computes kinship and inbreeding coefficients from a plant pedigree, as exact
fractions in lowest terms. Build it with `stet release -o out/pedigree`.

    $ out/pedigree kinship example.csv F3 "Red Delicious"
    1/4
    $ out/pedigree inbreeding example.csv F2 F3 "Twin cross"
    F2	1/2
    F3	3/4
    Twin cross	1/2

`inbreeding` prints a name, a tab and a fraction on each line. With no names, it prints every plant,
in the file's order. Write `-` for the file to read standard input.

## The pedigree file
It's CSV in UTF-8, as a spreadsheet exports it, with a row for each plant, in any order. See
[example.csv](example.csv).

| Row | The plant is |
|-|-|
| `NAME,founder` | not inbred, and unrelated to every other founder |
| `NAME,cross,PARENT,PARENT` | a seedling of two parents |
| `NAME,selfing,PARENT` | a seedling of one self-pollinated parent |
| `NAME,clone,SOURCE` | genetically the same individual as its source |

- Write `?` for an unknown parent. Each `?` is a different, unrelated founder, so if two plants share
  an unknown parent, give it a name and a `founder` row. Any other parent needs a row of its own.
- Names are case-sensitive, and may have spaces. Put double quotes around one that has a comma.
- The first row may be a header, which is known by `origin` in its second column.

A plant that's its own ancestor is rejected, with the loop:

    $ printf 'A,selfing,B\nB,clone,A\n' | out/pedigree inbreeding -
    pedigree: standard input:1: "A" is its own ancestor:
      line 1: "A" comes from "B"
      line 2: "B" comes from "A"

The exit code is 1 for a mistake in the pedigree or a name that isn't in it, and 2 for a wrong
command line or a file that can't be read.

## Speed
Only the pairs of plants that an answer depends on are worked out, once each, and their numbers are
dropped after their last use. Many pairs with no founder in common are skipped. At worst, the work is
the number of plants times the number that are *in use* at once, and a number can grow by a bit or
two with each generation. A plant is in use from its first offspring to its last, so a pedigree with
only two plants in each generation is still wide if it comes back to thousands of old ones.

| Pedigree | Question | Time | Memory |
|-|-|-|-|
| 100,000 generations of selfing | the last one's inbreeding | 0.1 s | 35 MB |
| 40,000 generations of selfing | every inbreeding | 6 s | 220 MB |
| 1,000 generations of 100 random crosses | every inbreeding | 2 s | 370 MB |
| 30 generations of 1,000 random crosses | every inbreeding | 8 s | 320 MB |
| two lines that take in the same 100,000 founders, in opposite orders | every inbreeding | 0.3 s | 110 MB |
| the same, with 8,000 founders | the kinship of the lines' ends | 2 s | 260 MB |
| the same, with 32,000 founders in a random order | every inbreeding | 9 s | 1.4 GB |
| the same, with 8,000 half siblings in place of founders | every inbreeding | 17 s | 2.6 GB |

The last three take about four times the time and memory at twice the size, as does printing every
generation of a selfed line. The command sets no limit, so a large enough one runs out of memory.

## What's proved
Once the file has been read into a pedigree:
- Any kinship or inbreeding that's computed is exactly what the textbook recurrence in
  [src/genetics.stet](src/genetics.stet) gives, and lies between 0 and 1.
- Every fraction is in lowest terms, and its text has the right digits.
- By that recurrence, kinship is the same in both directions, a clone has its source's kinship with
  every plant, and a cross of two clones of a plant is as inbred as a selfing of it.

Checked on every run: an accepted pedigree has each plant after its parents, which is proved to rule
out a loop, and each plant in a reported loop really comes from the next.

Only tested:
- That the recurrence gives the chance of shared descent, whatever the order of the rows. Small
  pedigrees are compared with a count over every way that their genes could be inherited.
- That a valid pedigree always gets an answer, and gets it quickly.
- Reading the file, finding plants by name, and the commands' output and messages.
