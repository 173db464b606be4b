# pedigree

`pedigree` is a command for plant breeders. It reads a file that says which plant came from which,
and tells you how inbred your lines are, how closely two plants are related, and which partners would
give the least inbred seedlings. It handles selfing, backcrosses, doubled haploids and clones, and
every answer is an exact fraction in lowest terms.

Each plant is taken to have two copies of every gene.
- The **kinship** of two plants is the chance that a copy drawn at random from each descends from the
  same ancestral copy. It's 0 for unrelated plants, and 1/4 for full siblings whose parents are
  unrelated and not inbred.
- A plant's **inbreeding** is the chance that its own two copies descend from the same one. For a
  seedling, that's the kinship of its parents. It's 0 for a cross of unrelated plants, and 1 for a
  pure line.

## Running it
Build the command with `stet release -o out/pedigree`, and try it on [example.csv](example.csv).
There, F1 is a cross of Gala and Red Delicious, and F2 and F3 come from it by selfing.

    $ out/pedigree kinship example.csv F3 "Red Delicious"
    1/4
    $ out/pedigree inbreeding example.csv F2 F3 "Twin cross"
    F2	1/2
    F3	3/4
    Twin cross	1/2
    $ out/pedigree mates example.csv F3 --top 3
    Windfall	1/8
    Gala	1/4
    Red Delicious	1/4

`kinship FILE PLANT OTHER` prints the kinship of two plants.

`inbreeding FILE [PLANTS...]` prints a name, a tab and that plant's inbreeding on each line. With no
names, it prints every plant, in the file's order.

`mates FILE PLANT [CANDIDATES...] [--top N]` finds the partners that would give the least inbred
seedlings. It prints the N candidates that have the lowest kinship with PLANT, lowest first, each
with a tab and that kinship. Candidates that tie go by name.
- With no CANDIDATES, every plant that has a row is one. PLANT itself is never listed, but its
  ancestors, offspring and clones can be. A candidate that's named twice counts once.
- N is a whole number from 1 to 1000000, and is 10 if it's left out. With fewer candidates, all of
  them are printed, and with none, nothing is.

Write `-` as the FILE to read standard input. The exit code is 1 for a mistake in the pedigree or a
name that isn't in it, 2 for a wrong command line or a file that can't be read, and 101 if the answers
couldn't be written.

## The pedigree file
The file is CSV in UTF-8, as a spreadsheet exports it. It has a row for each plant, in any order.

| Row | The plant is |
|-|-|
| `NAME,founder` | not inbred, and unrelated to every other founder |
| `NAME,pure` | a pure-line founder: its two gene copies are the same copy, and it's unrelated to every other founder |
| `NAME,cross,PARENT,PARENT` | a seedling of two parents |
| `NAME,backcross,PLANT,RECURRENT,COUNT` | the last of COUNT crosses: PLANT with RECURRENT, that seedling with RECURRENT, and so on |
| `NAME,selfing,PARENT` | a seedling of one self-pollinated parent |
| `NAME,selfing,PARENT,,COUNT` | the last of COUNT generations of selfing from PARENT, with one plant in each |
| `NAME,doubled,PARENT` | a doubled haploid: one copy is drawn from PARENT, and both of its copies are that one |
| `NAME,clone,SOURCE` | genetically the same individual as its source |

- Write `?` for an unknown parent. Each `?` is a different, unrelated founder, so if two plants share
  an unknown parent, give it a name and a `founder` row. Any other parent needs a row of its own.
  A `?` isn't inbred. As RECURRENT, it's one founder for all of that row's crosses.
- COUNT is always the fifth cell. It's a whole number from 1 to 100, and is 1 if it's empty or left
  out. The unnamed plants within a count belong to that row alone, and can't be asked about. So if
  two lines share their early generations, give the last one that they share a row.
- **Take care if you number your plants.** `X,backcross,A,3` is one cross of A with the plant named
  `3`, and not three backcrosses. If a plant has that name, the row is accepted with no warning. For
  three backcrosses, name the recurrent parent first: `X,backcross,A,RECURRENT,3`.
- A pure line or a doubled haploid has an inbreeding of 1. Each doubled haploid is a separate draw,
  so two from one parent aren't clones.
- Names are case-sensitive, and may have spaces. Put double quotes around one that has a comma.
- Two spellings are the same name if they differ only in invisible characters, in the kind or number
  of spaces between words, or in whether an accent is typed as a character of its own. An answer is
  printed beside the spelling in its plant's own row.
- The direction marks U+200E, U+200F and U+061C count as invisible in a name. Control characters, and
  those that override, embed or isolate a direction, are refused by their code, such as `U+202E`.
- **A file that's cut short in its last row may go unnoticed,** since that row needs no line end.
  `X,selfing,A,,5` is still a row without its `5`, and gives another number.

This example has three backcrosses to a pure line, and then three generations of selfing:

    $ printf 'Elite,pure\nF1,cross,Elite,?\nBC3,backcross,F1,Elite,3\nBC3F4,selfing,BC3,,3\n' |
        out/pedigree inbreeding - BC3 BC3F4
    BC3	7/8
    BC3F4	63/64

A plant that's its own ancestor is rejected, with the loop:

    $ printf 'A,selfing,B\nB,clone,A\n' | out/pedigree inbreeding -
    pedigree: standard input:1: "A" is its own ancestor:
      line 1: "A" comes from "B"
      line 2: "B" comes from "A"

### Headers
- The first row may be a header, which is known by `origin` in its second column.
- A header is refused if a row seems to have run into it: if any title but the first is just an
  origin, such as `Founder`, or if any title has both a comma and a line break.
- **A row that has run into the header may still pass for titles** if it has a second mistake, such
  as the misspelled origin in `plant,origin,parent 1,parent 2Wild,foundr`. That plant is then left
  out, with no warning unless another row or the command line names it.
- **Titles never reorder the columns.** Cells are always read as in the table above. A header whose
  third title begins with `recurrent`, in any case, is refused, since that parent goes in the fourth.

## Speed and limits
A breeding programme of 100,000 lines takes seconds. The command sets no limit on size, so a large
enough pedigree runs out of memory. These costs are approximate.

| Pedigree | Question | Time | Memory |
|-|-|-|-|
| 100,000 lines, each selfed 5 generations, from a few dozen parents in each of 15 cycles | every inbreeding, or a plant's ten best mates | 1 s | 180 MB |
| the same, selfed 100 generations | every inbreeding | 6 s | 2.2 GB |
| 100,000 generations of selfing | the last one's inbreeding | 0.2 s | 40 MB |
| the same | the last one's ten best mates | 3 s | 660 MB |
| 30 generations of 1,000 random crosses | every inbreeding | 10 s | 180 MB |
| 10 generations of 10,000 random crosses | every inbreeding | 2 min | 2.3 GB |

- **Width costs more than depth.** A plant is *in use* from its first offspring to its last. At worst,
  the work is the number of plants times the number in use at once, so twice the parents in each
  generation can take four times the time and memory, or more. A pedigree with only two plants in
  each generation is still wide if it comes back to thousands of old ones.
- It's quicker to ask for the inbreeding of a few plants than of all, since only their ancestors are
  traced. The order of the rows doesn't matter, and each generation within a count costs about as
  much as a row.
- Fractions get longer with each generation, so printing every generation of a line that's twice as
  deep takes at least four times as long.
- **One narrow shape is known to be slow:** long side lines, with two or more plants in each
  generation, that branch off all along a line and are crossed together at their ends. With 300 such
  lines of 600 generations, every inbreeding takes 27 s and 1.2 GB.
- With up to ten candidates, `mates` costs about what running `kinship` for each in turn would.
- **With more candidates, or none named, `mates` can take a lot of memory,** since it holds a number
  for every plant. A line that's twice as deep can take four times as much, and 400,000 generations
  of selfing take over 4 GB. But where one `kinship` takes seconds, as among random crosses, this way
  is quicker than naming ten.

## What's proved, and what's only tested
The proofs begin once the text has been split into rows of cells, and end at the lines that are
printed. They rely on the claims of Stet's own libraries, and on there being enough memory.

These things are proved about reading the file. [src/meaning.stet](src/meaning.stet) says what the
rows mean.
- A row is accepted just if it's one of the kinds above, with a name and any count that are
  allowed.
- Each plant has its row's origin and the parents that its row names. Each `?` is a founder of its
  own. A row with a count has that many generations, each from the one before, and those that are
  unnamed belong to that row alone.
- Well-formed rows are refused just if a name is listed twice, a parent isn't listed, or a plant is
  its own ancestor. The message is about a mistake that's really there. For a loop, each line has
  the right names and its row's line number, and each plant's row does name the next as a parent.

These are proved about the answers:
- `kinship` and `inbreeding` print one answer for each question, about the plants that were named,
  and nothing else. `mates` prints a line for each mate that it chose, and nothing else. A run
  that's refused prints none, and doesn't exit with 0.
- Each answer is exactly what the textbook recurrence in [src/genetics.stet](src/genetics.stet)
  gives, lies between 0 and 1, is in lowest terms and has the right digits.
- `mates` lists the first N candidates in order of kinship and then of name, or all of them if there
  are fewer. So none that's left out is less related than one that's listed. It lists none twice,
  and never the plant itself. Each fraction is the one that `kinship` gives for that pair.
- Once a pedigree is accepted and put in order, working out its fractions and ranking them always
  ends, and doesn't crash. Nothing is proved about how much time or memory that takes, or that
  `mates` won't run out of stack.
- The order of the rows doesn't change a kinship or an inbreeding, and nor does adding rows for
  other plants, if the file is still valid.
- By the recurrence, kinship is the same in both directions, a clone has its source's kinship with
  every plant, and a cross of two clones of a plant is as inbred as a selfing of it. Two
  doubled haploids of one parent have just the kinship that the parent has with itself.
- A file with counts gives the same numbers as one in which each of those generations, and each `?`,
  has a row of its own.
- A pure line or a doubled haploid has an inbreeding of 1, and a kinship of 1 with itself. So does
  every plant that comes from it by selfing and cloning alone, with any counts.

The proofs rely on three things that are checked on every run: that plants are worked on after their
parents, that pairs which are skipped as unrelated have no founder in common, and that a loop that
was found is real. If a check failed, the command would crash, and not give a wrong answer.

The rest is only tested:
- The tests show that those three checks pass, that choosing the order of work ends, and that neither
  it, reading a file nor printing an answer crashes.
- They show that the recurrence gives the chance of shared descent. Small pedigrees, with every kind
  of row, are compared with a count over every way that their genes could be inherited.
- They cover opening the right file, splitting it into cells, counting its lines, skipping spaces,
  blank rows and the header, and which headers are refused. Drawn pedigrees are written as shuffled
  files, with and without mistakes, and run through each command.
- They check which spellings are the same name. The proofs take that from
  [src/name.stet](src/name.stet).
- They cover the command line, with N's range and default, which exit code a refusal has, the wording
  of the other messages, and that a message reaches standard error.
- They check speed. [test/large.py](test/large.py) runs large pedigrees under a time limit, and times
  uneven lines against even ones, and a few mates against their kinships.
  [src/schedule.tests](src/schedule.tests) counts the pairs that drawn narrow pedigrees need. Memory
  is only measured by hand.

## Where things are
[NOTES.md](NOTES.md) has the rules that must always hold, and the finer ones that aren't given here.
To check a change, run `stet prove --thorough` and then `stet test --thorough --scripts`. The code is
in `src/`:
- `main` runs the commands, and `mates` ranks candidates. `selection` says which plants are meant.
- `cells` and `header` split the file, and `row` checks each row. `records` builds the tree, and
  `messages` words the mistakes that it finds. `name` and `mistake` hold types that they share.
- `pedigree` is the tree. With the help of `ancestry`, `schedule` chooses the order of work, and
  `spans` spots unrelated plants.
- `plan` finds the pairs that an answer depends on, and `relatedness` works them out with `fraction`.
  `with_all` finds one plant's kinship with all the others.
- Nine files are only for proofs, and none of their code runs. `genetics`, `meaning` and `ratio` define
  what's claimed. `colleau`, `inbred_lines`, `loops`, `renumbering`, `row_order` and `written_out`
  prove what follows.
- A module's tests are in its `.tests` file. `drawn_files.tests` runs the commands on drawn pedigrees,
  which `models.tests` and `sheets.tests` draw and have slow models of.
