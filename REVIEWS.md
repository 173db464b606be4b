# Reviews

## 2027-01-06, at 1699d82
One bug, in time and memory. No wrong number was found.

Tried:
- 2,500 drawn and shuffled files, with every kind of row, through all three commands. They agreed
  with a separate model that follows single gene copies. Their parents were then changed at random:
  just the 1,136 that had a loop were refused, and each loop that was shown was in its file.
- About 120 odd files and command lines: byte-order marks, quotes, line ends, headers, encodings,
  invisible characters, the edges of a count and of `--top`, and names that look like options.
- A link, a pipe, the command's own output as its input, closed streams and a full output device.
- Wide pedigrees of 100,000 plants, and deep ones of up to 300,000 generations.

### Bug: a deep, narrow pedigree takes minutes and gigabytes if one line outlasts another
Line `a` is selfed. In each of the first N generations, line `b` is crossed with that generation of
`a`. Then `b` stops, and `a` is selfed for MORE generations. At most three plants are in use at once.

    # lines.py N MORE > p.csv
    import sys
    n, more = int(sys.argv[1]), int(sys.argv[2])
    print("a0,founder\nb0,founder")
    for i in range(1, n + more + 1): print(f"a{i},selfing,a{i-1}")
    for i in range(1, n + 1): print(f"b{i},cross,b{i-1},a{i}")

The right answer is the one that's printed with MORE = 0, in seconds at most. The extra plants aren't
ancestors of `bN`. Rule 7 of NOTES.md says that a deep pedigree doesn't hang or crash the command,
and excuses only one with thousands of plants in use at once. README.md puts the work at no more than
the number of plants times the number in use, and the memory of `mates` at four times as much for
twice the depth. Here that memory grows about sevenfold.

| N | Question | With MORE = 0 | With MORE = N |
|-|-|-|-|
| 4,000 | `mates p.csv b4000` | under 0.1 s, 18 MB | 10 s, 1.8 GB |
| 8,000 | `mates p.csv b8000` | 0.1 s, 23 MB | 89 s, 13 GB |
| 16,000 | `mates p.csv b16000` | 0.3 s, 76 MB | stopped by me at 15 GB, after 16 s |
| 16,000 | `kinship p.csv b16000 a16000` | 0.1 s, 33 MB | 21 s, 1 GB |
| 40,000 | `inbreeding p.csv b40000` | 0.2 s, 33 MB | stopped by me after 330 s, at 6 GB |

Where both runs in a row of this table ended, they printed the same. It takes thousands of
generations to matter, as a simulation might have: with N = 1,000, `mates` takes 0.3 s. But all of
these are within the 100,000 generations that README.md gives times for.

Two lines that are only test-crossed in each generation show it too. With two full-sibling lines of
16,000 generations, every inbreeding takes 3 s and 180 MB. If one goes on for 16,000 more, it takes
73 s and 7.8 GB.

### For the owner to decide
These follow README.md and NOTES.md, but could hurt a user.
- **Should a header's other titles be checked?** Under `plant,origin,recurrent,donor,count`, with two
  pure lines, `X,backcross,Elite,Donor,3` takes Donor as the recurrent parent. X's kinship with Elite
  is printed as 1/8, where the header means 7/8, with no warning.
- **Should a header be able to hide rows?** A quote that opens in it and closes rows later drops those
  rows. `plant,origin,"notes` / `A,founder` / `B,founder,x"` / `C,founder` lists only C, with exit
  code 0. It needs two stray quotes, and is noticed if a dropped plant is named elsewhere.
- **Should `mates` be cheap when few candidates are named?** In 15 generations of 6,667 random
  crosses, `mates` with one founder as its candidate takes 19 s, where `kinship` takes 0.2 s. With 20
  generations of 5,000, I stopped it after a minute. On 3,000 rows that each self the one before 100
  times, it takes 5.5 GB, where `kinship` takes 66 MB.
- `X,backcross,A,3` is one cross with a plant named `3`, if there is one, with no warning. The last
  ticket accepts that, and README.md warns of it.

## 2027-01-06, at 4c5a09c
A second look at the same code. No wrong number and no crash was found. The slowness above is still
there, and two more kinds of pedigree show it. They may well be the same bug, so try a fix on all
three.

Tried:
- 20,000 small files, against a separate reader and model. They had quoted and padded cells, names
  with accents, Hangul and invisible characters, and counts of up to 100. About half were then cut
  short or damaged. The same 13,227 were refused, and the rest agreed on `inbreeding` and on `mates`,
  with tied, repeated and differently spelled candidates.
- Eleven forms of the programme of 100,000 lines, with old parents reused, four-way crosses,
  backcrosses, testers, hybrids, unknown parents and mixed counts. `inbreeding` and `mates` took
  from 1 to 14 s. Only their time and memory were looked at.
- 80,000 names on the command line, a million tied mates, a name of 5 MB, rows padded to 16,384
  columns, and a loop of 3,000,000 generations. Each took under 5 s.
- About 60 more odd files and command lines, such as other line ends after a header.

### Bug: a deep, narrow pedigree takes minutes and gigabytes if two lines go at different paces
In each of N cycles, line `a` is selfed five generations, and line `b` is crossed with it once. Both
lines end together, and only a few plants are in use at once. CLONES puts that many cuttings between
each `b` and the next, which changes no answer.

    # pace.py N CLONES > p.csv
    import sys
    n, clones = int(sys.argv[1]), int(sys.argv[2])
    print("a0,founder\nb0,founder")
    for i in range(1, n + 1):
        print(f"a{i},selfing,a{i-1},,5")
        names = [f"b{i-1}"] + [f"c{i}-{k}" for k in range(clones)]
        for source, name in zip(names, names[1:]): print(f"{name},clone,{source}")
        print(f"b{i},cross,{names[-1]},a{i}")

With no clones, the right answer is the one that's printed with them (rule 3), in seconds at most
(rule 7). But the file with a third of the rows is by far the slower.

| N | Question | With CLONES = 4 | With CLONES = 0 |
|-|-|-|-|
| 2,000 | `mates p.csv b2000 a0 b0` | 0.1 s, 24 MB | 3.5 s, 690 MB |
| 4,000 | `mates p.csv b4000 a0 b0` | 0.4 s, 80 MB | 18 s, 5.2 GB |
| 6,000 | `mates p.csv b6000 a0 b0` | 0.5 s, 160 MB | stopped by me at 15 GB, after 24 s |
| 20,000 | `inbreeding p.csv b20000` | 0.5 s, 61 MB | stopped by me after 200 s, at 6 GB |

Where both runs ended, they printed the same. Unlike in the first review, every plant is the one
that's asked about or its ancestor, so leaving out the other plants wouldn't help.

### Bug: one more row takes a pedigree of 300 generations from 4 s and 580 MB to 54 s and 13 GB
Two pools of 100 plants are each crossed within themselves, and test-crossed with each other, in
each generation. A few hundred plants are in use at once.

    # pools.py > p.csv
    import random
    draw = random.Random(1)
    for i in range(100): print(f"f{i},founder")
    for g in range(300):
        for pool in "ab":
            for i in range(100):
                x, y = (f"{pool}{g-1}_{k}" if g else f"f{k}" for k in draw.sample(range(100), 2))
                print(f"{pool}{g}_{i},cross,{x},{y}")
        for i in range(100): print(f"h{g}_{i},cross,a{g}_{i},b{g}_{i}")

Run `inbreeding p.csv`, add the row `Z,selfing,a299_0,,100`, and run it again. It should print one
more line at about the same cost, since README.md says that each generation in a count costs about as
much as a row, and this adds 100 to 90,100. The other lines are the same, but it takes 14 times as
long and 23 times the memory. With 100 generations, it goes from 1 s and 150 MB to 9 s and 1.8 GB.
So the slowness doesn't need thousands of generations, as the first review had it. With a count of 8
in place of 100, it's hardly noticed.

### For the owner to decide
These come on top of the first review's questions.
- **Should a last row with no line end get a warning?** A file that's cut short in that row can still
  be valid. Without its last two bytes, `A,founder` / `X,selfing,A,,5` gives X 1/2 in place of 31/32,
  and `P1,pure` / `P12,pure` / `X,cross,P1,P12` gives X 1 in place of 0. Both exit with 0. But many
  whole files have no last line end either.
- **Should a header be checked for rows that have run into it?** It needs no stray quotes to hide
  them. If a header with no line end is joined to the rows by `cat`, the first plant is dropped, and
  `mates` leaves it out with exit code 0, unless it's named elsewhere. If a file has a header and its
  lines end in U+2028 or U+0085, it's all header, and `inbreeding` prints nothing and exits with 0.
- **Should a direction mark in a name be ignored, like other invisible characters?** README.md says
  that spellings which differ only in those are the same name. But one with U+200E or U+200F, which
  pasted text can have, is refused: "a cell has a tab, a line break or another control character".
  The line is given, but there's nothing to see on it.
