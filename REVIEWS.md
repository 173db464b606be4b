# Reviews

## 2027-01-06, at 1699d82
One bug, in time and memory. No wrong number was found.

Tried:
- 2,500 drawn and shuffled files, with every kind of row, through all three commands. They agreed
  with a separate model that follows single gene copies. Their parents were then changed at random:
  just the 1,136 that had a loop were refused, and each loop that was shown was in its file.
- About 120 odd files and command lines: byte-order marks, quotes, line ends, headers, encodings,
  invisible characters, the edges of a count and of `--top`, and names that look like options.
- A link, a pipe, the command's own output as its input, closed streams and a full output device.
- Wide pedigrees of 100,000 plants, and deep ones of up to 300,000 generations.

### Bug: a deep, narrow pedigree takes minutes and gigabytes if one line outlasts another
Line `a` is selfed. In each of the first N generations, line `b` is crossed with that generation of
`a`. Then `b` stops, and `a` is selfed for MORE generations. At most three plants are in use at once.

    # lines.py N MORE > p.csv
    import sys
    n, more = int(sys.argv[1]), int(sys.argv[2])
    print("a0,founder\nb0,founder")
    for i in range(1, n + more + 1): print(f"a{i},selfing,a{i-1}")
    for i in range(1, n + 1): print(f"b{i},cross,b{i-1},a{i}")

The right answer is the one that's printed with MORE = 0, in seconds at most. The extra plants aren't
ancestors of `bN`. Rule 7 of NOTES.md says that a deep pedigree doesn't hang or crash the command,
and excuses only one with thousands of plants in use at once. README.md puts the work at no more than
the number of plants times the number in use, and the memory of `mates` at four times as much for
twice the depth. Here that memory grows about sevenfold.

| N | Question | With MORE = 0 | With MORE = N |
|-|-|-|-|
| 4,000 | `mates p.csv b4000` | under 0.1 s, 18 MB | 10 s, 1.8 GB |
| 8,000 | `mates p.csv b8000` | 0.1 s, 23 MB | 89 s, 13 GB |
| 16,000 | `mates p.csv b16000` | 0.3 s, 76 MB | stopped by me at 15 GB, after 16 s |
| 16,000 | `kinship p.csv b16000 a16000` | 0.1 s, 33 MB | 21 s, 1 GB |
| 40,000 | `inbreeding p.csv b40000` | 0.2 s, 33 MB | stopped by me after 330 s, at 6 GB |

Where both runs in a row of this table ended, they printed the same. It takes thousands of
generations to matter, as a simulation might have: with N = 1,000, `mates` takes 0.3 s. But all of
these are within the 100,000 generations that README.md gives times for.

Two lines that are only test-crossed in each generation show it too. With two full-sibling lines of
16,000 generations, every inbreeding takes 3 s and 180 MB. If one goes on for 16,000 more, it takes
73 s and 7.8 GB.

### For the owner to decide
These follow README.md and NOTES.md, but could hurt a user.
- **Should a header's other titles be checked?** Under `plant,origin,recurrent,donor,count`, with two
  pure lines, `X,backcross,Elite,Donor,3` takes Donor as the recurrent parent. X's kinship with Elite
  is printed as 1/8, where the header means 7/8, with no warning.
- **Should a header be able to hide rows?** A quote that opens in it and closes rows later drops those
  rows. `plant,origin,"notes` / `A,founder` / `B,founder,x"` / `C,founder` lists only C, with exit
  code 0. It needs two stray quotes, and is noticed if a dropped plant is named elsewhere.
- **Should `mates` be cheap when few candidates are named?** In 15 generations of 6,667 random
  crosses, `mates` with one founder as its candidate takes 19 s, where `kinship` takes 0.2 s. With 20
  generations of 5,000, I stopped it after a minute. On 3,000 rows that each self the one before 100
  times, it takes 5.5 GB, where `kinship` takes 66 MB.
- `X,backcross,A,3` is one cross with a plant named `3`, if there is one, with no warning. The last
  ticket accepts that, and README.md warns of it.
