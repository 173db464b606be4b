#!/usr/bin/env python3
# Runs the built program, $PROGRAM, on pedigrees that are too large for the simulated tests. Each run
# has a time limit, and there are three kinds of check:
# - Answers are compared with known ones: a closed form, or a full table for a drawn pedigree.
# - `mates` with a few candidates is timed against `kinship` for each of them.
# - An awkward pedigree is timed against an easy twin that has the same answers.
import os
import random
import resource
import subprocess
import sys
from fractions import Fraction

if hasattr(sys, "set_int_max_str_digits"):
    sys.set_int_max_str_digits(0)


def run(rows, command, *plants):
    with open("plants.csv", "w") as file:
        file.write("\n".join(rows))
    arguments = [os.environ["PROGRAM"], command, "plants.csv", *plants]
    return subprocess.run(arguments, capture_output=True, text=True, timeout=30)


# Also returns the seconds of processor time that the run took.
def timed(rows, *arguments):
    before = resource.getrusage(resource.RUSAGE_CHILDREN)
    result = run(rows, *arguments)
    after = resource.getrusage(resource.RUSAGE_CHILDREN)
    return result, after.ru_utime + after.ru_stime - before.ru_utime - before.ru_stime


def expect_output(name, result, expected):
    assert result.returncode == 0, f"{name}: exit code {result.returncode}: {result.stderr[:200]}"
    assert result.stdout == expected, f"{name}: wrong answer: {result.stdout[:200]}"


# `kinships` has each candidate's kinship by its name.
def least_related(kinships, top=10):
    ranked = sorted((kinship, name) for name, kinship in kinships.items())
    return "".join(f"{name}\t{kinship}\n" for kinship, name in ranked[:top])


def line_of(origin, size):
    return [f"p{n},{origin},p{n - 1}" for n in range(1, size + 1)]


# A line from the founder p0, in which each row is 100 generations of selfing.
def selfed_by_counts(size):
    return ["p0,founder"] + [f"{row},,100" for row in line_of("selfing", size)]


# ## Known answers


def selfing():
    n = 100_000
    rows = ["p0,founder"] + line_of("selfing", n)
    expected = f"p{n}\t{1 - Fraction(1, 2**n)}\n"
    expect_output("selfing", run(rows, "inbreeding", f"p{n}"), expected)
    expect_output("selfing, listed backward", run(rows[::-1], "inbreeding", f"p{n}"), expected)
    expect_output("selfing, end to end", run(rows, "kinship", "p0", f"p{n}"), "1/2\n")
    expected = "".join(f"p{i}\t{1 - Fraction(1, 2 ** (i + 1))}\n" for i in range(10))
    expect_output("selfing, the last one's mates", run(rows, "mates", f"p{n}"), expected)


def clones():
    n = 100_000
    rows = ["p0,selfing,?"] + line_of("clone", n) + [f"twins,cross,p{n},p{n // 2}"]
    expected = "".join(f"p{i}\t1/2\n" for i in range(n + 1)) + "twins\t3/4\n"
    expect_output("clones", run(rows, "inbreeding"), expected)


# Every generation doubles the paths to the founders. 1 - F is a Fibonacci number over a power of 2.
def full_siblings():
    n = 50_000
    rows = ["a0,founder", "b0,founder"]
    rows += [f"{name}{i},cross,a{i - 1},b{i - 1}" for i in range(1, n + 1) for name in "ab"]
    previous, fibonacci = 1, 1
    for _ in range(n):
        previous, fibonacci = fibonacci, previous + fibonacci
    expected = f"a{n}\t{1 - Fraction(fibonacci, 2**n)}\n"
    expect_output("full siblings", run(rows, "inbreeding", f"a{n}"), expected)


def new_founder_in_each_generation():
    n = 50_000
    rows = [f"f{i},founder" for i in range(1, n + 1)] + ["p0,founder"]
    rows += [f"p{i},cross,p{i - 1},f{i}" for i in range(1, n + 1)]
    expected = "".join(f"{row.split(',')[0]}\t0\n" for row in rows)
    expect_output("new founders", run(rows, "inbreeding"), expected)
    expect_output("new founders", run(rows, "kinship", "p0", f"p{n}"), f"1/{2 ** (n + 1)}\n")
    expected = least_related({name: Fraction(1, 2 ** (n + 1)) for name in ("p0", "f1")})
    expect_output("new founders, mates", run(rows, "mates", f"p{n}", "--top", "2"), expected)


# Both lines use every founder, so no founder can come late in the order.
def two_lines_that_share_their_founders():
    n = 50_000
    rows = ["a0,founder", "b0,founder"] + [f"f{i},founder" for i in range(1, n + 1)]
    rows += [f"a{i},cross,a{i - 1},f{i}" for i in range(1, n + 1)]
    rows += [f"b{i},cross,f{n + 1 - i},b{i - 1}" for i in range(1, n + 1)]
    for listed in rows, rows[::-1], random.Random(1).sample(rows, len(rows)):
        expected = "".join(f"{row.split(',')[0]}\t0\n" for row in listed)
        expect_output("shared founders", run(listed, "inbreeding"), expected)


def many_selfed_lines():
    lines, generations = 10_000, 8
    rows, expected = ["F1,cross,?,?"], ["F1\t0\n"]
    for line in range(lines):
        parent = "F1"
        for generation in range(1, generations + 1):
            name = f"L{line}-{generation}"
            rows.append(f"{name},selfing,{parent}")
            expected.append(f"{name}\t{1 - Fraction(1, 2**generation)}\n")
            parent = name
    expect_output("selfed lines", run(rows, "inbreeding"), "".join(expected))


def deep_counts():
    n = 1_000
    rows = selfed_by_counts(n)
    expected = f"p{n}\t{1 - Fraction(1, 2 ** (100 * n))}\n"
    expect_output("selfed by counts", run(rows, "inbreeding", f"p{n}"), expected)
    rows = ["p0,pure", "elite,pure"] + [f"{row},elite,100" for row in line_of("backcross", n)]
    expected = f"{Fraction(1, 2 ** (100 * n))}\n"
    expect_output("backcrossed by counts", run(rows, "kinship", "p0", f"p{n}"), expected)


# Each cycle crosses 40 lines from the cycle before, and selfs each cross's lines five generations.
# Returns the rows, what `inbreeding` should print, the last cycle's lines and their parents' kinships.
def breeding_programme():
    draw = random.Random(1)
    parents = [f"elite{n}" for n in range(40)]
    rows = [f"{name},pure" for name in parents]
    expected = [f"{name}\t1\n" for name in parents]
    shared = [[Fraction(a == b) for b in parents] for a in parents]
    for cycle in range(15):
        lines = []
        for n in range(6_667):
            a, b = draw.sample(range(40), 2)
            name, inbred = f"{cycle}-{n}", 1 - (1 - shared[a][b]) / 32
            rows += [f"F1 {name},cross,{parents[a]},{parents[b]}", f"{name},selfing,F1 {name},,5"]
            expected += [f"F1 {name}\t{shared[a][b]}\n", f"{name}\t{inbred}\n"]
            lines.append((name, a, b, inbred))
        parent_kinships = shared
        chosen = draw.sample(lines, 40)
        parents = [name for name, _, _, _ in chosen]
        shared = [
            [
                (1 + inbred) / 2 if name == other else sum(shared[x][y] for x in (a, b) for y in (c, d)) / 4
                for other, c, d, _ in chosen
            ]
            for name, a, b, inbred in chosen
        ]
    return rows, "".join(expected), lines, parent_kinships


def programme_inbreeding():
    rows, expected, _, _ = breeding_programme()
    expect_output("breeding programme", run(rows, "inbreeding"), expected)


# Ranks every plant for the last line. The other lines of its cycle have known answers, and the ten
# best are compared with what `kinship` says.
def programme_mates():
    rows, _, lines, shared = breeding_programme()
    plant, a, b, _ = lines[-1]
    ranking = run(rows, "mates", plant, "--top", "1000000")
    kinships = {name: Fraction(kinship) for name, kinship in (line.split("\t") for line in ranking.stdout.splitlines())}
    assert kinships.keys() == {row.split(",")[0] for row in rows} - {plant}, "programme: not every plant is a mate"
    for name, c, d, _ in lines[:-1]:
        kinships[name] = kinships[f"F1 {name}"] = sum(shared[x][y] for x in (a, b) for y in (c, d)) / 4
    expect_output("programme, every mate", ranking, least_related(kinships, len(kinships)))

    best = run(rows, "mates", plant)
    expect_output("programme, ten mates", best, least_related(kinships))
    for name, kinship in (line.split("\t") for line in best.stdout.splitlines()):
        expect_output(f"programme, mate {name}", run(rows, "kinship", plant, name), f"{kinship}\n")


# Returns the rows of a random pedigree, and the kinship of every two plants as a multiple of 1 / one.
def tangled(draw, size, reach):
    one = 4**size
    rows, table = [], []
    for n in range(size):
        origin = draw.choice(["founder", "clone", "selfing"] + ["cross"] * 7) if n else "founder"
        a, b = (n - 1 - draw.randrange(max(1, min(n, reach))) for _ in range(2))
        parents = {"founder": [], "cross": [a, b]}.get(origin, [a])
        rows.append(",".join([f"p{n}", origin] + [f"p{parent}" for parent in parents]))
        if origin == "founder":
            shared = [0] * n + [one // 2]
        else:
            first, second = table[parents[0]], table[parents[-1]]
            shared = [(x + y) // 2 for x, y in zip(first, second)]
            shared.append(first[a] if origin == "clone" else (one + first[parents[-1]]) // 2)
        for other in range(n):
            table[other].append(shared[other])
        table.append(shared)
    return rows, table, one


def drawn_pedigrees():
    size = 600
    for reach in 3, 10, 50, size:
        draw = random.Random(reach)
        rows, table, one = tangled(draw, size, reach)
        lines = [f"p{n}\t{Fraction(2 * table[n][n] - one, one)}\n" for n in range(size)]
        order = draw.sample(range(size), size)
        rows = [rows[n] for n in order]
        name = f"drawn, with reach {reach}"
        expect_output(name, run(rows, "inbreeding"), "".join(lines[n] for n in order))
        for _ in range(20):
            a, b = draw.randrange(size), draw.randrange(size)
            expect_output(name, run(rows, "inbreeding", f"p{a}", f"p{b}"), lines[a] + lines[b])
            expected = f"{Fraction(table[a][b], one)}\n"
            expect_output(name, run(rows, "kinship", f"p{a}", f"p{b}"), expected)
            kinships = {f"p{n}": Fraction(table[a][n], one) for n in range(size) if n != a}
            expect_output(name, run(rows, "mates", f"p{a}", "--top", str(b + 1)), least_related(kinships, b + 1))


def long_loop():
    n = 100_000
    result = run([f"p0,clone,p{n}"] + line_of("selfing", n), "inbreeding")
    expected = ['pedigree: plants.csv:1: "p0" is its own ancestor:', f'  line 1: "p0" comes from "p{n}"']
    expected += [f'  line {i + 1}: "p{i}" comes from "p{i - 1}"' for i in range(n, 0, -1)]
    assert (result.returncode, result.stdout) == (1, ""), "long loop: not rejected"
    assert result.stderr.splitlines() == expected, f"long loop: {result.stderr[:200]}"


# ## Mates, timed against kinships


# Returns each candidate's kinship, by its name.
def expect_mates_like_kinships(name, rows, plant, candidates):
    kinships, kinship_seconds = {}, 0
    for candidate in sorted(set(candidates) - {plant}):
        result, seconds = timed(rows, "kinship", plant, candidate)
        kinships[candidate] = Fraction(result.stdout)
        kinship_seconds += seconds
    result, seconds = timed(rows, "mates", plant, *candidates)
    expect_output(name, result, least_related(kinships))
    assert seconds < 2 * kinship_seconds + 1, f"{name}: {seconds} s, against {kinship_seconds} s"
    return kinships


def one_mate_in_a_deep_line():
    n = 4_000
    kinships = expect_mates_like_kinships("one mate", selfed_by_counts(n), f"p{n}", ["p0"])
    assert kinships == {"p0": Fraction(1, 2)}, "one mate: wrong kinship"


def few_mates():
    # In both of these, a plant's kinship with all the others costs far more than a few pairs do.
    draw, n = random.Random(1), 3_000
    selfed = selfed_by_counts(n)
    wide = [f"p{i},founder" for i in range(n)]
    for i in range(n, 20 * n):
        x, y = (n * (i // n - 1) + k for k in draw.sample(range(n), 2))
        wide.append(f"p{i},cross,p{x},p{y}")
    for name, rows, plant in ("deep", selfed, n), ("wide", wide, 20 * n - 1):
        for count in 1, 10:
            candidates = [f"p{i}" for i in draw.sample(range(30), count)]
            repeats = [f"p{plant}", candidates[0]]
            expect_mates_like_kinships(f"{count} mates, {name}", rows, f"p{plant}", candidates + repeats)

    # The candidate's line is crossed with the plant's, at another pace, and has no ancestor of the plant.
    rows = ["p0,founder", "b0,founder"] + line_of("selfing", 3 * n)
    rows += [f"c{i},selfing,b{i - 1},,5\nb{i},cross,c{i},p{i}" for i in range(1, 3 * n + 1)]
    expect_mates_like_kinships("a mate with ancestors of its own", rows, f"p{3 * n}", [f"b{3 * n}"])


# ## Pedigrees, timed against their twins


# Both files have the same answers about these plants, and should cost about the same.
def expect_like_twin(name, rows, twin, plant, others):
    for question in ["inbreeding", plant, *others], ["kinship", plant, others[0]], ["mates", plant, *others]:
        expected, twin_seconds = timed(twin, *question)
        result, seconds = timed(rows, *question)
        assert expected.returncode == 0, f"{name}: {expected.stderr[:200]}"
        expect_output(f"{name}, {question[0]}", result, expected.stdout)
        assert seconds < 4 * twin_seconds + 1, f"{name}, {question[0]}: {seconds} s, against {twin_seconds} s"


def one_line_outlasts_another():
    n = 16_000
    twin = ["p0,founder", "b0,founder"] + line_of("selfing", n)
    twin += [f"b{i},cross,b{i - 1},p{i}" for i in range(1, n + 1)]
    rows = twin + line_of("selfing", 2 * n)[n:]
    expect_like_twin("a longer line", rows, twin, f"b{n}", [f"p{n - i}" for i in range(12)])

    # The file as a whole is now wide, but not the part that's asked about.
    rows = twin + [f"t{i},cross,p{i},p{n}" for i in range(n)]
    expect_like_twin("late test crosses", rows, twin, f"b{n}", [f"p{n - i}" for i in range(12)])


def one_sibling_line_outlasts_another():
    n = 16_000

    def siblings(line, generations):
        return [f"{line}{i}{sex},cross,{line}{i - 1}f,{line}{i - 1}m" for i in generations for sex in "fm"]

    twin = ["f,founder", "m,founder"] + [f"{line}0{sex},cross,f,m" for line in "ab" for sex in "fm"]
    twin += siblings("a", range(1, n + 1)) + siblings("b", range(1, n + 1))
    twin += [f"h{i},cross,a{i}f,b{i}m" for i in range(n + 1)]
    rows = twin + siblings("a", range(n + 1, 2 * n + 1))
    expect_like_twin("a longer sibling line", rows, twin, f"h{n}", [f"h{i}" for i in range(0, n, 8)])


def lines_at_different_paces():
    n = 8_000
    shared = ["p0,founder", "b0,founder"] + [f"{row},,5" for row in line_of("selfing", n)]
    rows = shared + [f"b{i},cross,b{i - 1},p{i}" for i in range(1, n + 1)]
    twin = shared + [f"b{i},cross,c{i}-3,p{i}" for i in range(1, n + 1)]
    twin += [f"c{i}-0,clone,b{i - 1}" for i in range(1, n + 1)]
    twin += [f"c{i}-{k},clone,c{i}-{k - 1}" for i in range(1, n + 1) for k in (1, 2, 3)]
    expect_like_twin("different paces", rows, twin, f"b{n}", [f"p{n - i}" for i in range(12)])


def long_count_after_two_pools():
    draw = random.Random(1)
    twin = [f"f{i},founder" for i in range(100)]
    for g in range(300):
        for pool in "ab":
            for i in range(100):
                x, y = (f"{pool}{g - 1}_{k}" if g else f"f{k}" for k in draw.sample(range(100), 2))
                twin.append(f"{pool}{g}_{i},cross,{x},{y}")
        twin += [f"h{g}_{i},cross,a{g}_{i},b{g}_{i}" for i in range(100)]
    crosses = [f"h{g}_{i}" for g in range(299) for i in range(10)]
    expect_like_twin("two pools", twin + ["Z,selfing,a299_0,,100"], twin, "h299_0", crosses[::-1])


selfing()
clones()
full_siblings()
new_founder_in_each_generation()
two_lines_that_share_their_founders()
many_selfed_lines()
deep_counts()
programme_inbreeding()
programme_mates()
drawn_pedigrees()
long_loop()
one_mate_in_a_deep_line()
few_mates()
one_line_outlasts_another()
one_sibling_line_outlasts_another()
lines_at_different_paces()
long_count_after_two_pools()
