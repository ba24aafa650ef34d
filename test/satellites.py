#!/usr/bin/env python3
# Checks that a high --min-run makes a long satellite quick.
import resource

from helpers import dotplot, expect, letters, reverse_complement, rng


def cpu_time():
    usage = resource.getrusage(resource.RUSAGE_CHILDREN)
    return usage.ru_utime + usage.ru_stime


# A satellite may take ten times as long as 3 Mb of ordinary repeats does on this machine.
started = cpu_time()
dotplot({"chr": letters(1_500_000) * 2}, "-m", "20000")
allowed = 1 + int(10 * (cpu_time() - started))


def with_changes(bases, count, to):
    changed = list(bases)
    for at in rng.sample(range(len(bases)), count):
        changed[at] = rng.choice(to)
    return "".join(changed)


# Each of these has millions of runs, and none is long enough.
flank = letters(50_000)
flanks = ["# 1 run: 1 forward, 0 reverse complement", "50000 + chr 1 50000 chr 3050001 3100000 -3050000"]
for satellite in [
    with_changes("AAGAG" * 600_000, 3000, "C"),
    with_changes("AT" * 1_500_000, 3000, "ACGT"),  # It matches itself on both strands.
    with_changes(letters(150) * 20_000, 30_000, "ACGT"),  # Its unit is longer than any k-mer.
    (letters(99) + "N") * 30_000,
]:
    expect(dotplot({"chr": flank + satellite + flank}, "-m", "20000", cpu_seconds=allowed), flanks)

# Every long stretch of this one has a copy, on each strand.
satellite = with_changes("TTAGGG" * 170_000, 10_000, "ACGT")
copies = {"a": satellite, "b": satellite, "c": reverse_complement(satellite)}
expect(
    dotplot(copies, "-m", "20000", cpu_seconds=allowed),
    [
        "# 3 runs: 1 forward, 2 reverse complement",
        "1020000 + a 1 1020000 b 1 1020000 0",
        "1020000 - a 1 1020000 c 1 1020000 0",
        "1020000 - b 1 1020000 c 1 1020000 0",
    ],
)

# An exact one has a run for each shift by a unit, and all but these two fall just short.
exact = "AT" + "AAG" * 1_000_000 + "C" + letters(3_000_000)
expect(
    dotplot({"chr": exact}, "-m", "2999994", cpu_seconds=allowed),
    [
        "# 2 runs: 2 forward, 0 reverse complement",
        "2999997 + chr 3 2999999 chr 6 3000002 -3",
        "2999994 + chr 3 2999996 chr 9 3000002 -6",
    ],
)
