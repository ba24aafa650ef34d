#!/usr/bin/env python3
# Checks that a high --min-run makes a long satellite quick.
import resource

from helpers import dotplot, expect, letters, rng


def cpu_time():
    usage = resource.getrusage(resource.RUSAGE_CHILDREN)
    return usage.ru_utime + usage.ru_stime


# A satellite may take ten times as long as 3 Mb of ordinary repeats does on this machine.
started = cpu_time()
dotplot({"chr": letters(1_500_000) * 2}, "-m", "20000")
allowed = 1 + int(10 * (cpu_time() - started))


def with_changes(bases, count, to):
    changed = list(bases)
    for at in rng.sample(range(len(bases)), count):
        changed[at] = rng.choice(to)
    return "".join(changed)


# This has hundreds of millions of runs, and none is long enough.
flank = letters(50_000)
satellite = with_changes("AAGAG" * 600_000, 3000, "C")
expect(
    dotplot({"chr": flank + satellite + flank}, "-m", "20000", cpu_seconds=allowed),
    ["# 1 run: 1 forward, 0 reverse complement", "50000 + chr 1 50000 chr 3050001 3100000 -3050000"],
)
