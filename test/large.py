#!/usr/bin/env python3
# Runs the built program, $PROGRAM, on inputs of a real size, whose answers are known.
import os

from helpers import dotplot, expect, letters, reverse_complement, rng


def pixel(x, y):
    with open("out.ppm", "rb") as file:
        _, size, _ = file.readline(), file.readline(), file.readline()
        file.seek(3 * (y * int(size.split()[0]) + x), os.SEEK_CUR)
        return tuple(file.read(3))


# A bacterial genome with an inversion and a repeat, at the largest k and the largest picture.
chromosome = letters(5_000_000)
plasmid = reverse_complement(chromosome[1_000_000:1_400_000]) + "N" + chromosome[-70_000:]
with open("in.bed", "w") as file:
    for start in range(0, len(chromosome), 1000):
        file.write(f"chr\t{start}\t{start + 900}\tg{start}\t0\t{rng.choice('+-')}\n")

planted = [
    "# 2 runs: 1 forward, 1 reverse complement",
    "400000 - chr 1000001 1400000 plasmid 1 400000 1000000",
    "70000 + chr 4930001 5000000 plasmid 400002 470001 4529999",
]
genome = {"chr": chromosome, "plasmid": plasmid}
expect(dotplot(genome, "in.bed", "-k", "64", "--size", "4096"), planted)

with open("out.ppm", "rb") as file:
    magic, size, depth, pixels = file.read().split(b"\n", 3)
expect((magic, size, depth, len(pixels)), (b"P6", b"4216 4264", b"255", 4216 * 4264 * 3))

# A tandem duplication is far smaller than a pixel here, and has to be blue on the gray diagonal.
duplicated, middles = chromosome, []
for number, length in enumerate([500, 1300, 2000] * 3):
    end = 400_000 + 511_111 * number
    duplicated = duplicated[:end] + duplicated[end - length :]
    middles.append(end)

expect(dotplot({"chr": duplicated}, "-k", "31")[0], "# 9 runs: 9 forward, 0 reverse complement")
diagonal = [pixel(88 + at, 88 + at) for at in range(1000)]
places = [middle * 1000 // len(duplicated) for middle in middles]
for at, (red, green, blue) in enumerate(diagonal):
    if all(abs(at - place) > 2 for place in places):
        expect((red, green, blue), (0xC4, 0xC4, 0xC4))
for place in places:
    near = [pixel(88 + x, 88 + place) for x in (place - 1, place)]
    assert any(blue > red + 80 for red, _, blue in near), f"pixel {place} isn't blue: {near}"

# Trillions of dots are suppressed here, so the search mustn't visit them.
expect(dotplot(genome, "-k", "1", "--min-run", "50"), planted)

# A telomere has a run for each shift by a whole unit, and billions of dots.
expect(
    dotplot({"tel": "TTAGGG" * 50_000}, "-k", "24", "--top", "1"),
    ["# 49,996 runs: 49,996 forward, 0 reverse complement", "299994 + tel 1 299994 tel 7 300000 -6"],
)

# A draft assembly in many pieces, two of which are the same.
draft = {f"n{number}": letters(100) for number in range(20_000)}
draft["again"] = draft["n7"]
expect(
    dotplot(draft, "-k", "31"),
    ["# 1 run: 1 forward, 0 reverse complement", "100 + n7 1 100 again 1 100 0"],
)


# Changes every hundredth base, which leaves runs of 99.
def diverged(bases):
    changed = list(bases)
    changed[99::100] = bases[99::100].translate(str.maketrans("ACGT", "CGTA"))
    return "".join(changed)


# Two haplotypes that differ by 1% are one block, which has all of the chromosome's 5,000 genes.
expect(
    dotplot({"chr": chromosome, "other": diverged(chromosome)}, "in.bed", "-k", "31", "-j", "1000"),
    [
        "# 50,000 runs: 50,000 forward, 0 reverse complement",
        "# 1 block: 1 forward, 0 reverse complement",
        "4999999 + chr 1 4999999 other 1 4999999 50000 99% g0,g1000,g2000,+4997 .",
    ],
)

# So is an inverted duplication, though each of its runs is shorter than an exact repeat.
inverted = reverse_complement(diverged(chromosome[500_500:560_500]))
copies = {"chr": chromosome[:1_000_000], "copies": inverted + "N" + chromosome[:200]}
expect(
    dotplot(copies, "-m", "50", "--join", "1"),
    [
        "# 601 runs: 1 forward, 600 reverse complement",
        "# 2 blocks: 1 forward, 1 reverse complement",
        "59999 - chr 500501 560499 copies 2 60000 600 99%",
        "200 + chr 1 200 copies 60002 60201 1 100%",
    ],
)

# Each of these runs follows every other, so joining mustn't visit their 250 billion links.
unit = letters(40)
expect(
    dotplot({"satellite": (unit + "N") * 1000}, "-k", "31", "--join", "1000000"),
    [
        "# 499,500 runs: 499,500 forward, 0 reverse complement",
        "# 1 block: 1 forward, 0 reverse complement",
        "40958 + satellite 1 40958 satellite 42 40999 499500 97%",
    ],
)

# A zoom far along a contig, with a repeat inside it and an inversion that crosses both of its edges.
inversion = "N" + reverse_complement(chromosome[4_000_000:4_100_000]) + "N"
repeat = "N" + chromosome[4_120_000:4_125_000] + "N"
far = {"plasmid": plasmid, "chr": chromosome[:4_150_000] + repeat + inversion}
region = ["--region", "chr:4,020,001-4,220,000", "-k", "31", "-m", "5000"]
expect(
    dotplot(far, *region),
    [
        "# 2 runs: 1 forward, 1 reverse complement",
        "100000 - chr 4000001 4100000 chr 4155004 4255003 -155003",
        "5000 + chr 4120001 4125000 chr 4150002 4155001 -30001",
    ],
)

# A pixel is 200 bases wide.
red, _, blue = pixel(88 + 510, 88 + 660)
assert blue > red + 80, "the repeat isn't blue"
red, _, blue = pixel(88 + 75, 88 + 999)
assert red > blue + 80, "the inversion isn't orange where it leaves the plot"

# The whole assembly has tens of billions of runs at this k, so a zoom mustn't search it.
found = dotplot(genome, "in.bed", "-k", "4", "-r", "chr:2,500,001-2,501,000")
expect(len(found), 11)

# Each of these runs goes on for far more than the region's length.
expect(
    dotplot({"tel": "TTAGGG" * 50_000}, "-k", "24", "--top", "1", "-r", "tel:150,001-150,600"),
    ["# 99 runs: 99 forward, 0 reverse complement", "299994 + tel 1 299994 tel 7 300000 -6"],
)
