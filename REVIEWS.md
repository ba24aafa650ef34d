# Reviews

## 2027-01-07, at b6fe3d1 (after `--join` and `--region`)
Two small bugs. I found no panic, and no wrong run, block or position.

### What I tried
- About 19,000 generated assemblies against a brute-force model of my own, with regions, `--join`,
  wrapping genes, k from 1 to 64 and odd contig names. The counts, the rows, the genes' columns, the
  dots' pixels and the gene bands all agreed. A few pixels were off their strand's hue. In the 6,500
  cases that I reran, each was beside a repeat on the other strand, which rule 7 allows.
- About 20 spellings of REGION, the options' limits, and three zoomed pictures by eye.
- About 30 odd gene files: other annotators' layouts, escapes, byte-order marks, Latin-1, the same
  gene twice and files cut short. Also output to a pipe, and to an input by a link or /dev/stdin.
- Zooms timed against the whole, on telomeres and satellites. A 320 Mb contig on one line, 200,000
  overlapping genes, and joining 8 million runs.

### Bugs
In these, `x.fa` is one contig `c` of 5,000 bases, whose only repeat is 1001-2000 at 3001-4000.

**1. A BED gene with a bad end is dropped without a word, if its name is a number.** R writes round
numbers this way, and Entrez IDs are numbers. `x.bed`, with tabs:

    c  1000  2e+03  7157  0  +  1000  1500  0  1  1000,  0,
    c  3000  3500   672   0  +  3000  3500  0  1  500,   0,

- Input: `dotplot x.fa x.bed -j 0 -o p.ppm`
- Right: exit 1 with the line's number, as README.md says of a mistake in a file. That's what the
  same line gets if it's named `TP53`, or has only six columns.
- Got: exit 0 and no warning. `x_genes` is `.`, which says that the stretch has no genes.

**2. A zoom on a tandem repeat takes two or three times as long as the whole assembly.** Each input
is one contig, `chr`, of random bases and then a repeat. The zoom is on just the repeat, as in
`-r chr:4,000,001-4,300,000`. Times are the best of three.

| Input | `--size` | Whole | Zoom |
|-|-|-|-|
| 4 Mb, then `TTAGGG` 50,000 times | 4096 | 2.2 s | 4.2 s |
| 900 kb, then `AT` 50,000 times | 1000 | 0.6 s | 1.2 s |
| the same | 4096 | 2.0 s | 6.8 s |

- Right: "A zoom should take no longer than the whole assembly does", as its ticket says. README.md
  admits only "a little longer", and only on an exact repeat.
- Got: the times above. A 200 kb `ATTCC` satellite with a change every 1,300 bases or so, after
  4 Mb, also took 3.4 s against 2.3 s at 4096, in one try. It's seconds, and the counts look right.

### For the owner to decide
NOTES.md allows each of these, but each could mislead a user.

1. **In a file with no `gene` lines, each transcript and each CDS counts as a gene.** StringTie,
   miniprot and UCSC's GTF write such files. Take a GTF for `x.fa` with `gene_id "A"` on a
   transcript at 1001-1900 and CDSs at 1101-1200, 1301-1400 and 1501-1600, and `gene_id "B"` on a
   transcript at 1921-1990. `-j 0` prints `A,A,A,+2` for these two genes, and never names B. A zoom
   draws A with six marks inside it and its name four times, so it looks like a tandem array. Rule 8
   says that every mark is at a real end of a gene. Should one gene's parts count once?
2. **A repeat across a circular contig's origin is cut in two,** even with `Is_circular=true`. A
   1,000-base repeat with 500 on each side is two runs, and two blocks at `-j 10`. At `-m 600` the
   answer is `# 0 runs`, with no warning. Should runs wrap, as genes do?
3. **A zoom may list a repeat whose other copy is almost all elsewhere.** This bears on NOTES.md's
   open question. `-r c:1001-3001` has one base of the second copy, and lists all 1,000. Ten bases
   of a telomere list a run of 299,994. But `-r c:1981-4000`, with 20 bases of the first copy, lists
   nothing. Should a row say how much of it is in the region?

## 2027-01-07, at 4c1ed8f (the same code, where the review above didn't look)
Three more bugs. I found no panic, and no wrong run or position. The two above are still open.

### What I tried
- Satellites whose units differ, from 200 kb to 3 Mb, at minimums from 64 to a million.
- README.md's times and memory, on 100 Mb, two 20 Mb haplotypes and joining a million runs. They
  hold. Also a million contigs with a gene each, and a list of a million rows.
- About 33,000 generated pairs of files, with tiny and empty contigs, long names and plots of 16 to
  300 pixels, many of them damaged by stray bytes or huge numbers. I checked only for a panic, a
  broken PPM, a ragged table or a terminal escape in the output, and there was none.
- About 20 gene files: spliced genes across an origin, genes on several lines, files joined with no
  newline, other ways to write a name, and line numbers after blank lines.
- The largest `-m`, `-n` and `-j` together in a zoom. A run that's killed, an input that's replaced
  during a run, an output that can't be written or is a hard link to an input, and a PPM as input.
- By eye: a draft of 40 contigs, a crowded plot, and overlapping genes with and without strands.

### Bugs
`x.fa` is as above.

**1. A satellite takes minutes, however high `--min-run` is.** This makes `sat.fa`, which is 3 Mb of
`AAGAG` with one change in 1,000 bases, between two copies of 50 kb:

    import random; random.seed(1)
    d = random.choices("ACGT", k=50_000)
    s = list("AAGAG" * 600_000)
    for i in random.sample(range(len(s)), 3000): s[i] = "C"
    print(">chr\n" + "".join(d + s + d))

- Input: `dotplot sat.fa -m 20000 -o p.ppm`
- Right: its one run, in seconds. README.md says that time grows with the number of matches, and to
  raise `--min-run` for a repetitive genome. Fly and human assemblies have megabases of five-base
  satellites. A few lines of plain Python found the same repeat, and no other, in 7 s.
- Got: the right run, after 147 s. A like file took 150 s to print `# 0 runs` at `-m 1000000`. With
  0.2, 0.5 and 1 Mb of satellite, `# 0 runs` at `-m 20000` took 1, 5 and 18 s, so the time grows
  about as the square of its length. The last took 19 s at `-m 1000`, with 28 million runs.

**2. A spliced gene across a circular contig's origin gets the whole file refused,** if one of its
CDS lines is wholly after the origin. GFF3 writes a position there as the contig's length plus the
position. `x.gff`, with tabs:

    c  .  region  1     5000  .  +  .  Is_circular=true
    c  .  gene    4801  6200  .  +  .  ID=g;Name=A
    c  .  CDS     4801  4950  .  +  0  Parent=g
    c  .  CDS     5101  6200  .  +  0  Parent=g

- Input: `dotplot x.fa x.gff -j 0 -o p.ppm`
- Right: exit 0, with `A` in `x_genes`. NOTES.md says that a gene past the end of a circular contig
  wraps around, and that a CDS inside a gene isn't even drawn. That's the answer if the last line
  has `101 1200`, which is the same bases.
- Got: exit 1, no picture, and `x.gff:4: the gene goes past the end of c, which has 5,000 bases`.
  A test expects this of a `gene` line that starts past the end, but NOTES.md has no such exception.

**3. A GTF with spaces for tabs is read, but its genes lose their names.** `x.gtf`, with spaces:

    c . gene 1001 1900 . + . gene_id "A"; gene_name "abc";

- Input: `dotplot x.fa x.gtf -j 0 -o p.ppm`
- Right: `abc` in `x_genes`, or else a refusal. README.md says that `?` is a gene with no name.
- Got: `?`, with exit 0 and no warning. And with tabs, `gene_id  "A";` with two spaces gives `_"A`.

### For the owner to decide
1. **Some genes that have an ID are `?`.** AUGUSTUS's GTF has a bare `g1` on the gene's line, and
   `gene_id "g1"` on its CDS lines. `gene_id "A"; gene_name "";` and `ID=B;Name=` are `?` too.
   Neither README.md nor NOTES.md says where a name comes from. Should these use the ID?
2. **A draft assembly's picture may have no positions at all.** With 3.6 Mb in 40 contigs of up to
   360 kb, neither axis has a tick. Only 8 contigs are named in full, and 2 as `conti..` and
   `cont..`, so most dots can't be traced to a contig. Should short contigs get ticks or numbers?
3. **One gene on two lines counts twice,** even with the same `ID`, as GFF3 writes a gene in parts.
   It prints as `A,A`. This goes with the first question of the review above.
