# Reviews

## 2027-01-07, at b6fe3d1 (after `--join` and `--region`)
Two small bugs. I found no panic, and no wrong run, block or position.

### What I tried
- About 19,000 generated assemblies against a brute-force model of my own, with regions, `--join`,
  wrapping genes, k from 1 to 64 and odd contig names. The counts, the rows, the genes' columns, the
  dots' pixels and the gene bands all agreed. A few pixels were off their strand's hue. In the 6,500
  cases that I reran, each was beside a repeat on the other strand, which rule 7 allows.
- About 20 spellings of REGION, the options' limits, and three zoomed pictures by eye.
- About 30 odd gene files: other annotators' layouts, escapes, byte-order marks, Latin-1, the same
  gene twice and files cut short. Also output to a pipe, and to an input by a link or /dev/stdin.
- Zooms timed against the whole, on telomeres and satellites. A 320 Mb contig on one line, 200,000
  overlapping genes, and joining 8 million runs.

### Bugs
In these, `x.fa` is one contig `c` of 5,000 bases, whose only repeat is 1001-2000 at 3001-4000.

**1. A BED gene with a bad end is dropped without a word, if its name is a number.** R writes round
numbers this way, and Entrez IDs are numbers. `x.bed`, with tabs:

    c  1000  2e+03  7157  0  +  1000  1500  0  1  1000,  0,
    c  3000  3500   672   0  +  3000  3500  0  1  500,   0,

- Input: `dotplot x.fa x.bed -j 0 -o p.ppm`
- Right: exit 1 with the line's number, as README.md says of a mistake in a file. That's what the
  same line gets if it's named `TP53`, or has only six columns.
- Got: exit 0 and no warning. `x_genes` is `.`, which says that the stretch has no genes.

**2. A zoom on a tandem repeat takes two or three times as long as the whole assembly.** Each input
is one contig, `chr`, of random bases and then a repeat. The zoom is on just the repeat, as in
`-r chr:4,000,001-4,300,000`. Times are the best of three.

| Input | `--size` | Whole | Zoom |
|-|-|-|-|
| 4 Mb, then `TTAGGG` 50,000 times | 4096 | 2.2 s | 4.2 s |
| 900 kb, then `AT` 50,000 times | 1000 | 0.6 s | 1.2 s |
| the same | 4096 | 2.0 s | 6.8 s |

- Right: "A zoom should take no longer than the whole assembly does", as its ticket says. README.md
  admits only "a little longer", and only on an exact repeat.
- Got: the times above. A 200 kb `ATTCC` satellite with a change every 1,300 bases or so, after
  4 Mb, also took 3.4 s against 2.3 s at 4096, in one try. It's seconds, and the counts look right.

### For the owner to decide
NOTES.md allows each of these, but each could mislead a user.

1. **In a file with no `gene` lines, each transcript and each CDS counts as a gene.** StringTie,
   miniprot and UCSC's GTF write such files. Take a GTF for `x.fa` with `gene_id "A"` on a
   transcript at 1001-1900 and CDSs at 1101-1200, 1301-1400 and 1501-1600, and `gene_id "B"` on a
   transcript at 1921-1990. `-j 0` prints `A,A,A,+2` for these two genes, and never names B. A zoom
   draws A with six marks inside it and its name four times, so it looks like a tandem array. Rule 8
   says that every mark is at a real end of a gene. Should one gene's parts count once?
2. **A repeat across a circular contig's origin is cut in two,** even with `Is_circular=true`. A
   1,000-base repeat with 500 on each side is two runs, and two blocks at `-j 10`. At `-m 600` the
   answer is `# 0 runs`, with no warning. Should runs wrap, as genes do?
3. **A zoom may list a repeat whose other copy is almost all elsewhere.** This bears on NOTES.md's
   open question. `-r c:1001-3001` has one base of the second copy, and lists all 1,000. Ten bases
   of a telomere list a run of 299,994. But `-r c:1981-4000`, with 20 bases of the first copy, lists
   nothing. Should a row say how much of it is in the region?
