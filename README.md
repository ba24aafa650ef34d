# dotplot

This command is for checking a genome assembly. It shows where the contigs repeat themselves or each
other, and where a stretch is inverted. It draws the assembly against itself, with a dot wherever
two places share a k-mer, which is a word of k bases. A repeat is then a line of dots, called a
run. The command saves the picture as a PPM, and prints the longest runs with their positions.

## Running it
From the top of this project, build the command and run it on the example:

    stet build -o tmp/dotplot
    tmp/dotplot example/contigs.fa example/genes.gff -k 11 --min-run 30 --top 4 -o tmp/plot.ppm

That saves the picture as tmp/plot.ppm, and prints this:

    # 46 runs: 38 forward, 8 reverse complement
    length  strand  x_contig    x_start  x_end  y_contig    y_start  y_end  diagonal
       893  -       chromosome     1981   2873  plasmid        1608   2500       373
       620  -       chromosome     1111   1730  chromosome     4867   5486     -3756
       437  -       chromosome     4866   5302  plasmid        2825   3261      2041
       436  +       chromosome     1295   1730  plasmid        2825   3260     -1530

The first file has the contigs, in FASTA. The second has their genes, in GFF3, GTF or BED, and may
be left out. The genes are drawn as bands along both axes.

| Option | Meaning | Default |
|-|-|-|
| `-o`, `--out` | where to save the picture | required |
| `-k`, `--kmer` | the k-mer length, from 1 to 64 | 21 |
| `-m`, `--min-run` | runs of fewer bases are neither drawn nor listed | 0 |
| `-n`, `--top` | how many runs, or blocks, to print | 10 |
| `-j`, `--join` | list blocks of runs that follow one another within this many bases | off |
| `-r`, `--region` | show just `CONTIG`, or `CONTIG:START-END` | everything |
| `-s`, `--size` | the plot's side in pixels, from 16 to 4096, without its margins | 1000 |

It exits with 1 for a mistake in a file, 2 for a wrong option or a file that can't be read, and 3
if the output can't be written.

## Reading the results
The contigs lie end to end along both axes, from the top left. Forward matches are blue and slope
down to the right. Reverse-complement matches are orange and slope up, and a mixture of the two is
purple. The main diagonal, where each base matches itself, is pale gray and lies under them all. So
a tandem duplication there is blue, and an inversion is orange.

Genes are green on the + strand, ochre on the - strand and dark gray if they have no strand. A gene
that's at least six pixels long has a dark mark at each end, even where it overlaps another. Its
name is written inside it, wherever there's room between the marks.

A run is an exact match, so one differing base or an N splits a repeat in two. Positions count from
1 within each contig and include both ends, and the diagonal is `x_start - y_start`. The list leaves
out the main diagonal, where each contig matches itself, and has each run once, without its mirror
image. Runs of equal length are listed by x, then by y, and then forward first.

Runs treat every contig as linear. **A repeat that crosses a circular contig's origin is two runs,**
and either is left out if it's under the minimum.

## Joining runs into blocks
Real copies of a repeat differ, so one repeat may be hundreds of short runs. `--join GAP` lists
blocks of them in place of runs, and leaves the picture as it is. Try it on the example:

    tmp/dotplot example/contigs.fa example/genes.gff -k 11 -m 30 -n 4 --join 100 -o tmp/plot.ppm

It prints this:

    # 46 runs: 38 forward, 8 reverse complement
    # 6 blocks: 2 forward, 4 reverse complement
    length  strand  x_contig    x_start  x_end  y_contig    y_start  y_end  runs  matched  x_genes    y_genes
      1350  -       chromosome     1981   3330  plasmid        1151   2500     4      98%  arsB,arsR  arsB,arsR
       651  +       chromosome     3630   4280  chromosome     3744   4386    36      99%  sdrC       sdrC
       622  -       chromosome     4866   5487  plasmid        2640   3261     2      99%  tnpA       tnpA
       620  -       chromosome     1111   1730  chromosome     4867   5486     1     100%  tnpA       tnpA

Two runs with the same strand and contigs are linked if, on both axes, one begins within GAP bases
of where the other would have gone on. A block is all the runs that are linked, directly or through
others. Its two stretches go from their lowest start to their highest end, and its length is the
longer one's.

Start with `--join 1000`. GAP has to reach across insertions, and across the runs that are too short
for `-k` or `--min-run`, since those link nothing. Raise it if a line in the picture is still listed
in pieces. Lower it, or raise `--min-run`, if separate repeats or chance matches are joined.

`matched` is the share of the two stretches' bases that are in any of the block's runs, rounded
down. **It isn't an alignment's identity.** It misses matching bases that aren't in a long enough
run, so copies that are 99% the same show about 90% at `-m 50`. And in a tandem repeat, it counts a
base that matches any of the units.

With a file of genes, `x_genes` and `y_genes` name the three that have the most bases in each
stretch, and then `+N` counts any others. `.` means no genes and `?` a gene with no name. Commas and
white space in a name are printed as `_`.

## Zooming in on a region
`--region` fills the plot with one contig, or a part of one, on both axes. The genes are at the same
scale, and the ticks and the list still give the contig's own positions. Try it on the example:

    tmp/dotplot example/contigs.fa example/genes.gff -k 11 -m 30 -n 3 \
      --region chromosome:1,300-5,400 -o tmp/plot.ppm

It prints this:

    # 37 runs: 36 forward, 1 reverse complement
    length  strand  x_contig    x_start  x_end  y_contig    y_start  y_end  diagonal
       620  -       chromosome     1111   1730  chromosome     4867   5486     -3756
       146  +       chromosome     3744   3889  chromosome     3996   4141      -252
       122  +       chromosome     3991   4112  chromosome     4159   4280      -168

Positions count from 1 and include both ends, and commas in them are ignored. `--region plasmid`
shows all of that contig. If all of REGION is a contig's name, it means that contig, and otherwise
the range follows the last colon. A range has to be inside its contig, even a circular one.

The summary, `--top` and `--join` have just the runs that have a dot in this picture, so a repeat
whose other copy is elsewhere isn't counted. **A run that crosses the region's edge is listed
whole,** as the first one above is, and `--min-run` and the order go by that full length. A gene
that crosses the edge has no mark there.

## Time and memory
A bacterial genome takes a second or two. 100 million bases with few repeats take 20 to 30 seconds
and 0.5 GB. Each million bases that are in repeats add about 80 MB, as do those of an assembly that
has both haplotypes. Time grows with the number of matches, so for a large or repetitive genome,
raise `-k` or `--min-run`. A satellite that has no runs as long as `--min-run` takes time in
proportion to its length: 3 million bases of `AAGAG` with 3,000 changes take about a second at
`-m 20000`.

`--join` keeps every run that's counted, however small `--top` is. Each million runs add 1 to 3
seconds and about 200 MB. Two 5 Mb haplotypes that differ by 1% have about 40,000, which take about
a fifth of a second. A small `-k` or a long satellite can give millions, so raise `--min-run` there.

With `--region`, both files are read and checked in full, but only the region and its surroundings
are searched. A 230 kb region of 100 million bases takes under a second. **A zoom on a tandem repeat
can take several times as long as the whole assembly,** because each of its many runs then crosses
more pixels. For 100 kb of `AT` after 900 kb of random bases, a zoom on the repeat took 1.7 seconds,
against 0.8 for the whole. At `--size 4096` it took 11.2 seconds, against 2.9.

## How genes are read
In BED, every feature is a gene. In GFF3 and GTF, the genes are the features of type `gene`,
`pseudogene` or `*_gene`. Genes on contigs that the assembly doesn't have are left out with a
warning, and one that goes past the end of its contig is refused, unless the contig is circular.

**BED or GFF.** A line is BED if it has fewer than eight columns, or a number in its third. One
whose second column starts with a digit could be either, and is BED unless columns 4 to 8 are a
valid GFF range, score, strand and phase. Any other line is GFF3 or GTF.

**Names.** In BED, a gene's name is its fourth column. In GFF3 and GTF, it's the first of `Name`,
`gene`, `gene_name`, `locus_tag`, `gene_id` and `ID` that isn't empty. If the attributes are one
bare word other than `.`, as AUGUSTUS writes, that's the ID. A line may have spaces for its tabs,
and then everything after the eighth column is the attributes.

**Circular contigs.** If any line gives a contig `Is_circular=true`, its genes may wrap around the
origin. A line that starts past the end is read with the contig's length taken off both positions.
It's refused if it starts past the end even then, or is longer than its contig.

**Files with no `gene` lines.** The `CDS`, `transcript` and `*RNA` lines that aren't inside a gene
are put together into genes, on each contig and strand:
- A line's transcript is its `transcript_id`, else a CDS's first `Parent`, else its `ID`. A line
  with none stands alone.
- A transcript is the shortest stretch that holds all its lines, introns included. On a circular
  contig that may wrap, and the lowest start wins a tie.
- Transcripts that share a base and have the same `gene_id` or first `Parent` are one gene, directly
  or through others. Copies that don't overlap stay apart.
- That gene covers its transcripts, and has the first name that its lines give in the file.

**Limits.** Reading genes has these limits:
- **Keep the `gene` lines in GFF3 from RefSeq or Ensembl.** Without them, an mRNA and its CDS count
  as two genes, because the mRNA has a `transcript_id` that the CDS doesn't give.
- A damaged gene is refused with its line's number, with one exception. A damaged BED line that's
  also sound GFF, such as `c 100 NA 672 1000 . . .`, is read as GFF and skipped without a warning.
- Each `gene` line is its own gene, even if two share an `ID`.
- The warning about contigs that the assembly doesn't have counts lines, so it may count one gene
  many times.

## What's proved, and what's only tested
The compiler proves these for every input:
- Taking the reverse complement of a packed k-mer twice gives back the original.
- A k-mer and its reverse complement have the same canonical value, which no other k-mer of that
  length has.
- No listed run is shorter than the minimum or than k, and each stays inside both of its contigs.
- Each listed run matches base for base, has no N, and couldn't be made longer at either end.
- The search misses no run. It passes each one that's long enough to the plot once, and nothing
  else. A run and its mirror image count as one.
- Without `--join`, the list is exactly the `--top` longest runs off the main diagonal, each once.
  Ties go by x, then by y, and then forward first.
- With `--region`, the plot and the list get just the runs that have a dot in the region on both
  axes. Each keeps its full length and its positions in the contig.
- The region that's shown is inside its contig. That it's the one you asked for, and that a wrong
  one is refused, is only tested.
- Raising the minimum only removes runs from the list. The rest keep their positions, their
  diagonals and their order.
- Joining puts each run in exactly one block, with just the runs that it's linked to, directly or
  through others. Raising GAP only merges blocks. That every counted run is joined, and which blocks
  are listed, is only tested.
- A block has its runs' strand and their count. On each axis it goes from their lowest start to
  their highest end, so it stays inside its contigs. `matched` is from 0 to 100, but its value is
  only tested.
- The main diagonal adds nothing to the counts of dots that the repeats are colored from.
- A gene's marks are placed at its first base and its last, even if it wraps. Which marks are drawn
  is only tested.

The proofs have these limits:
- They don't cover reading the files and the options, the counts in the summary, or printing the
  list.
- They don't cover turning bases into pixels, or any drawing. So they don't say that a run or a mark
  can be seen in the picture, or is in the right place there.
- They don't say that the program always finishes. Some things, such as indexes and arithmetic, are
  checked as it runs, and a failed check stops it.

The rest is only tested, so it's known to hold just for the inputs that were tried. Most of those
are generated, and the answers are compared with slow, plain models or read back from the picture.
- The summary's counts are right, and each printed row names two stretches of the file that match.
- Each repeat is drawn where it lies, in its strand's hue. Neither the main diagonal nor the other
  strand's dots can hide it.
- The ticks, the contigs' names and the legend say what's really in the picture.
- Each gene's band lies beside its bases, and is marked only at its ends. Its name is whole and
  inside it, or is left out for lack of room.
- `--join` joins every counted run, and leaves the picture as it is. The blocks have the order,
  `matched` and genes that are described above.
- `--region` shows the range that you asked for, with just the dots and genes that are in it.
- The files and the options are read as described above, and a mistake is refused with a message.
  Apart from the limit above, no damaged gene is dropped in silence.
- A crash or a failing disk never leaves a half-written picture.
- A bacterial genome gives the right answers at its real size, and a 3 Mb satellite is quick at a
  high minimum. The times and the memory above were measured by hand.

To check all of this, run `stet prove --thorough` and then `stet test --thorough --scripts`. NOTES.md
has the rules that a change has to keep, and the finer points that this page leaves out.
