# dotplot

Shows where the contigs of a genome assembly repeat themselves or each other, and where a stretch
is inverted. It plots every shared k-mer as a dot, saves the picture as a PPM, and prints the
longest runs of dots.

    stet build -o tmp/dotplot
    tmp/dotplot example/contigs.fa example/genes.gff -k 11 --min-run 30 --top 4 -o tmp/plot.ppm

prints

    # 46 runs: 38 forward, 8 reverse complement
    length  strand  x_contig    x_start  x_end  y_contig    y_start  y_end  diagonal
       893  -       chromosome     1981   2873  plasmid        1608   2500       373
       620  -       chromosome     1111   1730  chromosome     4867   5486     -3756
       437  -       chromosome     4866   5302  plasmid        2825   3261      2041
       436  +       chromosome     1295   1730  plasmid        2825   3260     -1530

The contigs are in FASTA. The genes are in GFF3, GTF or BED, and may be left out.

| Option | Meaning | Default |
|-|-|-|
| `-o`, `--out` | where to save the picture | required |
| `-k`, `--kmer` | the k-mer length, from 1 to 64 | 21 |
| `-m`, `--min-run` | runs of fewer bases are neither drawn nor listed | 0 |
| `-n`, `--top` | how many runs, or blocks, to print | 10 |
| `-j`, `--join` | list blocks of runs that follow one another within this many bases | off |
| `-r`, `--region` | show just `CONTIG`, or `CONTIG:START-END` | everything |
| `-s`, `--size` | the plot's side in pixels, from 16 to 4096, without its margins | 1000 |

It exits with 1 for a mistake in a file, 2 for a wrong option or a file that can't be read, and 3
if the output can't be written.

## Reading the results
The contigs lie end to end along both axes, from the top left. Forward matches are blue and slope
down to the right. Reverse-complement matches are orange and slope up, and a mixture of the two is
purple. The main diagonal, where each base matches itself, is pale gray and lies under them all. So
a tandem duplication there is blue, and an inversion is orange.

Genes are green on the + strand, ochre on the - strand and dark gray if they have no strand. A gene
that's at least six pixels long has a dark mark at each end, even where it overlaps another. Its
name is written inside it, wherever there's room between the marks.

A run is an exact match, so one differing base or an N splits a repeat in two. Positions count from
1 within each contig and include both ends, and the diagonal is `x_start - y_start`. The list leaves
out the main diagonal, where each contig matches itself, and has each run once, without its mirror
image.

A bacterial genome takes a second or two. 100 million bases with few repeats take 20 to 30 seconds
and 0.5 GB. Each million bases that are in repeats add about 80 MB, as do those of an assembly that
has both haplotypes. Time grows with the number of matches, so for a large or repetitive genome,
raise `-k` or `--min-run`. A satellite that has no runs as long as `--min-run` takes time in
proportion to its length: 3 million bases of `AAGAG` with 3,000 changes take about a second at
`-m 20000`.

## How genes are read
Every line of BED is a gene. In GFF3 and GTF, the genes are the features of type `gene`,
`pseudogene` or `*_gene`. Genes on contigs that the assembly doesn't have are left out with a
warning, and one that goes past the end of its contig is refused, unless the contig is circular.

**BED or GFF.** A line is BED if it has fewer than eight columns, or a number in its third. One
whose second column starts with a digit could be either, and is BED unless columns 4 to 8 are a
valid GFF range, score, strand and phase. Any other line is GFF3 or GTF.

**Names.** In BED, a gene's name is its fourth column. In GFF3 and GTF, it's the first of `Name`,
`gene`, `gene_name`, `locus_tag`, `gene_id` and `ID` that isn't empty. If the attributes are one
bare word other than `.`, as AUGUSTUS writes, that's the ID. A line may have spaces for its tabs,
and then everything after the eighth column is the attributes.

**Circular contigs.** If any line gives a contig `Is_circular=true`, its genes may wrap around the
origin. A line that starts past the end is read with the contig's length taken off both positions.
It's refused if it starts past the end even then, or is longer than its contig.

**Files with no `gene` lines.** The `CDS`, `transcript` and `*RNA` lines that aren't inside a gene
are put together into genes, on each contig and strand:
- A line's transcript is its `transcript_id`, else a CDS's first `Parent`, else its `ID`. A line
  with none stands alone.
- A transcript is the shortest stretch that holds all its lines, introns included. On a circular
  contig that may wrap, and the lowest start wins a tie.
- Transcripts that share a base and have the same `gene_id` or first `Parent` are one gene, directly
  or through others. Copies that don't overlap stay apart.
- That gene covers its transcripts, and has the first name that its lines give in the file.

This has two limits. Each `gene` line is its own gene, even if two share an `ID`. And the warning
about contigs that the assembly doesn't have counts lines, so it may count one gene many times.

## Joining runs into blocks
Real copies of a repeat differ, so one repeat may be hundreds of short runs. `--join GAP` lists
blocks of them in place of runs, and leaves the picture as it is.

    tmp/dotplot example/contigs.fa example/genes.gff -k 11 -m 30 -n 4 --join 100 -o tmp/plot.ppm

prints

    # 46 runs: 38 forward, 8 reverse complement
    # 6 blocks: 2 forward, 4 reverse complement
    length  strand  x_contig    x_start  x_end  y_contig    y_start  y_end  runs  matched  x_genes    y_genes
      1350  -       chromosome     1981   3330  plasmid        1151   2500     4      98%  arsB,arsR  arsB,arsR
       651  +       chromosome     3630   4280  chromosome     3744   4386    36      99%  sdrC       sdrC
       622  -       chromosome     4866   5487  plasmid        2640   3261     2      99%  tnpA       tnpA
       620  -       chromosome     1111   1730  chromosome     4867   5486     1     100%  tnpA       tnpA

Two runs with the same strand and contigs are linked if, on both axes, one begins within GAP bases
of where the other would have gone on. A block is all the runs that are linked, directly or through
others. Its two stretches go from their lowest start to their highest end, and its length is the
longer one's.

Start with `--join 1000`. GAP has to reach across insertions, and across the runs that are too short
for `-k` or `--min-run`, since those link nothing. Raise it if a line in the picture is still listed
in pieces. Lower it, or raise `--min-run`, if separate repeats or chance matches are joined.

`matched` is the share of the two stretches' bases that are in any of the block's runs, rounded
down. **It isn't an alignment's identity.** It misses matching bases that aren't in a long enough
run, so copies that are 99% the same show about 90% at `-m 50`. And in a tandem repeat, it counts a
base that matches any of the units.

With a file of genes, `x_genes` and `y_genes` name the three that have the most bases in each
stretch, and then `+N` counts any others. `.` means no genes and `?` a gene with no name. Commas and
white space in a name are printed as `_`.

Joining keeps every run that's counted, however small `--top` is. Each million runs add 1 to 3
seconds and about 200 MB. Two 5 Mb haplotypes that differ by 1% have about 40,000, which take about
a fifth of a second. A small `-k` or a long satellite can give millions, so raise `--min-run` there.

## Zooming in on a region
`--region` fills the plot with one contig, or a part of one, on both axes. The genes are at the same
scale, and the ticks and the list still give the contig's own positions.

    tmp/dotplot example/contigs.fa example/genes.gff -k 11 -m 30 -n 3 \
      --region chromosome:1,300-5,400 -o tmp/plot.ppm

prints

    # 37 runs: 36 forward, 1 reverse complement
    length  strand  x_contig    x_start  x_end  y_contig    y_start  y_end  diagonal
       620  -       chromosome     1111   1730  chromosome     4867   5486     -3756
       146  +       chromosome     3744   3889  chromosome     3996   4141      -252
       122  +       chromosome     3991   4112  chromosome     4159   4280      -168

Positions count from 1 and include both ends, and commas in them are ignored. `--region plasmid`
shows all of that contig. If all of REGION is a contig's name, it means that contig, and otherwise
the range follows the last colon. A range has to be inside its contig, even a circular one.

The summary, `--top` and `--join` have just the runs that have a dot in this picture, so a repeat
whose other copy is elsewhere isn't counted. **A run that crosses the region's edge is listed
whole,** as the first one above is, and `--min-run` goes by that full length. A gene that crosses
the edge has no mark there.

Both files are read and checked in full, but only the region and its surroundings are searched. A
230 kb region of 100 million bases takes under a second. A zoom that has nearly all of the work in
it takes about as long as the whole assembly. It can take a little longer on a long, exact tandem
repeat, whose runs each cross more pixels: 1.0 seconds against 0.9 for a 300 kb telomere in 1 Mb.

## What's proved, and what's tested
Proved, for every input:
- Taking the reverse complement of a packed k-mer twice gives back the original.
- A k-mer and its reverse complement have the same canonical value, which no other k-mer of that
  length has.
- No listed run is shorter than the minimum or than k, and each stays inside both of its contigs.
- Each listed run matches base for base, has no N, and couldn't be made longer at either end.
- The search misses no run. It passes each one that's long enough to the plot once, and nothing
  else. A run and its mirror image count as one.
- Without `--join`, the list is exactly the `--top` longest runs off the main diagonal, each once.
  Ties go by x, then by y, and then forward first.
- With `--region`, the plot and the list get just the runs that have a dot in the region on both
  axes. Each keeps its full length and its positions in the contig.
- The region that's shown is inside its contig. That it's the one you asked for, and that a wrong
  one is refused, is only tested.
- Raising the minimum only removes runs from the list. The rest keep their positions, their
  diagonals and their order.
- Joining puts each run in exactly one block, with just the runs that it's linked to, directly or
  through others. Raising GAP only merges blocks. That every counted run is joined, and which blocks
  are listed, is only tested.
- A block has its runs' strand and their count. On each axis it goes from their lowest start to
  their highest end, so it stays inside its contigs. `matched` is from 0 to 100, but its value is
  only tested.
- The main diagonal adds nothing to the counts of dots that the repeats are colored from.
- A gene's marks are placed at its first base and its last, even if it wraps. Which marks are drawn
  is only tested.

The proofs have these limits:
- They treat every contig as linear. **A repeat that crosses a circular contig's origin is two
  runs,** and either is left out if it's under the minimum.
- They don't cover reading the files and the options, the counts in the summary, or printing the
  list.
- They don't cover turning bases into pixels, or any drawing. So they don't say that a run or a mark
  can be seen in the picture, or is in the right place there.
- They don't say that the program always finishes. Some things, such as indexes and arithmetic, are
  checked as it runs, and a failed check stops it.

These are only tested:
- Against a slow model on generated assemblies: the counts of runs, that each dot and its mirror
  image are counted in the right place, that the picture has them there in their strand's hue, and
  that each printed row names two stretches of the file that match.
- Against that model on generated regions: the counts of runs, that just the dots inside the region
  are counted, each in the right place, and the blocks that `--join` makes of its runs.
- By reading a region's picture back: that each tick is at the position that it names, the caption,
  and the genes' bands, marks, names and keys. A whole contig is drawn as if it were the only one.
- Against a slow model of blocks: that `--join` joins every counted run, the value of
  `matched`, the blocks' order and counts, and the printed rows. Also that it leaves the picture as
  it is, byte for byte.
- On generated genes that overlap and wrap: which ones a stretch names, and in what order.
- On generated assemblies: that the main diagonal is gray, and changes no pixel that a repeat
  colors.
- On generated genes that overlap and wrap: that the marks in the picture are the ends of each gene
  of six pixels and nothing else, and that a name is whole and in its own gene, or has no room.
- By reading the finished picture back, on both axes: the genes' places and colors, which name gets
  a room that several need, the contigs' names, the ticks and their numbers, and the legend.
- On generated files and dots: which genes are read, skipped or refused, their names and contigs,
  line endings, and that one dot shows among any number of the other strand's.
- Against a slow model on generated transcripts and CDSs: which genes they make, with their
  stretches and names. Also that no line is lost, and that a gene ends where one of its lines does.
- That a damaged BED gene is refused, for each of several kinds of damage, names and widths.
- In the built program: that several kinds of 3 Mb satellite are quick at a high minimum.
- By examples: the rest of reading the files, the options, what a REGION means, the table's layout
  and the shading.
- By simulated crashes: that a half-written picture is never left.
