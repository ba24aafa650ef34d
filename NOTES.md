# Notes

## Rules that must always hold
1. Taking the reverse complement of a packed k-mer twice gives back the original k-mer.
2. A k-mer and its reverse complement pack to the same canonical value.
3. No reported run is shorter than the minimum, and raising the minimum only removes runs. Those
   that remain keep their place and their diagonal.
4. A reported run is a real repeat or inversion, base for base. It stays inside its contigs, and is
   reported at its full length, even if it crosses the edge of a region.
5. No repeat that's long enough is missing from the picture, and each is drawn where it lies, in
   its strand's hue or mixed with other repeats. The main diagonal never hides or recolors one.
   With `--region`, that's as much of each as lies in the region on both axes.
6. Positions, in the list and on the axes, are those of the contig, wherever a region starts.
7. Every counted run is in exactly one block, and raising `--join`'s GAP only merges blocks.
8. A block stays inside its contigs, and each end of its stretches is an end of one of its runs.
9. `--join` never changes the picture.
10. Every mark in a gene band is at a real end of a gene, even if the gene is put together from
    parts, wraps around an origin or is cut by a region.
11. In a file with no `gene` lines, each transcript and CDS is in exactly one gene.
12. A damaged gene is never dropped in silence. This has one limit: a damaged BED line that's also
    sound GFF, such as `c 100 NA 672 1000 . . .`, is read as GFF and skipped.

## Other rules
These are the ones that neither SPEC.md nor README.md gives.

### The files
- In either file, a line ends with LF, CR LF or CR.
- Lower case is the same as upper case, and U is T. X and the IUPAC ambiguity letters count as N.
  Any other letter is an error, and so is an alignment's `-`.
- A contig's name is the first word of its header, and no two may be the same. A contig may be
  empty, but not all of them. Compressed files aren't read.
- The picture replaces any file of that name, unless that's one of the inputs. It may go to a pipe.

### Runs and dots
- The spec's "window" is `--min-run`. A run's length is in bases, so n shared k-mers in a row make a
  run of n + k - 1, and a minimum of k or less suppresses nothing.
- A run's start on an axis is its lowest position, on either strand.
- A stretch that's its own reverse complement is listed and drawn as a reverse run with itself.
- A dot lies at the lowest base of each of its two k-mers. A region shows it if both of those bases
  are in the region, even if the k-mers go on past its end.

### Blocks
- GAP is any whole number from 0 that fits in 64 signed bits, and counts either way from where a run
  would have gone on. In reverse, that's from its y_start downward. What lies between two runs
  doesn't matter, even Ns, and a block's links may branch.
- Only counted runs are linked, so the main diagonal and a run's mirror image link nothing.
- Blocks of equal length are listed as runs are. After that they go by x_end, y_end, `runs` and
  `matched`, lowest first.
- A block's genes are those that the whole assembly's picture draws, on any strand, even outside a
  region. One that wraps counts once, with its bases on both sides of the origin. The columns are
  there even if the file has no genes.
- Genes with as many bases in a stretch go by their start, and then by the bytes of their names as
  printed. A gene's start is its position in the contig, even if it wraps or is on the - strand.

### Regions
- START and END are digits and commas, with no sign, space or unit. A comma in the contig's name
  counts.
- A mistake in either file is reported before one in the region.

### Reading genes
- A CDS, transcript or RNA isn't inside a gene unless all of it is. A gene on the opposite strand
  doesn't count for that.
- A transcript has every `gene_id` and first `Parent` that its lines give, and a `gene_id` is never
  compared with a `Parent`. Lines with no strand are put together only with one another.
- A transcript or a gene that goes all around a circular contig starts where it cuts none of its
  parts. If they overlap all the way, it's the whole contig from their lowest start.
- A feature of a type that isn't drawn isn't refused for its range or strand, and its `Is_circular`
  counts. But it's refused if it may be a damaged gene. So it needs numbers for a range and a
  strand, or else a score and a phase. It can't have a drawn type in column 4, BED's + or - in
  column 6, or numbers in both 7 and 8.
- An attribute with an empty value counts as missing. Any number of spaces may follow a GTF key,
  even none before a quote. A bare word has no space, `=` or quote, and may end with a `;`.
- In BED, an empty strand means no strand. A feature of zero length is skipped without a warning,
  whatever its contig and strand. A start after the end is an error.
- Sequences in the file of genes are skipped, and any genes after them are read. A sequence ends at
  a line that has a digit, a tab between words, or a contig's name and then more words.
- A gene's contig is looked for by its name as it's written. In GFF3 and GTF, it's unescaped only if
  the assembly has no such contig. A warning gives the name as it's written.
- Any other mistake in the file is reported before a gene that goes past the end of its contig.

### The picture
- A pixel with more dots is darker, and tints its neighbors, under any dots of their own. Lone dots
  fade as the plot gets crowded.
- A pixel's hue is weighed by its dots, but a strand that has any there gets at least 30% of it.
  That falls to 5% as the plot gets crowded.
- The main diagonal counts for nothing in how crowded the plot is, and tints no neighbors. Its gray
  doesn't show through any dot or tint, so a crowded plot can cover it. It breaks where a pixel has
  none of its dots, as at Ns or in a stretch under the minimum.
- Genes that overlap on one strand share a lane. A gene with no strand lies across both lanes, and
  it and its marks are under the other genes, so they may show only between the lanes.
- A gene is measured whole for its marks, even if it wraps or a region cuts it.
- A gene's name lies in the part of it that's shown, whole and crossed by nothing, or is left out if
  there's no such room. It goes where the fewest other genes are. Names that need the same room are
  written side by side, and if they don't all fit, the one with the fewest other places wins, and
  then the shorter gene. A gene with no strand is named in one lane if the other is taken.
- The legend has keys for the strands' genes if any gene is drawn, and "gene, no strand" only if
  one of those is.
- A contig's name that doesn't fit on an axis is shortened or left out. A region's caption has all
  of it, and widens the picture if it has to. In any name, a character that isn't ASCII is drawn as
  `?`. No line is drawn between two contigs that are both under four pixels wide.
