# Notes

## Open questions about the spec
- Should a run that crosses the edge of a `--region` be listed whole, or cut at the edge? The ticket
  doesn't say. It's listed whole, as rule 6 asks, so its positions may be outside the region.
- Should a CDS join the mRNA that its `Parent` names, if only the mRNA has a `transcript_id`, and
  that isn't its `ID`? RefSeq's and Ensembl's GFF3 are written so. The ticket's rule makes them two
  transcripts with different parents, so they're two genes if the `gene` lines have been removed.

## Rules that must always hold
1. Taking the reverse complement of a packed k-mer twice gives back the original k-mer.
2. A k-mer and its reverse complement pack to the same canonical value.
3. Raising the minimum only removes runs. Those that remain keep their place and their diagonal.
4. No reported run is shorter than the minimum.
5. Every run stays inside its contigs.
6. A reported run is a real repeat or inversion, base for base, and is reported at its full length.
7. No repeat that's long enough is missing from the picture, and each is drawn where it lies, in
   its strand's hue or mixed with other repeats. The main diagonal never hides or recolors one.
   With `--region`, that's as much of each as lies in the region on both axes.
8. Every mark in a gene band is at a real end of a gene.
9. Every counted run is in exactly one block, and raising `--join`'s GAP only merges blocks.
10. A block stays inside its contigs, and each end of its stretches is an end of one of its runs.
11. `--join` never changes the picture.
12. Positions, in the list and on the axes, are those of the contig, wherever a region starts.
13. Without `--region`, the list and the picture are of the whole assembly, with no sign of a zoom.
14. A damaged gene is never dropped in silence.
15. In a file with no `gene` lines, each transcript and CDS is in exactly one gene, which is marked
    only at its ends.

## Other rules
- A run's length is in bases, so n shared k-mers in a row make a run of n + k - 1. A minimum of k or
  less suppresses nothing.
- The spec's "window" is the minimum run length. A shorter run is left out of the picture as well as
  the list, so a shared k-mer is a dot only if its run is long enough.
- A run's start on an axis is its lowest position within its contig, on either strand. So the
  diagonal is the difference of the two starts that are printed, and doesn't depend on the sizes of
  the other contigs.
- Lower case is the same as upper case, and U is T. X and the IUPAC ambiguity letters count as N.
  Any other letter is an error, and so is an alignment's `-`.
- A contig's name is the first word of its header, and no two may be the same. A contig may be
  empty, but not all of them. Compressed files aren't read.
- In either file, a line ends with LF, CR LF or CR.
- No k-mer or run crosses from one contig to the next, or across a circular contig's origin.
- Runs of equal length are listed by x, then by y, and then forward first.
- Run B follows run A if they have the same strand and contigs, and on both axes B begins within GAP
  bases, either way, of where A would have gone on. In reverse, that's from A's y_start downward.
  What lies between them doesn't matter, even Ns, and a block's links may branch.
- The runs that are joined are all those that the summary counts, whatever `--top` is. So a short
  run that the minimum suppresses links nothing, and nor does the main diagonal or a mirror image.
- GAP is any whole number from 0 that fits in 64 signed bits.
- Blocks of equal length are listed by x, then by y, and then forward first. After that they go by
  x_end, y_end, `runs` and `matched`, lowest first.
- A block's genes are those that the whole assembly's picture draws, on any strand, even outside a
  region. One that wraps counts once, with its bases on both sides of the origin. The columns are
  there even if the file has no genes.
- Genes with as many bases in a stretch go by their start, and then by the bytes of their names as
  printed. A gene's start is its position in the contig, even if it wraps or is on the - strand.
- In the list, a gene with no name is `?`, and each comma or Unicode white-space character in a name
  is `_`.
- A stretch that's its own reverse complement is listed and drawn as a reverse run with itself.
- A dot lies at the lowest base of each of its two k-mers.
- A region shows a dot if both of those bases are in it, even if the k-mers go on past its end. It
  counts a run if it shows any of its dots. The minimum and the order go by the run's full length.
- A region's START and END are digits and commas, with no sign, space or unit. A comma in its
  contig's name counts. A mistake in either file is reported before one in the region.
- A pixel with more dots is darker, and tints its neighbors, under any dots of their own. Lone dots
  fade as the plot gets crowded.
- The main diagonal counts for nothing in a pixel's hue or darkness, or in how crowded the plot is.
  It tints no neighbors, and its gray doesn't show through any dot or tint, so a crowded plot can
  cover it. It breaks where a pixel has none of its dots, as at Ns or in a stretch under the
  minimum.
- A pixel's hue is weighed by its dots, but a strand that has any there gets at least 30% of it.
  That falls to 5% as the plot gets crowded.
- In GFF3 and GTF, the genes are the features of type `gene`, `pseudogene` or `*_gene`. Prokka
  writes none, so genes are also made of each `CDS`, `transcript` or `*RNA` line, unless all of it
  is inside a gene. A gene on the opposite strand doesn't count for that.
- A transcript has every `gene_id` and first `Parent` that its lines give, and a `gene_id` is never
  compared with a `Parent`. Lines with no strand are put together only with one another.
- A transcript or a gene that goes all around a circular contig starts where it cuts none of its
  parts. If they overlap all the way, it's the whole contig from their lowest start.
- A feature of any other type isn't refused for its range or strand, and its `Is_circular` counts.
  But it's refused if it may be a damaged gene. So it needs numbers for a range and a strand, or
  else a score and a phase. It can't have a drawn type in column 4, BED's + or - in column 6, or
  numbers in both 7 and 8.
- An attribute with an empty value counts as missing. Any number of spaces may follow a GTF key,
  even none before a quote. A bare word has no space, `=` or quote, and may end with a `;`.
- In BED, an empty strand means no strand. A feature of zero length is skipped without a warning,
  whatever its contig and strand. A start after the end is an error.
- Sequences in the file of genes are skipped, and any genes after them are read. A sequence ends at
  a line that has a digit, a tab between words, or a contig's name and then more words.
- A gene's contig is looked for by its name as it's written. In GFF3 and GTF, it's unescaped only if
  the assembly has no such contig. A warning gives the name as it's written.
- Genes on contigs that the assembly doesn't have are left out with a warning. A gene that goes past
  the end of its contig is an error, unless a line anywhere in the file marks the contig
  `Is_circular=true`, and then it wraps around. So any other mistake in the file is reported first.
- Genes that overlap on one strand share a lane. A gene with no strand lies across both lanes, and
  it and its marks are under the other genes, so they may show only between the lanes.
- A gene that's at least six pixels long is marked in the pixels of its first base and its last,
  even inside another gene. One that wraps is measured whole, and isn't marked at the origin.
- A gene that a region cuts is measured whole too, and isn't marked at the cut. Its name goes in the
  part that's shown.
- A gene's name lies within its own gene, whole and crossed by nothing, or is left out if there's no
  such room. It goes where the fewest other genes are. Names that need the same room are written
  side by side, and if they don't all fit, the one with the fewest other places wins, and then the
  shorter gene. A gene with no strand is named in one lane if the other is taken.
- The legend has keys for the strands' genes if any gene is drawn, and "gene, no strand" only if
  one of those is.
- A contig's name that doesn't fit on an axis is shortened or left out. A region's caption has all
  of it, and widens the picture if it has to. In any name, a character that isn't ASCII is drawn as
  `?`. No line is drawn between two contigs that are both under four pixels wide.
- The picture replaces any file of that name, unless that's one of the inputs. It may go to a pipe.
