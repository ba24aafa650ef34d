# Notes

## Open questions about the spec
- **Is a run's length in bases or in k-mers?** It's taken to be in bases, so n shared k-mers in a
  row make a run of n + k - 1. A minimum of k or less suppresses nothing.
- **What is "the window"?** It's taken to be the minimum run length. A shorter run is left out of
  the picture as well as the list, so "every shared k-mer" is a dot only if its run is long enough.
- **What is a run's start on an axis?** It's taken to be the run's lowest position within its
  contig, on either strand. So the diagonal is the difference of the two starts that are printed,
  and doesn't depend on the sizes of the other contigs.

## Rules that must always hold
1. Taking the reverse complement of a packed k-mer twice gives back the original k-mer.
2. A k-mer and its reverse complement pack to the same canonical value.
3. Raising the minimum only removes runs. Those that remain keep their place and their diagonal.
4. No reported run is shorter than the minimum.
5. Every run stays inside its contigs.
6. A reported run is a real repeat or inversion, base for base, and is reported at its full length.
7. No repeat that's long enough is missing from the picture, and each is drawn where it lies, in
   its strand's hue.
