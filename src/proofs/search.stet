// Why the search finds every run: a run begins with a k-mer that its two stretches share, and the
// bases just before those two don't match, so they're in lists that get paired.
part of search

// Whether the run's first pair of bases has been passed on.
spec fn is_started(run: Run) -> Bool {
  any pass_start(x, y, strand) returned _ { run.starts_with(x, y, strand) }
}

// The place of the k-mer that's opposite the run's first.
spec fn y_seed(run: Run, length: Int) -> Place {
  if run.strand == :forward { return run.y }
  Place { ..run.y, offset: Size.of(run.y.offset + run.length - length) else 0 }
}

// Whether the run is due, and the group has its first k-mer on both axes.
spec fn begins_in(run: Run, contigs: [Contig], length: kmer.Length, group: [Seed]) -> Bool {
  is_due(run, contigs, length)
    and not run.is_trivial()
    and group.has(seeds.seed_at(contigs, run.x, length))
    and group.has(seeds.seed_at(contigs, y_seed(run, length), length))
}

// The base that comes before a k-mer, on this strand.
spec fn base_before(contigs: [Contig], place: Place, strand: Strand, length: Int) -> Int {
  claim 0 <= result <= unknown

  if place.contig >= contigs.size { return unknown }
  bases = contigs[place.contig].bases
  at = if strand == :forward { place.offset - 1 } else { place.offset + length }
  if not (0 <= at < bases.size) or bases[at] == unknown { return unknown }
  if strand == :forward { bases[at] } else { 3 - bases[at] }
}

// Whether a seed that's read on this strand is the k-mer that has this orientation.
spec fn reads_as(seed: Seed, strand: Strand, orientation: Orientation) -> Bool {
  match strand {
    :forward => seed.orientation == orientation
    :reverse => seed.orientation != orientation or orientation == :palindrome
  }
}

spec fn has_readings(
  lists: [List<Reading>],
  contigs: [Contig],
  seed: Seed,
  orientation: Orientation,
  length: Int,
) -> Bool {
  lists.size == unknown + 1 and every strand: Strand {
    if reads_as(seed, strand, orientation) {
      lists[base_before(contigs, seed.place, strand, length)].has(Reading {
        place: seed.place,
        strand,
      })
    }
  }
}

// Whether the first pair of bases of these two readings has been passed on, if it has to be.
spec fn are_paired(x: Reading, y: Reading, length: Int) -> Bool {
  x.strand == :reverse
    or y.place.is_before(x.place)
    or x == y
    or any pass_start(x_first, y_first, strand) returned _ {
      x_first == x.place
        and strand == y.strand
        and y_first.contig == y.place.contig
        and y_first.offset == y.place.offset + if strand == :forward { 0 } else { length - 1 }
    }
}

spec fn are_lists_paired(lists: [List<Reading>], i: Int, j: Int, length: Int) -> Bool {
  not (0 <= i < lists.size and 0 <= j < lists.size)
    or (i == j and i != unknown)
    or every x in lists[i] {
      every y in lists[j] { are_paired(x, y, length) }
    }
}

proof fn first_kmers_match(contigs: [Contig], run: Run, length: kmer.Length) {
  require is_due(run, contigs, length), not run.is_trivial()

  spec y = y_seed(run, length)
  claim seeds.share_a_kmer(contigs, run.x, y, length)
  claim reads_as(
    seeds.seed_at(contigs, y, length),
    run.strand,
    seeds.seed_at(contigs, run.x, length).orientation,
  )

  x_kmer = seeds.kmer_at(contigs, run.x, length)
  y_kmer = seeds.kmer_at(contigs, y, length)
  prove every at in run.x.offset..run.x.offset + length { run.matches_at(contigs, at) }
  prove seeds.has_seed(contigs, run.x, length)
  prove every at in y.offset..y.offset + length { contigs[y.contig].bases[at] != unknown } by {
    prove run.matches_at(
      contigs,
      run.x.offset
        + if run.strand == :forward { at - y.offset } else { y.offset + length - 1 - at },
    )
  }

  if run.strand == :forward {
    prove every i in 0..length { x_kmer.code_at(i) == y_kmer.code_at(i) } by {
      prove run.matches_at(contigs, run.x.offset + i)
    }

    kmer.same_bases_pack_alike(x_kmer, y_kmer)
  } else {
    prove every i in 0..length { x_kmer.code_at(i) == y_kmer.reverse_complement().code_at(i) } by {
      prove run.matches_at(contigs, run.x.offset + i)
    }

    kmer.same_bases_pack_alike(x_kmer, y_kmer.reverse_complement())
    kmer.reverse_complement_undoes_itself(y_kmer)
  }
}

proof fn first_kmers_follow_different_bases(contigs: [Contig], run: Run, length: kmer.Length) {
  require is_due(run, contigs, length)

  spec before_x = base_before(contigs, run.x, :forward, length)
  claim before_x == unknown
    or before_x != base_before(contigs, y_seed(run, length), run.strand, length)
}
