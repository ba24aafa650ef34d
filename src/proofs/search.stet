// Why the search finds every run: a run begins with a k-mer that its two stretches share, and the
// bases just before those two don't match, so they're in lists that get paired.
part of search

// Whether the run has been passed on, if it has to be.
spec fn Search.has_covered(self, run: Run) -> Bool {
  not is_due(run, @contigs, @shortest) or pass_run(run) called
}

// The place of the k-mer that's opposite the run's first.
spec fn y_seed(run: Run, length: Int) -> Place {
  if run.strand == :forward { return run.y }
  Place { ..run.y, offset: Size.of(run.y.offset + run.length - length) else 0 }
}

spec fn x_reading(run: Run) -> Reading { Reading { place: run.x, strand: :forward } }

spec fn y_reading(run: Run, length: Int) -> Reading {
  Reading { place: y_seed(run, length), strand: run.strand }
}

// Whether the run is due, and the group has its first k-mer on both axes.
spec fn Search.begins_in(self, run: Run, group: [Seed]) -> Bool {
  is_due(run, @contigs, @shortest)
    and not run.is_trivial()
    and group.has(seeds.seed_at(@contigs, run.x, @length))
    and group.has(seeds.seed_at(@contigs, y_seed(run, @length), @length))
}

// The base that comes before a k-mer, on this strand.
spec fn base_before(contigs: [Contig], place: Place, strand: Strand, length: Int) -> Int {
  claim 0 <= result <= unknown

  if place.contig >= contigs.size { return unknown }
  bases = contigs[place.contig].bases
  at = if strand == :forward { place.offset - 1 } else { place.offset + length }
  if not (0 <= at < bases.size) or bases[at] == unknown { return unknown }
  if strand == :forward { bases[at] } else { 3 - bases[at] }
}

// Whether a seed that's read on this strand is the k-mer that has this orientation.
spec fn reads_as(seed: Seed, strand: Strand, orientation: Orientation) -> Bool {
  match strand {
    :forward => seed.orientation == orientation
    :reverse => seed.orientation != orientation or orientation == :palindrome
  }
}

spec fn has_readings(
  lists: [List<Reading>],
  contigs: [Contig],
  seed: Seed,
  orientation: Orientation,
  length: Int,
) -> Bool {
  lists.size == unknown + 1 and every strand: Strand {
    if reads_as(seed, strand, orientation) {
      lists[base_before(contigs, seed.place, strand, length)].has(Reading {
        place: seed.place,
        strand,
      })
    }
  }
}

// Whether the runs that start in these two lists have been covered, if any can.
spec fn Search.has_paired(self, lists: [List<Reading>], i: Int, j: Int) -> Bool {
  every run: Run {
    if @begins_between(run, lists, i, j) { @has_covered(run) }
  }
}

spec fn Search.begins_between(self, run: Run, lists: [List<Reading>], i: Int, j: Int) -> Bool {
  0 <= i < lists.size
    and 0 <= j < lists.size
    and (i != j or i == unknown)
    and not run.is_trivial()
    and lists[i].has(x_reading(run))
    and lists[j].has(y_reading(run, @length))
}

proof fn first_kmers_match(contigs: [Contig], run: Run, length: kmer.Length) {
  require is_due(run, contigs, length), not run.is_trivial()

  spec y = y_seed(run, length)
  claim seeds.share_a_kmer(contigs, run.x, y, length)
  claim reads_as(
    seeds.seed_at(contigs, y, length),
    run.strand,
    seeds.seed_at(contigs, run.x, length).orientation,
  )

  x_kmer = seeds.kmer_at(contigs, run.x, length)
  y_kmer = seeds.kmer_at(contigs, y, length)
  prove every at in run.x.offset..run.x.offset + length { run.matches_at(contigs, at) }
  prove seeds.has_seed(contigs, run.x, length)
  prove every at in y.offset..y.offset + length { contigs[y.contig].bases[at] != unknown } by {
    prove run.matches_at(
      contigs,
      run.x.offset
        + if run.strand == :forward { at - y.offset } else { y.offset + length - 1 - at },
    )
  }

  if run.strand == :forward {
    prove every i in 0..length { x_kmer.code_at(i) == y_kmer.code_at(i) } by {
      prove run.matches_at(contigs, run.x.offset + i)
    }

    kmer.same_bases_pack_alike(x_kmer, y_kmer)
  } else {
    prove every i in 0..length { x_kmer.code_at(i) == y_kmer.reverse_complement().code_at(i) } by {
      prove run.matches_at(contigs, run.x.offset + i)
    }

    kmer.same_bases_pack_alike(x_kmer, y_kmer.reverse_complement())
    kmer.reverse_complement_undoes_itself(y_kmer)
  }
}

proof fn first_readings_are_apart(search: Search, run: Run, group: [Seed], lists: [List<Reading>]) {
  spec contigs = search.contigs
  spec length = search.length

  require search.begins_in(run, group)
  require every seed in group {
    has_readings(lists, contigs, seed, seeds.seed_at(contigs, run.x, length).orientation, length)
  }

  claim search.begins_between(
    run,
    lists,
    base_before(contigs, run.x, :forward, length),
    base_before(contigs, y_seed(run, length), run.strand, length),
  )

  first_kmers_match(contigs, run, length)
}
