// Why the search finds each run once. A run begins with a k-mer that its two stretches share, so
// they're in one group. The bases just before them don't match, so they're in lists that get
// paired.
part of search

// Whether the run has been passed once if it's due and has been reached, and otherwise not at all.
spec fn Search.is_passed_if(self, run: Run, is_reached: Bool) -> Bool {
  pass_run(run).calls.size == Int(is_reached and is_due(run, @contigs, @shortest))
}

spec fn Search.seed_at(self, place: Place) -> Seed { seeds.seed_at(@contigs, place, @length) }

// The place of the k-mer that's opposite the run's first.
spec fn y_seed(run: Run, length: Int) -> Place {
  if run.strand == :forward { return run.y }
  Place { ..run.y, offset: Size.of(run.y.offset + run.length - length) else 0 }
}

spec fn x_reading(run: Run) -> Reading { Reading { place: run.x, strand: :forward } }

spec fn y_reading(run: Run, length: Int) -> Reading {
  Reading { place: y_seed(run, length), strand: run.strand }
}

// Whether the group has the run's first k-mer on both axes.
spec fn Search.begins_in(self, run: Run, group: [Seed]) -> Bool {
  not run.is_trivial() and group.has(@seed_at(run.x)) and group.has(@seed_at(y_seed(run, @length)))
}

// Whether the groups' seeds are true, and each run that's due and isn't trivial begins in just one.
spec fn Search.has_one_group_for_each_run(self, groups: [[Seed]]) -> Bool {
  (every group in groups { seeds.are_true(group, @contigs, @length) })
    and (every run: Run {
      if is_due(run, @contigs, @shortest) and not run.is_trivial() {
        any i in 0..groups.size { @begins_in(run, groups[i]) }
      }
    })
    and every j in 0..groups.size {
      every i in 0..j {
        every seed in groups[i] { not groups[j].has(seed) }
      }
    }
}

spec fn Search.begins_between(self, run: Run, xs: [Reading], ys: [Reading]) -> Bool {
  not run.is_trivial() and xs.has(x_reading(run)) and ys.has(y_reading(run, @length))
}

spec fn Search.begins_among(self, run: Run, lists: [List<Reading>]) -> Bool {
  lists.size == unknown + 1 and @begins_between(run, lists[@x_list(run)], lists[@y_list(run)])
}

spec fn Search.x_list(self, run: Run) -> Int { base_before(x_reading(run), @contigs, @length) }

spec fn Search.y_list(self, run: Run) -> Int {
  base_before(y_reading(run, @length), @contigs, @length)
}

// The base that comes before a k-mer, on the strand that it's read on.
spec fn base_before(reading: Reading, contigs: [Contig], length: Int) -> Int {
  claim 0 <= result <= unknown

  Reading { place, strand } = reading
  if place.contig >= contigs.size { return unknown }
  bases = contigs[place.contig].bases
  at = if strand == :forward { place.offset - 1 } else { place.offset + length }
  if not (0 <= at < bases.size) or bases[at] == unknown { return unknown }
  if strand == :forward { bases[at] } else { 3 - bases[at] }
}

// Whether a seed that's read on this strand is the k-mer that has this orientation.
spec fn reads_as(seed: Seed, strand: Strand, orientation: Orientation) -> Bool {
  match strand {
    :forward => seed.orientation == orientation
    :reverse => seed.orientation != orientation or orientation == :palindrome
  }
}

spec fn has_no_repeats(readings: [Reading]) -> Bool {
  every j in 0..readings.size {
    every i in 0..j { readings[i] != readings[j] }
  }
}

// Whether each reading is there once, in the list for the base before it.
spec fn are_filed(lists: [List<Reading>], contigs: [Contig], length: Int) -> Bool {
  lists.size == unknown + 1 and every previous, list in lists {
    has_no_repeats(list)
      and every reading in list { base_before(reading, contigs, length) == previous }
  }
}

// Whether the lists have just the group's readings of the k-mer that has this orientation.
spec fn are_readings_of(
  lists: [List<Reading>],
  group: [Seed],
  orientation: Orientation,
  contigs: [Contig],
  length: kmer.Length,
) -> Bool {
  are_filed(lists, contigs, length) and every reading: Reading {
    seed = seeds.seed_at(contigs, reading.place, length)
    lists[base_before(reading, contigs, length)].has(reading)
      == (group.has(seed) and reads_as(seed, reading.strand, orientation))
  }
}

proof fn first_kmers_match(contigs: [Contig], run: Run, length: kmer.Length) {
  require is_due(run, contigs, length), not run.is_trivial()

  spec y = y_seed(run, length)
  claim seeds.share_a_kmer(contigs, run.x, y, length)
  claim reads_as(
    seeds.seed_at(contigs, y, length),
    run.strand,
    seeds.seed_at(contigs, run.x, length).orientation,
  )

  x_kmer = seeds.kmer_at(contigs, run.x, length)
  y_kmer = seeds.kmer_at(contigs, y, length)
  prove every at in y.offset..y.offset + length { contigs[y.contig].bases[at] != unknown } by {
    prove run.matches_at(
      contigs,
      run.x.offset
        + if run.strand == :forward { at - y.offset } else { y.offset + length - 1 - at },
    )
  }

  if run.strand == :forward {
    prove every i in 0..length { x_kmer.code_at(i) == y_kmer.code_at(i) } by {
      prove run.matches_at(contigs, run.x.offset + i)
    }

    kmer.same_bases_pack_alike(x_kmer, y_kmer)
  } else {
    prove every i in 0..length { x_kmer.code_at(i) == y_kmer.reverse_complement().code_at(i) } by {
      prove run.matches_at(contigs, run.x.offset + i)
    }

    kmer.same_bases_pack_alike(x_kmer, y_kmer.reverse_complement())
    kmer.reverse_complement_undoes_itself(y_kmer)
  }
}

proof fn each_run_begins_in_one_group(search: Search, sorted: [Seed], groups: [[Seed]]) {
  spec contigs = search.contigs
  spec length = search.length

  require seeds.are_true(sorted, contigs, length)
  require seeds.has_each_shared(sorted, contigs, length)
  require seeds.are_groups_of(groups, sorted)

  claim search.has_one_group_for_each_run(groups)

  prove every run: Run {
    if is_due(run, contigs, search.shortest) and not run.is_trivial() {
      any i in 0..groups.size { search.begins_in(run, groups[i]) }
    }
  } by {
    first_kmers_match(contigs, run, length)
    prove seeds.share_a_kmer(contigs, y_seed(run, length), run.x, length)
  }
}

proof fn runs_begin_among_their_readings(
  search: Search,
  group: [Seed],
  orientation: Orientation,
  lists: [List<Reading>],
) {
  require are_readings_of(lists, group, orientation, search.contigs, search.length)

  claim every run: Run {
    if is_due(run, search.contigs, search.shortest) and not run.is_trivial() {
      search.begins_among(run, lists)
        == (search.begins_in(run, group) and search.seed_at(run.x).orientation == orientation)
    }
  } by {
    first_kmers_match(search.contigs, run, search.length)
  }
}

// An inversion whose two stretches overlap is a palindrome, so they start at the same place.
proof fn x_is_not_after_y(contigs: [Contig], run: Run, first_y: Place) {
  require run.is_whole_match(contigs),
    run.starts_with(run.x, first_y, run.strand),
    not first_y.is_before(run.x)

  claim run.length == 0 or not run.y.is_before(run.x)
}

// How far along its strand a reading starts.
spec fn distance_along(reading: Reading, size: Int, length: Int) -> Int {
  if reading.strand == :forward {
    reading.place.offset
  } else {
    size - reading.place.offset - length
  }
}

spec fn Search.print_of(self, reading: Reading) -> u64? {
  if reading.place.contig >= @contigs.size { return none }
  bases = @contigs[reading.place.contig].bases
  fingerprints.expected(
    bases,
    reading.strand,
    distance_along(reading, bases.size, @length),
    @shortest,
  )
}

spec fn Search.has_prints_of(self, by_print: Map<u64, List<Reading>>, readings: [Reading]) -> Bool {
  every reading in readings {
    if @print_of(reading) is some(print) { by_print.has(print) }
  }
}

// Whether each list has just the readings that have its fingerprint, once each.
spec fn Search.are_by_print(self, by_print: Map<u64, List<Reading>>, readings: [Reading]) -> Bool {
  every print: u64 {
    if by_print.get(print) is some(alike) {
      has_no_repeats(alike)
        and (every reading in alike { readings.has(reading) })
        and every reading in readings {
          if @print_of(reading) == print { alike.has(reading) }
        }
    }
  }
}

// Whether looking up an x's fingerprint gives only ys, and each that begins a run with it.
spec fn Search.has_partners(
  self,
  by_print: Map<u64, List<Reading>>,
  xs: [Reading],
  ys: [Reading],
) -> Bool {
  @are_by_print(by_print, ys) and every run: Run {
    if is_due(run, @contigs, @shortest) and @begins_between(run, xs, ys) {
      @print_of(x_reading(run)) is some(print)
        and by_print.get(print) is some(alike)
        and alike.has(y_reading(run, @length))
    }
  }
}

spec fn Search.begins_alike(self, run: Run) -> Bool {
  @print_of(x_reading(run)) is some(print) and @print_of(y_reading(run, @length)) == print
}

// So no run that's long enough is lost by pairing only the readings that have one fingerprint.
proof fn first_readings_are_alike(search: Search, run: Run) {
  claim if is_due(run, search.contigs, search.shortest) { search.begins_alike(run) }

  if is_due(run, search.contigs, search.shortest) {
    xs = search.contigs[run.x.contig].bases
    ys = search.contigs[run.y.contig].bases
    y = distance_along(y_reading(run, search.length), ys.size, search.length)

    // Each read along its own strand, the run's two stretches have the same known bases.
    prove every i in 0..search.shortest {
      fingerprints.known_at(xs, :forward, run.x.offset + i) is some(base)
        and fingerprints.known_at(ys, run.strand, y + i) == base
    }

    fingerprints.matches_hash_alike(xs, run.x.offset, ys, run.strand, y, search.shortest)
  }
}
