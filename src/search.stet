// Finds every run that's long enough.
part proofs/search

import ./contigs { Base, Contig, Place, Strand, unknown }
import ./kmer
import ./runs { Run }
import ./seeds { Orientation, Seed }

pub data Criteria { k: kmer.Length, minimum: Size }

// The fewest bases in a run that has a dot and isn't suppressed.
pub fn Criteria.shortest(self) -> Size { max(@k, @minimum) }

// Whether the search has to find this run, if it's looking for those of at least `shortest` bases.
pub spec fn is_due(run: Run, contigs: [Contig], shortest: Int) -> Bool {
  run.is_whole_match(contigs) and run.length >= shortest and not run.y.is_before(run.x)
}

// Calls `visit` with each run, including those where a contig just matches itself. A plot is
// symmetric, so of a run and its mirror image, it only passes the one whose x isn't after its y.
pub fn each_run(contigs: [Contig], criteria: Criteria, visit: fn(Run)) {
  // What the closure does with each start. An invariant there couldn't name calls.
  claim every run: Run {
    not is_due(run, contigs, max(criteria.k, criteria.minimum))
      or not is_started(run)
      or pass_run(run) called
  }

  // No run is missed, whichever length of k-mer the minimum leads to.
  claim every run: Run {
    if is_due(run, contigs, max(criteria.k, criteria.minimum)) { pass_run(run) called }
  }

  shortest = criteria.shortest()
  each_start(contigs, min(shortest, kmer.max_length), (x, y, strand) => {
    run = runs.starting_at(contigs, x, y, strand) else panic("the search only tries runs' starts")
    if run.length >= shortest { pass_run(run, visit) }
  })
}

// A claim can't name the calls of a closure, so it names the calls of these.
pub fn pass_run(run: Run, visit: fn(Run)) { visit(run) }

fn pass_start(x: Place, y: Place, strand: Strand, visit: fn(Place, Place, Strand)) {
  visit(x, y, strand)
}

// Passes the first pair of bases of every match that has at least `length` of them. That length may
// be more than k, which finds the same long runs without meeting all of the short ones.
fn each_start(contigs: [Contig], length: kmer.Length, visit: fn(Place, Place, Strand)) {
  claim every run: Run {
    if is_due(run, contigs, length) { is_started(run) }
  }

  each_trivial_start(contigs, visit)
  each_shared_start(contigs, length, visit)
}

// Each stretch of known bases matches itself.
fn each_trivial_start(contigs: [Contig], visit: fn(Place, Place, Strand)) {
  claim every run: Run {
    if is_due(run, contigs, 1) and run.is_trivial() { is_started(run) }
  }

  for index, contig in contigs {
    invariant every run: Run {
      if is_due(run, contigs, 1) and run.is_trivial() and run.x.contig < index { is_started(run) }
    }

    for offset, base in contig.bases {
      invariant every run: Run {
        if is_due(run, contigs, 1)
            and run.is_trivial()
            and run.x.is_before(Place { contig: index, offset }) {
          is_started(run)
        }
      }

      if base != unknown and (offset == 0 or contig.bases[offset - 1] == unknown) {
        place = Place { contig: index, offset }
        pass_start(place, place, :forward, visit)
      }
    }
  }
}

// Any other match begins with a k-mer that's shared.
fn each_shared_start(contigs: [Contig], length: kmer.Length, visit: fn(Place, Place, Strand)) {
  // What the closure does with each group.
  claim every run: Run {
    is_started(run)
      or not any seeds.pass_group(group) returned _ { begins_in(run, contigs, length, group) }
  }

  claim every run: Run {
    if is_due(run, contigs, length) and not run.is_trivial() { is_started(run) }
  }

  var readings = Readings()
  seeds.each_shared_kmer(
    contigs,
    length,
    group => readings.each_start_in(contigs, group, length, visit),
  )
  prove every run: Run {
    if is_due(run, contigs, length) and not run.is_trivial() {
      seeds.share_a_kmer(contigs, run.x, y_seed(run, length), length)
    }
  } by {
    first_kmers_match(contigs, run, length)
  }
}

// A place where a k-mer can be read, on one strand.
data Reading { place: Place, strand: Strand }

// The readings of one k-mer, by the base that comes before each on its strand. Two that follow the
// same base are partway along a run, and are never compared. So a tandem repeat costs a step for
// each of its runs, and not one for each of its dots.
type Readings { by_previous_base: List<List<Reading>> }
  claim @by_previous_base.size == unknown + 1

fn Readings.new() -> Readings { Readings { by_previous_base: List.filled(unknown + 1, []) } }

fn Readings.each_start_in(
  edit self,
  contigs: [Contig],
  group: [Seed],
  length: kmer.Length,
  visit: fn(Place, Place, Strand),
) {
  claim every run: Run {
    if begins_in(run, contigs, length, group) { is_started(run) }
  }

  for index, orientation in Orientation.all {
    invariant every run: Run {
      if begins_in(run, contigs, length, group)
          and Int(seeds.seed_at(contigs, run.x, length).orientation) < index {
        is_started(run)
      }
    }

    if not group.any(seed => seed.orientation == orientation) { continue }
    @collect(contigs, group, orientation, length)
    @each_start(length, visit)
    prove every run: Run {
      if begins_in(run, contigs, length, group)
          and seeds.seed_at(contigs, run.x, length).orientation == orientation {
        is_started(run)
      }
    } by {
      first_kmers_match(contigs, run, length)
      first_kmers_follow_different_bases(contigs, run, length)
      x = Reading { place: run.x, strand: :forward }
      y = Reading { place: y_seed(run, length), strand: run.strand }
      x_previous = base_before(contigs, x.place, x.strand, length)
      y_previous = base_before(contigs, y.place, y.strand, length)
      prove @by_previous_base[x_previous].has(x)
      prove @by_previous_base[y_previous].has(y)
      prove are_lists_paired(@by_previous_base, x_previous, y_previous, length)
      prove are_paired(x, y, length)
    }
  }
}

// Starts again, with the k-mer that the group's seeds of this orientation have.
fn Readings.collect(
  edit self,
  contigs: [Contig],
  group: [Seed],
  orientation: Orientation,
  length: kmer.Length,
) {
  claim every seed in group {
    has_readings(@by_previous_base, contigs, seed, orientation, length)
  }

  for edit list in @by_previous_base { list.clear() }
  for index, seed in group {
    invariant every done in 0..index {
      has_readings(@by_previous_base, contigs, group[done], orientation, length)
    }

    bases = contigs[seed.place.contig].bases
    if seed.orientation == orientation {
      previous = bases.get(seed.place.offset - 1) else unknown
      @by_previous_base[previous].push(Reading { place: seed.place, strand: :forward })
    }

    if seed.orientation != orientation or orientation == :palindrome {
      previous = complement(bases.get(seed.place.offset + length) else unknown)
      @by_previous_base[previous].push(Reading { place: seed.place, strand: :reverse })
    }
  }
}

fn complement(base: Base) -> Base {
  if base == unknown { unknown } else { 3 - base }
}

fn Readings.each_start(self, length: kmer.Length, visit: fn(Place, Place, Strand)) {
  spec lists = @by_previous_base
  claim every i in 0..lists.size {
    every j in 0..lists.size { are_lists_paired(lists, i, j, length) }
  }

  for x_previous, xs in @by_previous_base {
    invariant every i in 0..x_previous {
      every j in 0..lists.size { are_lists_paired(lists, i, j, length) }
    }

    for y_previous, ys in @by_previous_base {
      invariant every j in 0..y_previous { are_lists_paired(lists, x_previous, j, length) }

      if x_previous == y_previous and x_previous != unknown { continue }
      each_pair(xs, ys, length, visit)
    }
  }
}

fn each_pair(xs: [Reading], ys: [Reading], length: kmer.Length, visit: fn(Place, Place, Strand)) {
  claim every x in xs {
    every y in ys { are_paired(x, y, length) }
  }

  for x in xs {
    if x.strand == :reverse { continue }
    for y in ys {
      match y.strand {
        :forward => if x.place < y.place { pass_start(x.place, y.place, :forward, visit) }
        :reverse => if x.place <= y.place {
          pass_start(
            x.place,
            Place { ..y.place, offset: y.place.offset + length - 1 },
            :reverse,
            visit,
          )
        }
      }
    }
  }
}
