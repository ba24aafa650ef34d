// Finds every run that's long enough.
part proofs/search

import ./contigs { Base, Contig, Place, Strand, unknown }
import ./fingerprints { Fingerprints }
import ./kmer
import ./runs { Run }
import ./seeds { Orientation, Seed }

pub data Criteria { k: kmer.Length, minimum: Size }

// The fewest bases in a run that has a dot and isn't suppressed.
pub fn Criteria.shortest(self) -> Size { max(@k, @minimum) }

// Whether the search has to find this run, if it's looking for those of at least `shortest` bases.
pub spec fn is_due(run: Run, contigs: [Contig], shortest: Int) -> Bool {
  run.is_whole_match(contigs) and run.length >= shortest and not run.y.is_before(run.x)
}

// Calls `visit` with each run, including those where a contig just matches itself. A plot is
// symmetric, so of a run and its mirror image, it only passes the one whose x isn't after its y.
pub fn each_run(contigs: [Contig], criteria: Criteria, visit: fn(Run)) {
  // Each run is passed once, and nothing else is, whichever length of k-mer the minimum leads to.
  claim every run: Run {
    pass_run(run).calls.size == Int(is_due(run, contigs, max(criteria.k, criteria.minimum)))
  }

  shortest = criteria.shortest()
  length = min(shortest, kmer.max_length)
  sorted = seeds.sorted(contigs, length)
  groups = seeds.shared_groups(sorted)
  prints = fingerprints_if_needed(contigs, groups, shortest, length)
  search = Search { contigs, shortest, length, prints }
  search.each_trivial_run(visit)
  proof each_run_begins_in_one_group(search, sorted, groups)
  search.each_shared_run(groups, visit)
}

// A claim can't name the calls of a closure, so it names these.
pub fn pass_run(run: Run, visit: fn(Run)) { visit(run) }

// Runs are found by their first `length` bases. That may be more than k, which finds the same long
// runs without meeting all of the short ones.
type Search { contigs: [Contig], shortest: Size, length: kmer.Length, prints: Fingerprints? }
  where length <= shortest
  claim if @prints is some(known) { known.are_for(@contigs, @shortest) }

// A place where a k-mer can be read, on one strand. A run begins with two readings of one k-mer:
// its x, which is always forward, and its y, which is on the run's strand. The place is the k-mer's
// lowest base, even in reverse.
data Reading { place: Place, strand: Strand }

// Fingerprints take a pass over the whole assembly. That's only worth it if some k-mer has more
// than this many copies, and so may have `many_pairs`.
const many_copies = many_pairs.isqrt()

// In a satellite, nearly all pairs of readings part ways before they're long enough. The
// fingerprints of their next `shortest` bases tell which those are, unless the k-mers are already
// that long.
fn fingerprints_if_needed(
  contigs: [Contig],
  groups: [[Seed]],
  shortest: Size,
  length: kmer.Length,
) -> Fingerprints? {
  claim if result is some(prints) { prints.are_for(contigs, shortest) }

  is_needed = shortest > length and groups.any(group => group.size > many_copies)
  if is_needed { Fingerprints(contigs, shortest) } else { none }
}

// Follows a run from its first pair of bases, and passes it on if it's long enough.
fn Search.follow(self, x: Place, y: Place, strand: Strand, visit: fn(Run)) {
  proved require not y.is_before(x)
  claim every run: Run { @is_passed_if(run, run.starts_with(x, y, strand)) }

  run = runs.starting_at(@contigs, x, y, strand) else panic("the search only tries runs' starts")
  proof x_is_not_after_y(@contigs, run, y)
  if run.length >= @shortest { pass_run(run, visit) }
}

// Each stretch of known bases matches itself.
fn Search.each_trivial_run(self, visit: fn(Run)) {
  claim every run: Run { @is_passed_if(run, run.is_trivial()) }

  for index, contig in @contigs {
    invariant every run: Run {
      @is_passed_if(run, run.is_trivial() and run.x.contig < index)
    }

    for offset, base in contig.bases {
      invariant every run: Run {
        @is_passed_if(run, run.is_trivial() and run.x.is_before(Place { contig: index, offset }))
      }

      if base != unknown and (offset == 0 or contig.bases[offset - 1] == unknown) {
        place = Place { contig: index, offset }
        @follow(place, place, :forward, visit)
      }
    }
  }
}

// Any other run begins with a k-mer that's shared.
fn Search.each_shared_run(self, groups: [[Seed]], visit: fn(Run)) {
  proved require @has_one_group_for_each_run(groups)
  claim every run: Run { @is_passed_if(run, not run.is_trivial()) }

  var readings = Readings()
  for index, group in groups {
    invariant every run: Run {
      @is_passed_if(run, any done in 0..index { @begins_in(run, groups[done]) })
    }

    @each_run_in(group, edit readings, visit)
  }
}

fn Search.each_run_in(self, group: [Seed], edit readings: Readings, visit: fn(Run)) {
  proved require seeds.are_true(group, @contigs, @length)
  claim every run: Run { @is_passed_if(run, @begins_in(run, group)) }

  for index, orientation in Orientation.all {
    invariant every run: Run {
      @is_passed_if(run, @begins_in(run, group) and Int(@seed_at(run.x).orientation) < index)
    }

    if not group.any(seed => seed.orientation == orientation) { continue }
    readings.collect(@contigs, group, orientation, @length)
    proof runs_begin_among_their_readings(self, group, orientation, readings.by_previous_base)
    @each_run_among(readings.by_previous_base, visit)
  }
}

fn Search.each_run_among(self, lists: [List<Reading>], visit: fn(Run)) {
  proved require are_filed(lists, @contigs, @length)
  claim every run: Run { @is_passed_if(run, @begins_among(run, lists)) }

  for x_previous, xs in lists {
    invariant every run: Run {
      @is_passed_if(run, @begins_among(run, lists) and @x_list(run) < x_previous)
    }

    for y_previous, ys in lists {
      invariant every run: Run {
        @is_passed_if(
          run,
          @begins_among(run, lists)
            and (@x_list(run) < x_previous
              or (@x_list(run) == x_previous and @y_list(run) < y_previous)),
        )
      }

      if x_previous == y_previous and x_previous != unknown { continue }
      @each_run_between(xs, ys, visit)
    }
  }
}

// Up to about this many, following every pair costs less than working out their fingerprints.
const many_pairs = 5000

fn Search.each_run_between(self, xs: [Reading], ys: [Reading], visit: fn(Run)) {
  proved require has_no_repeats(xs), has_no_repeats(ys)
  claim every run: Run { @is_passed_if(run, @begins_between(run, xs, ys)) }

  if @prints is some(prints) and xs.size * ys.size > many_pairs {
    @follow_alike_pairs(xs, ys, prints, visit)
  } else {
    @follow_every_pair(xs, ys, visit)
  }
}

fn Search.follow_every_pair(self, xs: [Reading], ys: [Reading], visit: fn(Run)) {
  proved require has_no_repeats(xs), has_no_repeats(ys)
  claim every run: Run { @is_passed_if(run, @begins_between(run, xs, ys)) }

  for i, x in xs {
    invariant every run: Run { @is_passed_if(run, @begins_between(run, xs[..i], ys)) }

    if x.strand == :forward { @each_run_from(x, ys, visit) }
  }
}

// Finds the same runs, but follows only the pairs that have one fingerprint.
fn Search.follow_alike_pairs(
  self,
  xs: [Reading],
  ys: [Reading],
  prints: Fingerprints,
  visit: fn(Run),
) {
  proved require has_no_repeats(xs), has_no_repeats(ys), prints.are_for(@contigs, @shortest)
  claim every run: Run { @is_passed_if(run, @begins_between(run, xs, ys)) }

  by_print = @by_shared_print(xs, ys, prints)
  for i, x in xs {
    invariant every run: Run { @is_passed_if(run, @begins_between(run, xs[..i], ys)) }

    if x.strand == :reverse { continue }
    print = @fingerprint(x, prints) else continue
    if by_print.get(print) is some(alike) { @each_run_from(x, alike, visit) }
  }
}

// A satellite has millions of these calls, each with few ys.
inline fn Search.each_run_from(self, x: Reading, ys: [Reading], visit: fn(Run)) {
  proved require x.strand == :forward, has_no_repeats(ys)
  claim every run: Run { @is_passed_if(run, @begins_between(run, [x], ys)) }

  for j, y in ys {
    invariant every run: Run { @is_passed_if(run, @begins_between(run, [x], ys[..j])) }

    match y.strand {
      :forward => if x.place < y.place { @follow(x.place, y.place, :forward, visit) }
      :reverse => if x.place <= y.place {
        @follow(x.place, Place { ..y.place, offset: y.place.offset + @length - 1 }, :reverse, visit)
      }
    }
  }
}

// The ys by their fingerprints. It may leave out those that no x has.
fn Search.by_shared_print(
  self,
  xs: [Reading],
  ys: [Reading],
  prints: Fingerprints,
) -> Map<u64, List<Reading>> {
  proved require has_no_repeats(ys), prints.are_for(@contigs, @shortest)
  claim @has_partners(result, xs, ys)

  // One list is often far longer, and so the other chooses which fingerprints are kept.
  fewer = if xs.size < ys.size { xs } else { ys }
  var by_print = Map<u64, List<Reading>>()
  for index, reading in fewer {
    invariant @has_prints_of(by_print, fewer[..index]) and @are_by_print(by_print, [])

    if @fingerprint(reading, prints) is some(print) { by_print[print] = [] }
  }

  for index, y in ys {
    invariant @has_prints_of(by_print, fewer) and @are_by_print(by_print, ys[..index])

    if @fingerprint(y, prints) is some(print) {
      if edit by_print.get(print) is some(alike) { alike.push(y) }
    }
  }

  prove every run: Run {
    if is_due(run, @contigs, @shortest) { @begins_alike(run) }
  } by {
    first_readings_are_alike(self, run)
  }

  by_print
}

// It's none if the contig ends too soon for a run to start with this reading.
fn Search.fingerprint(self, reading: Reading, prints: Fingerprints) -> u64? {
  proved require prints.are_for(@contigs, @shortest)
  claim result == @print_of(reading)

  Reading { place, strand } = reading
  size = @contigs[place.contig].bases.size
  prints.of(
    place.contig,
    strand,
    if strand == :forward { place.offset } else { size - place.offset - @length },
  )
}

// The readings of one k-mer, by the base that comes before each on its strand. Two that follow the
// same base are partway along a run, and are never compared. So a tandem repeat costs a step for
// each of its runs, and not one for each of its dots.
type Readings { by_previous_base: List<List<Reading>> }
  claim @by_previous_base.size == unknown + 1

fn Readings.new() -> Readings { Readings { by_previous_base: List.filled(unknown + 1, []) } }

// Starts again, with the k-mer that the group's seeds of this orientation have.
fn Readings.collect(
  edit self,
  contigs: [Contig],
  group: [Seed],
  orientation: Orientation,
  length: kmer.Length,
) {
  proved require seeds.are_true(group, contigs, length)
  claim are_readings_of(@by_previous_base, group, orientation, contigs, length)

  for edit list in @by_previous_base { list.clear() }
  for index, seed in group {
    invariant are_readings_of(@by_previous_base, group[..index], orientation, contigs, length)

    bases = contigs[seed.place.contig].bases
    if seed.orientation == orientation {
      previous = bases.get(seed.place.offset - 1) else unknown
      @by_previous_base[previous].push(Reading { place: seed.place, strand: :forward })
    }

    if seed.orientation != orientation or orientation == :palindrome {
      previous = complement(bases.get(seed.place.offset + length) else unknown)
      @by_previous_base[previous].push(Reading { place: seed.place, strand: :reverse })
    }
  }
}

fn complement(base: Base) -> Base {
  if base == unknown { unknown } else { 3 - base }
}
