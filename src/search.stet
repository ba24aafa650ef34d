// Finds every run that's long enough.
import ./contigs { Base, Contig, Place, Strand, unknown }
import ./kmer
import ./runs { Run }
import ./seeds { Orientation, Seed }

pub data Criteria { k: kmer.Length, minimum: Size }

// The fewest bases in a run that has a dot and isn't suppressed.
pub fn Criteria.shortest(self) -> Size { max(@k, @minimum) }

// Calls `visit` with each run, including those where a contig just matches itself. A plot is
// symmetric, so of a run and its mirror image, it only passes the one whose x isn't after its y.
pub fn each_run(contigs: [Contig], criteria: Criteria, visit: fn(Run)) {
  shortest = criteria.shortest()
  each_start(contigs, min(shortest, kmer.max_length), (x, y, strand) => {
    run = runs.starting_at(contigs, x, y, strand) else panic("the search only tries runs' starts")
    if run.length >= shortest { visit(run) }
  })
}

// Passes the first pair of bases of every match that has at least `length` of them. That length may
// be more than k, which finds the same long runs without meeting all of the short ones.
fn each_start(contigs: [Contig], length: kmer.Length, visit: fn(Place, Place, Strand)) {
  for index, contig in contigs {
    for offset, base in contig.bases {
      if base != unknown and (offset == 0 or contig.bases[offset - 1] == unknown) {
        place = Place { contig: index, offset }
        visit(place, place, :forward)
      }
    }
  }

  var readings = Readings()
  seeds.each_shared_kmer(contigs, length, group => {
    for orientation in Orientation.all {
      if not group.any(seed => seed.orientation == orientation) { continue }
      readings.collect(contigs, group, orientation, length)
      readings.each_start(length, visit)
    }
  })
}

// A place where a k-mer can be read, on one strand.
data Reading { place: Place, strand: Strand }

// The readings of one k-mer, by the base that comes before each on its strand. Two that follow the
// same base are partway along a run, and are never compared. So a tandem repeat costs a step for
// each of its runs, and not one for each of its dots.
type Readings { by_previous_base: List<List<Reading>> }

fn Readings.new() -> Readings { Readings { by_previous_base: List.filled(unknown + 1, []) } }

// Starts again, with the k-mer that the group's seeds of this orientation have.
fn Readings.collect(
  edit self,
  contigs: [Contig],
  group: [Seed],
  orientation: Orientation,
  length: kmer.Length,
) {
  for edit list in @by_previous_base { list.clear() }
  for seed in group {
    bases = contigs[seed.place.contig].bases
    if seed.orientation == orientation {
      previous = bases.get(seed.place.offset - 1) else unknown
      @by_previous_base[previous].push(Reading { place: seed.place, strand: :forward })
    }

    if seed.orientation != orientation or orientation == :palindrome {
      previous = complement(bases.get(seed.place.offset + length) else unknown)
      @by_previous_base[previous].push(Reading { place: seed.place, strand: :reverse })
    }
  }
}

fn complement(base: Base) -> Base {
  if base == unknown { unknown } else { 3 - base }
}

fn Readings.each_start(self, length: kmer.Length, visit: fn(Place, Place, Strand)) {
  for x_previous, xs in @by_previous_base {
    for y_previous, ys in @by_previous_base {
      if x_previous == y_previous and x_previous != unknown { continue }
      for x in xs {
        if x.strand == :reverse { continue }
        for y in ys {
          match y.strand {
            :forward => if x.place < y.place { visit(x.place, y.place, :forward) }
            :reverse => if x.place <= y.place {
              visit(x.place, Place { ..y.place, offset: y.place.offset + length - 1 }, :reverse)
            }
          }
        }
      }
    }
  }
}
