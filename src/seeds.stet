// Finds the k-mers that an assembly has more than once, counting both strands.
import u128 { U128 }
import ./contigs { Base, Contig, Place, unknown }
import ./kmer { Kmer }
import ./sieve { Sieve }

// One occurrence of a k-mer.
pub data Seed { canonical: U128, place: Place, orientation: Orientation }

// How a k-mer is related to its canonical value. A palindrome is its own reverse complement.
pub type Orientation = canonical | flipped | palindrome

// Slides along a contig, and gives the offset and value of each k-mer that has no unknown base.
// `known` counts the known bases just before `end`.
type Kmers { bases: [Base], window: Kmer, end: Size, known: Size }
  claim @known <= @end <= @bases.size
  claim every i in 0..@window.length {
    if i >= @window.length - @known { @window.code_at(i) == @bases[@end - @window.length + i] }
  }

fn Kmers.new(bases: [Base], length: kmer.Length) -> Kmers {
  Kmers { bases, window: Kmer.all_a(length), end: 0, known: 0 }
}

Kmers is Iterator {
  fn next(edit self) -> (Size, Kmer)? {
    claim if result is some((offset, packed)) { packs(packed, @bases, offset) }

    while @end < @bases.size {
      base = @bases[@end]
      @end += 1
      if base == unknown {
        @known = 0
        continue
      }

      @window = @window.slide(base)
      @known += 1
      if @known >= @window.length { return (@end - @window.length, @window) }
    }

    none
  }
}

spec fn packs(packed: Kmer, bases: [Base], offset: Int) -> Bool {
  0 <= offset <= bases.size - packed.length
    and every i in 0..packed.length { packed.code_at(i) == bases[offset + i] }
}

// Calls `visit` with all the occurrences of each k-mer that matches something. A palindrome always
// does, since it matches itself on the other strand.
pub fn each_shared_kmer(contigs: [Contig], length: kmer.Length, visit: fn([Seed])) {
  var seeds = candidates(contigs, length)
  seeds.sort_by(seed => seed.canonical)
  for group in seeds.chunks_by(seed => seed.canonical) {
    if group.size > 1 or group[0].orientation == :palindrome { visit(group) }
  }
}

// Most of a genome's k-mers occur just once, and sifting those out saves most of the memory.
fn candidates(contigs: [Contig], length: kmer.Length) -> List<Seed> {
  var sieve = Sieve(contigs.sum(contig => contig.bases.size))
  for contig in contigs {
    for (_, packed) in Kmers(contig.bases, length) { sieve.add(packed.canonical()) }
  }

  var seeds = List<Seed>()
  for index, contig in contigs {
    for (offset, packed) in Kmers(contig.bases, length) {
      seed = Seed(packed, Place { contig: index, offset })
      if sieve.may_repeat(seed.canonical) or seed.orientation == :palindrome { seeds.push(seed) }
    }
  }

  seeds
}

fn Seed.new(packed: Kmer, place: Place) -> Seed {
  canonical = packed.canonical()
  orientation: Orientation = if packed.bits != canonical {
    :flipped
  } else if packed == packed.reverse_complement() {
    :palindrome
  } else {
    :canonical
  }

  Seed { canonical, place, orientation }
}
