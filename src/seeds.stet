// Finds the k-mers that an assembly has more than once, counting both strands.
part proofs/seeds

import u128 { U128 }
import ./contigs { Base, Contig, Place, unknown }
import ./kmer { Kmer }
import ./sieve { Sieve }

// One occurrence of a k-mer.
pub data Seed { canonical: U128, place: Place, orientation: Orientation }

// How a k-mer is related to its canonical value. A palindrome is its own reverse complement.
pub type Orientation = canonical | flipped | palindrome

// Slides along a contig, and gives the offset and value of each k-mer that has no unknown base.
// `known` counts the known bases just before `end`.
type Kmers { bases: [Base], window: Kmer, end: Size, known: Size }
  claim @known <= @end <= @bases.size
  claim @known == @end or @bases[@end - @known - 1] == unknown
  claim every i in 0..@window.length {
    if i >= @window.length - @known { @window.code_at(i) == @bases[@end - @window.length + i] }
  }

fn Kmers.new(bases: [Base], length: kmer.Length) -> Kmers {
  Kmers { bases, window: Kmer.all_a(length), end: 0, known: 0 }
}

Kmers is Iterator {
  fn next(edit self) -> (Size, Kmer)? {
    claim @bases == old @bases and @window.length == old @window.length
    claim if result is some((offset, packed)) { packs(packed, @bases, offset) }
    claim if result is some((offset, packed)) {
      packed == kmer_before(@bases, @end, @window.length)
        and old @end < @end
        and @end == offset + packed.length
    }

    // None is skipped.
    claim every offset in old @end - @window.length + 1..@bases.size {
      if has_kmer(@bases, offset, @window.length) { result is some((first, _)) and first <= offset }
    }

    while @end < @bases.size {
      base = @bases[@end]
      @end += 1
      if base == unknown {
        @known = 0
        continue
      }

      @window = @window.slide(base)
      @known += 1
      if @known >= @window.length {
        proof kmer.same_bases_pack_alike(@window, kmer_before(@bases, @end, @window.length))
        return (@end - @window.length, @window)
      }
    }

    none
  }
}

// Whether there are `length` known bases at this offset.
pub spec fn has_kmer(bases: [Base], offset: Int, length: Int) -> Bool {
  0 <= offset <= bases.size - length
    and every at in offset..offset + length { bases[at] != unknown }
}

spec fn packs(packed: Kmer, bases: [Base], offset: Int) -> Bool {
  0 <= offset <= bases.size - packed.length
    and every i in 0..packed.length { packed.code_at(i) == bases[offset + i] }
}

// The k-mer that ends just before `end`, with an A for any base that's missing or unknown.
pub spec fn kmer_before(bases: [Base], end: Int, length: kmer.Length) -> Kmer {
  claim result.length == length
  claim every i in 0..length {
    if 0 <= end - length + i and end <= bases.size and bases[end - length + i] != unknown {
      result.code_at(i) == bases[end - length + i]
    }
  }

  if not (0 < end <= bases.size) { return Kmer.all_a(length) }
  last = bases[end - 1]
  kmer_before(bases, end - 1, length).slide(if last == unknown { 0 } else { last })
}

pub spec fn has_seed(contigs: [Contig], place: Place, length: kmer.Length) -> Bool {
  place.contig < contigs.size and has_kmer(contigs[place.contig].bases, place.offset, length)
}

pub spec fn kmer_at(contigs: [Contig], place: Place, length: kmer.Length) -> Kmer {
  if place.contig >= contigs.size { return Kmer.all_a(length) }
  kmer_before(contigs[place.contig].bases, place.offset + length, length)
}

pub spec fn seed_at(contigs: [Contig], place: Place, length: kmer.Length) -> Seed {
  Seed(kmer_at(contigs, place, length), place)
}

// Whether two places have the same k-mer, on either strand. A place only shares one with itself if
// it's a palindrome.
pub spec fn share_a_kmer(contigs: [Contig], a: Place, b: Place, length: kmer.Length) -> Bool {
  has_seed(contigs, a, length)
    and has_seed(contigs, b, length)
    and seed_at(contigs, a, length).canonical == seed_at(contigs, b, length).canonical
    and (a != b or seed_at(contigs, a, length).orientation == :palindrome)
}

// The k-mers that may match something, sorted so that equal ones are together.
pub fn sorted(contigs: [Contig], length: kmer.Length) -> List<Seed> {
  claim is_sorted(result) and are_true(result, contigs, length)
  claim has_each_shared(result, contigs, length)

  var seeds = candidates(contigs, length)
  seeds.sort_by(seed => seed.canonical)
  seeds
}

// Whether each seed is the k-mer that's at its place, and none is there twice.
pub spec fn are_true(seeds: [Seed], contigs: [Contig], length: kmer.Length) -> Bool {
  every seed in seeds {
    seed == seed_at(contigs, seed.place, length) and seeds.count_of(seed) == 1
  }
}

pub spec fn has_each_shared(seeds: [Seed], contigs: [Contig], length: kmer.Length) -> Bool {
  every a: Place {
    every b: Place {
      if share_a_kmer(contigs, a, b, length) { seeds.has(seed_at(contigs, a, length)) }
    }
  }
}

// Whether seeds that match are in the same group, and no seed is added or repeated.
pub spec fn are_groups_of(groups: [[Seed]], seeds: [Seed]) -> Bool {
  (every a in seeds {
    every b in seeds {
      if a.canonical == b.canonical and (a != b or a.orientation == :palindrome) {
        any group in groups { group.has(a) and group.has(b) }
      }
    }
  })
    and every seed: Seed {
      groups.sum(group => group.count_of(seed)) <= seeds.count_of(seed)
    }
}

pub spec fn is_sorted(seeds: [Seed]) -> Bool {
  every j in 0..seeds.size {
    every i in 0..j { not seeds[j].canonical.less(seeds[i].canonical) }
  }
}

// All the occurrences of each k-mer that matches something. A palindrome always does, since it
// matches itself on the other strand.
pub fn shared_groups(seeds: [Seed]) -> List<[Seed]> {
  proved require is_sorted(seeds)
  claim are_groups_of(result, seeds)

  proof equal_seeds_share_a_group(seeds)
  var groups = seeds.chunks_by(seed => seed.canonical)
  prove every seed: Seed {
    groups.sum(group => group.count_of(seed)) == seeds.count_of(seed)
  } by {
    groups_have_each_seed(seeds, seed)
  }

  groups.retain(group => group.size > 1 or group[0].orientation == :palindrome)
  groups
}

// Most of a genome's k-mers occur just once, and sifting those out saves most of the memory.
fn candidates(contigs: [Contig], length: kmer.Length) -> List<Seed> {
  claim has_kept(result, contigs, length, contigs.size, 0) and are_true(result, contigs, length)

  var sieve = Sieve(contigs.sum(contig => contig.bases.size))
  for index, contig in contigs {
    invariant has_sifted(sieve, contigs, length, index, 0)

    for (_, packed) in Kmers(contig.bases, length) {
      invariant _rest.bases == contig.bases and _rest.window.length == length
      invariant has_sifted(sieve, contigs, length, index, _rest.end - length + 1)

      sieve.add(packed.canonical())
    }
  }

  var seeds = List<Seed>()
  for index, contig in contigs {
    invariant has_kept(seeds, contigs, length, index, 0) and are_true(seeds, contigs, length)
    invariant every seed in seeds { seed.place.contig < index }

    for (offset, packed) in Kmers(contig.bases, length) {
      invariant _rest.bases == contig.bases and _rest.window.length == length
      invariant has_kept(seeds, contigs, length, index, _rest.end - length + 1)
      invariant are_true(seeds, contigs, length)
      invariant every kept in seeds { comes_before(kept.place, index, _rest.end - length + 1) }

      seed = Seed(packed, Place { contig: index, offset })
      if sieve.may_repeat(seed.canonical) or seed.orientation == :palindrome { seeds.push(seed) }
    }
  }

  seeds
}

fn Seed.new(packed: Kmer, place: Place) -> Seed {
  canonical = packed.canonical()
  orientation: Orientation = if packed.bits != canonical {
    :flipped
  } else if packed == packed.reverse_complement() {
    :palindrome
  } else {
    :canonical
  }

  Seed { canonical, place, orientation }
}
