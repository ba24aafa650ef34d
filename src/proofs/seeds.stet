// Why no shared k-mer is lost on its way through the sieve and the sort.
part of seeds

// Whether the sieve was given each k-mer that starts before the offset `next` of this contig.
spec fn has_sifted(
  sieve: Sieve,
  contigs: [Contig],
  length: kmer.Length,
  contig: Int,
  next: Int,
) -> Bool {
  (every a: Place {
    if has_seed(contigs, a, length) and comes_before(a, contig, next) {
      sieve.may_have(seed_at(contigs, a, length).canonical)
    }
  })
    and every a: Place {
      every b: Place {
        if share_a_kmer(contigs, a, b, length)
            and a != b
            and comes_before(a, contig, next)
            and comes_before(b, contig, next) {
          sieve.may_repeat(seed_at(contigs, a, length).canonical)
        }
      }
    }
}

// Whether the seeds include each shared k-mer that starts before that.
spec fn has_kept(
  seeds: [Seed],
  contigs: [Contig],
  length: kmer.Length,
  contig: Int,
  next: Int,
) -> Bool {
  every a: Place {
    every b: Place {
      if share_a_kmer(contigs, a, b, length) and comes_before(a, contig, next) {
        seeds.has(seed_at(contigs, a, length))
      }
    }
  }
}

spec fn comes_before(place: Place, contig: Int, offset: Int) -> Bool {
  place.contig < contig or (place.contig == contig and place.offset < offset)
}

proof fn equal_seeds_share_a_group(seeds: [Seed]) {
  require is_sorted(seeds)
  decreases seeds.size

  claim every a in seeds {
    any group in seeds.chunks_by(seed => seed.canonical) {
      every b in seeds {
        if b.canonical == a.canonical { group.has(b) }
      }
    }
  }

  if seeds.size > 0 {
    end = seeds.chunks_by(seed => seed.canonical)[0].size
    equal_seeds_share_a_group(seeds[end..])
  }
}

proof fn groups_have_each_seed(seeds: [Seed], seed: Seed) {
  decreases seeds.size

  claim seeds.chunks_by(each => each.canonical).sum(group => group.count_of(seed))
    == seeds.count_of(seed)

  if seeds.size > 0 {
    end = seeds.chunks_by(each => each.canonical)[0].size
    groups_have_each_seed(seeds[end..], seed)
  }
}
